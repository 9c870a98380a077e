// The opening deal: the gossip that each host starts with, and the scandal that's known of them.
import random { Rng }
import ./aims { Aim }
import ./cast
import ./gossip { Story }
import ./town { Town, moved_only_by_news, remembers, starts_no_slander }

const opening_stories = 3

// Even a host's first stories are told to them, by their witnesses. Those that help the aim come
// first, so that luck doesn't leave anyone without a way to win.
pub fn pay_opening_calls(edit town: Town, host: Str, aim: Aim, edit rng: Rng) {
  var ids = List.filled_by(town.stories.size, id => id)
  ids.retain(id => town.would_repeat(town.stories[id].tale, town.stories[id].witness, host))
  rng.shuffle(edit ids)
  ids.sort_by(id => not aim.goal.is_helped_by(town.stories[id].tale))
  for id in ids.first_items(opening_stories) { _ = town.tell(id, town.stories[id].witness, host) }
}

// Each host's scandal goes to any one of the guests who would spread it.
pub fn start_scandals(edit town: Town, hosts: [Text], edit rng: Rng) {
  claim remembers(old town.stories, town.stories) and moved_only_by_news(old town, town)
  claim starts_no_slander(old town, town)
  spec first = old town.stories.size
  claim town.stories.size == first + hosts.size
  claim every at, host in hosts { is_threat(town, town.stories[first + at], host) }

  for done, scandal in cast.draw_scandals(edit rng, hosts) {
    invariant town.stories.size == first + done
    invariant every at in 0..done { is_threat(town, town.stories[first + at], hosts[at]) }

    gossips = town.guests.keys().filter(guest => town.would_spread(scandal, guest))
    witness = rng.choice(gossips) else panic("the town has gossips, and no host has friends yet")
    _ = town.start_story(scandal, witness) else panic("nothing is said of a host yet")
  }
}

// A scandal about the host, whose witness is a guest who is neither discreet nor the host's friend.
pub spec fn is_threat(town: Town, story: Story, host: Str) -> Bool {
  story.tale.about == host
    and story.tale.sway < 0
    and story.witness != host
    and town.guests.get(story.witness) is some(guest)
    and guest.temperament is not :discreet
    and town.opinions.of(story.witness, host) < 30
}
