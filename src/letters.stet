// The morning's post. A letter gives away what its writer feels, and whom they heard talked of, but
// never a story's words: those travel only by `Town.tell`.
import ./aims { devotion }
import ./evening { Encounter, Party }
import ./opinions { Opinions, enmity, friendship }
import ./town { Temperament, Town }
import ./verdicts { Verdict }

pub type Kind = thanks | regrets
pub data Letter { host: Text, guest: Text, kind: Kind, text: Text }

// There's one letter for each invitation, and it's of thanks if and only if the guest came.
pub spec fn answers_each_invitation(post: [Letter], parties: [Party]) -> Bool {
  post.map(letter => (letter.host, letter.guest, letter.kind is :thanks))
    == parties.flat_map(party => {
      party.dinner.seats.map(guest => (party.dinner.host, guest, party.guests.has(guest)))
    })
}

// One letter for each invitation. `last_evening` is how the town felt when it chose. Regrets go by
// that, and thanks by how it feels now and what has changed since.
pub fn morning_post(
  town: Town,
  last_evening: Opinions,
  parties: [Party],
  verdicts: [Verdict],
  night: Int,
) -> List<Letter> {
  claim answers_each_invitation(result, parties)

  var post = List<Letter>()
  for party in parties {
    host = party.dinner.host
    for seat, guest in party.dinner.seats {
      turn = night + seat
      post.push(
        if party.guests.has(guest) {
          text = thanks(town, last_evening, party, verdicts, guest, turn)
          Letter { host, guest, kind: :thanks, text }
        } else {
          Letter {
            host,
            guest,
            kind: :regrets,
            text: regrets(last_evening, parties, party, guest, turn),
          }
        }
      )
    }
  }

  post
}

// `turn` differs from seat to seat and from night to night, to vary the wording.
fn pick(turn: Int, choices: [Text]) -> Text { choices[turn % choices.size] }

// What a letter to this party's host calls someone.
fn named(party: Party, person: Str) -> Text {
  if person == party.dinner.host { "you" } else { person }
}

fn thanks(
  town: Town,
  last_evening: Opinions,
  party: Party,
  verdicts: [Verdict],
  guest: Str,
  turn: Int,
) -> Text {
  var lines: List<Text> = [
    "Dear {party.dinner.host},",
    pick(turn, openings(town.temperament_of(guest))),
  ]
  for at, encounter in party.encounters {
    if encounter.first == guest or encounter.second == guest {
      lines.push(on_neighbor(town.opinions, encounter, guest, turn + at))
    }
  }

  if on_confidence(town, party, guest) is some(line) { lines.push(line) }
  if on_talk(town, party, guest, turn) is some(line) { lines.push(line) }
  lines.append(on_exposures(town, party, verdicts, guest))
  asides = postscripts(town, last_evening, party, guest).map(aside => aside.wording(party))
  if not asides.is_empty() { lines.push("P.S. {pick(turn, asides)}") }
  lines.join(" ")
}

fn openings(temperament: Temperament) -> List<Text> {
  match temperament {
    :amiable => [
      "what a happy evening! I hardly noticed the soup.",
      "thank you for having me. I hope the stain comes out.",
      "it was all delightful, and I'm sure the jelly was meant to do that.",
    ]
    :talkative => [
      "just one line, as I have eleven calls to pay about last night.",
      "such a dinner! I'm told there was food.",
      "I have quite lost my voice, and can't think how.",
    ]
    :discreet => [
      "thank you for an evening of which I shall say nothing to anyone.",
      "the flowers were lovely, and useful to look at.",
      "thank you. I noticed nothing, and have already forgotten it.",
    ]
    :credulous => [
      "to think that you caught the turbot yourself!",
      "I had no idea that mutton is eaten cold at court.",
      "what an honor to sit in the very chair that Napoleon disliked!",
    ]
    :skeptical => [
      "thank you for what was described as veal.",
      "the evening was less bad than I had allowed for.",
      "I am obliged to you for dinner, and expect to recover.",
    ]
  }
}

fn on_neighbor(opinions: Opinions, encounter: Encounter, guest: Str, turn: Int) -> Text {
  neighbor = if encounter.first == guest { encounter.second } else { encounter.first }
  feeling = pick(turn, feelings(neighbor, opinions.of(guest, neighbor)))
  match encounter.rapport {
    :pleasant => feeling
    :truce(friend) => "{feeling} We were civil for the sake of {friend}, and it did us good."
    :quarrel if opinions.detests(guest, neighbor) =>
      "{feeling} We had words, and I shall of course replace the gravy boat."
    :quarrel => "I can't think what I have done to {neighbor}, to deserve the gravy boat."
  }
}

// Hosts plan by these, so the words "devoted", "friend" and "enemy" mean just what the rules do.
fn feelings(name: Str, opinion: Int) -> List<Text> {
  if opinion >= devotion {
    ["I am quite devoted to {name}.", "Does it show that I am devoted to {name}?"]
  } else if opinion >= friendship {
    ["How kind to put me by my friend {name}.", "{name} is a friend, and gave me the last potato."]
  } else if opinion >= friendship / 2 {
    ["{name} improves with every course.", "I could grow fond of {name}, with practice."]
  } else if opinion > 0 {
    ["{name} passes the salt agreeably.", "I have nothing against {name} so far."]
  } else if opinion > enmity {
    ["I can't say that I care for {name}.", "{name} was, I recall, also there."]
  } else {
    ["{name} remains my enemy.", "I have an enemy in {name}, who also has a way of eating celery."]
  }
}

fn on_confidence(town: Town, party: Party, guest: Str) -> Text? {
  confidence = try party.confidence()
  if confidence.guest != guest { return none }

  subject = town.stories[confidence.story].tale.about
  opening = if party.confidence_was_news {
    "I'm honored by what you told me of {subject}"
  } else {
    "I already knew that about {subject}"
  }

  told = party.remarks
    .filter(remark => remark.teller == guest and remark.story == confidence.story)
    .map(remark => remark.listener)

  if told.is_empty() { return "{opening}, and it went no further." }
  "{opening}, and have told nobody but {told.join(" and ")}."
}

// Hints at one story that the guest heard. One about the host comes first.
fn on_talk(town: Town, party: Party, guest: Str, turn: Int) -> Text? {
  heard = party.remarks.filter(remark => remark.listener == guest)
  remark = try heard.min_by(each => town.stories[each.story].tale.about != party.dinner.host)
  tale = town.stories[remark.story].tale
  subject = named(party, tale.about)
  reaction = if tale.sway < 0 {
    pick(turn, ["that I couldn't put on paper", "that quite put me off the trifle"])
  } else {
    pick(turn, ["so touching that I needed the napkin", "that restores one's faith in people"])
  }

  "{remark.teller} told me something about {subject} {reaction}."
}

// A line for each of tonight's exposed slanders that the guest had heard.
fn on_exposures(town: Town, party: Party, verdicts: [Verdict], guest: Str) -> List<Text> {
  upheld = verdicts.filter(verdict => verdict.is_upheld)
  exposed = Set.of(upheld.map(verdict => verdict.story)).map(id => town.stories[id])
  exposed.filter(story => story.is_known_to(guest)).map(story => {
    "I hear that the story about {named(party, story.tale.about)} is exposed as a slander, "
      + "and that {named(party, story.witness)} made it up. To think that I listened!"
  })
}

// What a guest might let slip about the town at large.
type Aside = cooling(toward: Text, enemy: Text) | missing(friend: Text)

fn Aside.wording(self, party: Party) -> Text {
  match self {
    :cooling(toward, enemy) =>
      "I find myself cooling toward {toward}, who is so thick with {named(party, enemy)}."
    :missing(friend) => "Do ask my friend {friend} another time."
  }
}

fn postscripts(town: Town, last_evening: Opinions, party: Party, guest: Str) -> List<Aside> {
  // Hosts plan by these, so each has to be true.
  claim every aside in result {
    match aside {
      :cooling(toward, enemy) => town.opinions.of(guest, toward) < last_evening.of(guest, toward)
        and town.opinions.of(guest, enemy) <= -30
        and town.opinions.of(toward, enemy) >= 30
      :missing(friend) =>
        town.opinions.of(guest, friend) >= 30 and not party.dinner.seats.has(friend)
    }
  }

  others = town.guests.keys().filter(other => other != guest)
  enemies = town.opinions.enemies_of(guest)
  var asides = List<Aside>()
  for other in others {
    thinks_less = town.opinions.of(guest, other) < last_evening.of(guest, other)
    if thinks_less
        and enemies.first_where(enemy => town.opinions.likes(other, enemy)) is some(enemy) {
      asides.push(:cooling(other, enemy))
    } else if town.opinions.likes(guest, other) and not party.dinner.seats.has(other) {
      asides.push(:missing(other))
    }
  }

  asides
}

fn regrets(opinions: Opinions, parties: [Party], declined: Party, guest: Str, turn: Int) -> Text {
  host = declined.dinner.host
  excuse = match parties.first_where(party => party.guests.has(guest)) {
    some(party) => "I was promised to {party.dinner.host}, as I found on comparing the cards."
    none => pick(turn, [
      "I was kept at home by a headache, which came with your card.",
      "I regret that I had to sit up with a fern.",
    ])
  }

  "Dear {host}, {excuse}{objection(opinions, declined, guest)}"
}

// The person on the card whom the guest minded most, if they minded anyone enough to say so.
fn objection(opinions: Opinions, declined: Party, guest: Str) -> Text {
  company = declined.dinner.seats + [declined.dinner.host]
  worst = company.min_by(person => opinions.of(guest, person)) else panic("a dinner has a host")
  if opinions.of(guest, worst) > -10 { return "" }
  if worst == declined.dinner.host {
    return " I confess that I don't think of you as I should like to."
  }

  " It had nothing whatever to do with {worst}."
}
