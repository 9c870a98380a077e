// What players are sent. These are types of their own, so that a field that's added to a season
// isn't shown to anyone by accident. access.stet decides who gets which.
import json { Json }
import ./aims { Aim, Prospect }
import ./dinners { Confidence, Denunciation, Dinner, Invention }
import ./gossip { Story, Tale, Telling }
import ./letters { Letter }
import ./opinions { Opinion }
import ./season { Host, Night, Season, slander_allowance }
import ./town { Temperament, Town, knows }
import ./verdicts { Verdict }

pub type Stage = gathering | playing | over
pub data GuestView { name: Text, temperament: Temperament, description: Text }

// What every player in a season may know.
pub data Overview is Json {
  id: Text,
  title: Text,
  stage: Stage,
  nights: Int,
  tonight: Int?,
  nightfall: Moment?,
  hosts: List<Text>,
  winners: List<Text>?,
  guests: List<GuestView>,
}

pub fn overview(id: Str, season: Season) -> Overview {
  claim result.winners == season.winners()

  Overview {
    id,
    title: season.title,
    stage: match season.phase {
      :gathering => :gathering
      :playing(_) => :playing
      :over => :over
    },
    nights: season.nights,
    tonight: if season.phase is :playing(_) { season.nights_past + 1 } else { none },
    nightfall: season.nightfall(),
    hosts: season.hosts.map(host => host.name),
    winners: season.winners(),
    guests: season.town.guests.map((name, guest) => {
      GuestView { name, temperament: guest.temperament, description: guest.description }
    }),
  }
}

pub data AimView { brief: Text, condition: Text, prospect: Prospect }

pub data HeardStory {
  id: Int,
  about: Text,
  text: Text,
  sway: Int,
  heard_from: Text?,
  passed_through: List<Text>,
  exposed: Bool,
}

pub data Plan is Json {
  seats: List<Text>,
  confide: Confidence? = none,
  invent: Invention? = none,
  denounce: Denunciation? = none,
}

pub fn Plan.dinner_of(self, host: Str) -> Dinner {
  claim result.host == host and result.seats == @seats
  claim result.confidence == @confide and result.invention == @invent
  claim result.denunciation == @denounce

  Dinner { host, seats: @seats, confidence: @confide, invention: @invent, denunciation: @denounce }
}

// What only one host may know.
pub data Desk is Json {
  host: Text,
  aim: AimView?,
  stories: List<HeardStory>,
  slanders_left: Int,
  dinner: Plan?,
}

pub fn desk(season: Season, host: Host) -> Desk {
  // A host is shown just the stories that they've heard, once each.
  claim lists_all_heard(result.stories, season, host.name)

  // Each person on a story's way really told it to the one before, and the first to the host.
  claim every shown in result.stories {
    is_true_way(shown.passed_through, season.town.stories[shown.id], host.name)
  }

  // During play, no way names a rival, unless they've been exposed as that story's inventor.
  claim season.phase is :over or every shown in result.stories {
    story = season.town.stories[shown.id]
    every name in shown.passed_through {
      season.town.guests.has(name) or (story.is_exposed and name == story.witness)
    }
  }

  // They're shown their own aim, plan and slanders left.
  claim result.host == host.name and result.aim == host.aim.map(aim => aim_view(season.town, aim))
  claim result.dinner?.seats == host.dinner?.seats
  claim result.dinner?.confide == host.dinner?.confidence
  claim result.dinner?.invent == host.dinner?.invention
  claim result.dinner?.denounce == host.dinner?.denunciation
  claim result.slanders_left
    == slander_allowance(season.nights) - season.town.slanders_by(host.name)

  var stories = List<HeardStory>()
  for id, story in season.town.stories {
    if not story.is_known_to(host.name) { continue }
    Tale { about, text, sway } = story.tale
    stories.push(HeardStory {
      id,
      about,
      text,
      sway,
      heard_from: story.source_for(host.name),
      passed_through: way_shown(season, story, host.name),
      exposed: story.is_exposed,
    })
  }

  Desk {
    host: host.name,
    aim: host.aim.map(aim => aim_view(season.town, aim)),
    stories,
    slanders_left: season.slanders_left(host.name),
    dinner: host.dinner.map(dinner => {
      Plan {
        seats: dinner.seats,
        confide: dinner.confidence,
        invent: dinner.invention,
        denounce: dinner.denunciation,
      }
    }),
  }
}

pub spec fn lists_all_heard(listed: [HeardStory], season: Season, host: Str) -> Bool {
  town = season.town
  heard = range_list(0, town.stories.size).filter(id => knows(town, host, id))
  listed.map(shown => shown.id) == heard and every shown in listed {
    town.stories.get(shown.id) is some(story)
      and (shown.about, shown.text) == (story.tale.about, story.tale.text)
      and shown.sway == story.tale.sway
      and shown.heard_from == story.source_for(host)
      and is_open_way(shown.passed_through, season, story, host)
      and shown.exposed == story.is_exposed
  }
}

spec fn is_true_way(way: [Text], story: Story, host: Str) -> Bool {
  not way.has(host) and every at, teller in way {
    story.tellings.has(Telling { teller, listener: if at == 0 { host } else { way[at - 1] } })
  }
}

spec fn is_open_way(way: [Text], season: Season, story: Story, host: Str) -> Bool {
  every at in 0..=way.size { way.get(at) == open_teller(season, story, host, at) }
}

// Who told a story, this many steps behind the host's own source, if the host may know that.
pub spec fn open_teller(season: Season, story: Story, host: Str, steps: Int) -> Text? {
  listener = if steps <= 0 { host } else { try open_teller(season, story, host, steps - 1) }
  teller = try story.source_for(listener)
  is_open = season.phase is :over
    or season.town.guests.has(teller)
    or (story.is_exposed and teller == story.witness)
  if is_open { teller } else { none }
}

// Until the season is over, the way stops short of a rival, since naming them would give away what
// they confided or invented (rule 6). An exposed slander's inventor is no secret.
fn way_shown(season: Season, story: Story, host: Str) -> List<Text> {
  claim is_true_way(result, story, host) and is_open_way(result, season, story, host)

  var shown = List<Text>()
  way = story.way_to(host)
  for done, teller in way {
    invariant shown == way[..done]
    invariant every at in 0..done { open_teller(season, story, host, at) == way[at] }

    is_known = season.town.guests.has(teller) or (story.is_exposed and teller == story.witness)
    if not is_known and season.phase is not :over { break }
    shown.push(teller)
  }

  shown
}

fn aim_view(town: Town, aim: Aim) -> AimView {
  AimView { brief: aim.brief, condition: aim.goal.condition(), prospect: aim.goal.prospect(town) }
}

pub data TableView { host: Text, guests: List<Text> }

pub data VerdictView { by: Text, host: Text, story: Int, about: Text, upheld: Bool }

// The whole town knows who dined where and who denounced whom, but not who else was asked, or what
// was said.
pub data Morning is Json {
  night: Int,
  dinners: List<TableView>,
  denunciations: List<VerdictView>,
  letters: List<Letter>,
}

pub fn morning(night: Int, record: Night, take letters: List<Letter>) -> Morning {
  tables = record.parties.map(party => TableView { host: party.dinner.host, guests: party.guests })
  Morning { night, dinners: tables, denunciations: record.verdicts.map(verdict_view), letters }
}

fn verdict_view(verdict: Verdict) -> VerdictView {
  Verdict { by, host, story, about, is_upheld } = verdict
  VerdictView { by, host, story, about, upheld: is_upheld }
}

pub data Outcome { host: Text, aim: AimView? }

pub data Trail {
  id: Int,
  about: Text,
  text: Text,
  sway: Int,
  witness: Text,
  invented: Bool,
  exposed: Bool,
  tellings: List<Telling>,
}

// Every secret of a season: the aims, what each guest thinks, and who told whom.
pub data Chronicle is Json {
  hosts: List<Outcome>,
  opinions: Map<Text, Map<Text, Opinion>>,
  stories: List<Trail>,
}

pub fn chronicle(season: Season) -> Chronicle {
  town = season.town
  Chronicle {
    hosts: season.hosts.map(host => {
      Outcome { host: host.name, aim: host.aim.map(aim => aim_view(town, aim)) }
    }),
    opinions: town.opinions.held_by,
    stories: List.filled_by(town.stories.size, id => {
      story = town.stories[id]
      Tale { about, text, sway } = story.tale
      Trail {
        id,
        about,
        text,
        sway,
        witness: story.witness,
        invented: story.is_invented,
        exposed: story.is_exposed,
        tellings: story.tellings,
      }
    }),
  }
}
