// What players are sent. These are types of their own, so that a field that's added to a season
// isn't shown to anyone by accident. access.stet decides who gets which.
import json { Json }
import ./season { Season }
import ./town { Temperament }

pub type Stage = gathering | playing | over
pub data GuestView { name: Text, temperament: Temperament, description: Text }
pub data HostView { name: Text }

// What every player in a season may know.
pub data Overview is Json {
  id: Text,
  title: Text,
  stage: Stage,
  nights: Int,
  tonight: Int?,
  nightfall: Moment?,
  hosts: List<HostView>,
  guests: List<GuestView>,
}

pub fn overview(id: Str, season: Season) -> Overview {
  Overview {
    id,
    title: season.title,
    stage: match season.phase {
      :gathering => :gathering
      :playing(_) => :playing
      :over => :over
    },
    nights: season.nights,
    tonight: if season.phase is :playing(_) { season.nights_past + 1 } else { none },
    nightfall: season.nightfall(),
    hosts: season.hosts.map(host => HostView { name: host.name }),
    guests: season.town.guests.map((name, guest) => {
      GuestView { name, temperament: guest.temperament, description: guest.description }
    }),
  }
}
