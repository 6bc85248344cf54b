// Threads each player's cable through the periods. This settles what is bundled and what is joined
// to what, and leaves the order and the heights to layout.stet.
import ./lineups { Period }

// What makes a bundle the same one from column to column: its band, and the column that it began
// in. Players who are between bands wait offstage, with whoever left the same band when they did.
pub data Place { band: Text, since: Int, is_offstage: Bool = false }
pub Place is Ordered

// The players are in order from the top. `top` is the height of the first one's cable.
pub data Bundle { place: Place, players: List<Text>, top: Int = 0 }

// A piece of cable from one column to the next.
pub data Link { player: Text, from: Place, to: Place }

// `links` are those that arrive from the column before.
pub data Column { bundles: List<Bundle> = [], links: List<Link> = [] }

pub spec fn is_bundled(bundles: [Bundle], band: Text, player: Text) -> Bool {
  any bundle in bundles {
    not bundle.place.is_offstage and bundle.place.band == band and bundle.players.has(player)
  }
}

pub spec fn shows(bundles: [Bundle], period: Period) -> Bool {
  every band: Text {
    every player: Text {
      is_bundled(bundles, band, player)
        == (any lineup in period.lineups { lineup.band == band and lineup.players.has(player) })
    }
  }
}

pub fn thread(periods: [Period]) -> List<Column> {
  claim result.size == periods.size
  claim every at in 0..result.size { shows(result[at].bundles, periods[at]) }

  extents = cable_extents(periods)
  var columns = List<Column>()
  for at, period in periods {
    before = columns.last()?.bundles else []
    bundles = on_stage(period, before, at) + offstage(period, before, at, extents)
    links = extents.keys().flat_map(player => {
      connect(player, places_of(player, before), places_of(player, bundles))
    })

    columns.push(Column { bundles, links })
  }

  columns
}

// The first and last column of each player's cable. Someone who starts in two bands at once gets a
// column more, so that their cable has a stem to fork from.
fn cable_extents(periods: [Period]) -> Map<Text, (Int, Int)> {
  var extents = Map<Text, (Int, Int)>()
  for at, period in periods {
    for player in period.lineups.flat_map(lineup => lineup.players) {
      first = extents.get(player)?.0 else if period.bands_of(player).size > 1 { at - 1 } else { at }
      extents[player] = (first, at)
    }
  }

  extents
}

fn on_stage(period: Period, before: [Bundle], at: Int) -> List<Bundle> {
  claim shows(result, period)

  period.lineups.map(lineup => Bundle {
    place: Place { band: lineup.band, since: playing_since(lineup.band, before) else at },
    players: lineup.players,
  })
}

fn playing_since(band: Str, bundles: [Bundle]) -> Int? {
  bundles.first_where(it => it.place.band == band and not it.place.is_offstage)?.place.since
}

fn offstage(
  period: Period,
  before: [Bundle],
  at: Int,
  extents: Map<Text, (Int, Int)>,
) -> List<Bundle> {
  claim every bundle in result { bundle.place.is_offstage }

  var waiting = Map<(Text, Int), List<Text>>()
  for player, (first, last) in extents {
    if not first <= at <= last or not period.bands_of(player).is_empty() { continue }
    former = places_of(player, before).first() else Place { band: "", since: at }
    since = if former.is_offstage { former.since } else { at }
    waiting.get_or_insert((former.band, since), []).push(player)
  }

  waiting.map(((band, since), players) => Bundle {
    place: Place { band, since, is_offstage: true },
    players,
  })
}

pub fn places_of(player: Str, bundles: [Bundle]) -> List<Place> {
  bundles.filter_map(bundle => if bundle.players.has(player) { some(bundle.place) } else { none })
}

// Joins a player's places in one column to those in the next. No end is left loose, so a cable that
// goes from one place to two has to fork.
fn connect(player: Text, before: [Place], after: [Place]) -> List<Link> {
  claim every link in result {
    link.player == player and before.has(link.from) and after.has(link.to)
  }

  claim every to in after {
    before.is_empty() or any link in result { link.to == to }
  }

  claim every from in before {
    after.is_empty() or any link in result { link.from == from }
  }

  claim every place in before {
    if after.has(place) {
      any link in result { link.from == place and link.to == place }
    }
  }

  if before.is_empty() or after.is_empty() { return [] }

  // A new place is reached from one that was just left, or else it forks off one that's kept.
  source = before.first_where(place => not after.has(place)) else before[0]
  arriving = after.map(to => Link { player, from: if before.has(to) { to } else { source }, to })
  loose = before.filter(from => not arriving.any(link => link.from == from))
  arriving + loose.map(from => Link { player, from, to: after[0] })
}

pub fn Column.bundle_at(self, place: Place) -> read Bundle {
  @bundles.first_where(bundle => bundle.place == place) else panic("links end in bundles")
}
