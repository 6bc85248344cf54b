// Threads each player's cable through the periods. This settles what is bundled and what is joined
// to what, and leaves the order and the heights to layout.stet.
import ./extents { Extents, are_enough_for, cable_extents, is_past_start, reaches }
import ./gaps { Gaps }
import ./lineups {
  Period, are_distinct, have_no_repeats, is_busy, is_forked, is_member, is_playing,
}

// Players who are in no band have a dotted place, with whoever left the same band when they did.
// Someone in a hidden band has a hollow one. A stem is just a point for a cable to fork from, and
// says nothing of what its player was doing then. A hollow place or a stem is one player's, and
// goes by their name.
pub type Role = band | dotted | hollow | stem

// What makes a bundle the same one from column to column: its name, and the column that it began
// in.
pub data Place { name: Text, since: Int, role: Role = :band }

// The players are in order from the top. `top` is the height of the first one's cable.
pub data Bundle { place: Place, players: List<Text>, top: Int = 0 }

// A piece of cable from one column to the next.
pub data Link { player: Text, from: Place, to: Place }

// `links` are those that arrive from the column before.
pub data Column { bundles: List<Bundle> = [], links: List<Link> = [] }

pub spec fn is_bundled(bundles: [Bundle], band: Text, player: Text) -> Bool {
  any bundle in bundles {
    bundle.place.role == :band and bundle.place.name == band and bundle.players.has(player)
  }
}

pub spec fn shows(bundles: [Bundle], period: Period) -> Bool {
  every band: Text {
    every player: Text {
      is_bundled(bundles, band, player) == is_member(period, band, player)
    }
  }
}

pub spec fn has_role(bundles: [Bundle], player: Text, role: Role) -> Bool {
  any bundle in bundles { bundle.place.role == role and bundle.players.has(player) }
}

// Just those in a hidden band have a hollow place, and nobody who's in any band has a dotted one.
pub spec fn owns_up(bundles: [Bundle], period: Period) -> Bool {
  every player: Text {
    has_role(bundles, player, :hollow) == period.hollow.has(player)
      and if has_role(bundles, player, :dotted) { not is_busy(period, player) }
  }
}

pub spec fn is_at(bundles: [Bundle], player: Text, place: Place) -> Bool {
  any bundle in bundles { bundle.place == place and bundle.players.has(player) }
}

pub spec fn are_joined(before: [Bundle], after: [Bundle], links: [Link]) -> Bool {
  has_no_strays(before, after, links)
    and every player: Text { has_no_loose_end(player, before, after, links) }
}

// Every link runs between two places of its own player.
spec fn has_no_strays(before: [Bundle], after: [Bundle], links: [Link]) -> Bool {
  every link in links {
    is_at(before, link.player, link.from) and is_at(after, link.player, link.to)
  }
}

// Someone who's in both columns is linked at each of their places, and runs on wherever they stay.
spec fn has_no_loose_end(player: Text, before: [Bundle], after: [Bundle], links: [Link]) -> Bool {
  every from: Place {
    every to: Place {
      if is_at(before, player, from) and is_at(after, player, to) {
        (any link in links { link.player == player and link.from == from })
          and (any link in links { link.player == player and link.to == to })
          and (from != to or links.has(Link { player, from, to }))
      }
    }
  }
}

// Someone who's in a shown band in `after` has a way into one from each shown band that they were
// in, or else from wherever they were.
pub spec fn lead_into_bands(
  player: Text,
  before: [Bundle],
  after: [Bundle],
  links: [Link],
) -> Bool {
  every from: Place {
    if is_at(before, player, from)
        and has_role(after, player, :band)
        and (from.role == :band or not has_role(before, player, :band)) {
      any link in links {
        link.player == player and link.from == from and link.to.role == :band
      }
    }
  }
}

// Nobody has two places that aren't bands.
spec fn have_one_place_aside(bundles: [Bundle]) -> Bool {
  every one in bundles {
    every other in bundles {
      every player in one.players {
        if other.players.has(player) and one.place.role != :band and other.place.role != :band {
          one.place == other.place
        }
      }
    }
  }
}

pub spec fn has_cable(bundles: [Bundle], player: Text) -> Bool {
  any bundle in bundles { bundle.players.has(player) }
}

pub spec fn forks_after(periods: [Period], at: Int, player: Text) -> Bool {
  0 <= at < periods.size - 1 and is_forked(periods[at + 1], player)
}

// There's nothing of the player's in this column, unless it's a point to fork from into the next.
pub spec fn has_at_most_a_stem(
  bundles: [Bundle],
  periods: [Period],
  at: Int,
  player: Text,
) -> Bool {
  every role: Role {
    if has_role(bundles, player, role) { role == :stem and forks_after(periods, at, player) }
  }
}

// No two bundles are at one place, nobody is twice in a bundle, and nobody who's dotted or at a
// stem is anywhere else as well.
pub spec fn have_no_doubles(bundles: [Bundle]) -> Bool {
  every i in 0..bundles.size {
    are_distinct(bundles[i].players)
      and every j in 0..bundles.size { i == j or are_separate(bundles[i], bundles[j]) }
  }
}

spec fn are_separate(one: Bundle, other: Bundle) -> Bool {
  one.place != other.place
    and if one.place.role is :dotted | :stem {
      every player in one.players { not other.players.has(player) }
    } else {
      one.place.role != other.place.role or one.place.name != other.place.name
    }
}

// In the whole chart, a career's first stem is dotted, since nobody was in a band before that.
pub fn thread(
  periods: [Period],
  is_narrowed: Bool = false,
  left_out: Gaps = Set(),
) -> List<Column> {
  claim result.size == periods.size
  claim every at in 0..result.size { shows(result[at].bundles, periods[at]) }
  claim every at in 0..result.size { owns_up(result[at].bundles, periods[at]) }
  claim every at in 0..result.size {
    if have_no_repeats(periods[at].lineups) { have_no_doubles(result[at].bundles) }
  }

  claim result.size == 0 or result[0].links.is_empty()
  claim every at in 1..result.size {
    are_joined(result[at - 1].bundles, result[at].bundles, result[at].links)
  }

  claim every at in 1..result.size {
    every player: Text {
      lead_into_bands(player, result[at - 1].bundles, result[at].bundles, result[at].links)
    }
  }

  // A cable is in every column between its two ends that isn't left out, whether or not its player
  // is in a band.
  claim every player: Text {
    every last in 0..result.size {
      every at in 0..last {
        every first in 0..at {
          if has_cable(result[first].bundles, player) and has_cable(result[last].bundles, player) {
            has_cable(result[at].bundles, player) or left_out.has((player, at))
          }
        }
      }
    }
  }

  // It never starts as two.
  claim every player: Text {
    every at in 1..result.size {
      if is_forked(periods[at], player) { has_cable(result[at - 1].bundles, player) }
    }
  }

  // A narrowed cable is only ever dotted between two columns in which its player is in a band.
  claim every player: Text {
    every at in 0..result.size {
      if is_narrowed and has_role(result[at].bundles, player, :dotted) {
        (any earlier in 0..at { is_busy(periods[earlier], player) })
          and any later in at + 1..periods.size { is_busy(periods[later], player) }
      }
    }
  }

  // Between two such columns, someone who's in no band is dotted just where that isn't left out.
  claim every player: Text {
    every at in 0..result.size {
      if not is_busy(periods[at], player)
          and (any earlier in 0..at { is_busy(periods[earlier], player) })
          and any later in at + 1..periods.size { is_busy(periods[later], player) } {
        has_role(result[at].bundles, player, :dotted) == not left_out.has((player, at))
      }
    }
  }

  claim every player: Text {
    every at in 0..result.size {
      if left_out.has((player, at)) and not is_busy(periods[at], player) {
        has_at_most_a_stem(result[at].bundles, periods, at, player)
      }
    }
  }

  extents = cable_extents(periods)

  // A cable reaches every column between two in which its player is in a band.
  prove every player: Text {
    every at in 0..periods.size {
      if (any earlier in 0..at { is_busy(periods[earlier], player) })
          and any later in at + 1..periods.size { is_busy(periods[later], player) } {
        is_past_start(extents, player, at)
      }
    }
  }

  var columns = List<Column>()
  for at in 0..periods.size {
    invariant columns.size == at
    invariant every done in 0..at {
      has_cables_for(columns[done].bundles, periods, done, extents, left_out)
    }

    invariant every done in 0..at {
      are_dotted_in(columns[done].bundles, periods, done, extents, left_out)
    }

    before = columns.last()?.bundles else []
    columns.push(column_after(before, periods, at, extents, is_narrowed, left_out))
  }

  columns
}

spec fn has_cables_for(
  bundles: [Bundle],
  periods: [Period],
  at: Int,
  extents: Extents,
  left_out: Gaps,
) -> Bool {
  require 0 <= at < periods.size

  every player: Text {
    has_cable(bundles, player)
      == (is_busy(periods[at], player) or is_idle(periods, at, extents, left_out, player))
  }
}

// They have a place in this column, though they're in no band.
spec fn is_idle(
  periods: [Period],
  at: Int,
  extents: Extents,
  left_out: Gaps,
  player: Text,
) -> Bool {
  require 0 <= at < periods.size

  reaches(extents, player, at)
    and not is_busy(periods[at], player)
    and (not left_out.has((player, at)) or forks_after(periods, at, player))
}

// Past the start of a cable, a stem is just what stands in for a gap that's left out.
spec fn have_stems_for(bundles: [Bundle], at: Int, extents: Extents, left_out: Gaps) -> Bool {
  every player: Text {
    (if has_role(bundles, player, :dotted) { not left_out.has((player, at)) })
      and if has_role(bundles, player, :stem) and is_past_start(extents, player, at) {
        left_out.has((player, at))
      }
  }
}

// Past its start, a cable that's in no band is dotted, unless it's left out.
spec fn are_dotted_in(
  bundles: [Bundle],
  periods: [Period],
  at: Int,
  extents: Extents,
  left_out: Gaps,
) -> Bool {
  require 0 <= at < periods.size

  every player: Text {
    is_busy(periods[at], player)
      or if left_out.has((player, at)) {
        has_at_most_a_stem(bundles, periods, at, player)
      } else {
        has_role(bundles, player, :dotted) or not is_past_start(extents, player, at)
      }
  }
}

spec fn has_no_dotted_stem(bundles: [Bundle], extents: Extents, at: Int) -> Bool {
  every player: Text {
    if has_role(bundles, player, :dotted) { is_past_start(extents, player, at) }
  }
}

fn column_after(
  before: [Bundle],
  periods: [Period],
  at: Int,
  extents: Extents,
  is_narrowed: Bool,
  left_out: Gaps,
) -> Column {
  proved require 0 <= at < periods.size and are_enough_for(extents, periods[at], at)
  claim shows(result.bundles, periods[at]) and owns_up(result.bundles, periods[at])
  claim if have_no_repeats(periods[at].lineups) { have_no_doubles(result.bundles) }
  claim has_cables_for(result.bundles, periods, at, extents, left_out)
  claim have_stems_for(result.bundles, at, extents, left_out)
  claim are_dotted_in(result.bundles, periods, at, extents, left_out)
  claim if is_narrowed { has_no_dotted_stem(result.bundles, extents, at) }
  claim are_joined(before, result.bundles, result.links)
  claim if before.is_empty() { result.links.is_empty() }
  claim have_one_place_aside(result.bundles)
  claim every player: Text {
    if have_one_place_aside(before) {
      lead_into_bands(player, before, result.bundles, result.links)
    }
  }

  bundles = in_bands(periods[at], before, at)
    + in_hidden_bands(periods[at], before, at)
    + in_no_band(periods, before, at, extents, is_narrowed, left_out)
  links = links_between(before, bundles, extents.keys())
  if at != lineups.first_ruled_column { return Column { bundles, links } }
  Column { bundles, links: links + ties(before, bundles, extents.keys()) }
}

// Someone who comes in from the left edge in two bands forked out of sight, so they fork again
// here.
fn ties(before: [Bundle], after: [Bundle], players: [Text]) -> List<Link> {
  claim has_no_strays(before, after, result)

  players.flat_map(player => {
    kept = places_of(player, before).filter(place => places_of(player, after).has(place))
    kept.filter(to => to != kept[0]).map(to => Link { player, from: kept[0], to })
  })
}

fn links_between(before: [Bundle], after: [Bundle], players: [Text]) -> List<Link> {
  proved require every player: Text {
    if has_cable(after, player) { players.has(player) }
  }

  claim are_joined(before, after, result)
  claim every player: Text {
    if have_one_place_aside(before) { lead_into_bands(player, before, after, result) }
  }

  var links = List<Link>()
  for i, player in players {
    invariant every done in players[..i] { has_no_loose_end(done, before, after, links) }
    invariant every done in players[..i] {
      if have_one_place_aside(before) { lead_into_bands(done, before, after, links) }
    }

    links += connect(player, places_of(player, before), places_of(player, after))
  }

  links
}

fn in_bands(period: Period, before: [Bundle], at: Int) -> List<Bundle> {
  claim shows(result, period) and every bundle in result { bundle.place.role == :band }
  claim if have_no_repeats(period.lineups) { have_no_doubles(result) }
  claim every player: Text { has_cable(result, player) == is_playing(period, player) }

  period.lineups.map(lineup => Bundle {
    place: place_after(before, lineup.band, :band, at),
    players: lineup.players,
  })
}

// A place lasts from one hidden band to the next, so that the time in them is one stretch.
fn in_hidden_bands(period: Period, before: [Bundle], at: Int) -> List<Bundle> {
  claim every bundle in result { bundle.place.role == :hollow }
  claim have_one_place_aside(result)
  claim have_no_doubles(result)
  claim every player: Text { has_cable(result, player) == period.hollow.has(player) }

  lineups.distinct(period.hollow)
    .map(player => Bundle { place: place_after(before, player, :hollow, at), players: [player] })
}

fn place_after(before: [Bundle], name: Text, role: Role, at: Int) -> Place {
  claim result.name == name and result.role == role

  since = before.first_where(it => it.place.name == name and it.place.role == role)?.place.since
  Place { name, since: since else at, role }
}

fn in_no_band(
  periods: [Period],
  before: [Bundle],
  at: Int,
  extents: Extents,
  is_narrowed: Bool,
  left_out: Gaps,
) -> List<Bundle> {
  proved require 0 <= at < periods.size
  claim every bundle in result { bundle.place.role is :dotted | :stem }
  claim if is_narrowed { has_no_dotted_stem(result, extents, at) }
  claim have_no_doubles(result) and have_stems_for(result, at, extents, left_out)
  claim every player: Text {
    has_cable(result, player) == is_idle(periods, at, extents, left_out, player)
  }

  var idle = Map<Place, List<Text>>()
  for player, (first, last) in extents {
    invariant every place, group in idle { are_distinct(group) and place.role is :dotted | :stem }

    invariant every place, group in idle {
      every one in group {
        if place.role == :stem {
          left_out.has((one, at)) or not is_past_start(extents, one, at)
        } else {
          not left_out.has((one, at)) and (not is_narrowed or is_past_start(extents, one, at))
        }
      }
    }

    invariant every key, group in idle {
      every other, others in idle {
        key == other or every one in group { not others.has(one) }
      }
    }

    invariant every one: Text {
      (any _, group in idle { group.has(one) })
        == (not _rest.has(one) and is_idle(periods, at, extents, left_out, one))
    }

    if not first <= at <= last or periods[at].is_busy(player) { continue }
    is_left_out = left_out.has((player, at))
    if is_left_out and not (at + 1 < periods.size and periods[at + 1].forks(player)) { continue }
    place = if is_left_out or (is_narrowed and at == first) {
      Place { name: player, since: at, role: :stem }
    } else {
      dotted_place(player, before, at)
    }

    idle.get_or_insert(place, []).push(player)
  }

  idle.map((place, players) => Bundle { place, players })
}

fn dotted_place(player: Str, before: [Bundle], at: Int) -> Place {
  former = places_of(player, before).first() else Place { name: "", since: at }
  since = if former.role == :dotted { former.since } else { at }
  Place { name: former.name, since, role: :dotted }
}

pub fn places_of(player: Str, bundles: [Bundle]) -> List<Place> {
  claim every place: Place { result.has(place) == is_at(bundles, player, place) }

  bundles.filter_map(bundle => if bundle.players.has(player) { some(bundle.place) } else { none })
}

// Joins a player's places in one column to those in the next. No end is left loose, so a cable that
// goes from one place to two has to fork.
fn connect(player: Text, before: [Place], after: [Place]) -> List<Link> {
  claim every link in result {
    link.player == player and before.has(link.from) and after.has(link.to)
  }

  claim every to in after {
    before.is_empty() or any link in result { link.to == to }
  }

  claim every from in before {
    after.is_empty() or any link in result { link.from == from }
  }

  claim every place in before {
    if after.has(place) {
      any link in result { link.from == place and link.to == place }
    }
  }

  claim every from in before {
    if (any to in after { to.role == :band })
        and (from.role == :band or every other in before { other == from }) {
      any link in result { link.from == from and link.to.role == :band }
    }
  }

  if before.is_empty() or after.is_empty() { return [] }

  // A new place is reached from one that was just left, or else it forks off one that's kept.
  source = before.first_where(place => not after.has(place)) else before[0]
  arriving = after.map(to => Link { player, from: if before.has(to) { to } else { source }, to })

  // A place that's left leads on to a shown band if there's one, even if it leads to a hollow one
  // too, so that a straight career has a way there.
  onward = after.first_where(place => place.role == :band) else after[0]
  left = before.filter(from => not after.has(from))
  loose = left.filter(from => not arriving.any(it => it.from == from and it.to.role == onward.role))
  arriving + loose.map(from => Link { player, from, to: onward })
}

pub fn Column.bundle_at(self, place: Place) -> read Bundle {
  @bundles.first_where(bundle => bundle.place == place) else panic("links end in bundles")
}
