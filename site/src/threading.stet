// Threads each player's cable through the periods. This settles what is bundled and what is joined
// to what, and leaves the order and the heights to layout.stet.
import ./braid { Bundle, Column, Place, Role, has_cable, has_role, have_no_doubles, owns_up, shows }
import ./extents { are_enough_for, is_past_start }
import ./gaps { Gaps }
import ./idling { Course, are_on_course, has_at_most_a_stem }
import ./joins { are_joined, have_one_place_aside, lead_into_bands }
import ./lineups { Period, first_ruled_column, have_no_repeats, is_busy, is_forked, is_playing }

// In the whole chart, a career's first stem is dotted, since nobody was in a band before that.
pub fn thread(
  periods: [Period],
  is_narrowed: Bool = false,
  left_out: Gaps = Set(),
) -> List<Column> {
  claim result.size == periods.size
  claim every at in 0..result.size { shows(result[at].bundles, periods[at]) }
  claim every at in 0..result.size { owns_up(result[at].bundles, periods[at]) }
  claim every at in 0..result.size {
    if have_no_repeats(periods[at].lineups) { have_no_doubles(result[at].bundles) }
  }

  claim result.size == 0 or result[0].links.is_empty()
  claim every at in 1..result.size {
    are_joined(result[at - 1].bundles, result[at].bundles, result[at].links)
  }

  claim every at in 1..result.size {
    every player: Text {
      lead_into_bands(player, result[at - 1].bundles, result[at].bundles, result[at].links)
    }
  }

  // A cable is in every column between its two ends that isn't left out, whether or not its player
  // is in a band.
  claim every player: Text {
    every last in 0..result.size {
      every at in 0..last {
        every first in 0..at {
          if has_cable(result[first].bundles, player) and has_cable(result[last].bundles, player) {
            has_cable(result[at].bundles, player) or left_out.has((player, at))
          }
        }
      }
    }
  }

  // It never starts as two.
  claim every player: Text {
    every at in 1..result.size {
      if is_forked(periods[at], player) { has_cable(result[at - 1].bundles, player) }
    }
  }

  // A narrowed cable is only ever dotted between two columns in which its player is in a band.
  claim every player: Text {
    every at in 0..result.size {
      if is_narrowed and has_role(result[at].bundles, player, :dotted) {
        (any earlier in 0..at { is_busy(periods[earlier], player) })
          and any later in at + 1..periods.size { is_busy(periods[later], player) }
      }
    }
  }

  // Between two such columns, someone who's in no band is dotted just where that isn't left out.
  claim every player: Text {
    every at in 0..result.size {
      if not is_busy(periods[at], player)
          and (any earlier in 0..at { is_busy(periods[earlier], player) })
          and any later in at + 1..periods.size { is_busy(periods[later], player) } {
        has_role(result[at].bundles, player, :dotted) == not left_out.has((player, at))
      }
    }
  }

  claim every player: Text {
    every at in 0..result.size {
      if left_out.has((player, at)) and not is_busy(periods[at], player) {
        has_at_most_a_stem(result[at].bundles, periods, at, player)
      }
    }
  }

  course = Course { periods, extents: extents.cable_extents(periods), is_narrowed, left_out }

  // A cable reaches every column between two in which its player is in a band.
  prove every player: Text {
    every at in 0..periods.size {
      if (any earlier in 0..at { is_busy(periods[earlier], player) })
          and any later in at + 1..periods.size { is_busy(periods[later], player) } {
        is_past_start(course.extents, player, at)
      }
    }
  }

  var columns = List<Column>()
  for at in 0..periods.size {
    invariant columns.size == at
    invariant every done in 0..at { are_on_course(columns[done].bundles, course, done) }
    invariant every done in 0..at { have_cables_for(columns[done].bundles, periods[done]) }

    before = columns.last()?.bundles else []
    columns.push(column_after(before, course, at))
  }

  columns
}

// Everyone in a band has a cable, and any other cable is dotted or a stem.
spec fn have_cables_for(bundles: [Bundle], period: Period) -> Bool {
  every player: Text {
    has_role(bundles, player, :band) == is_playing(period, player)
      and has_cable(bundles, player)
        == (is_busy(period, player)
          or has_role(bundles, player, :dotted)
          or has_role(bundles, player, :stem))
  }
}

fn column_after(before: [Bundle], course: Course, at: Int) -> Column {
  proved require 0 <= at < course.periods.size
  proved require are_enough_for(course.extents, course.periods[at], at)
  claim shows(result.bundles, course.periods[at]) and owns_up(result.bundles, course.periods[at])
  claim if have_no_repeats(course.periods[at].lineups) { have_no_doubles(result.bundles) }
  claim are_on_course(result.bundles, course, at)
  claim have_cables_for(result.bundles, course.periods[at])
  claim are_joined(before, result.bundles, result.links)
  claim if before.is_empty() { result.links.is_empty() }
  claim have_one_place_aside(result.bundles)
  claim every player: Text {
    if have_one_place_aside(before) {
      lead_into_bands(player, before, result.bundles, result.links)
    }
  }

  (period, players) = (course.periods[at], course.extents.keys())
  bundles = in_bands(period, before, at)
    + in_hidden_bands(period, before, at)
    + course.idle_bundles(before, at)
  links = joins.links_between(before, bundles, players)
  ties = if at == first_ruled_column { joins.ties(before, bundles, players) } else { [] }
  Column { bundles, links: links + ties }
}

fn in_bands(period: Period, before: [Bundle], at: Int) -> List<Bundle> {
  claim shows(result, period) and every bundle in result { bundle.place.role == :band }
  claim if have_no_repeats(period.lineups) { have_no_doubles(result) }
  claim every player: Text { has_cable(result, player) == is_playing(period, player) }

  period.lineups.map(lineup => Bundle {
    place: place_after(before, lineup.band, :band, at),
    players: lineup.players,
  })
}

// A place lasts from one hidden band to the next, so that the time in them is one stretch.
fn in_hidden_bands(period: Period, before: [Bundle], at: Int) -> List<Bundle> {
  claim every bundle in result { bundle.place.role == :hollow }
  claim have_one_place_aside(result)
  claim have_no_doubles(result)
  claim every player: Text { has_cable(result, player) == period.hollow.has(player) }

  lineups.distinct(period.hollow)
    .map(player => Bundle { place: place_after(before, player, :hollow, at), players: [player] })
}

fn place_after(before: [Bundle], name: Text, role: Role, at: Int) -> Place {
  claim result.name == name and result.role == role

  since = before.first_where(it => it.place.name == name and it.place.role == role)?.place.since
  Place { name, since: since else at, role }
}
