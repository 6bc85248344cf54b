// What stands for a player while they're in no band: a dotted cable, a stem, or nothing.
import ./braid { Bundle, Place, Role, has_role, have_no_doubles, places_of }
import ./extents { Extents, is_past_start, reaches }
import ./gaps { Gaps }
import ./lineups { Period, are_distinct, is_busy, is_forked }

// All that decides which columns a player's cable is in.
pub data Course { periods: [Period], extents: Extents, is_narrowed: Bool, left_out: read Gaps }

pub spec fn forks_after(periods: [Period], at: Int, player: Text) -> Bool {
  0 <= at < periods.size - 1 and is_forked(periods[at + 1], player)
}

// There's nothing of the player's in this column, unless it's a point to fork from into the next.
pub spec fn has_at_most_a_stem(
  bundles: [Bundle],
  periods: [Period],
  at: Int,
  player: Text,
) -> Bool {
  every role: Role {
    if has_role(bundles, player, role) { role == :stem and forks_after(periods, at, player) }
  }
}

// Their cable reaches this column, though they're in no band.
spec fn is_idle(course: Course, at: Int, player: Text) -> Bool {
  0 <= at < course.periods.size
    and reaches(course.extents, player, at)
    and not is_busy(course.periods[at], player)
}

spec fn is_dotted(course: Course, at: Int, player: Text) -> Bool {
  is_idle(course, at, player)
    and not course.left_out.has((player, at))
    and (is_past_start(course.extents, player, at) or not course.is_narrowed)
}

spec fn has_stem(course: Course, at: Int, player: Text) -> Bool {
  is_idle(course, at, player)
    and if course.left_out.has((player, at)) {
      forks_after(course.periods, at, player)
    } else {
      course.is_narrowed and not is_past_start(course.extents, player, at)
    }
}

// Just those who should be dotted are, and just those who should have a stem have one.
pub spec fn are_on_course(bundles: [Bundle], course: Course, at: Int) -> Bool {
  every player: Text {
    has_role(bundles, player, :dotted) == is_dotted(course, at, player)
      and has_role(bundles, player, :stem) == has_stem(course, at, player)
  }
}

// The bundles of those who are in no band in the column `at`, which comes after `before`.
pub fn Course.idle_bundles(self, before: [Bundle], at: Int) -> List<Bundle> {
  proved require 0 <= at < @periods.size
  claim every bundle in result { bundle.place.role is :dotted | :stem }
  claim have_no_doubles(result) and are_on_course(result, self, at)

  var groups = Map<Place, List<Text>>()
  for player, _ in @extents {
    invariant every place, group in groups {
      are_distinct(group)
        and place.role is :dotted | :stem
        and every one in group { not _rest.has(one) and @role_of(one, at) == place.role }
    }

    invariant every key, group in groups {
      every other, others in groups {
        key == other or every one in group { not others.has(one) }
      }
    }

    invariant every one: Text {
      _rest.has(one) or @role_of(one, at) is none or any _, group in groups { group.has(one) }
    }

    role = @role_of(player, at) else continue
    groups.get_or_insert(place_for(player, role, before, at), []).push(player)
  }

  groups.map((place, players) => Bundle { place, players })
}

// It's none if they're in a band, or if nothing of theirs is drawn in this column.
fn Course.role_of(self, player: Text, at: Int) -> Role? {
  proved require 0 <= at < @periods.size
  claim (result == :dotted) == is_dotted(self, at, player)
  claim (result == :stem) == has_stem(self, at, player)
  claim result != :band and result != :hollow

  (first, last) = try @extents.get(player)
  if not first <= at <= last or @periods[at].is_busy(player) { return none }
  if @left_out.has((player, at)) {
    forks_next = at + 1 < @periods.size and @periods[at + 1].forks(player)
    return if forks_next { some(:stem) } else { none }
  }

  // Before a narrowed cable starts, its player may be in a hidden band, so dots could mislead.
  if @is_narrowed and at == first { some(:stem) } else { some(:dotted) }
}

// Those who left one band together share a dotted place, and keep it until they play again.
fn place_for(player: Text, role: Role, before: [Bundle], at: Int) -> Place {
  claim result.role == role

  if role == :stem { return Place { name: player, since: at, role } }
  former = places_of(player, before).first() else Place { name: "", since: at }
  Place { name: former.name, since: if former.role == :dotted { former.since } else { at }, role }
}
