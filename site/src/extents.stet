// How far each player's cable reaches across the chart.
import ./lineups { Period, is_busy, is_forked }

// The first and last column of each player's cable.
pub type Extents = Map<Text, (Int, Int)>

pub spec fn reaches(extents: Extents, player: Text, at: Int) -> Bool {
  extents.get(player) is some((first, last)) and first <= at <= last
}

pub spec fn is_past_start(extents: Extents, player: Text, at: Int) -> Bool {
  extents.get(player) is some((first, last)) and first < at <= last
}

// A cable starts at most a column before its player is in a band, and ends while they're in one.
spec fn are_tight(extents: Extents, periods: [Period]) -> Bool {
  every player, (first, last) in extents {
    0 <= last < periods.size
      and is_busy(periods[last], player)
      and any at in 0..periods.size { at <= first + 1 and is_busy(periods[at], player) }
  }
}

// Everyone who's playing has a cable in this column, and those in two bands in the one before too.
pub spec fn are_enough_for(extents: Extents, period: Period, at: Int) -> Bool {
  every player: Text {
    if is_busy(period, player) { is_long_enough(extents, period, at, player) }
  }
}

spec fn is_long_enough(extents: Extents, period: Period, at: Int, player: Text) -> Bool {
  reaches(extents, player, at) and if is_forked(period, player) { reaches(extents, player, at - 1) }
}

// Someone who starts in two bands at once gets a column more, so that their cable has a stem to
// fork from.
pub fn cable_extents(periods: [Period]) -> Extents {
  claim every at in 0..periods.size { are_enough_for(result, periods[at], at) }
  claim are_tight(result, periods)

  var extents = Map<Text, (Int, Int)>()
  for at, period in periods { reach_to(edit extents, period, at) }

  extents
}

// Only the cables of those who are in a band have begun or been lengthened.
spec fn grow_to(after: Extents, before: Extents, period: Period, at: Int) -> Bool {
  every player, (first, last) in after {
    before.get(player) == some((first, last))
      or (is_busy(period, player) and last == at and (before.has(player) or first >= at - 1))
  }
}

fn reach_to(edit extents: Extents, period: Period, at: Size) {
  proved require every _, (first, last) in extents { first <= last < at }
  claim every _, (first, last) in extents { first <= last <= at }
  claim are_enough_for(extents, period, at)
  claim every player, (first, last) in old extents {
    extents.get(player) is some(now) and now.0 == first and now.1 >= last
  }

  claim grow_to(extents, old extents, period, at)

  playing = period.busy_players()
  for i, player in playing {
    invariant every _, (first, last) in extents { first <= last <= at }
    invariant every one, (first, _) in extents {
      if is_forked(period, one) { first < at }
    }

    invariant every done in playing[..i] { reaches(extents, done, at) }

    first = extents.get(player)?.0 else if period.forks(player) { at - 1 } else { at }
    extents[player] = (first, at)
  }
}
