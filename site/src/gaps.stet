// Finds the long gaps in each career, which the chart can leave out.
import ./lineups { Period, is_busy }

const longest_short_gap = 24

// Each player, with each column that lies in one of their long gaps.
pub type Gaps = Set<(Text, Int)>

// They're in a band in these two columns, and in none in between.
pub spec fn is_gap(periods: [Period], player: Text, left: Int, back: Int) -> Bool {
  0 <= left < back < periods.size
    and is_busy(periods[left], player)
    and is_busy(periods[back], player)
    and every at in left + 1..back { not is_busy(periods[at], player) }
}

pub spec fn is_in_long_gap(periods: [Period], player: Text, at: Int) -> Bool {
  any back in 0..periods.size { is_in_long_gap_until(periods, player, at, back) }
}

spec fn is_in_long_gap_until(periods: [Period], player: Text, at: Int, back: Int) -> Bool {
  at < back and any left in 0..at {
    is_gap(periods, player, left, back) and periods[back].first - periods[left].last - 1 > 24
  }
}

// `latest` has the last column before `end` in which each player was in a band.
spec fn are_latest(latest: Map<Text, Int>, periods: [Period], end: Int) -> Bool {
  0 <= end <= periods.size
    and (every player, at in latest { 0 <= at < end and is_busy(periods[at], player) })
    and every player: Text {
      every at in 0..end {
        if is_busy(periods[at], player) { latest.get(player) is some(last) and at <= last }
      }
    }
}

// Everyone's long gaps but the chosen player's. A hidden band counts as a band.
pub fn long_gaps(periods: [Period], chosen: Text? = none) -> Gaps {
  claim every player: Text {
    every at: Int {
      result.has((player, at)) == (chosen != player and is_in_long_gap(periods, player, at))
    }
  }

  var found = Set<(Text, Int)>(), latest = Map<Text, Int>()
  for back, period in periods {
    invariant are_latest(latest, periods, back)
    invariant every player: Text {
      every at: Int {
        found.has((player, at))
          == (chosen != player
            and any done in 0..back { is_in_long_gap_until(periods, player, at, done) })
      }
    }

    add_gaps_until(edit found, periods, back, latest, chosen)
    playing = period.busy_players()
    spec before = latest
    for i, player in playing {
      invariant every one: Text {
        latest.get(one) == if playing[..i].has(one) { some(Int(back)) } else { before.get(one) }
      }

      latest[player] = back
    }
  }

  found
}

// Adds the long gaps of those who come back in this column.
fn add_gaps_until(
  edit found: Gaps,
  periods: [Period],
  back: Int,
  latest: Map<Text, Int>,
  chosen: Text?,
) {
  proved require 0 <= back < periods.size and are_latest(latest, periods, back)
  claim every one: Text {
    every at: Int {
      found.has((one, at))
        == ((old found).has((one, at))
          or (chosen != one and is_in_long_gap_until(periods, one, at, back)))
    }
  }

  playing = periods[back].busy_players()
  for i, player in playing {
    invariant every one: Text {
      every at: Int {
        found.has((one, at))
          == ((old found).has((one, at))
            or (playing[..i].has(one)
              and chosen != one
              and is_in_long_gap_until(periods, one, at, back)))
      }
    }

    if chosen != player { add_gap_until(edit found, periods, back, latest, player) }
  }
}

fn add_gap_until(
  edit found: Gaps,
  periods: [Period],
  back: Int,
  latest: Map<Text, Int>,
  player: Text,
) {
  proved require 0 <= back < periods.size and are_latest(latest, periods, back)
  proved require is_busy(periods[back], player)
  claim every one: Text {
    every at: Int {
      found.has((one, at))
        == ((old found).has((one, at))
          or (one == player and is_in_long_gap_until(periods, one, at, back)))
    }
  }

  left = latest.get(player) else return
  if periods[back].first - periods[left].last - 1 <= longest_short_gap { return }
  for next in left + 1..back {
    invariant every one: Text {
      every at: Int {
        found.has((one, at)) == ((old found).has((one, at)) or (one == player and left < at < next))
      }
    }

    found.add((player, next))
  }
}
