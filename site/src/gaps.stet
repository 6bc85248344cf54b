// Finds the long gaps in each career, which the chart can leave out.
import ./lineups { Period, is_busy }

const longest_short_gap = 24

// Each player, with each column that lies in one of their long gaps.
pub type Gaps = Set<(Text, Int)>

// They're in a band in these two columns, and in none in between.
pub spec fn is_gap(periods: [Period], player: Text, left: Int, back: Int) -> Bool {
  0 <= left < back < periods.size
    and is_busy(periods[left], player)
    and is_busy(periods[back], player)
    and every at in left + 1..back { not is_busy(periods[at], player) }
}

pub spec fn is_in_long_gap(periods: [Period], player: Text, at: Int) -> Bool {
  any back in at + 1..periods.size {
    any left in 0..at {
      is_gap(periods, player, left, back) and periods[back].first - periods[left].last - 1 > 24
    }
  }
}

// Everyone's long gaps but the chosen player's. A hidden band counts as a band.
pub fn long_gaps(periods: [Period], chosen: Text? = none) -> Gaps {
  claim every player: Text {
    every at: Int {
      result.has((player, at)) == (chosen != player and is_in_long_gap(periods, player, at))
    }
  }

  var found = Set<(Text, Int)>(), latest = Map<Text, Int>()
  for back, period in periods {
    for player in period.busy_players() {
      if chosen != player
          and latest.get(player) is some(left)
          and period.first - periods[left].last - 1 > longest_short_gap {
        for at in left + 1..back { found.add((player, at)) }
      }

      latest[player] = back
    }
  }

  found
}
