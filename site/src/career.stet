// Who a player played with, and for how long.
import ./dates { Month }
import ./lineups { Period, distinct }

pub data Bandmate { key name: Text, months: Int = 0, bands: List<Text> = [] }

// The longest-standing bandmates come first. A month together counts once, even if it was spent in
// two bands. Months after `today` don't count, so someone who shares only those has 0.
pub fn bandmates(periods: [Period], player: Str, today: Month) -> List<Bandmate> {
  var found = Map<Text, Bandmate>()
  for period in periods {
    own = period.lineups.filter(lineup => lineup.players.has(player))
    for name in distinct(own.flat_map(lineup => lineup.players)) {
      if name == player { continue }
      shared = own.filter(lineup => lineup.players.has(name)).map(lineup => lineup.band)
      edit mate = found.get_or_insert(name, Bandmate { name })
      mate.months += max(0, min(period.last, today) - period.first + 1)
      mate.bands = distinct(mate.bands + shared)
    }
  }

  found.values().sorted_by(mate => -mate.months)
}
