// Who a player played with, and for how long.
import ./dates { Month }
import ./lineups { Period, distinct }

pub data Bandmate { key name: Text, months: Int = 0, bands: List<Text> = [] }

pub spec fn share_a_band(period: Period, one: Text, other: Text) -> Bool {
  any lineup in period.lineups { lineup.players.has(one) and lineup.players.has(other) }
}

pub spec fn are_mates(periods: [Period], one: Text, other: Text) -> Bool {
  one != other and any period in periods { share_a_band(period, one, other) }
}

pub spec fn months_together(periods: [Period], one: Text, other: Text, today: Month) -> Int {
  periods.sum(period => {
    months = max(0, min(period.last, today) + 1 - period.first)
    if share_a_band(period, one, other) { months } else { 0 }
  })
}

// The longest-standing bandmates come first. A month together counts once, even if it was spent in
// two bands. Months after `today` don't count, so someone who shares only those has 0.
pub fn bandmates(periods: [Period], player: Str, today: Month) -> List<Bandmate> {
  claim every mate in result {
    are_mates(periods, player, mate.name)
      and mate.months == months_together(periods, player, mate.name, today)
  }

  claim every name: Text {
    if are_mates(periods, player, name) {
      any mate in result { mate.name == name }
    }
  }

  var found = Map<Text, Bandmate>()
  for at, period in periods {
    invariant every name: Text { is_tallied(found, periods[..at], player, name, today) }

    own = period.lineups.filter(lineup => lineup.players.has(player))
    names = distinct(own.flat_map(lineup => lineup.players))
    for i, name in names {
      invariant every one: Text {
        if names[..i].has(one) {
          is_tallied(found, periods[..at + 1], player, one, today)
        } else {
          is_tallied(found, periods[..at], player, one, today)
        }
      }

      if name == player { continue }
      shared = own.filter(lineup => lineup.players.has(name)).map(lineup => lineup.band)
      edit mate = found.get_or_insert(name, Bandmate { name })
      mate.months += max(0, min(period.last, today) - period.first + 1)
      mate.bands = distinct(mate.bands + shared)
    }
  }

  found.values().sorted_by(mate => -mate.months)
}

// `found` has `name` just if they're a bandmate in these periods, and has their months.
spec fn is_tallied(
  found: Map<Text, Bandmate>,
  periods: [Period],
  player: Text,
  name: Text,
  today: Month,
) -> Bool {
  months = months_together(periods, player, name, today)
  found.has(name) == are_mates(periods, player, name)
    and if found.get(name) is some(mate) {
      mate.name == name and mate.months == months
    } else {
      name == player or months == 0
    }
}
