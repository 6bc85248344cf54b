// The terms in which promises.stet states its rules. Those about the scene look only at the stints.
import ./braid { Column, Place, is_at }
import ./dates { Month }
import ./lineups { Period, are_distinct, is_busy, is_entered_for }
import ./stints { Stint }
import ./story { Event }

pub spec fn was_in(entered: [Stint], band: Text, player: Text, month: Month) -> Bool {
  any stint in entered {
    stint.band == band and stint.player == player and is_entered_for(stint, month)
  }
}

pub spec fn was_playing(entered: [Stint], player: Text, month: Month) -> Bool {
  any stint in entered { stint.player == player and is_entered_for(stint, month) }
}

// They were in some shown band, or in some hidden one if `is_shown` is false.
pub spec fn was_in_any(
  entered: [Stint],
  shown: [Text],
  is_shown: Bool,
  player: Text,
  month: Month,
) -> Bool {
  any stint in entered {
    shown.has(stint.band) == is_shown and stint.player == player and is_entered_for(stint, month)
  }
}

// This looks at no stint but the two players' own.
pub spec fn were_together(entered: [Stint], one: Text, other: Text, month: Month) -> Bool {
  any stint in entered {
    stint.player == one
      and is_entered_for(stint, month)
      and was_in(entered, stint.band, other, month)
  }
}

pub spec fn months_shared(entered: [Stint], one: Text, other: Text, from: Month, end: Int) -> Int {
  range_list(from, end).count(month => were_together(entered, one, other, month))
}

// `names` has everyone who was entered in the band for `last`, and nobody was from then to `month`.
pub spec fn is_last_lineup(
  entered: [Stint],
  band: Text,
  names: [Text],
  last: Month,
  month: Month,
) -> Bool {
  last < month
    and names.size > 0
    and are_distinct(names)
    and (every player: Text { names.has(player) == was_in(entered, band, player, last) })
    and every since in last + 1..month {
      every player: Text { not was_in(entered, band, player, since) }
    }
}

// The event follows a silent month, and is a reunion just when more than half of `names` are back.
pub spec fn is_earned(entered: [Stint], event: Event, names: [Text], last: Month) -> Bool {
  back = names.count(player => was_in(entered, event.band, player, event.month))
  last < event.month - 1 and (event.kind == :reunion) == (2 * back > names.size)
}

// A gap in the stints that were entered. `left` is the last month of one stay, and `back` is the
// first of the next.
pub spec fn is_between_stays(entered: [Stint], player: Text, left: Month, back: Month) -> Bool {
  was_playing(entered, player, left)
    and was_playing(entered, player, back)
    and every month in left + 1..back { not was_playing(entered, player, month) }
}

// A month, and the column that it's in.
pub data Spot { at: Size, month: Month }

pub spec fn is_on(periods: [Period], spot: Spot) -> Bool {
  spot.at < periods.size and periods[spot.at].first <= spot.month <= periods[spot.at].last
}

// `now` is in one of the player's gaps, and the months on either side of that are on the chart.
pub spec fn is_in_gap(
  entered: [Stint],
  periods: [Period],
  player: Text,
  left: Spot,
  now: Spot,
  back: Spot,
) -> Bool {
  is_between_stays(entered, player, left.month, back.month)
    and left.month < now.month < back.month
    and is_on(periods, left)
    and is_on(periods, now)
    and is_on(periods, back)
}

// The spot is under the ruler, and the player is drawn there as in a band, shown or hidden.
pub spec fn is_on_cable(periods: [Period], spot: Spot, player: Text) -> Bool {
  is_on(periods, spot) and not periods[spot.at].is_margin and is_busy(periods[spot.at], player)
}

// Each of the player's places in this column is reached from one of theirs in the column before.
pub spec fn is_linked_everywhere(posed: [Column], at: Int, player: Text) -> Bool {
  0 < at < posed.size and every place: Place {
    if is_at(posed[at].bundles, player, place) {
      any link in posed[at].links {
        link.player == player
          and link.to == place
          and is_at(posed[at - 1].bundles, player, link.from)
      }
    }
  }
}
