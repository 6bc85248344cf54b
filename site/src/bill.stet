// A year's bill: every lineup that played in it, with who was on which instrument.
import ./dates { Month }
import ./lineups { Lineup, Period }
import ./runs { Span }
import ./stints { Instrument, Stint }

pub data Act { lineup: Lineup, span: Span }

// A band that changed during the year has an act for each lineup, so that nobody is put on a stage
// with someone that they never played with.
pub fn acts_in(periods: [Period], year: Int) -> List<Act> {
  var acts = List<Act>()
  for period in periods {
    if dates.year_of(period.first) != year { continue }
    for lineup in period.lineups {
      match acts.find_where(act => act.lineup == lineup and act.span.to == period.first - 1) {
        some(index) => acts[index].span.to = period.last
        none => acts.push(Act { lineup, span: Span { from: period.first, to: period.last } })
      }
    }
  }

  acts.sorted_by(act => act.lineup.band)
}

// It's none for an act that lasted all year.
pub fn Act.months(self) -> Text? {
  (from, to) = (dates.month_name(@span.from), dates.month_name(@span.to))
  match @span.to - @span.from {
    11 => none
    0 => some(from)
    else => some("{from}–{to}")
  }
}

// This goes by the act's first month, so a change of instrument during the act doesn't show. Of
// several stints that cover that month, it takes the first that was entered.
pub fn Act.instrument_of(self, player: Str, entered: [Stint]) -> Instrument {
  entered.first_where(
    it => it.player == player and it.band == @lineup.band and it.covers(@span.from)
  )?.instrument else panic("everyone in a lineup has a stint")
}
