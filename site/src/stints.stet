// A stint is the one thing that the keeper enters: who played in which band, and when.
import json { Json }
import ./dates { Month, When }
import ./spelling { is_name, tidy }

pub table Instrument | label: Str {
  vocals             | "Vocals"
  guitar             | "Guitar"
  bass               | "Bass"
  drums              | "Drums"
  keys               | "Keys"
  horns              | "Horns"
  strings            | "Strings"
  other              | "Other"
}

pub Instrument is Json

// `to` is none for someone who's still in the band.
pub data Stint { player: Text, band: Text, instrument: Instrument, from: When, to: When? }
  where is_in_order(from, to)

pub Stint is Json

fn is_in_order(from: When, to: When?) -> Bool {
  end = to else return true
  from.first_month() <= end.last_month()
}

// Both ends count, so 1984 to 1986 takes in all of 1986.
pub fn Stint.covers(self, month: Month) -> Bool {
  @from.first_month() <= month and month <= (@to?.last_month() else month)
}

pub fn Stint.overlaps(self, first: Month, last: Month) -> Bool {
  @from.first_month() <= last and first <= (@to?.last_month() else first)
}

pub fn Stint.last_month(self, today: Month) -> Month {
  claim match @to {
    some(to) => result == to.year * 12 + (to.month else 12) - 1
    none => result == max(today, @from.year * 12 + (@from.month else 1) - 1)
  }

  @to?.last_month() else max(today, @from.first_month())
}

pub fn Stint.dates(self) -> Text {
  end = @to else return "since {@from.label()}"
  if end == @from { end.label() } else { "{@from.label()} to {end.label()}" }
}

// A stint as it's typed, in the form or in a spreadsheet.
pub data Typed {
  player: Text = "",
  band: Text = "",
  instrument: Instrument = :guitar,
  from: Text = "",
  to: Text = "",
}

pub table Mistake | field: Literal | advice: Str {
  no_player       | "player"       | "Say who played."
  no_band         | "band"         | "Say which band it was."
  bad_from        | "from"         | "Write when they joined as 1984 or Jun 1984, from 1800 to 2099."
  bad_to          | "to"           | "Write when they left as 1986 or Mar 1986, from 1800 to 2099, or leave it blank."
  backward        | "to"           | "They can't have left before they joined."
}

pub fn Typed.to_stint(self) -> Stint {
  claim if succeeds { is_name(result.player) and is_name(result.band) }

  (player, band) = (tidy(@player), tidy(@band))
  if player.is_empty() { fail Mistake.no_player }
  if band.is_empty() { fail Mistake.no_band }
  from = When.parse(@from) else fail Mistake.bad_from
  to = When.parse(@to)
  if to is none and not @to.is_blank() { fail Mistake.bad_to }
  if not is_in_order(from, to) { fail Mistake.backward }
  Stint { player, band, instrument: @instrument, from, to }
}

pub fn Stint.to_typed(self) -> Typed {
  to = @to?.label() else ""
  Typed { player: @player, band: @band, instrument: @instrument, from: @from.label(), to }
}
