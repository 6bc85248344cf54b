// What the keeper has asked to see, and which bands and turning points that leaves.
import unicode
import ./dates { Month, Year }
import ./lineups { Period, are_distinct, distinct }
import ./scene { Renaming, Scene }
import ./spelling { find_name, is_same_name }
import ./stints { Stint }
import ./story { Event }
import ./words { possessive }

pub type Subject = town | family(band: Text) | career(player: Text)

// Both ends count, and either may be left open.
pub data Years { first: Year? = none, last: Year? = none } where are_in_order(first, last)

pub data Narrowing { subject: Subject = :town, years: Years = Years {} }

pub table BadYears | field: Literal | advice: Str {
  first            | "first"        | "Write the first year as 1984, from 1800 to 2099, or leave it blank."
  last             | "last"         | "Write the last year as 1986, from 1800 to 2099, or leave it blank."
  backward         | "last"         | "The last year can't be before the first."
}

fn are_in_order(first: Year?, last: Year?) -> Bool {
  (first else dates.earliest_year) <= (last else dates.latest_year)
}

pub fn Years.parse(typed_first: Str, typed_last: Str) -> Years {
  (first, last) = (year_in(typed_first, :first), year_in(typed_last, :last))
  if not are_in_order(first, last) { fail BadYears.backward }
  Years { first, last }
}

fn year_in(typed: Str, mistake: BadYears) -> Year? {
  word = unicode.trim(typed)
  if word.is_empty() { return none }
  year = dates.parse_year(word) else fail mistake
  year
}

pub fn Years.take_in(self, month: Month) -> Bool {
  claim result
    == ((if @first is some(first) { month >= first * 12 })
      and (if @last is some(last) { month < (last + 1) * 12 }))

  year = dates.year_of(month)
  (@first else year) <= year <= (@last else year)
}

spec fn has_played(entered: [Stint], player: Text, band: Text) -> Bool {
  any stint in entered { stint.player == player and stint.band == band }
}

spec fn belongs_to(subject: Subject, entered: [Stint], band: Text) -> Bool {
  match subject {
    :town => any stint in entered { stint.band == band }
    :family(head) => any stint in entered {
      stint.band == head and has_played(entered, stint.player, band)
    }
    :career(player) => has_played(entered, player, band)
  }
}

fn Subject.bands(self, entered: [Stint]) -> List<Text> {
  claim every band: Text { result.has(band) == belongs_to(self, entered, band) }
  claim are_distinct(result)

  match self {
    :town => distinct(entered.map(stint => stint.band))
    :family(head) => {
      bands_of(entered.filter(stint => stint.band == head).map(stint => stint.player), entered)
    }
    :career(player) => bands_of([player], entered)
  }
}

fn bands_of(players: [Text], entered: [Stint]) -> List<Text> {
  distinct(entered.filter(stint => players.has(stint.player)).map(stint => stint.band))
}

// The bands are found from the whole scene, and only then do the years hide any.
pub fn Narrowing.bands(self, entered: [Stint], whole: [Period]) -> List<Text> {
  claim are_distinct(result)
  claim every band: Text {
    result.has(band)
      == (belongs_to(@subject, entered, band) and any period in whole {
        @years.take_in(period.first) and any lineup in period.lineups { lineup.band == band }
      })
  }

  within = whole.filter(period => @years.take_in(period.first))
  playing = Set.of(within.flat_map(period => period.lineups.map(lineup => lineup.band)))
  @subject.bands(entered).filter(band => playing.has(band))
}

// The turning points that fall in the years and name a shown band.
pub fn story_of(whole: [Event], shown: [Text], years: Years) -> List<Event> {
  claim every event: Event {
    result.has(event)
      == (whole.has(event)
        and years.take_in(event.month)
        and any band in shown { band == event.band or event.other_bands.has(band) })
  }

  whole.filter(event => {
    years.take_in(event.month)
      and (shown.has(event.band) or event.other_bands.any(band => shown.has(band)))
  })
}

// The subject after a correction, which may rename it in every stint.
pub fn Subject.renamed(self, former: Stint, typed: Stint, renaming: Renaming) -> Subject {
  match self {
    :family(band) if renaming.band and is_same_name(band, former.band) => :family(typed.band)
    :career(player) if renaming.player and is_same_name(player, former.player) =>
      :career(typed.player)
    else => self
  }
}

// The subject as the scene now spells it, or none if its name has left the scene.
pub fn Subject.found_in(self, kept: Scene) -> Subject? {
  match self {
    :town => some(self)
    :family(band) => some(:family(try find_name(band, kept.bands())))
    :career(player) => some(:career(try find_name(player, kept.players())))
  }
}

pub fn Narrowing.label(self) -> Text {
  subject = match @subject {
    :town => "The whole town"
    :family(band) => "{possessive(band)} family"
    :career(player) => "{possessive(player)} bands"
  }

  match (@years.first, @years.last) {
    (none, none) => subject
    (some(first), none) => "{subject}, from {first}"
    (none, some(last)) => "{subject}, up to {last}"
    (some(first), some(last)) if first == last => "{subject}, in {first}"
    (some(first), some(last)) => "{subject}, {first} to {last}"
  }
}
