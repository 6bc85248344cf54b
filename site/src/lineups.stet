// Who was in each band at each date. The chart, the stages and the story all start from here.
import ./dates { Month }
import ./spelling { uncurled }
import ./stints { Stint }

// Every chart opens with the month before its first lineup, so that a cable has somewhere to fork
// from or to come in from. That month has a column to itself, and the ruler starts at the next.
pub const opening_column = 0
pub const first_ruled_column = opening_column + 1

pub data Lineup { band: Text, players: List<Text> }

// Some months of one year, in which no lineup changes. Each is a column of the chart. If that's
// narrowed, `hollow` has those who are drawn, and are in a band that's hidden. A margin is the
// month beyond one of its edges, and has only what runs off that edge.
pub data Period {
  first: Month,
  last: Month,
  lineups: List<Lineup>,
  hollow: List<Text> = [],
  is_margin: Bool = false,
}

pub spec fn is_member(period: Period, band: Text, player: Text) -> Bool {
  any lineup in period.lineups { lineup.band == band and lineup.players.has(player) }
}

pub spec fn is_playing(period: Period, player: Text) -> Bool {
  any lineup in period.lineups { lineup.players.has(player) }
}

pub spec fn is_in_two_bands(period: Period, player: Text) -> Bool {
  any one in period.lineups {
    any other in period.lineups {
      one.band != other.band and one.players.has(player) and other.players.has(player)
    }
  }
}

// They're in some band, whether it's shown or hidden.
pub spec fn is_busy(period: Period, player: Text) -> Bool {
  is_playing(period, player) or period.hollow.has(player)
}

pub spec fn is_forked(period: Period, player: Text) -> Bool {
  is_in_two_bands(period, player) or (is_playing(period, player) and period.hollow.has(player))
}

// This is worded from the typed years and months, so that it shares no code with `Stint.covers`.
pub spec fn is_entered_for(stint: Stint, month: Month) -> Bool {
  has_joined = stint.from.year * 12 + (stint.from.month else 1) <= month + 1
  has_left = stint.to is some(to) and to.year * 12 + (to.month else 12) < month + 1
  has_joined and not has_left
}

// Everyone who was entered for the month is in their band's lineup, and nobody else is. A band with
// nobody in it has no lineup, or it would never be seen to stop.
spec fn are_exact(lineups: [Lineup], entered: [Stint], month: Month) -> Bool {
  has_all = every stint in entered {
    if is_entered_for(stint, month) {
      any lineup in lineups {
        lineup.band == stint.band and lineup.players.has(stint.player)
      }
    }
  }

  has_no_others = every lineup in lineups {
    every player in lineup.players {
      any stint in entered {
        stint.band == lineup.band and stint.player == player and is_entered_for(stint, month)
      }
    }
  }

  has_all and has_no_others and every lineup in lineups { lineup.players.size > 0 }
}

// No band is listed twice, and nor is anyone within a band.
pub spec fn have_no_repeats(lineups: [Lineup]) -> Bool {
  every i in 0..lineups.size {
    are_distinct(lineups[i].players) and every j in 0..i { lineups[i].band != lineups[j].band }
  }
}

pub spec fn are_distinct(names: [Text]) -> Bool {
  every i in 0..names.size {
    every j in 0..i { names[i] != names[j] }
  }
}

pub spec fn are_faithful(periods: [Period], entered: [Stint]) -> Bool {
  every period in periods {
    have_no_repeats(period.lineups)
      and every month in period.first..=period.last { are_exact(period.lineups, entered, month) }
  }
}

// No month is skipped, and none is in two periods.
pub spec fn are_unbroken(periods: [Period]) -> Bool {
  every i in 0..periods.size {
    periods[i].first <= periods[i].last and (i == 0 or periods[i].first == periods[i - 1].last + 1)
  }
}

pub proof fn periods_are_in_order(periods: [Period]) {
  require are_unbroken(periods)
  claim every later in 0..periods.size {
    every earlier in 0..later { periods[earlier].last < periods[later].first }
  }

  if periods.size > 0 { periods_are_in_order(periods[..periods.size - 1]) }
}

pub proof fn month_has_a_period(periods: [Period], month: Month, end: Int) {
  require are_unbroken(periods) and 0 <= end < periods.size
  require periods[0].first <= month < periods[end].first
  claim any at in 0..end { periods[at].first <= month <= periods[at].last }

  if month < periods[end - 1].first { month_has_a_period(periods, month, end - 1) }
}

// The ruler and the stages find a year's periods by their first months.
spec fn are_within_years(periods: [Period]) -> Bool {
  every period in periods { period.first.floor_div(12) == period.last.floor_div(12) }
}

pub fn distinct(names: [Text]) -> List<Text> {
  claim every name: Text { result.has(name) == names.has(name) }
  claim are_distinct(result)

  var found = List<Text>()
  for name in names {
    if not found.has(name) { found.push(name) }
  }

  found
}

// Names are sorted, so that a lineup equals itself whichever stints it comes from. The story lists
// them in this order, so it mustn't depend on whether their quotation marks are curly.
fn in_order(names: [Text]) -> List<Text> {
  claim is_permutation(result, names)

  names.map(name => (uncurled(name), name)).sorted().map(pair => pair.1)
}

fn bands_playing(entered: [Stint], month: Month) -> List<Text> {
  claim are_distinct(result)
  claim every stint in entered {
    if is_entered_for(stint, month) { result.has(stint.band) }
  }

  claim every band in result {
    any stint in entered { stint.band == band and is_entered_for(stint, month) }
  }

  in_order(distinct(entered.filter(stint => stint.covers(month)).map(stint => stint.band)))
}

fn members(entered: [Stint], band: Str, month: Month) -> List<Text> {
  claim are_distinct(result)
  claim every stint in entered {
    if stint.band == band and is_entered_for(stint, month) { result.has(stint.player) }
  }

  claim every player in result {
    any stint in entered {
      stint.band == band and stint.player == player and is_entered_for(stint, month)
    }
  }

  current = entered.filter(stint => stint.band == band and stint.covers(month))
  in_order(distinct(current.map(stint => stint.player)))
}

fn lineups_in(entered: [Stint], month: Month) -> List<Lineup> {
  claim are_exact(result, entered, month)
  claim have_no_repeats(result)

  bands_playing(entered, month).map(band => Lineup { band, players: members(entered, band, month) })
}

// Cuts the months from `first` to `last` at every new year, and wherever a lineup changes.
fn periods_between(entered: [Stint], first: Month, last: Month) -> List<Period> {
  require first <= last
  claim are_faithful(result, entered) and are_unbroken(result) and are_within_years(result)
  claim every period in result { period.hollow.is_empty() }
  claim result.size > 0 and result[0].first == first and result[result.size - 1].last == last

  var periods: List<Period> = [Period { first, last: first, lineups: lineups_in(entered, first) }]
  for month in first + 1..last + 1 {
    invariant periods[periods.size - 1].last == month - 1

    lineups = lineups_in(entered, month)
    if dates.is_january(month) or lineups != periods[periods.size - 1].lineups {
      periods.push(Period { first: month, last: month, lineups })
    } else {
      periods[periods.size - 1].last = month
    }
  }

  periods
}

// The whole history, which reaches `today` if anyone is still playing. It opens with the silent
// month before the first stint, so that every band has a period before its own first one.
pub fn history(entered: [Stint], today: Month) -> List<Period> {
  claim are_faithful(result, entered) and are_unbroken(result) and are_within_years(result)
  claim every stint in entered {
    result.size > 0
      and result[0].first < stint.from.first_month()
      and result[result.size - 1].last >= stint.last_month(today)
  }

  claim result.is_empty() == entered.is_empty()
  claim every period in result { period.hollow.is_empty() }
  claim if result.size > 0 {
    (every player: Text { not is_playing(result[0], player) })
      and (any stint in entered { result[0].first == stint.from.first_month() - 1 })
      and any stint in entered { result[result.size - 1].last == stint.last_month(today) }
  }

  first = entered.map(stint => stint.from.first_month()).min() else return []
  last = entered.map(stint => stint.last_month(today)).max() else return []
  periods_between(entered, first - 1, last)
}

// A month after every date that was entered, from which on nobody joins or leaves any band.
pub fn after_all_dates(entered: [Stint]) -> Month {
  claim every stint in entered {
    every month: Month {
      month < result or is_entered_for(stint, month) == (stint.to is none)
    }
  }

  (entered.map(stint => stint.to?.last_month() else stint.from.first_month()).max() else 0) + 1
}

// The years of the first lineup and the last.
pub fn years_of(periods: [Period], today: Month) -> (Int, Int) {
  first = periods.get(first_ruled_column)?.first else today
  last = periods.last_where(period => not period.is_margin)?.last else today
  (dates.year_of(first), dates.year_of(last))
}

// The players in a band during this period, or none if it wasn't playing.
pub fn Period.players_in(self, band: Str) -> List<Text>? {
  claim (result is none) == (every lineup in @lineups { lineup.band != band })
  claim if result is some(players) {
    any lineup in @lineups { lineup.band == band and lineup.players == players }
  }

  @lineups.first_where(lineup => lineup.band == band)?.players
}

pub fn Period.bands_of(self, player: Str) -> List<Text> {
  claim every band: Text { result.has(band) == is_member(self, band, player) }

  @lineups.filter(lineup => lineup.players.has(player)).map(lineup => lineup.band)
}

// Someone who's in several bands is listed more than once.
pub fn Period.busy_players(self) -> List<Text> {
  claim every player: Text { result.has(player) == is_busy(self, player) }

  @lineups.flat_map(lineup => lineup.players) + @hollow
}

pub fn Period.is_busy(self, player: Str) -> Bool {
  claim result == is_busy(self, player)

  @lineups.any(lineup => lineup.players.has(player)) or @hollow.has(player)
}

// All of a player's hidden bands share one branch, so it takes a shown band to fork.
pub fn Period.forks(self, player: Str) -> Bool {
  claim result == is_forked(self, player)

  bands = @bands_of(player)
  bands.any(band => band != bands[0] or @hollow.has(player))
}

pub fn Period.looks_like(self, other: Period) -> Bool {
  @lineups == other.lineups and @hollow == other.hollow
}
