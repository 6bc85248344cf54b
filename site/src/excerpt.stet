// Cuts the whole scene's history down to the periods of a narrowed chart.
import ./dates { Month }
import ./lineups { Lineup, Period, are_unbroken, is_busy, is_member }
import ./narrowing { Years }
import ./runs { Span }
import ./stints { Stint }

// The first and the last month in which each player is in a shown band, within the years.
type Ends = Map<Text, Span>

pub spec fn is_in(period: Period, player: Text, shown: [Text], is_shown: Bool) -> Bool {
  any lineup in period.lineups {
    shown.has(lineup.band) == is_shown and lineup.players.has(player)
  }
}

// They've been in a shown band, within the years, by this month.
pub spec fn has_begun(
  whole: [Period],
  shown: [Text],
  years: Years,
  player: Text,
  month: Int,
) -> Bool {
  any period in whole {
    period.first <= month and years.take_in(period.first) and is_in(period, player, shown, true)
  }
}

// They're in one in this month or a later one.
pub spec fn goes_on(
  whole: [Period],
  shown: [Text],
  years: Years,
  player: Text,
  month: Int,
) -> Bool {
  any period in whole {
    period.last >= month and years.take_in(period.first) and is_in(period, player, shown, true)
  }
}

// `period` has just the shown lineups of `source`, and anyone who's in a hidden one between the
// ends of their own cable is hollow.
pub spec fn stands_for(
  period: Period,
  source: Period,
  whole: [Period],
  shown: [Text],
  years: Years,
) -> Bool {
  period.first <= source.first
    and source.last <= period.last
    and period.lineups == source.lineups.filter(lineup => shown.has(lineup.band))
    and every player: Text {
      period.hollow.has(player)
        == (is_in(source, player, shown, false)
          and has_begun(whole, shown, years, player, source.last)
          and goes_on(whole, shown, years, player, source.first))
    }
}

// `period` stands for the whole scene's period that has this month, which is within the years.
pub spec fn is_true_in(
  month: Int,
  period: Period,
  whole: [Period],
  shown: [Text],
  years: Years,
) -> Bool {
  any source in whole {
    source.first <= month <= source.last
      and years.take_in(source.first)
      and stands_for(period, source, whole, shown, years)
  }
}

pub spec fn are_true(periods: [Period], whole: [Period], shown: [Text], years: Years) -> Bool {
  every period in periods {
    period.is_margin or every month in period.first..=period.last {
      is_true_in(month, period, whole, shown, years)
    }
  }
}

// Nobody is drawn as in a band more than a margin's month beyond the ends of their cable.
pub spec fn keeps_to_cables(period: Period, whole: [Period], shown: [Text], years: Years) -> Bool {
  every player: Text {
    if is_busy(period, player) {
      has_begun(whole, shown, years, player, period.last + 1)
        and goes_on(whole, shown, years, player, period.first - 1)
    }
  }
}

// It runs from the first shown lineup to the last, and is empty if there's none. Like the whole
// history, it opens with the month before that. It has the month after only if a band is cut there.
pub fn periods_of(whole: [Period], shown: [Text], years: Years) -> List<Period> {
  spec is_history = are_unbroken(whole)
  claim if is_history {
    are_unbroken(result) and are_true(result, whole, shown, years)
  }

  claim if is_history {
    every period in result { keeps_to_cables(period, whole, shown, years) }
  }

  claim result.size == 0 or result[0].is_margin
  claim if is_history {
    every at in 1..result.size - 1 { not result[at].is_margin }
  }

  // No month of a shown lineup is left out, since the periods in between are unbroken.
  claim every source in whole {
    if is_history and is_showing(source, shown, years) {
      (any period in result { not period.is_margin and period.first <= source.first })
        and any period in result { not period.is_margin and source.last <= period.last }
    }
  }

  first = whole.find_where(period => is_showing(period, shown, years)) else return []
  last = whole.find_last_where(period => is_showing(period, shown, years)) else return []
  proof if is_history { lineups.periods_are_in_order(whole) }
  opening = margin(whole[first], whole[first - 1], whole[first].first - 1, shown)
  var periods = [opening] + between_margins(whole, first, last, shown, years)
  if whole.get(last + 1) is some(next) {
    closing = margin(whole[last], next, next.first, shown)
    if not closing.lineups.is_empty() { periods.push(closing) }
  }

  periods
}

// `first` and `last` are the first and the last of the whole scene's periods that show anything.
spec fn are_outermost(first: Int, last: Int, whole: [Period], shown: [Text], years: Years) -> Bool {
  0 <= first <= last < whole.size
    and are_unbroken(whole)
    and years.take_in(whole[first].first)
    and years.take_in(whole[last].first)
    and every at in 0..whole.size {
      if is_showing(whole[at], shown, years) { first <= at <= last }
    }
}

fn between_margins(
  whole: [Period],
  first: Size,
  last: Size,
  shown: [Text],
  years: Years,
) -> List<Period> {
  spec is_history = are_outermost(first, last, whole, shown, years)
  claim if is_history {
    are_unbroken(result)
      and result.size > 0
      and result[0].first == whole[first].first
      and result[result.size - 1].last == whole[last].last
      and every period in result { not period.is_margin }
  }

  claim if is_history { are_true(result, whole, shown, years) }
  claim if is_history {
    every period in result { keeps_to_cables(period, whole, shown, years) }
  }

  ends = cable_ends(whole, shown, years)
  short = whole[first..last + 1].map(period => sifted(period, shown, ends))
  proof if is_history { lineups.periods_are_in_order(whole) }
  prove if is_history {
    every at in 0..short.size {
      years.take_in(whole[first + at].first)
        and stands_for(short[at], whole[first + at], whole, shown, years)
    }
  }

  long = joined(short)
  prove if is_history { are_true(long, whole, shown, years) }
  prove every period in long {
    if is_history { keeps_to_cables(period, whole, shown, years) }
  } by {
    if is_history { true_periods_keep_to_cables(period, whole, shown, years) }
  }

  long
}

proof fn true_periods_keep_to_cables(period: Period, whole: [Period], shown: [Text], years: Years) {
  require is_true_in(period.first, period, whole, shown, years)
  claim keeps_to_cables(period, whole, shown, years)
}

// The bands and stays that are on both sides of an edge. A band whose members all change there has
// nobody in the margin, but runs off the edge all the same.
fn margin(inside: Period, outside: Period, month: Month, shown: [Text]) -> Period {
  claim result.is_margin and result.first == month and result.last == month
  claim every player: Text {
    if is_busy(result, player) { is_in(inside, player, shown, true) }
  }

  cut = inside.lineups.filter_map(lineup => {
    beyond = try outside.players_in(lineup.band)
    some(Lineup { band: lineup.band, players: lineup.players.filter(it => beyond.has(it)) })
  })

  away = players_of(inside.lineups, shown, are_shown: false)
  still_away = players_of(outside.lineups, shown, are_shown: false).filter(it => away.has(it))
  Period {
    first: month,
    last: month,
    lineups: cut.filter(lineup => shown.has(lineup.band)),
    hollow: players_of(cut, shown, are_shown: true).filter(it => still_away.has(it)),
    is_margin: true,
  }
}

fn is_showing(period: Period, shown: [Text], years: Years) -> Bool {
  years.take_in(period.first) and period.lineups.any(lineup => shown.has(lineup.band))
}

// Takes out the hidden bands, and notes who was in one between the ends of their own cable.
fn sifted(period: Period, shown: [Text], ends: Ends) -> Period {
  claim result.first == period.first and result.last == period.last and not result.is_margin
  claim result.lineups == period.lineups.filter(lineup => shown.has(lineup.band))
  claim every player: Text {
    result.hollow.has(player)
      == (is_in(period, player, shown, false)
        and ends.get(player) is some(own)
        and own.from <= period.last
        and own.to >= period.first)
  }

  away = players_of(period.lineups, shown, are_shown: false)
  drawn = ends.keys().filter(it => ends[it].from <= period.last and ends[it].to >= period.first)
  Period {
    first: period.first,
    last: period.last,
    lineups: period.lineups.filter(lineup => shown.has(lineup.band)),
    hollow: drawn.filter(player => away.has(player)),
  }
}

spec fn are_ends(ends: Ends, whole: [Period], shown: [Text], years: Years) -> Bool {
  every player: Text {
    every month: Month {
      has_begun(whole, shown, years, player, month)
          == (ends.get(player) is some(own) and own.from <= month)
        and goes_on(whole, shown, years, player, month)
          == (ends.get(player) is some(own) and own.to >= month)
    }
  }
}

fn cable_ends(whole: [Period], shown: [Text], years: Years) -> Ends {
  claim are_ends(result, whole, shown, years)

  var ends = Map<Text, Span>()
  for at, period in whole {
    invariant are_ends(ends, whole[..at], shown, years)

    if years.take_in(period.first) {
      reach_over(edit ends, players_of(period.lineups, shown, are_shown: true), period)
    }
  }

  ends
}

fn reach_over(edit ends: Ends, players: [Text], period: Period) {
  claim are_lengthened(ends, old ends, players, period)

  for player in players {
    own = ends.get(player) else Span { from: period.first, to: period.last }
    ends[player] = Span { from: min(own.from, period.first), to: max(own.to, period.last) }
  }
}

spec fn are_lengthened(after: Ends, before: Ends, players: [Text], period: Period) -> Bool {
  every player: Text {
    if players.has(player) {
      after.get(player) is some(own)
        and own.from == min(before.get(player)?.from else period.first, period.first)
        and own.to == max(before.get(player)?.to else period.last, period.last)
    } else {
      after.get(player) == before.get(player)
    }
  }
}

fn players_of(playing: [Lineup], shown: [Text], are_shown: Bool) -> List<Text> {
  claim every player: Text {
    result.has(player) == any lineup in playing {
      shown.has(lineup.band) == are_shown and lineup.players.has(player)
    }
  }

  playing.filter(lineup => shown.has(lineup.band) == are_shown).flat_map(lineup => lineup.players)
}

// Both have the same months, and each month looks the same in both.
spec fn is_joining_of(long: [Period], short: [Period]) -> Bool {
  are_unbroken(long)
    and (long.size == 0) == (short.size == 0)
    and (long.size == 0
      or (long[0].first == short[0].first
        and long[long.size - 1].last == short[short.size - 1].last))
    and every period in long {
      (any it in short { it.is_margin == period.is_margin })
        and every month in period.first..=period.last {
          any it in short {
            period.first <= it.first <= month <= it.last <= period.last and it.looks_like(period)
          }
        }
    }
}

// A change that can't be seen needs no column of its own.
fn joined(periods: [Period]) -> List<Period> {
  claim if are_unbroken(periods) { is_joining_of(result, periods) }

  var found = List<Period>()
  for at, period in periods {
    invariant if are_unbroken(periods) { is_joining_of(found, periods[..at]) }

    if found.last() is some(latest)
        and latest.looks_like(period)
        and not dates.is_january(period.first) {
      found[found.size - 1].last = period.last
    } else {
      found.push(period)
    }
  }

  found
}

// The hidden bands that a player was in during these periods, in the order that they were joined.
// A margin is outside the years, so it adds none.
pub fn hidden_bands(entered: [Stint], shown: [Text], player: Str, during: [Period]) -> List<Text> {
  own = entered.filter(stint => {
    stint.player == player
      and not shown.has(stint.band)
      and during.any(period => not period.is_margin and stint.overlaps(period.first, period.last))
  })

  lineups.distinct(own.sorted_by(stint => stint.from.first_month()).map(stint => stint.band))
}

// Of the shown bands in which a player comes in from the left edge, the one whose stay began first.
pub fn first_band(whole: [Period], periods: [Period], player: Str) -> Text? {
  edge = try periods.get(lineups.opening_column)
  edge.bands_of(player).min_by(band => {
    last_away =
      whole.find_last_where(it => it.last < edge.first and not it.bands_of(player).has(band))
    last_away else panic("the history opens with a silent month")
  })
}
