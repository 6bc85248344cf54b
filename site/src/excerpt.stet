// Cuts the whole scene's history down to the periods of a narrowed chart.
import ./dates { Month }
import ./lineups { Lineup, Period }
import ./narrowing { Years }
import ./stints { Stint }

// It runs from the first shown lineup to the last, and is empty if there's none. Like the whole
// history, it opens with the month before that. It has the month after only if a band is cut there.
pub fn periods_of(whole: [Period], shown: [Text], years: Years) -> List<Period> {
  first = whole.find_where(period => is_showing(period, shown, years)) else return []
  last = whole.find_last_where(period => is_showing(period, shown, years)) else return []
  opening = margin(whole[first], whole[first - 1], whole[first].first - 1, shown)
  var periods = [opening] + joined(sifted(whole[first..last + 1], shown))
  if whole.get(last + 1) is some(next) {
    closing = margin(whole[last], next, next.first, shown)
    if not closing.lineups.is_empty() { periods.push(closing) }
  }

  periods
}

// The bands and stays that are on both sides of an edge. A band whose members all change there has
// nobody in the margin, but runs off the edge all the same.
fn margin(inside: Period, outside: Period, month: Month, shown: [Text]) -> Period {
  cut = inside.lineups.filter_map(lineup => {
    beyond = try outside.players_in(lineup.band)
    some(Lineup { band: lineup.band, players: lineup.players.filter(it => beyond.has(it)) })
  })

  away = players_of(inside.lineups, band => not shown.has(band))
  still_away = players_of(outside.lineups, band => not shown.has(band)).filter(it => away.has(it))
  Period {
    first: month,
    last: month,
    lineups: cut.filter(lineup => shown.has(lineup.band)),
    elsewhere: players_of(cut, band => shown.has(band)).filter(it => still_away.has(it)),
    is_margin: true,
  }
}

fn is_showing(period: Period, shown: [Text], years: Years) -> Bool {
  years.take_in(period.first) and period.lineups.any(lineup => shown.has(lineup.band))
}

// Takes out the hidden bands, and notes who was in one between the ends of their own cable.
fn sifted(periods: [Period], shown: [Text]) -> List<Period> {
  ends = cable_ends(periods, shown)
  List.filled_by(periods.size, at => {
    away = players_of(periods[at].lineups, band => not shown.has(band))
    Period {
      ..periods[at],
      lineups: periods[at].lineups.filter(lineup => shown.has(lineup.band)),
      elsewhere: ends.keys().filter(it => ends[it].0 <= at <= ends[it].1 and away.has(it)),
    }
  })
}

// The first and the last period in which each player is in a shown band.
fn cable_ends(periods: [Period], shown: [Text]) -> Map<Text, (Int, Int)> {
  var ends = Map<Text, (Int, Int)>()
  for at, period in periods {
    for player in players_of(period.lineups, band => shown.has(band)) {
      ends[player] = (ends.get(player)?.0 else at, at)
    }
  }

  ends
}

fn players_of(playing: [Lineup], is_wanted: fn(Text) -> Bool) -> List<Text> {
  playing.filter(lineup => is_wanted(lineup.band)).flat_map(lineup => lineup.players)
}

// A change that can't be seen needs no column of its own.
fn joined(periods: [Period]) -> List<Period> {
  var found = List<Period>()
  for period in periods {
    if found.last() is some(latest)
        and latest.looks_like(period)
        and not dates.is_january(period.first) {
      found[found.size - 1].last = period.last
    } else {
      found.push(period)
    }
  }

  found
}

// The hidden bands that a player was in during these periods, in the order that they were joined.
// A margin is outside the years, so it adds none.
pub fn hidden_bands(entered: [Stint], shown: [Text], player: Str, during: [Period]) -> List<Text> {
  own = entered.filter(stint => {
    stint.player == player
      and not shown.has(stint.band)
      and during.any(period => not period.is_margin and stint.overlaps(period.first, period.last))
  })

  lineups.distinct(own.sorted_by(stint => stint.from.first_month()).map(stint => stint.band))
}
