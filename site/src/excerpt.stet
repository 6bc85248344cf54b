// Cuts the whole scene's history down to the periods of a narrowed chart.
import ./dates
import ./lineups { Period }
import ./narrowing { Years }
import ./runs { Span }
import ./stints { Stint }

// It runs from the first shown lineup to the last. Like the whole history, it opens with the month
// before that, and is empty if nobody played.
pub fn periods_of(whole: [Period], shown: [Text], years: Years) -> List<Period> {
  first = whole.find_where(period => is_showing(period, shown, years)) else return []
  last = whole.find_last_where(period => is_showing(period, shown, years)) else return []
  before = whole[first].first - 1
  [Period { first: before, last: before, lineups: [] }]
    + joined(sifted(whole[first..last + 1], shown))
}

fn is_showing(period: Period, shown: [Text], years: Years) -> Bool {
  years.take_in(period.first) and period.lineups.any(lineup => shown.has(lineup.band))
}

// Takes out the hidden bands, and notes who was in one between the ends of their own cable.
fn sifted(periods: [Period], shown: [Text]) -> List<Period> {
  ends = cable_ends(periods, shown)
  List.filled_by(periods.size, at => {
    away = players_of(periods[at], band => not shown.has(band))
    Period {
      ..periods[at],
      lineups: periods[at].lineups.filter(lineup => shown.has(lineup.band)),
      elsewhere: ends.keys().filter(it => ends[it].0 <= at <= ends[it].1 and away.has(it)),
    }
  })
}

// The first and the last period in which each player is in a shown band.
fn cable_ends(periods: [Period], shown: [Text]) -> Map<Text, (Int, Int)> {
  var ends = Map<Text, (Int, Int)>()
  for at, period in periods {
    for player in players_of(period, band => shown.has(band)) {
      ends[player] = (ends.get(player)?.0 else at, at)
    }
  }

  ends
}

fn players_of(period: Period, is_wanted: fn(Text) -> Bool) -> List<Text> {
  period.lineups.filter(lineup => is_wanted(lineup.band)).flat_map(lineup => lineup.players)
}

// A change that can't be seen needs no column of its own.
fn joined(periods: [Period]) -> List<Period> {
  var found = List<Period>()
  for period in periods {
    if found.last() is some(latest)
        and latest.looks_like(period)
        and not dates.is_january(period.first) {
      found[found.size - 1].last = period.last
    } else {
      found.push(period)
    }
  }

  found
}

// The hidden bands that a player was in during these months, in the order that they were joined.
pub fn hidden_bands(entered: [Stint], shown: [Text], player: Str, span: Span) -> List<Text> {
  own = entered.filter(stint => {
    stint.player == player and not shown.has(stint.band) and stint.overlaps(span.from, span.to)
  })

  lineups.distinct(own.sorted_by(stint => stint.from.first_month()).map(stint => stint.band))
}
