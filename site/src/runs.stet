// A run is an unbroken stretch of a band's life. A band that stops and comes back has two.
import ./dates { Month }
import ./lineups { Period }

// The first and the last month of something.
pub data Span { from: Month, to: Month }

// A stay is an unbroken stretch of a player's time in the band. Each player's are in order.
pub data Run { band: Text, span: Span, is_debut: Bool, stays: Map<Text, List<Span>> = Map() }

pub fn runs_in(periods: [Period]) -> List<Run> {
  var runs = List<Run>()
  for period in periods {
    span = Span { from: period.first, to: period.last }
    for lineup in period.lineups {
      latest = runs.last_where(run => run.band == lineup.band)?.span.to
      if latest != period.first - 1 {
        runs.push(Run { band: lineup.band, span, is_debut: latest is none })
      }

      index = runs.find_last_where(run => run.band == lineup.band) else panic("it has a run now")
      runs[index].extend(lineup.players, span)
    }
  }

  runs
}

fn Run.extend(edit self, players: [Text], span: Span) {
  @span.to = span.to
  for player in players {
    edit own = @stays.get_or_insert(player, [])
    if own.last()?.to == span.from - 1 { own[own.size - 1].to = span.to } else { own.push(span) }
  }
}

pub fn Run.last_lineup(self) -> List<Text> {
  @stays.keys().filter(player => @stays[player].last()?.to == @span.to)
}

// A player's stays in a band, through all of its runs.
pub fn stays_in(all: [Run], band: Str, player: Str) -> List<Span> {
  var found = List<Span>()
  for run in all {
    if run.band == band and run.stays.get(player) is some(own) { found += own }
  }

  found
}
