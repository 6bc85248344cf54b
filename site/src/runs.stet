// A run is an unbroken stretch of a band's life. A band that stops and comes back has two.
import ./dates { Month }
import ./lineups { Period }

// The first and the last month of something.
pub data Span { from: Month, to: Month }

pub data Run { band: Text, span: Span, is_debut: Bool, members: Map<Text, Span> = Map() }

pub fn runs_in(periods: [Period]) -> List<Run> {
  var runs = List<Run>()
  for period in periods {
    span = Span { from: period.first, to: period.last }
    for lineup in period.lineups {
      latest = runs.last_where(run => run.band == lineup.band)?.span.to
      if latest != period.first - 1 {
        runs.push(Run { band: lineup.band, span, is_debut: latest is none })
      }

      index = runs.find_last_where(run => run.band == lineup.band) else panic("it has a run now")
      runs[index].extend(lineup.players, span)
    }
  }

  runs
}

fn Run.extend(edit self, players: [Text], span: Span) {
  @span.to = span.to
  for player in players { @members.get_or_insert(player, span).to = span.to }
}

pub fn Run.last_lineup(self) -> List<Text> {
  @members.keys().filter(player => @members[player].to == @span.to)
}
