// A run is an unbroken stretch of a band's life. A band that stops and comes back has two.
import ./dates { Month }
import ./lineups { Lineup, Period, are_distinct, are_unbroken, have_no_repeats, is_member }

// The first and the last month of something.
pub data Span { from: Month, to: Month }

// A stay is an unbroken stretch of a player's time in the band. Each player's are in order.
pub data Run { band: Text, span: Span, is_debut: Bool, stays: Map<Text, List<Span>> = Map() }

pub spec fn takes_in(span: Span, month: Int) -> Bool { span.from <= month <= span.to }

pub spec fn cover(spans: [Span], month: Int) -> Bool {
  any span in spans { takes_in(span, month) }
}

// There's at least a month between any two, so none is only a piece of a longer one.
pub spec fn are_in_order(spans: [Span]) -> Bool {
  every i in 0..spans.size {
    spans[i].from <= spans[i].to and every j in 0..i { spans[j].to + 1 < spans[i].from }
  }
}

// Each player's stays are in order, and within the run.
spec fn is_sound(run: Run) -> Bool {
  run.span.from <= run.span.to and every _, own in run.stays {
    own.size > 0
      and are_in_order(own)
      and every stay in own { run.span.from <= stay.from and stay.to <= run.span.to }
  }
}

// A band's runs are in order, with silence between them, and just the first is its debut.
pub spec fn are_sound(runs: [Run]) -> Bool {
  every i in 0..runs.size {
    is_sound(runs[i])
      and runs[i].is_debut == (every j in 0..i { runs[j].band != runs[i].band })
      and every j in 0..i {
        runs[j].band != runs[i].band or runs[j].span.to + 1 < runs[i].span.from
      }
  }
}

pub spec fn is_staying(run: Run, player: Text, month: Int) -> Bool {
  run.stays.get(player) is some(own) and cover(own, month)
}

pub spec fn has_stay(runs: [Run], band: Text, player: Text, month: Int) -> Bool {
  any run in runs { run.band == band and is_staying(run, player, month) }
}

pub spec fn has_run(runs: [Run], band: Text, month: Int) -> Bool {
  any run in runs { run.band == band and takes_in(run.span, month) }
}

pub spec fn is_history(periods: [Period]) -> Bool {
  are_unbroken(periods) and every period in periods { have_no_repeats(period.lineups) }
}

// The runs have just the months in which each band played, and in which each player was in it.
pub spec fn follow(runs: [Run], periods: [Period]) -> Bool {
  every band: Text {
    every month: Month {
      has_run(runs, band, month) == (any period in periods {
        period.first <= month <= period.last
          and any lineup in period.lineups { lineup.band == band }
      })
        and every player: Text {
          has_stay(runs, band, player, month) == any period in periods {
            period.first <= month <= period.last and is_member(period, band, player)
          }
        }
    }
  }
}

pub fn runs_in(periods: [Period]) -> List<Run> {
  claim if is_history(periods) { are_sound(result) and follow(result, periods) }

  var runs = List<Run>()
  for at, period in periods {
    invariant if is_history(periods) { are_sound(runs) }
    invariant if is_history(periods) { follow(runs, periods[..at]) }
    invariant if is_history(periods) {
      every run in runs { at > 0 and run.span.to <= periods[at - 1].last }
    }

    add_period(edit runs, period)
  }

  runs
}

// In the claims from here on, `is_next` says that all is well so far, and that these months come
// after those that are there.
fn add_period(edit runs: List<Run>, period: Period) {
  spec is_next = are_sound(old runs)
    and period.first <= period.last
    and have_no_repeats(period.lineups)
    and every run in old runs { run.span.to < period.first }
  claim if is_next {
    are_sound(runs) and every run in runs { run.span.to <= period.last }
  }

  claim if is_next {
    adds(runs, old runs, period.lineups, Span { from: period.first, to: period.last })
  }

  span = Span { from: period.first, to: period.last }
  for i, lineup in period.lineups {
    invariant if is_next { are_sound(runs) }
    invariant if is_next {
      every run in runs {
        run.span.to < period.first or any j in 0..i { period.lineups[j].band == run.band }
      }
    }

    invariant if is_next { adds(runs, old runs, period.lineups[..i], span) }

    add_lineup(edit runs, lineup, span)
  }
}

// `after` has the months that `before` had, and these lineups have those of `span` too.
spec fn adds(after: [Run], before: [Run], added: [Lineup], span: Span) -> Bool {
  every band: Text {
    every month: Month {
      is_added = takes_in(span, month) and any lineup in added { lineup.band == band }
      has_run(after, band, month) == (has_run(before, band, month) or is_added)
        and every player: Text {
          is_listed = any lineup in added { lineup.band == band and lineup.players.has(player) }
          has_stay(after, band, player, month)
            == (has_stay(before, band, player, month) or (takes_in(span, month) and is_listed))
        }
    }
  }
}

fn add_lineup(edit runs: List<Run>, lineup: Lineup, span: Span) {
  spec is_next = are_sound(old runs)
    and span.from <= span.to
    and are_distinct(lineup.players)
    and every run in old runs { run.band != lineup.band or run.span.to < span.from }
  claim if is_next { are_sound(runs) }
  claim if is_next { adds(runs, old runs, [lineup], span) }
  claim every run in runs {
    (run.band == lineup.band and run.span.to == span.to)
      or any former in old runs { former.band == run.band and former.span == run.span }
  }

  latest = runs.find_last_where(run => run.band == lineup.band)
  if latest is some(index) and runs[index].span.to == span.from - 1 {
    runs[index].extend(lineup.players, span)
  } else {
    var run = Run { band: lineup.band, span, is_debut: latest is none }
    run.extend(lineup.players, span)
    runs.push(run)
  }
}

fn Run.extend(edit self, players: [Text], span: Span) {
  spec is_next = is_sound(old self)
    and old @span.from <= span.from <= span.to
    and are_distinct(players)
    and every _, own in old @stays {
      every stay in own { stay.to < span.from }
    }

  claim @band == old @band
    and @is_debut == old @is_debut
    and @span == Span { from: old @span.from, to: span.to }
  claim if is_next { is_sound(self) }
  claim if is_next {
    every player: Text {
      every month: Month {
        is_staying(self, player, month)
          == (is_staying(old self, player, month)
            or (players.has(player) and takes_in(span, month)))
      }
    }
  }

  @span.to = span.to
  for i, player in players {
    invariant if is_next { is_sound(self) }
    invariant if is_next {
      every one, own in @stays {
        players[..i].has(one) or every stay in own { stay.to < span.from }
      }
    }

    invariant if is_next {
      every one: Text {
        every month: Month {
          is_staying(self, one, month)
            == (is_staying(old self, one, month)
              or (players[..i].has(one) and takes_in(span, month)))
        }
      }
    }

    edit own = @stays.get_or_insert(player, [])
    if own.last()?.to == span.from - 1 { own[own.size - 1].to = span.to } else { own.push(span) }
  }
}

pub fn Run.last_lineup(self) -> List<Text> {
  claim if is_sound(self) {
    every player: Text { result.has(player) == is_staying(self, player, @span.to) }
  }

  claim are_distinct(result)

  @stays.keys().filter(player => @stays[player].last()?.to == @span.to)
}

// A player's stays in a band, through all of its runs.
pub fn stays_in(all: [Run], band: Str, player: Str) -> List<Span> {
  claim if are_sound(all) { are_in_order(result) }
  claim every month: Month { cover(result, month) == has_stay(all, band, player, month) }

  var found = List<Span>()
  for at, run in all {
    invariant if are_sound(all) {
      every stay in found {
        any j in 0..at { all[j].band == band and stay.to <= all[j].span.to }
      }
    }

    if run.band == band and run.stays.get(player) is some(own) { found += own }
  }

  found
}
