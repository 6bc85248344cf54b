import ./shorthand { Sketch, month, sketched, today }
import ./stints { Stint }

fn bands_shared(entered: [Stint], one: Str, other: Str, date: Int) -> List<Text> {
  current = entered.filter(it => it.covers(date))
  own = current.filter(it => it.player == one).map(it => it.band)
  own.filter(band => current.any(it => it.player == other and it.band == band))
}

// Two players' months together and their bands, from nothing but their own stints and today's date.
// It's none if they never share a band. No sketch has a date as late as 1995.
fn together(entered: [Stint], one: Str, other: Str) -> (Int, List<Text>)? {
  own = entered.filter(it => it.player == one or it.player == other)
  var months = 0, bands = Set<Text>()
  for date in month("1980")..month("1995") {
    shared = bands_shared(own, one, other, date)
    if shared != [] and date <= today { months += 1 }
    for band in shared { bands.add(band) }
  }

  if bands.size == 0 { none } else { some((months, bands.keys().sorted())) }
}

test "time together is the months up to this one in which two players shared any band" (
  sketches: List<Sketch>,
) {
  entered = sketched(sketches)
  periods = lineups.history(entered, today)
  players = Set.of(entered.map(it => it.player)).keys().sorted()
  for player in players {
    expected = players.filter(other => other != player).filter_map(other => {
      (months, bands) = try together(entered, player, other)
      some((other, months, bands))
    })

    mates = bandmates(periods, player, today)
    expect mates.sorted_by(it => it.name).map(it => (it.name, it.months, it.bands.sorted()))
      == expected
    expect mates.map(it => it.months) == expected.map(it => it.1).sorted().reversed()
  }
}
