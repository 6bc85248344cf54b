import ./shorthand { Sketch, month, sketched, today }
import ./stints { Stint }

fn bands_shared(entered: [Stint], one: Str, other: Str, date: Int) -> List<Text> {
  current = entered.filter(it => it.covers(date))
  own = current.filter(it => it.player == one).map(it => it.band)
  own.filter(band => current.any(it => it.player == other and it.band == band))
}

test "time together is the months in which two players shared any band" (sketches: List<Sketch>) {
  entered = sketched(sketches)
  player = entered.first()?.player else return
  periods = lineups.history(entered, today)
  var expected = List<(Text, Int, Set<Text>)>()
  for other in Set.of(entered.map(it => it.player)).keys().sorted() {
    var months = 0, bands = Set<Text>()
    for date in month("1980")..=periods[periods.size - 1].last {
      shared = bands_shared(entered, player, other, date)
      if shared != [] { months += 1 }
      for band in shared { bands.add(band) }
    }

    if other != player and months > 0 { expected.push((other, months, bands)) }
  }

  mates = bandmates(periods, player)
  expect mates.sorted_by(it => it.name).map(it => (it.name, it.months, Set.of(it.bands)))
    == expected
  expect mates.map(it => it.months) == expected.map(it => it.1).sorted().reversed()
}
