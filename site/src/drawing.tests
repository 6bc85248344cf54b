// Goes all the way from generated stints to shapes, and judges those by their geometry alone.
import ./layout
import ./lineups
import ./shorthand { Sketch, sketched, today }

fn extent(ribbon: Ribbon, at: Int) -> (F64, F64)? {
  if not ribbon.first <= at <= ribbon.last() { return none }
  (ribbon.tops[at - ribbon.first], ribbon.bottoms[at - ribbon.first])
}

// The players whose cables touch each sleeve in a column, as (band, player).
fn seen_in(drawn: Drawing, at: Int) -> List<(Text, Text)> {
  var seen = List<(Text, Text)>()
  for sleeve in drawn.sleeves {
    (top, bottom) = extent(sleeve.ribbon, at) else continue
    for strand in drawn.strands.filter(it => it.kind is :playing | :waiting) {
      (high, low) = extent(strand.ribbon, at) else continue
      if top <= low and high <= bottom { seen.push((sleeve.band, strand.player)) }
    }
  }

  seen.sorted()
}

fn posed(periods: [lineups.Period], untangles: Bool, chosen: u8?) -> Drawing {
  arranged = layout.arrange(braid.thread(periods), untangles)
  number = chosen else return draw(arranged)
  draw(layout.straighten(arranged, "P{number % 7}", untangles))
}

test "in every month, a sleeve has one cable for each member and no other" (
  sketches: List<Sketch>,
  untangles: Bool,
  chosen: u8?,
) {
  entered = sketched(sketches)
  periods = lineups.history(entered, today)
  drawn = posed(periods, untangles, chosen)
  for at, period in periods {
    seen = seen_in(drawn, at)
    for date in period.first..=period.last {
      members = entered.filter(it => it.covers(date)).map(it => (it.band, it.player))
      expect seen == Set.of(members).keys().sorted()
    }
  }
}

test "each player's strands join up into one cable" (sketches: List<Sketch>, chosen: u8?) {
  drawn = posed(lineups.history(sketched(sketches), today), true, chosen)
  for number in 0..7 {
    var loose = drawn.strands.filter(it => it.player == "P{number}").map(it => it.ribbon)
    var reached: List<Ribbon> = [loose.pop() else continue]
    while reached.pop() is some(ribbon) {
      reached += loose.filter(other => do_meet(ribbon, other))
      loose.retain(other => not do_meet(ribbon, other))
    }

    expect loose == []
  }
}

test "no cable starts as two, and every swing meets it at both ends" (
  sketches: List<Sketch>,
  untangles: Bool,
  chosen: u8?,
) {
  drawn = posed(lineups.history(sketched(sketches), today), untangles, chosen)
  for number in 0..7 {
    own = drawn.strands.filter(it => it.player == "P{number}")
    stays = own.filter(it => it.kind is :playing | :waiting).map(it => it.ribbon)
    swings = own.filter(it => it.kind is :moving | :forking).map(it => it.ribbon)
    start = stays.map(it => it.first).min() else continue
    expect stays.count(it => it.first == start) == 1
    for stay in stays.filter(it => it.first > start) {
      expect swings.any(
        it => it.last() == stay.first and extent(it, it.last()) == extent(stay, stay.first)
      )
    }

    for swing in swings {
      for at in [swing.first, swing.last()] {
        expect stays.any(stay => extent(stay, at) == extent(swing, at))
      }
    }
  }
}

fn do_meet(one: Ribbon, other: Ribbon) -> Bool {
  for at in one.first..=one.last() {
    if extent(one, at) == extent(other, at) { return true }
  }

  false
}
