// Goes all the way from generated stints to shapes, and judges those by their geometry alone.
import ./charting { Chart, Wish, charted, do_meet_in, sketch_cast }
import ./shorthand { Sketch, sketched }

fn whole_chart(sketches: [Sketch], wish: Wish) -> Chart {
  charted(sketched(sketches), pose: wish.pose(sketch_cast))
}

test "in every month, a sleeve has one cable for each member and no other" (
  sketches: List<Sketch>,
  wish: Wish,
) {
  chart = whole_chart(sketches, wish)
  for at, period in chart.periods {
    seen = chart.bundled_at(at)
    for date in period.first..=period.last {
      members = chart.entered.filter(it => it.covers(date)).map(it => (it.band, it.player))
      expect seen == Set.of(members).keys().sorted()
    }
  }
}

test "each player's strands join up into one cable" (sketches: List<Sketch>, wish: Wish) {
  chart = whole_chart(sketches, wish)
  for player in sketch_cast.players { expect chart.pieces_of(player) <= 1 }
}

test "no cable starts as two, and every swing meets it at both ends" (
  sketches: List<Sketch>,
  wish: Wish,
) {
  chart = whole_chart(sketches, wish)
  for player in sketch_cast.players {
    own = chart.strands_of(player)
    stays = own.filter(it => it.kind is :solid | :dotted).map(it => it.ribbon)
    swings = own.filter(it => it.kind is :moving | :forking).map(it => it.ribbon)
    start = stays.map(it => it.first).min() else continue
    expect stays.count(it => it.first == start) == 1
    for stay in stays.filter(it => it.first > start) {
      expect swings.any(it => it.last() == stay.first and do_meet_in(stay.first, it, stay))
    }

    for swing in swings {
      for at in [swing.first, swing.last()] {
        expect stays.any(stay => do_meet_in(at, stay, swing))
      }
    }
  }
}
