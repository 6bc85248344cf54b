import ./shorthand { Sketch, month, sketched, stints_of, today }

test "a lineup that resumes after a guest's visit is a new act" {
  entered = stints_of("Gulls: Ann, 1980, 1980; Gulls: Bo, Jun 1980, Jul 1980")
  acts = acts_in(lineups.history(entered, month("2000")), 1980)
  expect acts.map(act => act.months() else "") == ["Jan–May", "Jun–Jul", "Aug–Dec"]
}

test "the instrument is the one for that band and that year" {
  var entered = stints_of("Gulls: Ann, 1980, 1980; Gulls: Ann, 1981, 1981; Terns: Ann, 1981, 1981")
  entered[1].instrument = :bass
  entered[2].instrument = :drums
  acts = acts_in(lineups.history(entered, month("2000")), 1981)
  expect acts.map(act => act.instrument_of("Ann", entered)) == [:bass, :drums]
}

test "each month's stages have just those who were entered for it" (sketches: List<Sketch>) {
  entered = sketched(sketches)
  periods = lineups.history(entered, today)
  end = periods.last()?.last else return
  for year in 1979..=1989 {
    acts = acts_in(periods, year)
    for date in year * 12..year * 12 + 12 {
      playing = acts.filter(act => act.span.from <= date <= act.span.to)
      seen = playing.flat_map(act => act.lineup.players.map(player => (act.lineup.band, player)))
      members =
        entered.filter(it => it.covers(date) and date <= end).map(it => (it.band, it.player))
      expect seen.sorted() == Set.of(members).keys().sorted()
      expect playing.size == Set.of(members.map(it => it.0)).size
    }

    for act in acts {
      expect year * 12 <= act.span.from <= act.span.to < year * 12 + 12
      expect not acts.any(next => next.lineup == act.lineup and next.span.from == act.span.to + 1)
    }
  }
}
