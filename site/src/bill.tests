import ./shorthand { month, stints_of }

test "a lineup that resumes after a guest's visit is a new act" {
  entered = stints_of("Gulls: Ann, 1980, 1980; Gulls: Bo, Jun 1980, Jul 1980")
  acts = acts_in(lineups.history(entered, month("2000")), 1980)
  expect acts.map(act => act.months() else "") == ["Jan–May", "Jun–Jul", "Aug–Dec"]
}

test "the instrument is the one for that band and that year" {
  var entered = stints_of("Gulls: Ann, 1980, 1980; Gulls: Ann, 1981, 1981; Terns: Ann, 1981, 1981")
  entered[1].instrument = :bass
  entered[2].instrument = :drums
  acts = acts_in(lineups.history(entered, month("2000")), 1981)
  expect acts.map(act => act.instrument_of("Ann", entered)) == [:bass, :drums]
}
