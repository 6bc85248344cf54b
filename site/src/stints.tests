import ./shorthand { month, stints_of }

const good = Typed { player: " Ann   Lee ", band: "Gulls", from: "Jun 1984", to: "1984" }

test "each mistake is told apart" {
  expect good.to_stint().player == "Ann Lee"
  expect Typed { ..good, player: "\u{a0}" }.to_stint() fails Mistake.no_player
  expect Typed { ..good, band: "" }.to_stint() fails Mistake.no_band
  expect Typed { ..good, from: "" }.to_stint() fails Mistake.bad_from
  expect Typed { ..good, to: "86" }.to_stint() fails Mistake.bad_to
  expect Typed { ..good, to: "May 1984" }.to_stint() fails Mistake.backward
}

test "a stint covers both of its ends and nothing beyond them" {
  [closed, open] = stints_of("Gulls: Ann, Jun 1984, 1986; Gulls: Bo, 1984,") else panic("two")
  months = ["Dec 1983", "May 1984", "Jun 1984", "Dec 1986", "Jan 1987"].map(typed => month(typed))
  expect months.map(it => closed.covers(it)) == [false, false, true, true, false]
  expect months.map(it => open.covers(it)) == [false, true, true, true, true]
}

test "a name that can't be seen is no name" {
  expect Typed { ..good, player: "\u{200b}" }.to_stint() fails Mistake.no_player
  expect Typed { ..good, band: "\u{200e} \u{2060}" }.to_stint() fails Mistake.no_band
}
