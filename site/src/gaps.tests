import ./excerpt
import ./narrowing { Years }
import ./shorthand { month, stints_of }

fn history(lore: Str) -> List<Period> { lineups.history(stints_of(lore), month("2000")) }

fn months_left_out(periods: [Period], player: Text, chosen: Text? = none) -> Int {
  own = long_gaps(periods, chosen: chosen).keys().filter(it => it.0 == player)
  own.sum(it => periods[it.1].last - periods[it.1].first + 1)
}

test "24 months out is a short gap, and 25 is a long one, in any band" {
  (to, from, months) = each(
    ("1984", "1987", 0),
    ("1984", "Feb 1987", 25),
    ("Jun 1984", "Jul 1986", 0),
    ("Jun 1984", "Aug 1986", 25),
    ("Nov 1984", "1987", 25),
    ("1984", "1988", 36),
  )

  band = each("Gulls", "Terns")
  periods = history("Gulls: Ann, 1980, {to}; {band}: Ann, {from}, 1990")
  expect months_left_out(periods, "Ann") == months
}

test "the years before a career and after it are no gap" {
  expect long_gaps(history("Gulls: Bo, 1960, ; Gulls: Ann, 1980, 1980")).is_empty()
  expect long_gaps([]).is_empty()
}

test "a month in any band cuts a gap in two, and each part is judged alone" {
  lore = "Gulls: Ann, 1980, 1980; Auks: Ann, Jan 1982, Jan 1982; Gulls: Ann, 1985, 1985"
  expect months_left_out(history(lore), "Ann") == 35
}

test "a stay with no end leaves no gap, however far off the next one is" {
  expect long_gaps(history("Gulls: Ann, 1980, ; Terns: Ann, 2099, 2099")).is_empty()
}

test "only the chosen player's gaps are kept" {
  periods = history("Gulls: Ann Bo, 1980, 1980; Gulls: Ann Bo, 1984, 1984")
  expect months_left_out(periods, "Ann", chosen: "Ann") == 0
  expect months_left_out(periods, "Bo", chosen: "Ann") == 36
}

test "time in a hidden band is no gap" {
  whole = history("Gulls: Ann, 1980, 1980; Auks: Ann, 1982, 1985; Gulls: Ann, 1989, 1989")
  expect months_left_out(excerpt.periods_of(whole, ["Gulls"], Years {}), "Ann") == 36
}
