import ./shorthand { month, stints_of }

fn summary(lore: Str, today: Str) -> List<Text> {
  history(stints_of(lore), month(today)).map(period => {
    bands = period.lineups.map(lineup => " {lineup.band}({lineup.players.join(" ")})").join("")
    months = "{dates.month_name(period.first)}-{dates.month_name(period.last)}"
    "{months} {dates.year_of(period.first)}{bands}"
  })
}

test "history is cut at each new year and at each change" {
  lore = "Gulls: Ann, 1980, 1981; Gulls: Bo, 1980, Mar 1981; Terns: Ann, Oct 1981, Feb 1982"
  expect summary(lore, "2020") == [
    "Dec-Dec 1979",
    "Jan-Dec 1980 Gulls(Ann Bo)",
    "Jan-Mar 1981 Gulls(Ann Bo)",
    "Apr-Sep 1981 Gulls(Ann)",
    "Oct-Dec 1981 Gulls(Ann) Terns(Ann)",
    "Jan-Feb 1982 Terns(Ann)",
  ]
}

test "two stints that overlap in one band are one member" {
  expect summary("Gulls: Ann, 1980, 1980; Gulls: Ann, Jun 1980, 1980", "2020")[1..]
    == ["Jan-Dec 1980 Gulls(Ann)"]
}

test "a stint with no end reaches today, or its own start if that's later" {
  expect summary("Gulls: Ann, 2020,", "Mar 2020")[1..] == ["Jan-Mar 2020 Gulls(Ann)"]
  expect summary("Gulls: Ann, 2099,", "Mar 2020")[1..] == ["Jan-Jan 2099 Gulls(Ann)"]
}

test "changing instrument doesn't change the lineup" {
  lore = "Gulls: Ann, 1980, May 1980; Gulls: Bo, 1980, 1980; Gulls: Ann, Jun 1980, 1980"
  expect summary(lore, "2020")[1..] == ["Jan-Dec 1980 Gulls(Ann Bo)"]
}

expect summary("", "2020") == []
