import ./shorthand { stints_of, today }
import ./spreadsheet

fn shown(entered: [Stint], subject: Subject, first: Str = "", last: Str = "") -> List<Text> {
  narrowing = Narrowing { subject, years: Years.parse(first, last) }
  narrowing.bands(entered, lineups.history(entered, today)).sorted()
}

fn told(entered: [Stint], subject: Subject, first: Str = "", last: Str = "") -> List<Text> {
  bands = shown(entered, subject, first: first, last: last)
  events = story_of(story.events_in(entered), bands, Years.parse(first, last))
  events.map(event => "{dates.year_of(event.month)} {event.kind.label}")
}

test "a family is one step from its band, whenever its members played" {
  entered = stints_of(
    "Auks: Ann, 1970, 1970; Gulls: Ann Bo, 1980, 1980; Terns: Bo Cy, 1990, 1990; Skuas: Cy, 1990,"
  )

  expect shown(entered, :family("Gulls")) == ["Auks", "Gulls", "Terns"]
  expect shown(entered, :career("Cy")) == ["Skuas", "Terns"]
  expect shown(entered, :family("Rooks")) == []
}

test "the years hide bands only once they've been found from the whole scene" {
  town = spreadsheet.example().stints()
  expect shown(town, :family("Two Sugars"), first: "1990", last: "1994") == ["Static Bloom"]
  expect shown(town, :family("Two Sugars"), first: "1997") == ["Night Ferry"]
  expect shown(town, :career("Hank Osei"), first: "1987", last: "1996") == []
  expect shown(town, :career("Hank Osei"), first: "1986", last: "1986") == ["Night Ferry"]
  expect shown(town, :town, last: "1982") == ["Night Ferry", "The Wet Matches"]
}

test "the story keeps what falls in the years and names a shown band" {
  town = spreadsheet.example().stints()
  expect told(town, :family("Two Sugars")) == ["1982 Split", "1987 Merger", "1997 Revival"]
  expect told(town, :career("Yuki Sato")) == []
  expect told(town, :town, first: "1987", last: "1991") == ["1987 Merger", "1991 Breakaway"]
}

test "a band isn't named by a player's name, or by part of another band's" {
  entered = stints_of(
    "Gulls: Ann Bo, 1980, 1980; Auks: Ann, 1981, 1981; Terns: Bo, 1981, 1981;"
      + "Ann: Cy, 1980, 1981; Gull: Cy, 1980, 1981"
  )

  expect told(entered, :career("Bo")) == ["1980 Split"]
  expect told(entered, :career("Cy")) == []
}

test "years are read, or refused with the reason" {
  expect Years.parse(" 1800 ", "2099") == Years { first: 1800, last: 2099 }
  expect Years.parse("", " ") == Years {}
  expect Years.parse("1996", "1987") fails BadYears.backward
  for bad in ["198x", "1799", "2100", "Jun 1984", "-1984", "99999999999999999999"] {
    expect Years.parse(bad, "") fails BadYears.first
    expect Years.parse("", bad) fails BadYears.last
  }
}

test "what's chosen is put in words" {
  (subject, first, last, label) = each(
    (Subject.family("Two Sugars"), "", "", "Two Sugars' family"),
    (:career("Mara Quinn"), "1990", "1994", "Mara Quinn's bands, 1990 to 1994"),
    (:town, "1997", "", "The whole town, from 1997"),
    (:town, "", "1997", "The whole town, up to 1997"),
    (:town, "1997", "1997", "The whole town, in 1997"),
  )

  expect Narrowing { subject, years: Years.parse(first, last) }.label() == label
}
