// A laptop types straight quotation marks, and a phone types curly ones.
import test_tabs { BrowserTab, css }
import ./steps { enter, open_csv, open_scene }

with test_tabs

fn names_in_ledger(tab: BrowserTab) -> List<Text> { tab.texts(css("tbody td:first-child")) }

test "a curly apostrophe doesn't cost a band its reunion" {
  tab = open_scene("")
  rows = [
    ("Ann O'Brien", "1980", "1984"), ("Bo", "1980", "1984"), ("Cy", "1980", "1984"),
    ("Ann O’Brien", "1995", "1996"), ("Bo", "1995", "1996"),
  ]

  if each(false, true) {
    lines = rows.map(((player, from, to)) => "{player},Gulls,{from},{to}")
    open_csv(tab, "a.csv", "Player,Band,From,To\n{lines.join("\n")}".bytes)
  } else {
    for (player, from, to) in rows { enter(tab, player, "Gulls", from, to) }
  }

  expect tab.texts(css("#census")) == ["3 players · 1 band · 1980–1996"]
  expect names_in_ledger(tab) == ["Ann O'Brien", "Bo", "Cy", "Ann O'Brien", "Bo"]
  expect tab.texts(css("#story li"))
    == ["1995 Reunion Gulls reunited with 2 of the last 3: Ann O'Brien and Bo."]
}

test "a band is shown with the apostrophe that it was first given" {
  tab = open_scene("Jane’s Gulls: Ann Bo Cy, 1980, 1984")
  for player in ["Ann", "Bo"] { enter(tab, player, "Jane's Gulls", "1995", "1996") }
  expect tab.texts(css("#census")) == ["3 players · 1 band · 1980–1996"]
  expect tab.texts(css("#story li"))
    == ["1995 Reunion Jane’s Gulls reunited with 2 of the last 3: Ann and Bo."]
}

test "a nickname's marks may be curly, but accents and a missing apostrophe tell names apart" {
  tab = open_scene("")
  cells = [`"Dave ""Tiny"" Smith"`, "dave “tiny” smith", "O'Brien", "OBrien", "René", "Rene"]
  lines = cells.map(player => "{player},Gulls,Guitar,1980,1984")
  open_csv(tab, "a.csv", "Player,Band,Instrument,From,To\n{lines.join("\n")}".bytes)
  expect names_in_ledger(tab) == [`Dave "Tiny" Smith`, "O'Brien", "OBrien", "René", "Rene"]
}
