// Which year is on stage once the chart has changed.
import test_tabs { open_tab }
import ./reading { shows_a_band }
import ./steps { narrow, open_scene }

with test_tabs

test "the year on stage stays if a shown band played in it, and otherwise moves to one" {
  tab = open_tab("/")
  tab.resize(390, 844)
  (before, after) = each(("1998", "1998"), ("1991", "1978"))
  tab.type("Year", before)
  narrow(tab, player: "Mara Quinn")
  expect tab.value("Year") == after and shows_a_band(tab, 844.0)
}

test "a year beyond the new ruler moves to its nearer end, and a silent one gives way to the busiest" {
  (before, after) = each(("1980", "1982"), ("1990", "1988"), ("1984", "1986"), ("", "1986"))
  tab = open_scene("Gulls: Ann, 1980, 1982; Terns: Ann, 1985, 1990; Auks: Bo, 1986, 1986")
  if before != "" { tab.type("Year", before) }
  narrow(tab, first: "1982", last: "1988")
  expect tab.value("Year") == after
}

test "switching the long gaps in a silent year puts a band on stage, and in view" {
  tab = open_scene("Gulls: Ann Bo, 1940, 1941; Terns: Ann, 1998, 1999")
  tab.resize(390, 844)
  tab.type("Year", "1980")
  expect not shows_a_band(tab, 844.0)
  tab.click("Long gaps")
  expect tab.value("Year") == "1940" and shows_a_band(tab, 844.0)
}
