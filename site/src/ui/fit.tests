// The switch that shrinks the chart to fit its box.
import test_tabs { css, open_tab, wait }
import ./reading { picture, shows_a_band, x_of }
import ./steps { narrow, open_scene, press_at }

with test_tabs

test "Fit shows all of the chart on a phone, where the years can still be pointed at" {
  tab = open_tab("/")
  tab.resize(390, 800)
  expect tab.overflows_horizontally(css("#chart")) and not tab.overflows_horizontally(css("html"))
  tab.click("Fit")
  shown = tab.bounding_box(css("#braid"))
  expect 300.0 < shown.width <= 390.0
  tab.point_at(css("#braid"), x_of(tab, 1993), 20.0)
  expect tab.value("Year") == "1993"
  tab.click("Zoom in")
  wait(1s)
  tab.point_at(css("#braid"), x_of(tab, 1990), 20.0)
  expect tab.value("Year") == "1990"
}

test "a new narrowing isn't left out of sight by the old zoom" {
  tab = open_tab("/")
  tab.click("Fit")
  fitted = tab.bounding_box(css("#braid")).width
  tab.click("Zoom in")
  wait(1s)
  expect tab.bounding_box(css("#braid")).width > 1.5 * fitted
  narrow(tab, band: "Two Sugars")
  expect tab.bounding_box(css("#braid")).width <= 1280.0
}

test "switching the long gaps starts Fit's zoom over" {
  tab = open_tab("/")
  tab.click("Fit")
  tab.click("Zoom in")
  wait(1s)
  expect tab.bounding_box(css("#braid")).width > 1280.0
  tab.click("Long gaps")
  expect tab.bounding_box(css("#braid")).width <= 1280.0 and shows_a_band(tab, 800.0)
}

test "two quick clicks on a cable also zoom in" {
  tab = open_scene("Gulls: Ann, 1980, 1983")
  tab.click("Fit")
  fitted = tab.bounding_box(css("#braid")).width
  x = x_of(tab, 1981)
  y = picture(tab).heights("Ann", x)[0]
  for _ in 0..2 { press_at(tab, css("#braid"), x, y) }
  wait(1s)
  expect tab.bounding_box(css("#braid")).width > 1.5 * fitted
}
