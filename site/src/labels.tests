// Labels generated scenes, and judges where the labels lie. ui/lettering.tests measures real print.
import ./braid
import ./excerpt
import ./layout
import ./narrowing { Narrowing, Subject, Years }
import ./shorthand { Sketch, sketched, today }
import ./stints { Stint }

// Each player's name, first name and initials.
const players: List<List<Text>> = [
  ["Al", "Al", "A"],
  ["Cy Moss", "Cy", "CM"],
  ["Christopher Lee", "Christopher", "CL"],
  ["Madonna", "Madonna", "M"],
  ["Wilhelmina M W Moss", "Wilhelmina", "WMWM"],
  ["Émile de la Roca y Cruz", "Émile", "ÉdlRyC"],
  ["Bo Hart", "Bo", "BH"],
]

const bands: List<Text> = ["X", "Auks", "Glass Harbor", "WHAM", "The Incredible Auk Orchestra"]

data Area { left: F64, right: F64, top: F64, bottom: F64 }

data Chart { periods: List<Period>, events: List<Event>, drawn: Drawing, slots: List<Slot> }

fn charted(
  sketches: [Sketch],
  untangles: Bool,
  chosen: u8?,
  is_wide: Bool,
  narrowed: Narrowing? = none,
) -> Chart {
  plain = sketched(sketches)
  entered = List.filled_by(plain.size, i => Stint {
    ..plain[i],
    player: players[sketches[i].player % 7][0],
    band: bands[sketches[i].band % 5],
  })

  var periods = lineups.history(entered, today), events = story.events_in(entered)
  if narrowed is some(asked) {
    shown = asked.bands(entered, periods)
    periods = excerpt.periods_of(periods, shown, asked.years)
    events = narrowing.story_of(events, shown, asked.years)
  }

  var columns = layout.arrange(braid.thread(periods, is_narrowed: narrowed is not none), untangles)
  if chosen is some(i) {
    columns = layout.straighten(columns, players[i % 7][0], untangles)
  }

  drawn = drawing.draw(columns)
  window = if is_wide { 1440.0 } else { 390.0 }
  slots = axis.measure(periods, needs_of(drawn, periods, events), window).slots
  Chart { periods, events, drawn, slots }
}

test "every stay is named, on a level part of its own cable" (
  sketches: List<Sketch>,
  untangles: Bool,
  chosen: u8?,
  is_wide: Bool,
) {
  expect_all_named(charted(sketches, untangles, chosen, is_wide))
}

fn expect_all_named(chart: Chart) {
  for strand in chart.drawn.strands.filter(it => it.kind == :playing) {
    names = player_names(strand, chart.slots)
    expect names != []
    for name in names {
      expect players.any(forms => forms[0] == strand.player and forms.has(name.text))
      expect lies_on(player_area(name), strand, chart.slots)
    }
  }
}

test "each turning point is tagged on its own band's sleeve, at the right end" (
  sketches: List<Sketch>,
  untangles: Bool,
  chosen: u8?,
) {
  chart = charted(sketches, untangles, chosen, false)
  var seen = List<(Text, Kind, Int)>()
  for sleeve in chart.drawn.sleeves {
    var left = chart.slots[sleeve.ribbon.first].flat_left
    right = chart.slots[sleeve.ribbon.last()].flat_right
    for tag in tags(sleeve, kinds_on(sleeve, chart.periods, chart.events), chart.slots) {
      at = if tag.kind == :split { sleeve.ribbon.last() } else { sleeve.ribbon.first }
      expect tag.y == sleeve.ribbon.bottoms[at - sleeve.ribbon.first]
      expect (tag.x - if tag.kind == :split { right - tag.width } else { left }).abs() < 0.001
      left += tag.width
      expect left < right + 0.001
      period = chart.periods[at]
      seen.push(
        (sleeve.band, tag.kind, if tag.kind == :split { period.last } else { period.first })
      )
    }
  }

  told = Set.of(chart.events.map(event => (event.band, event.kind, event.month)))
  expect Set.of(seen) == told and seen.size == told.size
}

test "no name or tag covers another" (
  sketches: List<Sketch>,
  untangles: Bool,
  chosen: u8?,
  is_wide: Bool,
) {
  expect_none_covered(charted(sketches, untangles, chosen, is_wide))
}

fn expect_none_covered(chart: Chart) {
  var areas = chart.drawn.strands.flat_map(it => player_names(it, chart.slots).map(player_area))
  for sleeve in chart.drawn.sleeves {
    kinds = kinds_on(sleeve, chart.periods, chart.events)
    areas += band_names(sleeve, chart.slots).map(it => area(it.x, it.y, name_width(sleeve), 15.0))
    areas += tags(sleeve, kinds, chart.slots).map(it => area(it.x, it.y, it.width, 14.0))
  }

  for i, one in areas {
    expect areas[..i].filter(other => do_overlap(one, other)) == []
  }
}

test "a narrowed chart names every stay, even one that the years cut, and covers no name" (
  sketches: List<Sketch>,
  player: u8?,
  start: u8,
  more_years: u8,
  chosen: u8?,
  is_wide: Bool,
) {
  subject: Subject = if player is some(i) { :career(players[i % 7][0]) } else { :town }
  first = 1980 + Int(start % 7)
  narrowed = Narrowing { subject, years: Years { first, last: first + more_years % 4 } }
  chart = charted(sketches, true, chosen, is_wide, narrowed: narrowed)
  expect_all_named(chart)
  expect_none_covered(chart)
}

test "no pose moves the years" (sketches: List<Sketch>, untangles: Bool, chosen: u8?) {
  expect charted(sketches, untangles, chosen, false).slots
    == charted(sketches, false, none, false).slots
}

fn player_area(name: Label) -> Area { area(name.x, name.y, width_of(name.text, player_size), 11.0) }

// A hair is taken off, so that rounding can't make an overlap of two edges that meet.
fn area(x: F64, y: F64, width: F64, height: F64) -> Area {
  Area { left: x, right: x + width - 0.001, top: y, bottom: y + height }
}

// It starts and ends on the strand's flats, and the strand is at its height all the way between.
fn lies_on(name: Area, strand: Strand, slots: [Slot]) -> Bool {
  own = slots[strand.ribbon.first..strand.ribbon.last() + 1]
  first = own.find_last_where(slot => slot.flat_left <= name.left) else return false
  last = own.find_where(slot => name.right <= slot.flat_right) else return false
  strand.ribbon.tops[first..last + 1].all(top => top == name.top)
}

fn do_overlap(one: Area, other: Area) -> Bool {
  max(one.left, other.left) < min(one.right, other.right)
    and max(one.top, other.top) < min(one.bottom, other.bottom)
}
