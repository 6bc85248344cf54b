// Labels generated scenes, and judges where the labels lie. ui/lettering.tests measures real print.
import ./charting { Cast, Wish, charted }
import ./narrowing { Narrowing }
import ./posing { Pose }
import ./shorthand { Sketch, sketched }
import ./stints { Stint }

// Each player's name, first name and initials.
const players: List<List<Text>> = [
  ["Al", "Al", "A"],
  ["Cy Moss", "Cy", "CM"],
  ["Christopher Lee", "Christopher", "CL"],
  ["Madonna", "Madonna", "M"],
  ["Wilhelmina M W Moss", "Wilhelmina", "WMWM"],
  ["Émile de la Roca y Cruz", "Émile", "ÉdlRyC"],
  ["Bo Hart", "Bo", "BH"],
]

const cast = Cast {
  players: players.map(forms => forms[0]),
  bands: ["X", "Auks", "Glass Harbor", "WHAM", "The Incredible Auk Orchestra"],
}

data Area { left: F64, right: F64, top: F64, bottom: F64 }

data Labeled { periods: List<Period>, events: List<Event>, drawn: Drawing, slots: List<Slot> }

fn labeled(
  sketches: [Sketch],
  pose: Pose,
  is_wide: Bool,
  asked: Narrowing = Narrowing {},
) -> Labeled {
  plain = sketched(sketches)
  entered = List.filled_by(plain.size, i => Stint {
    ..plain[i],
    player: cast.player(sketches[i].player),
    band: cast.band(sketches[i].band),
  })

  chart = charted(entered, asked, pose)
  events = narrowing.story_of(story.events_in(entered), chart.shown, asked.years)
  window = if is_wide { 1440.0 } else { 390.0 }
  slots = axis.measure(chart.periods, needs_of(chart.drawn, chart.periods, events), window).slots
  Labeled { periods: chart.periods, events, drawn: chart.drawn, slots }
}

test "every stay is named, on a level part of its own cable" (
  sketches: List<Sketch>,
  wish: Wish,
  is_wide: Bool,
) {
  expect_all_named(labeled(sketches, wish.pose(cast), is_wide))
}

fn expect_all_named(chart: Labeled) {
  for strand in chart.drawn.strands.filter(it => it.kind == :solid) {
    names = player_names(strand, chart.slots)
    expect names != []
    for name in names {
      expect players.any(forms => forms[0] == strand.player and forms.has(name.text))
      expect lies_on(player_area(name), strand, chart.slots)
    }
  }
}

test "each turning point is tagged on its own band's sleeve, at the right end" (
  sketches: List<Sketch>,
  wish: Wish,
) {
  chart = labeled(sketches, wish.pose(cast), false)
  var seen = List<(Text, Kind, Int)>()
  for sleeve in chart.drawn.sleeves {
    var left = chart.slots[sleeve.ribbon.first].flat_left
    right = chart.slots[sleeve.ribbon.last()].flat_right
    for tag in tags(sleeve, kinds_on(sleeve, chart.periods, chart.events), chart.slots) {
      at = if tag.kind == :split { sleeve.ribbon.last() } else { sleeve.ribbon.first }
      expect tag.y == sleeve.ribbon.bottoms[at - sleeve.ribbon.first]
      expect (tag.x - if tag.kind == :split { right - tag.width } else { left }).abs() < 0.001
      left += tag.width
      expect left < right + 0.001
      period = chart.periods[at]
      seen.push(
        (sleeve.band, tag.kind, if tag.kind == :split { period.last } else { period.first })
      )
    }
  }

  told = Set.of(chart.events.map(event => (event.band, event.kind, event.month)))
  expect Set.of(seen) == told and seen.size == told.size
}

test "no name or tag covers another" (sketches: List<Sketch>, wish: Wish, is_wide: Bool) {
  expect_none_covered(labeled(sketches, wish.pose(cast), is_wide))
}

fn expect_none_covered(chart: Labeled) {
  var areas = chart.drawn.strands.flat_map(it => player_names(it, chart.slots).map(player_area))
  for sleeve in chart.drawn.sleeves {
    kinds = kinds_on(sleeve, chart.periods, chart.events)
    areas += band_names(sleeve, chart.slots).map(it => area(it.x, it.y, name_width(sleeve), 15.0))
    areas += tags(sleeve, kinds, chart.slots).map(it => area(it.x, it.y, it.width, 14.0))
  }

  for i, one in areas {
    expect areas[..i].filter(other => do_overlap(one, other)) == []
  }
}

test "a narrowed chart names every stay, even one that the years cut, and covers no name" (
  sketches: List<Sketch>,
  wish: Wish,
  is_wide: Bool,
) {
  chart = labeled(sketches, wish.pose(cast), is_wide, asked: wish.narrowing(cast))
  expect_all_named(chart)
  expect_none_covered(chart)
}

test "no pose moves the years" (sketches: List<Sketch>, wish: Wish) {
  expect labeled(sketches, wish.pose(cast), false).slots
    == labeled(sketches, Pose { untangles: false }, false).slots
}

fn player_area(name: Label) -> Area { area(name.x, name.y, width_of(name.text, player_size), 11.0) }

// A hair is taken off, so that rounding can't make an overlap of two edges that meet.
fn area(x: F64, y: F64, width: F64, height: F64) -> Area {
  Area { left: x, right: x + width - 0.001, top: y, bottom: y + height }
}

// It starts and ends on the strand's flats, and the strand is at its height all the way between.
fn lies_on(name: Area, strand: Strand, slots: [Slot]) -> Bool {
  own = slots[strand.ribbon.first..strand.ribbon.last() + 1]
  first = own.find_last_where(slot => slot.flat_left <= name.left) else return false
  last = own.find_where(slot => name.right <= slot.flat_right) else return false
  strand.ribbon.tops[first..last + 1].all(top => top == name.top)
}

fn do_overlap(one: Area, other: Area) -> Bool {
  max(one.left, other.left) < min(one.right, other.right)
    and max(one.top, other.top) < min(one.bottom, other.bottom)
}
