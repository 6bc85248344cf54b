// Every shape on the chart is a ribbon, with a top and a bottom edge in each of a row of columns.
// Ribbons that swing side by side never overlap, however steep they get, as thick strokes would.
import ./axis { Slot }

// A long level run is cut up, so that its labels are repeated and some are always in view.
const longest_stretch = 440.0

pub data Ribbon { first: Int, tops: List<F64> = [], bottoms: List<F64> = [] }

// A part of a ribbon whose top edge is level.
pub data Stretch { left: F64, right: F64, top: F64 }

pub fn Ribbon.last(self) -> Int { @first + @tops.size - 1 }

pub fn Ribbon.columns(self) -> (Int, Int) { (@first, @last()) }

pub fn Ribbon.is_in(self, at: Int) -> Bool { @first <= at <= @last() }

// The top and the bottom in one of its columns.
pub fn Ribbon.edges_at(self, at: Int) -> (F64, F64) { (@tops[at - @first], @bottoms[at - @first]) }

pub fn Ribbon.extend(edit self, top: F64, bottom: F64) {
  @tops.push(top)
  @bottoms.push(bottom)
}

// An SVG path round the ribbon, through the whole of each of its columns.
pub fn Ribbon.outline(self, slots: [Slot]) -> Text {
  @outline_over(slots[@first..@last() + 1].map(slot => slot.reach))
}

// An SVG path round just the swing between the ribbon's two columns.
pub fn Ribbon.swing_outline(self, slots: [Slot]) -> Text {
  (left, right) = (slots[@first].flat_right, slots[@last()].flat_left)
  @outline_over([(left, left), (right, right)])
}

fn Ribbon.outline_over(self, flats: [(F64, F64)]) -> Text {
  outward = edge(flats, @tops)

  // A ribbon with no thickness is a single line, which can be dashed.
  if @tops == @bottoms { return "M {outward}" }
  homeward = edge(flats.reversed().map(((left, right)) => (right, left)), @bottoms.reversed())
  "M {outward} L {homeward} Z"
}

fn edge(flats: [(F64, F64)], heights: [F64]) -> Text {
  var path = ""
  for i, (start, end) in flats {
    if i > 0 {
      middle = (flats[i - 1].1 + start) / 2.0
      path.add(" C {point(middle, heights[i - 1])} {point(middle, heights[i])} ")
    }

    path.add("{point(start, heights[i])} L {point(end, heights[i])}")
  }

  path
}

fn point(x: F64, y: F64) -> Text { "{x.to_fixed(1)},{y.to_fixed(1)}" }

pub fn Ribbon.stretches(self, slots: [Slot]) -> List<Stretch> {
  var found = List<Stretch>()
  for i, top in @tops {
    slot = slots[@first + i]
    if found.last() is some(it) and it.top == top and it.right - it.left < longest_stretch {
      found[found.size - 1].right = slot.flat_right
    } else {
      found.push(Stretch { left: slot.flat_left, right: slot.flat_right, top })
    }
  }

  found
}

// Puts the ribbon only this share of the way here from `start`, which has the same columns.
pub fn Ribbon.pull_back(edit self, start: Ribbon, share: F64) {
  for i in 0..@tops.size {
    @tops[i] = between(start.tops[i], @tops[i], share)
    @bottoms[i] = between(start.bottoms[i], @bottoms[i], share)
  }
}

pub fn between(start: F64, end: F64, share: F64) -> F64 { start + (end - start) * share }
