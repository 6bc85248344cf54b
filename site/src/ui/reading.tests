// Reads the chart back as an eye would, from nothing but where its shapes lie.
import test_tabs { BrowserTab, css, wait }

// The swings into and out of a hollow stretch look hollow too, and this leaves those out.
pub const hollow = ".hollow:not(.moving, .forking)"

pub data Shape { name: Text, points: List<(F64, F64)> }

pub data Picture { sleeves: List<Shape>, strands: List<Shape> }

pub fn picture(tab: BrowserTab) -> Picture {
  Picture { sleeves: shapes(tab, "#sleeves"), strands: shapes(tab, "#strands") }
}

fn shapes(tab: BrowserTab, group: Str) -> List<Shape> {
  List.filled_by(tab.count(css("{group} > path")), i => {
    shape_of(tab, css("{group} > path:nth-child({i + 1})"))
  })
}

fn shape_of(tab: BrowserTab, path: Str) -> Shape {
  steps = tab.attribute(path, "d") else panic("a path has steps")
  name = tab.attribute(path, "data-name") else panic("a shape has a name")
  Shape { name, points: steps.words().list().filter_map(word => point_in(word)) }
}

fn point_in(word: Str) -> (F64, F64)? {
  (x, some(y)) = word.cut(',') else return none
  (try x.to_float(), try y.to_float())
}

pub fn number(tab: BrowserTab, selector: Str, name: Str) -> F64 {
  tab.attribute(css(selector), name)?.to_float() else panic("that attribute isn't a number")
}

// Where the ruler puts the middle of a year, or some other share of the way through it.
pub fn x_of(tab: BrowserTab, year: Int, share: F64 = 0.5) -> F64 {
  tick = ".tick[data-year='{year}'] rect"
  number(tab, tick, "x") + share * number(tab, tick, "width")
}

// The top and bottom of a shape where it crosses `x`, if it runs level there.
fn Shape.extent(self, x: F64) -> (F64, F64)? {
  var heights = List<F64>()
  for i in 1..@points.size {
    ((x1, y1), (x2, y2)) = (@points[i - 1], @points[i])
    if y1 == y2 and min(x1, x2) <= x <= max(x1, x2) { heights.push(y1) }
  }

  (try heights.min(), try heights.max())
}

pub fn Picture.bands(self) -> List<Text> { Set.of(@sleeves.map(it => it.name)).keys().sorted() }

pub fn Picture.players(self) -> List<Text> { Set.of(@strands.map(it => it.name)).keys().sorted() }

// Each sleeve at `x`, with the cables that lie inside it, as in "Gulls: Ann, Bo".
pub fn Picture.bundles(self, x: F64) -> List<Text> {
  found = @sleeves.filter_map(sleeve => {
    (top, bottom) = try sleeve.extent(x)
    inside =
      @strands.filter(it => it.extent(x) is some((high, low)) and top < low and high < bottom)
    some("{sleeve.name}: {inside.map(it => it.name).sorted().join(", ")}")
  })

  found.sorted()
}

// The sleeves and their cables under a year's number.
pub fn bundles_in(tab: BrowserTab, year: Int) -> List<Text> {
  picture(tab).bundles(x_of(tab, year))
}

// How far a player's cable rises or falls between two years.
pub fn climb(tab: BrowserTab, player: Str, from: Int, to: Int) -> F64 {
  seen = picture(tab)
  (seen.heights(player, x_of(tab, to))[0] - seen.heights(player, x_of(tab, from))[0]).abs()
}

// How each of a player's strands looks at `x`. A hollow one is given as what pointing at it says.
pub fn looks(tab: BrowserTab, player: Str, x: F64) -> List<Text> {
  var found = List<Text>()
  for (look, selector) in [("solid", ".solid"), ("dotted", ".dotted"), ("", hollow)] {
    for i in 1..=tab.count(css("#strands > {selector}[data-name='{player}']")) {
      path = css("#strands > :nth-child({i} of {selector}[data-name='{player}'])")
      if shape_of(tab, path).extent(x) is none { continue }
      found.push(tab.attribute(path, "data-tip") else look)
    }
  }

  found
}

// A player's cable under each year's number, with a line for each change.
pub fn cable(tab: BrowserTab, player: Str, first: Int, last: Int) -> List<Text> {
  var changes = List<Text>(), latest = ""
  for year in first..=last {
    look = looks(tab, player, x_of(tab, year)).join(" + ").replace("{player} ", "")
    if look != latest {
      changes.push("{year} {if look == "" { "ended" } else { look }}")
    }

    latest = look
  }

  changes
}

pub fn is_straight(tab: BrowserTab, player: Str, years: [Int]) -> Bool {
  wait(1s)
  seen = picture(tab)
  heights = years.map(year => seen.heights(player, x_of(tab, year)))
  heights[0].size == 1 and heights.all(it => it == heights[0])
}

// The middle of each of a player's strands at `x`.
pub fn Picture.heights(self, player: Str, x: F64) -> List<F64> {
  extents = @strands.filter(it => it.name == player).filter_map(it => it.extent(x))
  extents.map(((top, bottom)) => (top + bottom) / 2.0)
}

// The middle of the player's strand that lies in a band's sleeve at `x`.
pub fn Picture.height_in(self, band: Str, player: Str, x: F64) -> F64? {
  (top, bottom) = try @sleeves.filter(it => it.name == band).filter_map(it => it.extent(x)).first()
  @heights(player, x).first_where(height => top < height < bottom)
}

// Whether a cable of a band that's on stage can be seen under the lit year, below the ruler.
pub fn shows_a_band(tab: BrowserTab, height: F64) -> Bool {
  wait(100ms)
  frame = tab.bounding_box(css("#chart, #overview"))
  lit = tab.bounding_box(css(".year.lit"))
  (left, right) = (max(frame.x, lit.x), min(frame.x + frame.width, lit.x + lit.width))
  (top, bottom) = (frame.y + 28.0, min(frame.y + frame.height, height))
  tab.count(css(".stage")) > 0 and tab.bounding_boxes(css(".strand.solid")).any(it => {
    max(left, it.x) < min(right, it.x + it.width) and top <= it.y and it.y + it.height <= bottom
  })
}
