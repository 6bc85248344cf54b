// Goes from narrowed scenes to shapes, and compares those with the stints, a month at a time.
import random
import ./axis
import ./charting { Chart, Wish, charted, middle, sketch_cast }
import ./dates { Month }
import ./labels
import ./narrowing { Narrowing }
import ./posing { Pose }
import ./ribbons { Ribbon }
import ./shorthand { Sketch, sketched, stints_of, today }
import ./story

fn wished(sketches: [Sketch], wish: Wish) -> Chart {
  charted(sketched(sketches), wish.narrowing(sketch_cast), wish.pose(sketch_cast))
}

// From here to the first test is a slow model of the rules under "Narrowing" in README.md.
fn Chart.months(self) -> List<Month> {
  end = @entered.map(it => it.last_month(today)).max() else return []
  (first, last) = (@asked.years.first else 1979, @asked.years.last else 1990)
  List.filled_by(144, i => 1979 * 12 + i).filter(it => first <= it / 12 <= last and it <= end)
}

fn Chart.expected_bands(self) -> List<Text> {
  months = @months()
  related = @entered.filter(stint => match @asked.subject {
    :town => true
    :career(player) => stint.player == player
    :family(head) => @entered.any(it => it.band == head and it.player == stint.player)
  })

  playing = @entered.filter(stint => months.any(date => stint.covers(date))).map(it => it.band)
  each_once(related.map(it => it.band).filter(band => playing.has(band)))
}

fn Chart.bands_at(self, player: Str, date: Month, are_shown: Bool) -> List<Text> {
  own = @entered.filter(it => it.player == player and it.covers(date)).map(it => it.band)
  each_once(own.filter(band => @shown.has(band) == are_shown))
}

// One word for each strand that the player should have in that month.
fn Chart.expected_looks(self, player: Str, date: Month, career: [Month]) -> List<Text> {
  if career.is_empty() or not career[0] <= date <= career[career.size - 1] { return [] }
  solid = @bands_at(player, date, true).map(_ => Text("solid"))
  if @bands_at(player, date, false) != [] { return ["hollow"] + solid }
  if solid == [] { ["dotted"] } else { solid }
}

fn each_once(names: [Text]) -> List<Text> { Set.of(names).keys().sorted() }

test "a shown band has all its members, in every month of the years" (
  sketches: List<Sketch>,
  wish: Wish,
) {
  chart = wished(sketches, wish)
  expect chart.shown.sorted() == chart.expected_bands()
  for date in chart.months() {
    members = chart.entered.filter(it => chart.shown.has(it.band) and it.covers(date))
    seen = chart.column_of(date).map(at => chart.bundled_at(at)) else []
    expect seen == Set.of(members.map(it => (it.band, it.player))).keys().sorted()
  }
}

test "a cable is solid, hollow or dotted as the whole scene says, and only between its ends" (
  sketches: List<Sketch>,
  wish: Wish,
) {
  chart = wished(sketches, wish)
  for player in each_once(chart.entered.map(it => it.player)) {
    career = chart.months().filter(date => chart.bands_at(player, date, true) != [])
    for date in chart.months() {
      stays = chart.column_of(date).map(at => chart.level_strands(at)) else []
      looks = stays.filter(it => it.player == player).map(it => "{it.kind.name}")
      expect looks.sorted() == chart.expected_looks(player, date, career)
    }
  }
}

test "a hollow stretch is as long as it can be, and names just its own hidden bands" (
  sketches: List<Sketch>,
  wish: Wish,
) {
  chart = wished(sketches, wish)
  hollow = chart.drawn.strands.filter(it => it.kind == :hollow)
  for strand in hollow {
    (first, last) = strand.ribbon.columns()
    expect not hollow.any(next => next.player == strand.player and next.ribbon.first == last + 1)
    (from, to) = (chart.periods[first].first, chart.periods[last].last)
    months = chart.months().filter(date => from <= date <= to)
    during = strand.hollow_at.map(at => chart.periods[at])
    expect hidden_bands(chart.entered, chart.shown, strand.player, during).sorted()
      == each_once(months.flat_map(date => chart.bands_at(strand.player, date, false)))
  }
}

test "each player's strands join up into one cable, so every branch is seen to fork" (
  sketches: List<Sketch>,
  wish: Wish,
) {
  chart = wished(sketches, wish)
  for player in sketch_cast.players { expect chart.pieces_of(player) <= 1 }
}

test "nothing changes its height except in a swing" (sketches: List<Sketch>, wish: Wish) {
  chart = wished(sketches, wish)
  slots = chart.measured([]).slots
  for strand in chart.drawn.strands {
    for at in strand.ribbon.first + 1..=strand.ribbon.last() {
      if strand.kind is :moving | :forking
          or strand.ribbon.edges_at(at - 1) != strand.ribbon.edges_at(at) {
        expect slots[at].flat_left - slots[at - 1].flat_right > 39.0
      }
    }
  }
}

fn Chart.measured(self, events: [story.Event]) -> axis.Axis {
  axis.measure(@periods, labels.needs_of(@drawn, @periods, events), 390.0)
}

// The names of the shapes that reach the left edge, and of those that reach the right.
fn running_off(shapes: [(Text, Ribbon)], across: axis.Axis) -> List<List<Text>> {
  left = shapes.filter(it => across.slots[it.1.first].reach.0 == 0.0)
  right = shapes.filter(it => across.slots[it.1.last()].reach.1 == across.width)
  [left, right].map(side => side.map(it => it.0).sorted())
}

test "just the bands and stays that the years cut run off an edge" (
  sketches: List<Sketch>,
  wish: Wish,
) {
  chart = wished(sketches, wish)
  months = chart.months()
  if chart.shown.is_empty() { return }
  end = chart.entered.map(it => it.last_month(today)).max() else return
  var bands = List<List<Text>>(), stays = List<List<Text>>()
  for date in [months[0] - 1, months[months.size - 1]] {
    own = chart.entered.filter(it => chart.shown.has(it.band) and date < end)
    (before, after) = (own.filter(it => it.covers(date)), own.filter(it => it.covers(date + 1)))
    bands.push(
      each_once(before.map(it => it.band).filter(band => after.any(it => it.band == band)))
    )
    staying = before.filter(one => after.any(it => it.band == one.band and it.player == one.player))
    stays.push(Set.of(staying.map(it => (it.player, it.band))).keys().map(it => it.0).sorted())
  }

  across = chart.measured([])
  expect running_off(chart.drawn.sleeves.map(it => (it.band, it.ribbon)), across) == bands
  solid = chart.drawn.strands.filter(it => it.kind == :solid)
  expect running_off(solid.map(it => (it.player, it.ribbon)), across) == stays
}

test "the ruler runs from the first shown lineup to the last" (sketches: List<Sketch>, wish: Wish) {
  chart = wished(sketches, wish)
  own = chart.entered.filter(it => chart.shown.has(it.band))
  years = chart.months().filter(date => own.any(it => it.covers(date))).map(date => date / 12)
  ruled = chart.measured([]).ticks.map(tick => tick.year)
  expect ruled.first() == years.first() and ruled.last() == years.last()
}

test "shown bands keep their tags for the years, at the right end, and get no others" (
  sketches: List<Sketch>,
  wish: Wish,
) {
  chart = wished(sketches, wish)
  whole = story.events_in(chart.entered)
  events = narrowing.story_of(whole, chart.shown, chart.asked.years)
  tagged = chart.drawn.sleeves.flat_map(sleeve => {
    (first, last) = (chart.periods[sleeve.ribbon.first], chart.periods[sleeve.ribbon.last()])
    labels.kinds_on(sleeve, chart.periods, events).map(kind => {
      (sleeve.band, kind, if kind == :split { last.last } else { first.first })
    })
  })

  kept = whole.filter(it => chart.shown.has(it.band) and chart.months().has(it.month))
  expect Set.of(tagged) == Set.of(kept.map(it => (it.band, it.kind, it.month)))
}

test "a band runs off the edge though all its members change there" {
  entered = stints_of("Gulls: P0, 1980, 1980; Gulls: P1, 1981, 1981; Gulls: P2, 1982, 1982")
  asked = Narrowing { years: Years { first: 1981, last: 1981 } }
  chart = charted(entered, asked, Pose { chosen: "P1" })
  expect chart.drawn.sleeves.map(it => it.ribbon.columns()) == [(0, 2)]
  expect chart.drawn.strands.map(it => (it.player, it.ribbon.columns())) == [("P1", (1, 1))]
}

test "a hollow branch that runs off the edge doesn't name a band from beyond it" {
  entered = stints_of("Gulls: Ann Bo, 1980, 1982; Auks: Bo, 1980, 1982; Terns: Bo, 1980, 1980")
  chart = charted(entered, Narrowing { subject: :career("Ann"), years: Years { first: 1981 } })
  expect chart.periods[0].hollow == ["Bo"]
  expect hidden_bands(entered, chart.shown, "Bo", chart.periods) == ["Auks"]
}

test "a hollow branch runs off the edge though its hidden band changes there" {
  entered = stints_of("Gulls: Ann Bo, 1980, 1982; Auks: Bo, 1980, 1981; Terns: Bo, 1982, 1982")
  chart = charted(entered, Narrowing { subject: :career("Ann"), years: Years { last: 1981 } })
  expect chart.periods.map(period => period.hollow.size) == [0, 1, 1, 1]
}

test "changes among hidden bands make no columns" {
  entered = stints_of(
    "Gulls: Ann, 1980, 1981; Gulls: Bo, 1980, 1981; Auks: Bo, 1980, Mar 1981;"
      + "Terns: Bo Cy, Apr 1981, 1985; Terns: Di, Jun 1981, Aug 1981"
  )

  periods = charted(entered, Narrowing { subject: :career("Ann") }).periods
  expect periods.map(period => period.last - period.first + 1) == [1, 12, 12]
}

test "a straight career keeps to a shown band rather than a hidden one" {
  entered = stints_of("Gulls: P0 P1, 1980, 1980; Auks: P1, 1981, 1984; Gulls: P0 P1, 1983, 1984")
  chart = charted(entered, Narrowing { subject: :career("P0") }, Pose { chosen: "P1" })
  stays = chart.strands_of("P1").filter(it => it.kind == :solid)
  expect stays.size == 2
    and Set.of(stays.flat_map(it => it.ribbon.tops.map(y => y.to_fixed(1)))).size == 1
}

// The heights at which the player's cable is one level line, with no break, from end to end.
fn Chart.straight_lines(self, player: Str) -> List<F64> {
  own = @strands_of(player).map(it => it.ribbon)
  first = own.map(it => it.first).min() else return []
  var levels = own.filter_map(it => middle(it, first))
  for at in first..(own.map(it => it.last()).max() else first) {
    levels.retain(level => own.any(it => middle(it, at) == level and middle(it, at + 1) == level))
  }

  levels
}

fn Chart.band_along(self, level: F64, date: Month) -> Text? {
  at = try @column_of(date)
  @drawn.sleeves
    .filter(it => it.ribbon.is_in(at))
    .first_where(it => {
      (top, bottom) = it.ribbon.edges_at(at)
      top < level < bottom
    })?.band
}

fn Chart.stay_began(self, player: Str, band: Text, date: Month) -> Month {
  var first = date
  while @bands_at(player, first - 1, true).has(band) { first -= 1 }
  first
}

// The line is in a shown band whenever the player is. It begins along the stay that began first,
// and keeps to each band until they leave it.
fn Chart.is_rightly_straight(self, player: Str) -> Bool {
  career = @months().filter(date => @bands_at(player, date, true) != [])
  start = career.first() else return true
  earliest = @bands_at(player, start, true).map(band => @stay_began(player, band, start)).min()
  @straight_lines(player).any(level => {
    var former: Text? = none
    for date in career {
      (band, theirs) = (@band_along(level, date) else return false, @bands_at(player, date, true))
      if not theirs.has(band) { return false }
      if date == start and @stay_began(player, band, date) != earliest { return false }
      if career.has(date - 1) and former is some(was) and theirs.has(was) and was != band {
        return false
      }

      former = band
    }

    true
  })
}

test "a straight career is unbroken, and in the right shown band whenever there's one" (
  sketches: List<Sketch>,
  wish: Wish,
  chosen: u8,
) {
  expect wished(sketches, Wish { ..wish, chosen }).is_rightly_straight(sketch_cast.player(chosen))
}

// Sketches seldom have someone leave one band just as they join another, while they're in a third.
test "so is one that changes among four bands every year" (seed: u32, first: u8, untangles: Bool) {
  var rng = random.new(seed), lore = ""
  for band in 0..4 {
    for year in 1980..1985 {
      if rng.below(3) > 0 { lore.add("B{band}: P0, {year}, {year};") }
    }

    if rng.below(3) > 0 { lore.add("B{band}: P1, {1980 + rng.below(5)}, 1984;") }
  }

  asked = Narrowing { subject: :career("P1"), years: Years { first: 1980 + Int(first % 4) } }
  expect charted(stints_of(lore), asked, Pose { untangles, chosen: "P0" }).is_rightly_straight("P0")
}
