// Goes from generated careers to shapes, with the long gaps left out, and compares those with a
// slow model that's worded from the ticket.
import ./braid
import ./dates { Month }
import ./drawing { Drawing, Strand }
import ./excerpt
import ./gaps
import ./layout
import ./lineups { Period }
import ./narrowing { Narrowing, Subject, Years }
import ./ribbons { Ribbon }
import ./shorthand { exactly, month, roughly }
import ./stints { Stint }

const players: List<Text> = ["Ann", "Bo", "Cy"]

// The months from a player's last stint to their next. Many are on either side of the limit.
const rests: List<Int> = [0, 7, 23, 24, 25, 26, 40, -2]

data Step { player: u8, band: u8, side_band: u8?, rest: u8, length: u8, is_bare: Bool }

data Wish {
  is_narrowed: Bool,
  career: u8?,
  first: u8?,
  more_years: u8?,
  untangles: Bool,
  chosen: u8?,
}

data Chart {
  entered: List<Stint>,
  shown: List<Text>,
  chosen: Text?,
  periods: List<Period>,
  drawn: Drawing,
}

fn careers(steps: [Step]) -> List<Stint> {
  var entered = List<Stint>(), free_from = Map<Text, Month>()
  for step in steps[..min(steps.size, 12)] {
    player = players[step.player % 3]
    start = (free_from.get(player) else month("1980")) + rests[step.rest % 8]
    end = start + step.length % 14
    (from, to) = if step.is_bare {
      (roughly(start), roughly(end))
    } else {
      (exactly(start), exactly(end))
    }

    for band in [step.band, step.side_band else step.band] {
      entered.push(Stint { player, band: "B{band % 4}", instrument: :guitar, from, to })
    }

    free_from[player] = to.last_month() + 1
  }

  entered
}

fn Wish.narrowing(self) -> Narrowing {
  if not @is_narrowed { return Narrowing {} }
  subject: Subject = if @career is some(i) { :career(players[i % 3]) } else { :town }
  start = 1979 + Int((@first else 0) % 6)
  last = if @more_years is some(more) { "{start + more % 12}" } else { "" }
  Narrowing { subject, years: Years.parse("{start}", last) catch _ { panic("those are no years") } }
}

fn charted(steps: [Step], wish: Wish) -> Chart {
  (entered, asked) = (careers(steps), wish.narrowing())
  var periods = lineups.history(entered, month("2000"))
  shown = asked.bands(entered, periods)
  if wish.is_narrowed { periods = excerpt.periods_of(periods, shown, asked.years) }
  chosen = wish.chosen.map(i => players[i % 3])
  [broken, mended] = [none, chosen].map(kept => {
    braid.thread(
      periods,
      is_narrowed: wish.is_narrowed,
      left_out: gaps.long_gaps(periods, chosen: kept),
    )
  }) else panic("two")

  var columns = layout.arrange(broken, wish.untangles)
  if chosen is some(player) {
    columns = layout.straighten_mended(columns, mended, player, wish.untangles)
  }

  Chart { entered, shown, chosen, periods, drawn: drawing.draw(columns) }
}

fn Chart.bands_at(self, player: Str, date: Month) -> List<Text> {
  Set.of(@entered.filter(it => it.player == player and it.covers(date)).map(it => it.band)).keys()
}

// The months under the ruler, from the player's first in a shown band to their last.
fn Chart.career(self, player: Str) -> List<Month> {
  ruled = @periods.filter(it => not it.is_margin)
  months = ruled.flat_map(it => List.filled_by(it.last - it.first + 1, i => it.first + i))
  playing = months.filter(date => @bands_at(player, date).any(band => @shown.has(band)))
  months.filter(date => playing.size > 0 and playing[0] <= date <= playing[playing.size - 1])
}

// `date` is between two of the player's stays, or in one.
fn Chart.is_left_out(self, player: Str, date: Month) -> Bool {
  var left = date, back = date
  while @bands_at(player, left) == [] { left -= 1 }
  while @bands_at(player, back) == [] { back += 1 }
  back - left - 1 > 24 and @chosen != player
}

fn Chart.expected_looks(self, player: Str, date: Month) -> List<Text> {
  if @is_left_out(player, date) { return [] }
  bands = @bands_at(player, date)
  if bands == [] { return ["waiting"] }
  solid = bands.filter(band => @shown.has(band)).map(_ => Text("playing"))
  if solid.size < bands.size { ["hidden"] + solid } else { solid }
}

fn Chart.column_of(self, date: Month) -> Int {
  @periods.find_where(it => it.first <= date <= it.last) else panic("no month is skipped")
}

fn Chart.strands_in(self, player: Str, date: Month) -> List<Strand> {
  at = @column_of(date)
  @drawn.strands.filter(it => it.player == player and it.ribbon.first <= at <= it.ribbon.last())
}

test "nothing is drawn in a long gap but a fork out of it, and all the rest of a career is" (
  steps: List<Step>,
  wish: Wish,
) {
  chart = charted(steps, wish)
  for player in players {
    for date in chart.career(player) {
      strands = chart.strands_in(player, date)
      stays = strands.filter(it => it.kind is not :moving | :forking)
      expect stays.map(it => "{it.kind.name}").sorted() == chart.expected_looks(player, date)
      if chart.is_left_out(player, date) {
        expect strands.size != 1
        expect strands.all(
          it => it.kind == :forking and chart.periods[it.ribbon.first].last >= date
        )
      }
    }
  }
}

test "a cable has one piece more than it has long gaps, and each piece is joined up" (
  steps: List<Step>,
  wish: Wish,
) {
  chart = charted(steps, wish)
  for player in players {
    career = chart.career(player)
    starts = career.count(date => {
      date == career[0]
        or (chart.is_left_out(player, date - 1) and not chart.is_left_out(player, date))
    })

    expect pieces(chart.drawn.strands.filter(it => it.player == player)) == starts
  }
}

fn pieces(strands: [Strand]) -> Int {
  var loose = strands.map(it => it.ribbon), count = 0
  while loose.pop() is some(start) {
    var reached: List<Ribbon> = [start]
    while reached.pop() is some(ribbon) {
      reached += loose.filter(other => do_meet(ribbon, other))
      loose.retain(other => not do_meet(ribbon, other))
    }

    count += 1
  }

  count
}

fn do_meet(one: Ribbon, other: Ribbon) -> Bool {
  for at in max(one.first, other.first)..=min(one.last(), other.last()) {
    if one.edges_at(at) == other.edges_at(at) { return true }
  }

  false
}

test "every sleeve keeps its months, and has just its members' cables" (
  steps: List<Step>,
  wish: Wish,
) {
  chart = charted(steps, wish)
  whole = drawing.draw(braid.thread(chart.periods, is_narrowed: wish.is_narrowed))
  expect chart.drawn.sleeves.map(it => (it.band, it.ribbon.columns()))
    == whole.sleeves.map(it => (it.band, it.ribbon.columns()))
  for sleeve in chart.drawn.sleeves {
    for at in sleeve.ribbon.first..=sleeve.ribbon.last() {
      if chart.periods[at].is_margin { continue }
      ((top, bottom), date) = (sleeve.ribbon.edges_at(at), chart.periods[at].first)
      inside = players.flat_map(player => chart.strands_in(player, date)).filter(it => {
        (high, low) = it.ribbon.edges_at(at)
        it.kind is not :moving | :forking and top <= low and high <= bottom
      })

      expect inside.map(it => it.player)
        == players.filter(player => chart.bands_at(player, date).has(sleeve.band))
    }
  }
}

test "the chosen player's cable is level from end to end" (steps: List<Step>, wish: Wish, i: u8) {
  (chart, player) = (charted(steps, Wish { ..wish, chosen: i }), players[i % 3])
  levels = chart.career(player).map(date => {
    at = chart.column_of(date)
    chart.strands_in(player, date).map(it => it.ribbon.edges_at(at)).map(it => (it.0 + it.1) / 2.0)
  })

  expect levels == [] or levels[0].any(level => levels.all(theirs => theirs.has(level)))
}

test "what's left out takes no room" {
  [broken, without_bo] = ["Gulls: Bo, 1980, 1980; Gulls: Bo, 1990, 1990", ""].map(more => {
    lore = "Gulls: Ann, 1980, 1990; Auks: Cy, 1985, 1985; {more}"
    periods = lineups.history(shorthand.stints_of(lore), month("2000"))
    drawing.draw(layout.arrange(braid.thread(periods, left_out: gaps.long_gaps(periods)), true))
  }) else panic("two")

  expect broken.height == without_bo.height
}
