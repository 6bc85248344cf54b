// Goes from generated careers to shapes, with the long gaps left out, and compares those with a
// slow model of the rules under "Long gaps" in README.md.
import ./charting { Cast, Chart, Wish, charted, middle }
import ./dates { Month }
import ./drawing { Strand }
import ./narrowing { Narrowing }
import ./posing { Pose }
import ./shorthand { exactly, month, roughly, stints_of }
import ./stints { Stint }

const cast = Cast { players: ["Ann", "Bo", "Cy"], bands: ["B0", "B1", "B2", "B3"], most_years: 12 }

// The months from a player's last stint to their next. Many are on either side of the limit.
const rests: List<Int> = [0, 7, 23, 24, 25, 26, 40, -2]

data Step { player: u8, band: u8, side_band: u8?, rest: u8, length: u8, is_bare: Bool }

fn careers(steps: [Step]) -> List<Stint> {
  var entered = List<Stint>(), free_from = Map<Text, Month>()
  for step in steps[..min(steps.size, 12)] {
    player = cast.player(step.player)
    start = (free_from.get(player) else month("1980")) + rests[step.rest % 8]
    end = start + step.length % 14
    (from, to) = if step.is_bare {
      (roughly(start), roughly(end))
    } else {
      (exactly(start), exactly(end))
    }

    for band in [step.band, step.side_band else step.band] {
      entered.push(Stint { player, band: cast.band(band), instrument: :guitar, from, to })
    }

    free_from[player] = to.last_month() + 1
  }

  entered
}

fn broken(steps: [Step], wish: Wish, is_narrowed: Bool) -> Chart {
  asked = if is_narrowed { wish.narrowing(cast) } else { Narrowing {} }
  charted(careers(steps), asked, Pose { ..wish.pose(cast), shows_long_gaps: false })
}

fn Chart.bands_at(self, player: Str, date: Month) -> List<Text> {
  Set.of(@entered.filter(it => it.player == player and it.covers(date)).map(it => it.band)).keys()
}

// The months under the ruler, from the player's first in a shown band to their last.
fn Chart.career(self, player: Str) -> List<Month> {
  ruled = @periods.filter(it => not it.is_margin)
  months = ruled.flat_map(it => List.filled_by(it.last - it.first + 1, i => it.first + i))
  playing = months.filter(date => @bands_at(player, date).any(band => @shown.has(band)))
  months.filter(date => playing.size > 0 and playing[0] <= date <= playing[playing.size - 1])
}

// `date` is between two of the player's stays, or in one.
fn Chart.is_left_out(self, player: Str, date: Month) -> Bool {
  var left = date, back = date
  while @bands_at(player, left) == [] { left -= 1 }
  while @bands_at(player, back) == [] { back += 1 }
  back - left - 1 > 24 and @pose.chosen != player
}

fn Chart.expected_looks(self, player: Str, date: Month) -> List<Text> {
  if @is_left_out(player, date) { return [] }
  bands = @bands_at(player, date)
  if bands == [] { return ["dotted"] }
  solid = bands.filter(band => @shown.has(band)).map(_ => Text("solid"))
  if solid.size < bands.size { ["hollow"] + solid } else { solid }
}

fn Chart.strands_in(self, player: Str, date: Month) -> List<Strand> {
  at = @column_of(date) else panic("no month is skipped")
  @strands_of(player).filter(it => it.ribbon.is_in(at))
}

test "nothing is drawn in a long gap but a fork out of it, and all the rest of a career is" (
  steps: List<Step>,
  wish: Wish,
  is_narrowed: Bool,
) {
  chart = broken(steps, wish, is_narrowed)
  for player in cast.players {
    for date in chart.career(player) {
      strands = chart.strands_in(player, date)
      stays = strands.filter(it => it.kind is not :moving | :forking)
      expect stays.map(it => "{it.kind.name}").sorted() == chart.expected_looks(player, date)
      if chart.is_left_out(player, date) {
        expect strands.size != 1
        expect strands.all(
          it => it.kind == :forking and chart.periods[it.ribbon.first].last >= date
        )
      }
    }
  }
}

test "a cable has one piece more than it has long gaps, and each piece is joined up" (
  steps: List<Step>,
  wish: Wish,
  is_narrowed: Bool,
) {
  chart = broken(steps, wish, is_narrowed)
  for player in cast.players {
    career = chart.career(player)
    starts = career.count(date => {
      date == career[0]
        or (chart.is_left_out(player, date - 1) and not chart.is_left_out(player, date))
    })

    expect chart.pieces_of(player) == starts
  }
}

test "every sleeve keeps its months, and has just its members' cables" (
  steps: List<Step>,
  wish: Wish,
  is_narrowed: Bool,
) {
  chart = broken(steps, wish, is_narrowed)
  unbroken = charted(chart.entered, chart.asked, Pose { untangles: false }).drawn
  expect chart.drawn.sleeves.map(it => (it.band, it.ribbon.columns()))
    == unbroken.sleeves.map(it => (it.band, it.ribbon.columns()))
  for at, period in chart.periods {
    if period.is_margin { continue }
    members = cast.players.flat_map(player => {
      chart.bands_at(player, period.first).map(band => (band, player))
    })

    expect chart.bundled_at(at) == members.filter(it => chart.shown.has(it.0)).sorted()
  }
}

test "the chosen player's cable is level from end to end" (
  steps: List<Step>,
  wish: Wish,
  is_narrowed: Bool,
  chosen: u8,
) {
  (chart, player) = (broken(steps, Wish { ..wish, chosen }, is_narrowed), cast.player(chosen))
  levels = chart.career(player).map(date => {
    at = chart.column_of(date) else panic("no month is skipped")
    chart.strands_of(player).filter_map(it => middle(it.ribbon, at))
  })

  expect levels == [] or levels[0].any(level => levels.all(theirs => theirs.has(level)))
}

test "what's left out takes no room" {
  [with_bo, without_bo] = ["Gulls: Bo, 1980, 1980; Gulls: Bo, 1990, 1990", ""].map(more => {
    lore = "Gulls: Ann, 1980, 1990; Auks: Cy, 1985, 1985; {more}"
    charted(stints_of(lore), pose: Pose { shows_long_gaps: false }).drawn
  }) else panic("two")

  expect with_bo.height == without_bo.height
}
