// Charts a scene by the page's own steps, and reads its shapes, for the tests that judge those.
import ./dates { Month }
import ./drawing { Drawing, Strand }
import ./layout
import ./lineups { Period }
import ./narrowing { Narrowing, Subject, Years }
import ./posing { Pose, Scope }
import ./ribbons { Ribbon }
import ./shorthand { today }
import ./stints { Stint }

pub data Chart {
  entered: List<Stint>,
  asked: Narrowing,
  pose: Pose,
  shown: List<Text>,
  periods: List<Period>,
  drawn: Drawing,
}

pub fn charted(entered: [Stint], asked: Narrowing = Narrowing {}, pose: Pose = Pose {}) -> Chart {
  whole = lineups.history(entered, today)
  shown = asked.bands(entered, whole)
  scope = Scope.of(whole, shown, asked)
  arranged = layout.arrange(scope.thread(pose.shows_long_gaps), pose.untangles)
  drawn = drawing.draw(scope.pose(arranged, whole, pose))
  Chart { entered, asked, pose, shown, periods: scope.periods, drawn }
}

// The names in a test's generated scenes, and the most years that a wish may span in them.
pub data Cast { players: List<Text>, bands: List<Text>, most_years: Int = 4 }

pub const sketch_cast = Cast {
  players: List.filled_by(7, i => "P{i}"),
  bands: List.filled_by(5, i => "B{i}"),
}

pub fn Cast.player(self, number: u8) -> Text { @players[number % @players.size] }

pub fn Cast.band(self, number: u8) -> Text { @bands[number % @bands.size] }

pub type Choice = town | family(u8) | career(u8)

// A narrowing and a pose, for generated tests.
pub data Wish { choice: Choice, first: u8?, more_years: u8?, untangles: Bool, chosen: u8? }

// It always narrows the chart, if only to years that leave nothing out.
pub fn Wish.narrowing(self, cast: Cast) -> Narrowing {
  subject: Subject = match @choice {
    :town => :town
    :family(number) => :family(cast.band(number))
    :career(number) => :career(cast.player(number))
  }

  start = 1979 + Int((@first else 1) % 8)
  years = Years {
    first: if @first is none { none } else { some(start) },
    last: if @more_years is some(more) { some(start + more % cast.most_years) } else { none },
  }

  asked = Narrowing { subject, years }
  if asked == Narrowing {} {
    Narrowing { years: Years { first: dates.earliest_year } }
  } else {
    asked
  }
}

pub fn Wish.pose(self, cast: Cast) -> Pose {
  Pose { untangles: @untangles, chosen: @chosen.map(number => cast.player(number)) }
}

pub fn Chart.column_of(self, date: Month) -> Int? {
  @periods.find_where(period => period.first <= date <= period.last).map(at => Int(at))
}

pub fn Chart.strands_of(self, player: Str) -> List<Strand> {
  @drawn.strands.filter(it => it.player == player)
}

// The strands that run through a column, and don't just swing into it or out of it.
pub fn Chart.level_strands(self, at: Int) -> List<Strand> {
  @drawn.strands.filter(it => it.kind is not :moving | :forking and it.ribbon.is_in(at))
}

// The strands of any look that touch each sleeve in a column, as (band, player).
pub fn Chart.bundled_at(self, at: Int) -> List<(Text, Text)> {
  var seen = List<(Text, Text)>()
  for sleeve in @drawn.sleeves.filter(it => it.ribbon.is_in(at)) {
    (top, bottom) = sleeve.ribbon.edges_at(at)
    for strand in @level_strands(at) {
      (high, low) = strand.ribbon.edges_at(at)
      if top <= low and high <= bottom { seen.push((sleeve.band, strand.player)) }
    }
  }

  seen.sorted()
}

// How many pieces a player's strands join up into.
pub fn Chart.pieces_of(self, player: Str) -> Int {
  var loose = @strands_of(player).map(it => it.ribbon), count = 0
  while loose.pop() is some(start) {
    var reached: List<Ribbon> = [start]
    while reached.pop() is some(ribbon) {
      reached += loose.filter(other => do_meet(ribbon, other))
      loose.retain(other => not do_meet(ribbon, other))
    }

    count += 1
  }

  count
}

fn do_meet(one: Ribbon, other: Ribbon) -> Bool {
  for at in one.first..=one.last() {
    if do_meet_in(at, one, other) { return true }
  }

  false
}

pub fn do_meet_in(at: Int, one: Ribbon, other: Ribbon) -> Bool {
  one.is_in(at) and other.is_in(at) and one.edges_at(at) == other.edges_at(at)
}

// It's none if the ribbon isn't in that column.
pub fn middle(ribbon: Ribbon, at: Int) -> F64? {
  if not ribbon.is_in(at) { return none }
  (top, bottom) = ribbon.edges_at(at)
  (top + bottom) / 2.0
}
