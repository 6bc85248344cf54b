// The steps from a scene's history to a posed chart: `Scope.of`, `Scope.thread`, `layout.arrange`
// and `Scope.pose`. They're apart so that the page can keep each answer until its inputs change.
import ./braid { Column }
import ./excerpt
import ./gaps { Gaps }
import ./layout
import ./lineups { Period }
import ./narrowing { Narrowing }
import ./threading

// The periods that are on the chart.
pub data Scope { periods: List<Period>, is_narrowed: Bool }

pub data Pose { untangles: Bool = true, shows_long_gaps: Bool = true, chosen: Text? = none }

// `shown` has the bands that `asked` leaves.
pub fn Scope.of(whole: [Period], shown: [Text], asked: Narrowing) -> Scope {
  if asked == Narrowing {} { return Scope { periods: whole, is_narrowed: false } }
  Scope { periods: excerpt.periods_of(whole, shown, asked.years), is_narrowed: true }
}

// The chosen player's long gaps are never left out.
pub fn Scope.thread(self, shows_long_gaps: Bool, chosen: Text? = none) -> List<Column> {
  left_out: Gaps = if shows_long_gaps { Set() } else { gaps.long_gaps(@periods, chosen: chosen) }
  threading.thread(@periods, is_narrowed: @is_narrowed, left_out: left_out)
}

// Pulls the chosen career straight. `arranged` is the same pose with nobody chosen.
pub fn Scope.pose(self, arranged: [Column], whole: [Period], pose: Pose) -> List<Column> {
  player = pose.chosen else return arranged
  mended: [Column] = if pose.shows_long_gaps { arranged } else { @thread(false, chosen: player) }
  first_band = excerpt.first_band(whole, @periods, player)
  layout.straighten(arranged, mended, player, pose.untangles, first_band)
}
