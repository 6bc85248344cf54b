// How the braid is posed: whether it's untangled, whether it has its long gaps, and whose career is
// pulled straight.
import ../career
import ../drawing { Drawing }
import ../layout
import ../posing { Pose }
import ../tangles
import ./archive
import ./calendar
import ./lens
import ./scrolling
import ./spotlight

const glide_ms = 700.0

// A chart with more strands than this would stutter, so it changes at once.
const most_gliding_strands = 400

pub var untangles = true
pub var shows_long_gaps = true
var picked: Text? = none

// The chart glides from `departure` to `target` as `progress` goes from 0 to 1.
var departure = Drawing {}
var progress = 1.0

// A player who has been removed or renamed is no longer chosen.
pub live chosen: Text? = archive.players.first_where(player => @picked == player)

pub live bandmates = match @chosen {
  some(player) => career.bandmates(archive.periods, player, calendar.today)
  none => []
}

live asked = Pose { untangles: @untangles, shows_long_gaps: @shows_long_gaps, chosen: @chosen }
live threaded = lens.scope.thread(@shows_long_gaps)
live tangled = layout.arrange(@threaded, untangles: false)
live untangled = layout.arrange(@threaded, untangles: true)
live arranged = if @untangles { @untangled } else { @tangled }
live posed = lens.scope.pose(@arranged, archive.periods, @asked)

pub live crossings = tangles.crossings(@posed)
pub live tangled_crossings = tangles.crossings(@tangled)
pub live target = drawing.draw(@posed)
pub live shown = @departure.toward(@target, eased(@progress))

pub fn choose(player: Text?) {
  if player is some(name) and lens.hides(name) { show_all_for(name) }
  glide()
  @picked = player
}

// The chart will scroll to where their career starts, so that's the year to have on stage.
fn show_all_for(player: Text) {
  lens.show_all()
  own = archive.stints.filter(stint => stint.player == player)
  spotlight.go_to(own.map(stint => stint.from.year).min() else panic("a player has a stint"))
}

pub fn let_go_if_hidden() {
  if @picked is some(player) and lens.hides(player) { @picked = none }
}

// Choosing a player a second time lets them go.
pub fn toggle(player: Text) {
  choose(if @chosen == player { none } else { some(player) })
}

pub fn set_untangles(is_on: Bool) {
  glide()
  @untangles = is_on
}

// The chart changes at once, so that it has its new size by the time that it's scrolled to a band.
pub fn set_shows_long_gaps(is_on: Bool) {
  glide.stop()
  @progress = 1.0
  @shows_long_gaps = is_on
  spotlight.leave_silent_year()
}

// Sets out from whatever is on the screen now, toward the pose that its caller goes on to set.
action glide() {
  restart if running

  @departure = @shown
  prefers_still = Window.matches_media("(prefers-reduced-motion: reduce)")
  @progress = if prefers_still or @departure.strands.size > most_gliding_strands {
    1.0
  } else {
    0.0
  }

  start = await Window.next_frame()
  while @progress < 1.0 {
    now = await Window.next_frame()
    @progress = min(1.0, (now - start) / glide_ms)
  }

  if @chosen is not none { scrolling.bring_into_view(".strand.chosen.solid") }
}

fn eased(share: F64) -> F64 { share * share * (3.0 - 2.0 * share) }
