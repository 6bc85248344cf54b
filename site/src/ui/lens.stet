// How this tab's chart is narrowed, and what that leaves of the scene. None of it is saved.
import ../excerpt
import ../narrowing { Narrowing }
import ./archive
import ./pose

pub var asked = Narrowing {}

pub live is_narrowed = @asked != Narrowing {}
pub live bands = @asked.bands(archive.stints, archive.periods)
pub live events = narrowing.story_of(archive.events, @bands, @asked.years)

pub live periods = if @is_narrowed {
  excerpt.periods_of(archive.periods, @bands, @asked.years)
} else {
  archive.periods
}

// They're in the scene, but have no cable on the chart.
pub fn hides(player: Text) -> Bool {
  archive.players.has(player) and @periods.all(period => period.bands_of(player).is_empty())
}

pub fn set(next: Narrowing) {
  @asked = next
  pose.let_go_if_hidden()
}

pub fn show_family(band: Text) { set(Narrowing { ..@asked, subject: :family(band) }) }

pub fn show_all() { set(Narrowing {}) }
