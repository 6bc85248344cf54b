// How this tab's chart is narrowed, and what that leaves of the scene. None of it is saved.
import ../narrowing { Narrowing, Subject }
import ../posing { Scope }
import ../scene { Renaming }
import ../spelling
import ../stints { Stint }
import ./archive
import ./pose
import ./spotlight

pub var asked = Narrowing {}

// This counts each time that the narrowing is set, which includes whenever a scene is replaced.
pub var changes = 0

pub live bands = @asked.bands(archive.stints, archive.periods)
pub live events = narrowing.story_of(archive.events, @bands, @asked.years)
pub live scope = Scope.of(archive.periods, @bands, @asked)
pub live periods = @scope.periods
pub live is_narrowed = @scope.is_narrowed

// They're in the scene, but have no cable on the chart.
pub fn hides(player: Text) -> Bool {
  archive.players.has(player) and @periods.all(period => period.bands_of(player).is_empty())
}

// Whether any month of a stint that's in the scene is on the chart, however its band was typed.
pub fn shows(stint: Stint) -> Bool {
  spelling.find_name(stint.band, @bands) is not none
    and @periods.any(period => not period.is_margin and stint.overlaps(period.first, period.last))
}

pub fn set(next: Narrowing) {
  @asked = next
  @changes += 1
  follow_scene()
  spotlight.leave_silent_year()
}

pub fn follow_scene() { keep_to(@asked.subject) }

pub fn follow_correction(former: Stint, typed: Stint, renaming: Renaming) {
  keep_to(@asked.subject.renamed(former, typed, renaming))
}

// If its name has left the scene, all is shown, and stays so even if the name comes back.
fn keep_to(subject: Subject) {
  found = subject.found_in(archive.kept) else return show_all()
  @asked.subject = found
  pose.let_go_if_hidden()
}

pub fn show_family(band: Text) { set(Narrowing { ..@asked, subject: :family(band) }) }

pub fn show_all() { set(Narrowing {}) }
