// How this tab's chart is narrowed, and what that leaves of the scene. None of it is saved.
import ../excerpt
import ../narrowing { Narrowing }
import ./archive

pub var asked = Narrowing {}

pub live is_narrowed = @asked != Narrowing {}
pub live bands = @asked.bands(archive.stints, archive.periods)
pub live events = narrowing.story_of(archive.events, @bands, @asked.years)

pub live periods = if @is_narrowed {
  excerpt.periods_of(archive.periods, @bands, @asked.years)
} else {
  archive.periods
}

pub fn narrow(next: Narrowing) { @asked = next }

pub fn show_family(band: Text) { narrow(Narrowing { ..@asked, subject: :family(band) }) }

pub fn show_all() { narrow(Narrowing {}) }
