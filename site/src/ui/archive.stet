// The scene that's saved in the browser, and what's worked out from it. editing.stet changes it.
import locale
import storage
import ../lineups
import ../scene { Scene }
import ../spreadsheet
import ../story
import ./calendar
import ./editing

pub const storage_key = "scene"

live store =
  storage.slot(storage_key, spreadsheet.example(), on.outside_change: editing.hear_other_tab())

pub live kept = @store.value
pub live stints = @kept.stints()
pub live players = @kept.players()
pub live roster = alphabetical(@players)
pub live bands = @kept.bands()
pub live bands_by_name = alphabetical(@bands)
pub live periods = lineups.history(@stints, calendar.today)
pub live events = story.events_in(@stints)

pub live is_unreadable = @store.is_unreadable

// Another tab may have saved something that this one hasn't yet been told of. If so, it's told now.
pub fn catch_up() { @store.read_again() }

pub fn latest() -> Scene {
  catch_up()
  @store.value
}

pub fn save(next: Scene) { @store.set(next) }

fn alphabetical(take names: List<Text>) -> List<Text> {
  locale.sort_by(edit names, name => name)
  names
}
