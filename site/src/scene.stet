// A scene is all that the keeper has entered. Everything else on the page is worked out from it.
import json { Json }
import unicode
import ./lineups { distinct }
import ./stints { Stint }

pub data Entry { key id: Int, stint: Stint }

pub data Scene { title: Text = "", entries: List<Entry> = [], next_id: Int = 1 }
pub Scene is Json

pub fn Scene.stints(self) -> List<Stint> { @entries.map(entry => entry.stint) }

// The players and the bands are each listed once, in the order in which they were first entered.
pub fn Scene.players(self) -> List<Text> { distinct(@entries.map(entry => entry.stint.player)) }
pub fn Scene.bands(self) -> List<Text> { distinct(@entries.map(entry => entry.stint.band)) }

// Returns false if the very same stint is there already.
pub fn Scene.add(edit self, typed: Stint) -> Bool {
  stint = @with_known_spellings(typed)
  if @entries.any(entry => entry.stint == stint) { return false }
  @entries.push(Entry { id: @next_id, stint })
  @next_id += 1
  true
}

// If another tab has changed or removed the entry meanwhile, the correction becomes a new one.
pub fn Scene.correct(edit self, former: Entry, typed: Stint) {
  place = @entries.find(former) else {
    _ = @add(typed)
    return
  }

  // The entry goes first, so that its own spelling doesn't overrule the corrected one.
  @remove(former.id)
  @entries.insert(place, Entry { id: former.id, stint: @with_known_spellings(typed) })
}

pub fn Scene.remove(edit self, id: Int) { @entries.retain(entry => entry.id != id) }

// Taking a name that someone else has makes one person of the two.
pub fn Scene.rename_player(edit self, former: Str, typed: Str) {
  name = known_spelling(typed, @players().filter(player => player != former))
  for edit entry in @entries {
    if entry.stint.player == former { entry.stint.player = name }
  }
}

pub fn Scene.rename_band(edit self, former: Str, typed: Str) {
  name = known_spelling(typed, @bands().filter(band => band != former))
  for edit entry in @entries {
    if entry.stint.band == former { entry.stint.band = name }
  }
}

// "the gulls" is the band that's already here as "The Gulls".
fn Scene.with_known_spellings(self, stint: Stint) -> Stint {
  Stint {
    ..stint,
    player: known_spelling(stint.player, @players()),
    band: known_spelling(stint.band, @bands()),
  }
}

fn known_spelling(typed: Str, known: [Text]) -> Text {
  if known.has(typed) { return typed }
  wanted = unicode.name_key(typed)
  known.first_where(name => unicode.name_key(name) == wanted) else typed
}
