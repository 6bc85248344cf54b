// A scene is all that the keeper has entered. Everything else on the page is worked out from it.
import json { Json }
import unicode
import ./stints { Stint, tidy }

pub data Entry { key id: Int, stint: Stint }

pub data Scene { title: Text = "", entries: List<Entry> = [], next_id: Int = 1 }
pub Scene is Json

pub fn Scene.stints(self) -> List<Stint> { @entries.map(entry => entry.stint) }

// The players and the bands are each listed once, in the order in which they were first entered.
pub fn Scene.players(self) -> List<Text> {
  Set.of(@entries.map(entry => entry.stint.player)).keys()
}

pub fn Scene.bands(self) -> List<Text> { Set.of(@entries.map(entry => entry.stint.band)).keys() }

// Returns false if the very same stint is there already.
pub fn Scene.add(edit self, typed: Stint) -> Bool {
  stint = @with_known_spellings(typed)
  if @entries.any(entry => entry.stint == stint) { return false }
  @entries.push(Entry { id: @next_id, stint })
  @next_id += 1
  true
}

// Which of a correction's names are to change in every other stint too.
pub data Renaming { player: Bool = false, band: Bool = false }

// A name has only one spelling, so a change of capitals always reaches every stint.
pub fn Scene.correct(edit self, former: Entry, typed: Stint, renaming: Renaming = Renaming {}) {
  @rewrite(former, typed)
  (player, band) = (former.stint.player, former.stint.band)
  if renaming.player or is_same_name(player, typed.player) { @rename_player(player, typed.player) }
  if renaming.band or is_same_name(band, typed.band) { @rename_band(band, typed.band) }
  @drop_doubles()
}

// A stint that has been corrected or renamed may turn out to be one that's there already.
fn Scene.drop_doubles(edit self) {
  var seen = Set<Stint>()
  @entries.retain(entry => seen.add(entry.stint))
}

// If another tab has changed or removed the entry meanwhile, the correction becomes a new one.
fn Scene.rewrite(edit self, former: Entry, typed: Stint) {
  place = @entries.find(former) else {
    _ = @add(typed)
    return
  }

  @entries[place].stint = @with_known_spellings(typed)
}

// Returns false if the entry isn't there. Its id alone wouldn't do, since another tab may have
// opened a scene in which that's someone else's.
pub fn Scene.remove(edit self, gone: Entry) -> Bool {
  claim result == old @entries.has(gone)
  claim @entries == old @entries.filter(entry => entry != gone)

  was_there = @entries.has(gone)
  @entries.retain(entry => entry != gone)
  was_there
}

// Taking a name that someone else has makes one person of the two.
fn Scene.rename_player(edit self, former: Str, typed: Str) {
  name = known_spelling(typed, @players().filter(player => player != former))
  for edit entry in @entries {
    if entry.stint.player == former { entry.stint.player = name }
  }
}

fn Scene.rename_band(edit self, former: Str, typed: Str) {
  name = known_spelling(typed, @bands().filter(band => band != former))
  for edit entry in @entries {
    if entry.stint.band == former { entry.stint.band = name }
  }
}

// "the gulls" is the band that's already here as "The Gulls".
fn Scene.with_known_spellings(self, stint: Stint) -> Stint {
  Stint {
    ..stint,
    player: known_spelling(stint.player, @players()),
    band: known_spelling(stint.band, @bands()),
  }
}

fn known_spelling(typed: Str, known: [Text]) -> Text {
  if known.has(typed) { return typed }
  wanted = key_of(typed)
  known.first_where(name => key_of(name) == wanted) else typed
}

pub fn is_same_name(one: Str, other: Str) -> Bool { key_of(one) == key_of(other) }

// Names that were saved earlier may not be tidy, so spaces are evened out here too.
fn key_of(name: Str) -> Text {
  var seen = ""
  for letter in name.chars {
    if not unicode.is_default_ignorable(letter) { seen.push_char(letter) }
  }

  unicode.name_key(tidy(seen))
}
