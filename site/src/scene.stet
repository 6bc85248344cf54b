// A scene is all that the keeper has entered. Everything else on the page is worked out from it.
import json { Json }
import unicode
import ./stints { Stint, tidy }
import ./words { straightened }

pub data Entry { key id: Int, stint: Stint }

pub data Scene { title: Text = "", entries: List<Entry> = [], next_id: Int = 1 }
pub Scene is Json

pub fn Scene.stints(self) -> List<Stint> { @entries.map(entry => entry.stint) }

// The players and the bands are each listed once, in the order in which they were first entered.
pub fn Scene.players(self) -> List<Text> {
  Set.of(@entries.map(entry => entry.stint.player)).keys()
}

pub fn Scene.bands(self) -> List<Text> { Set.of(@entries.map(entry => entry.stint.band)).keys() }

// Returns false if the very same stint is there already.
pub fn Scene.add(edit self, typed: Stint) -> Bool {
  stint = @with_known_spellings(typed)
  if @entries.any(entry => entry.stint == stint) { return false }
  @entries.push(Entry { id: @next_id, stint })
  @next_id += 1
  true
}

// Which of a correction's names are to change in every other stint too.
pub data Renaming { player: Bool = false, band: Bool = false }

// Returns false if `former` isn't there just as it was. It isn't looked for by its entry's id,
// since another tab may have opened a file in which it has another.
//
// A name has only one spelling, so a change of capitals or quotes always reaches every stint.
pub fn Scene.correct(
  edit self,
  former: Stint,
  typed: Stint,
  renaming: Renaming = Renaming {},
) -> Bool {
  claim result == any entry in old @entries { entry.stint == former }
  claim result or identical(self, old self)
  claim @entries.size <= old @entries.size

  place = @entries.find_where(entry => entry.stint == former) else return false
  (player, band) = (former.player, former.band)
  new_player = corrected_spelling(player, typed.player, @players())
  new_band = corrected_spelling(band, typed.band, @bands())
  @entries[place].stint = @with_known_spellings(typed)
  if renaming.player or is_same_name(player, typed.player) { @rename_player(player, new_player) }
  if renaming.band or is_same_name(band, typed.band) { @rename_band(band, new_band) }
  @drop_doubles()
  true
}

// A stint that has been corrected or renamed may turn out to be one that's there already.
fn Scene.drop_doubles(edit self) {
  var seen = Set<Stint>()
  @entries.retain(entry => seen.add(entry.stint))
}

// Returns false if the entry isn't there. Its id alone wouldn't do, since another tab may have
// opened a scene in which that's someone else's.
pub fn Scene.remove(edit self, gone: Entry) -> Bool {
  claim result == old @entries.has(gone)
  claim @entries == old @entries.filter(entry => entry != gone)

  was_there = @entries.has(gone)
  @entries.retain(entry => entry != gone)
  was_there
}

// A scene that was saved earlier may have several spellings of `former`, and all of them change.
fn Scene.rename_player(edit self, former: Str, name: Str) {
  spellings = @players().filter(player => is_same_name(player, former))
  for edit entry in @entries {
    if spellings.has(entry.stint.player) { entry.stint.player = name }
  }
}

fn Scene.rename_band(edit self, former: Str, name: Str) {
  spellings = @bands().filter(band => is_same_name(band, former))
  for edit entry in @entries {
    if spellings.has(entry.stint.band) { entry.stint.band = name }
  }
}

// Taking a name that someone else has makes one person of the two. Otherwise a name is spelled as
// it has been retyped, or else as it was first entered.
fn corrected_spelling(former: Str, typed: Str, known: [Text]) -> Text {
  if not is_same_name(former, typed) { return known_spelling(typed, known) }
  if typed == former { first_spelling(typed, known) } else { typed }
}

// "the gulls" is the band that's already here as "The Gulls".
fn Scene.with_known_spellings(self, stint: Stint) -> Stint {
  Stint {
    ..stint,
    player: known_spelling(stint.player, @players()),
    band: known_spelling(stint.band, @bands()),
  }
}

// The name as it's spelled among those that are known, if it's one of them.
pub fn find_name(name: Str, known: [Text]) -> Text? {
  spelling = known_spelling(name, known)
  if known.has(spelling) { spelling } else { none }
}

fn known_spelling(typed: Str, known: [Text]) -> Text {
  if known.has(typed) { typed } else { first_spelling(typed, known) }
}

fn first_spelling(typed: Str, known: [Text]) -> Text {
  wanted = key_of(typed)
  known.first_where(name => key_of(name) == wanted) else typed
}

pub fn is_same_name(one: Str, other: Str) -> Bool { key_of(one) == key_of(other) }

// Names that were saved earlier may not be tidy, so spaces are evened out here too.
fn key_of(name: Str) -> Text {
  var seen = ""
  for letter in name.chars {
    if not unicode.is_default_ignorable(letter) { seen.push_char(letter) }
  }

  unicode.name_key(straightened(tidy(seen)))
}
