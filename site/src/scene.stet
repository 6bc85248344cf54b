// A scene is all that the keeper has entered. Everything else on the page is worked out from it.
import json { Json }
import ./spelling { Respelling, known_spelling }
import ./stints { Stint }

pub data Entry { key id: Int, stint: Stint }

pub data Scene { title: Text = "", entries: List<Entry> = [], next_id: Int = 1 }
pub Scene is Json

pub fn Scene.stints(self) -> List<Stint> { @entries.map(entry => entry.stint) }

// The players and the bands are each listed once, in the order in which they were first entered.
pub fn Scene.players(self) -> List<Text> {
  Set.of(@entries.map(entry => entry.stint.player)).keys()
}

pub fn Scene.bands(self) -> List<Text> { Set.of(@entries.map(entry => entry.stint.band)).keys() }

// Returns false if the very same stint is there already.
pub fn Scene.add(edit self, typed: Stint) -> Bool {
  stint = @with_known_spellings(typed)
  if @entries.any(entry => entry.stint == stint) { return false }
  @entries.push(Entry { id: @next_id, stint })
  @next_id += 1
  true
}

// Which of a correction's names are to change in every other stint too.
pub data Renaming { player: Bool = false, band: Bool = false }

// Returns false if `former` isn't there just as it was. It isn't looked for by its entry's id,
// since another tab may have opened a file in which it has another.
pub fn Scene.correct(
  edit self,
  former: Stint,
  typed: Stint,
  renaming: Renaming = Renaming {},
) -> Bool {
  claim result == any entry in old @entries { entry.stint == former }
  claim result or identical(self, old self)
  claim @entries.size <= old @entries.size

  place = @entries.find_where(entry => entry.stint == former) else return false
  players = Respelling.of(former.player, typed.player, @players(), renaming.player)
  bands = Respelling.of(former.band, typed.band, @bands(), renaming.band)
  @entries[place].stint = @with_known_spellings(typed)
  for edit entry in @entries {
    players.apply(edit entry.stint.player)
    bands.apply(edit entry.stint.band)
  }

  @drop_doubles()
  true
}

// A stint that has been corrected or renamed may turn out to be one that's there already.
fn Scene.drop_doubles(edit self) {
  var seen = Set<Stint>()
  @entries.retain(entry => seen.add(entry.stint))
}

// Returns false if the entry isn't there. Its id alone wouldn't do, since another tab may have
// opened a scene in which that's someone else's.
pub fn Scene.remove(edit self, gone: Entry) -> Bool {
  claim result == old @entries.has(gone)
  claim @entries == old @entries.filter(entry => entry != gone)

  was_there = @entries.has(gone)
  @entries.retain(entry => entry != gone)
  was_there
}

// "the gulls" is the band that's already here as "The Gulls".
fn Scene.with_known_spellings(self, stint: Stint) -> Stint {
  Stint {
    ..stint,
    player: known_spelling(stint.player, @players()),
    band: known_spelling(stint.band, @bands()),
  }
}
