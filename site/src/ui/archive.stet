// The scene that's on the page, which is saved in the browser, and what follows from it.
import json
import locale
import storage
import extra/undo
import ../dates { Month }
import ../lineups
import ../scene { Entry, Renaming, Scene }
import ../spelling { tidy }
import ../spreadsheet
import ../story
import ../stints { Stint }
import ./correcting
import ./lens

const storage_key = "scene"

var history = undo.History<Scene>.new()
var is_retitling = false

// A new era begins with each change after which a removed stint may no longer belong. That's any
// change but adding a stint, removing one or naming the scene.
pub var era = 0

live store = storage.slot(storage_key, spreadsheet.example(), on.outside_change: hear_other_tab())

pub var today = this_month()

pub live kept = @store.value
pub live stints = @kept.stints()
pub live players = @kept.players()
pub live roster = alphabetical(@players)
pub live bands = @kept.bands()
pub live bands_by_name = alphabetical(@bands)
pub live periods = lineups.history(@stints, @today)
pub live events = story.events_in(@stints)

pub live is_unreadable = @store.is_unreadable
pub live can_undo = @history.can_undo()
pub live can_redo = @history.can_redo()

// Returns false if the very same stint is there already.
pub fn add(stint: Stint) -> Bool {
  var is_new = false
  change(it => is_new = it.add(stint))
  is_new
}

pub fn correct(former: Stint, stint: Stint, renaming: Renaming) {
  change(it => {
    if it.correct(former, stint, renaming) { lens.follow_renaming(former, stint, renaming) }
  })

  @era += 1
}

// Returns false if another tab has changed or removed the entry already.
pub fn remove(entry: Entry) -> Bool {
  var was_there = false
  change(it => was_there = it.remove(entry))
  was_there
}

pub fn put_back(stint: Stint, removed_in: Int) {
  // An era may have begun in another tab, which this one hasn't yet been told of.
  @store.read_again()
  if @era == removed_in { _ = add(stint) }
}

// Each key is saved at once, and those up to `finish_title` are one step for Undo.
pub fn retitle(typed: Str) {
  current = latest()
  if not @is_retitling { @history.record(current) }
  @is_retitling = true
  @store.set(Scene { ..current, title: typed })
}

pub fn finish_title() {
  if @is_retitling { retitle(tidy(latest().title)) }
  @is_retitling = false
}

pub fn replace_with(next: Scene) {
  change(it => it = copy next)
  @era += 1
  lens.show_all()
}

pub fn step_back() {
  var next = latest()
  if not @history.undo(edit next) { return }
  save(next)
  @era += 1
}

pub fn step_forward() {
  var next = latest()
  if not @history.redo(edit next) { return }
  save(next)
  @era += 1
}

// Each change is one step for Undo, and is saved at once.
fn change(make_change: fn(edit Scene)) {
  var next = latest()
  @history.change(edit next, make_change)
  save(next)
}

fn save(next: Scene) {
  @store.set(next)
  lens.follow_scene()
}

// Undoing past another tab's change would erase it.
fn hear_other_tab() {
  @history.clear()
  @era += 1
  lens.follow_scene()
  correcting.follow_scene()
}

// Another tab may have saved something that this one hasn't yet been told of.
pub fn latest() -> Scene {
  @store.read_again()
  @store.value
}

// The text of each save that couldn't be read, oldest first. The slot leaves one where it is until
// the next save, and then sets it aside as "scene.unread", "scene.unread.2" and so on.
pub fn unreadable_saves() -> List<Text> {
  keys = Storage.keys(:local).filter(key => key.starts_with("{storage_key}.unread"))
  var saves = keys.sorted_by(key => key.size).filter_map(key => Storage.get(:local, key))
  if Storage.get(:local, storage_key) is some(text) and json.try_decode<Scene>(text) is none {
    if not saves.has(text) { saves.push(text) }
  }

  saves
}

fn alphabetical(take names: List<Text>) -> List<Text> {
  locale.sort_by(edit names, name => name)
  names
}

fn this_month() -> Month {
  date = locale.local_date(Clock.now()) else panic("the clock is outside the calendar")
  date.year * 12 + date.month - 1
}
