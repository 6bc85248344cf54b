// Every change to the scene's stints comes through here, and `follow` says what else each one does.
import ../scene { Entry, Renaming, Scene }
import ../stints { Stint }
import ./archive
import ./correcting
import ./lens
import ./undoing

type Change =
  | addition
  | removal
  | correction(former: Stint, typed: Stint, renaming: Renaming)
  | replacement
  | undo_or_redo
  | other_tab

// A new era begins with each change after which a removed stint may no longer belong. Put back only
// works in the era of its removal.
pub var era = 0

// Brings the rest of the page into line with a change that has been saved.
fn follow(change: Change) {
  if change is not :addition | :removal { @era += 1 }
  match change {
    :addition | :removal | :undo_or_redo => lens.follow_scene()
    :correction(former, typed, renaming) => lens.follow_correction(former, typed, renaming)
    :replacement => {
      lens.follow_scene()
      lens.show_all()
    }
    :other_tab => {
      // Undoing past another tab's change would erase it.
      undoing.forget()
      lens.follow_scene()
      correcting.follow_scene()
    }
  }
}

// Returns false if the very same stint is there already.
pub fn add(stint: Stint) -> Bool {
  var is_new = false
  undoing.step(it => is_new = it.add(stint))
  follow(:addition)
  is_new
}

pub fn correct(former: Stint, typed: Stint, renaming: Renaming) {
  var was_there = false
  undoing.step(it => was_there = it.correct(former, typed, renaming))
  if was_there { follow(:correction(former, typed, renaming)) }
}

// Returns false if another tab has changed or removed the entry already.
pub fn remove(entry: Entry) -> Bool {
  var was_there = false
  undoing.step(it => was_there = it.remove(entry))
  follow(:removal)
  was_there
}

pub fn put_back(stint: Stint, removed_in: Int) {
  archive.catch_up()
  if @era == removed_in { _ = add(stint) }
}

pub fn replace_with(next: Scene) {
  undoing.step(it => it = copy next)
  follow(:replacement)
}

pub fn undo() {
  if undoing.step_back() { follow(:undo_or_redo) }
}

pub fn redo() {
  if undoing.step_forward() { follow(:undo_or_redo) }
}

pub fn hear_other_tab() { follow(:other_tab) }
