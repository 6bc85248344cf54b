// The earlier versions of the scene, for Undo and Redo.
import extra/undo
import ../scene { Scene }
import ./archive

var history = undo.History<Scene>.new()

pub live can_undo = @history.can_undo()
pub live can_redo = @history.can_redo()

// Makes a change as one step, and saves it.
pub fn step(make_change: fn(edit Scene)) {
  var next = archive.latest()
  @history.change(edit next, make_change)
  archive.save(next)
}

// Begins a step whose changes are saved bit by bit.
pub fn begin_step(before: Scene) { @history.record(before) }

// These two return false if there's no step to take.
pub fn step_back() -> Bool {
  var next = archive.latest()
  if not @history.undo(edit next) { return false }
  archive.save(next)
  true
}

pub fn step_forward() -> Bool {
  var next = archive.latest()
  if not @history.redo(edit next) { return false }
  archive.save(next)
  true
}

pub fn forget() { @history.clear() }
