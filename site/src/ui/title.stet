// The scene's name. Each key is saved at once, and those up to `finish` are one step for Undo.
import ../scene { Scene }
import ../spelling { tidy }
import ./archive
import ./undoing

var is_being_typed = false

pub fn retype(typed: Str) {
  current = archive.latest()
  if not @is_being_typed { undoing.begin_step(current) }
  @is_being_typed = true
  archive.save(Scene { ..current, title: typed })
}

pub fn finish() {
  if @is_being_typed { retype(tidy(archive.latest().title)) }
  @is_being_typed = false
}
