// Which stint is being corrected, if any. correction.stet has the dialog.
import widgets/toasts
import ../stints { Stint }
import ./archive

// The stint that's being corrected, as it was when the dialog opened.
pub var opened: Stint? = none

pub fn open(stint: Stint) {
  say_why_it_closed.stop()
  @opened = stint
}

pub fn close() { @opened = none }

pub fn follow_scene() {
  if @opened is some(stint) and not archive.stints.has(stint) { give_up() }
}

// Closes a correction whose stint another tab has changed, unless it's closed already.
pub fn give_up() {
  if @opened is none { return }
  close()
  say_why_it_closed()
}

// The keeper is probably in the other tab, so this stays until it's dismissed or stopped.
action say_why_it_closed() {
  restart if running

  news = "The stint was changed in another tab, so your correction wasn't saved."
  _ = await toasts.show_with_button(news, "OK", kind: :warning, duration: 0s)
}
