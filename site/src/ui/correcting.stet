// The dialog that corrects a stint, and can carry a corrected name through the whole scene.
import widgets/dialog
import widgets/toasts
import ../scene
import ../spelling { is_same_name, tidy }
import ../stints { Mistake, Stint }
import ./archive
import ./stint_fields { StintFields }

// The stint that's being corrected, as it was when the dialog opened.
pub var opened: Stint? = none

pub fn open(stint: Stint) {
  say_why_it_closed.stop()
  @opened = stint
}

fn close() { @opened = none }

// Call this after another tab's change.
pub fn follow_scene() {
  if @opened is some(stint) and not archive.stints.has(stint) {
    close()
    say_why_it_closed()
  }
}

// The keeper is probably in the other tab, so this stays until it's dismissed or stopped.
action say_why_it_closed() {
  restart if running

  news = "The stint was changed in another tab, so your correction wasn't saved."
  _ = await toasts.show_with_button(news, "OK", kind: :warning, duration: 0s)
}

pub view Correction(former: Stint) {
  var typed = former.to_typed()
  var mistake: Mistake? = none
  var renames_player = false
  var renames_band = false

  fn save() {
    // This tab may not have been told of such a change, and then the dialog only closes now.
    _ = archive.latest()
    if @opened is none { return }
    stint = @typed.to_stint() catch found {
      @mistake = found
      Window.focus("fix-{found.field}")
      return
    }

    archive.correct(former, stint, scene.Renaming { player: @renames_player, band: @renames_band })
    close()
  }

  <dialog.AlertDialog aria-label="Correct a stint" on.close={close()}>
    <form on.submit={save()}>
      <h2>"Correct a stint"</h2>
      <div class="row"><StintFields form="fix" typed={edit @typed} mistake={@mistake}/></div>
      <Everywhere former={former.player} typed={@typed.player} is_on={edit @renames_player}/>
      <Everywhere former={former.band} typed={@typed.band} is_on={edit @renames_band}/>
      if @mistake is some(made) { <p role="alert" class="danger">{made.advice}</p> }
      <footer>
        <button type="button" on.click={close()}>"Cancel"</button>
        <button class="primary">"Save"</button>
      </footer>
    </form>
  </dialog.AlertDialog>
}

view Everywhere(former: Str, typed: Str, edit is_on: Bool) {
  if not is_same_name(former, tidy(typed)) {
    <label><input type="checkbox" checked={edit @is_on}/>"Rename {former} in every stint"</label>
  }
}
