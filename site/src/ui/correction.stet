// The dialog that corrects a stint, and can carry a corrected name through the whole scene.
import widgets/dialog
import ../scene { Renaming }
import ../spelling { is_same_name, tidy }
import ../stints { Mistake, Stint }
import ./archive
import ./correcting
import ./editing
import ./stint_fields { StintFields }

pub view Correction(former: Stint) {
  var typed = former.to_typed()
  var mistake: Mistake? = none
  var renames_player = false
  var renames_band = false

  fn save() {
    if not archive.latest().stints().has(former) { return correcting.give_up() }
    stint = @typed.to_stint() catch found {
      @mistake = found
      Window.focus("fix-{found.field}")
      return
    }

    editing.correct(former, stint, Renaming { player: @renames_player, band: @renames_band })
    correcting.close()
  }

  <dialog.AlertDialog aria-label="Correct a stint" on.close={correcting.close()}>
    <form on.submit={save()}>
      <h2>"Correct a stint"</h2>
      <div class="row"><StintFields form="fix" typed={edit @typed} mistake={@mistake}/></div>
      <Everywhere former={former.player} typed={@typed.player} is_on={edit @renames_player}/>
      <Everywhere former={former.band} typed={@typed.band} is_on={edit @renames_band}/>
      if @mistake is some(made) { <p role="alert" class="danger">{made.advice}</p> }
      <footer>
        <button type="button" on.click={correcting.close()}>"Cancel"</button>
        <button class="primary">"Save"</button>
      </footer>
    </form>
  </dialog.AlertDialog>
}

view Everywhere(former: Str, typed: Str, edit is_on: Bool) {
  if not is_same_name(former, tidy(typed)) {
    <label><input type="checkbox" checked={edit @is_on}/>"Rename {former} in every stint"</label>
  }
}
