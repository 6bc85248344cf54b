// The dialog that corrects a stint, and can carry a corrected name through the whole scene.
import widgets/dialog
import ../scene { Entry }
import ../stints { Mistake, tidy }
import ./archive
import ./stint_fields { StintFields }

pub view Correction(entry: Entry, on.close) {
  var typed = entry.stint.to_typed()
  var mistake: Mistake? = none
  var renames_player = false
  var renames_band = false

  fn save() {
    stint = @typed.to_stint() catch found {
      @mistake = found
      Window.focus("fix-{found.field}")
      return
    }

    archive.correct(entry, stint, scene.Renaming { player: @renames_player, band: @renames_band })
    on.close()
  }

  <dialog.AlertDialog aria-label="Correct a stint" on.close={on.close()}>
    <form on.submit={save()}>
      <h2>"Correct a stint"</h2>
      <div class="row"><StintFields form="fix" typed={edit @typed} mistake={@mistake}/></div>
      <Everywhere former={entry.stint.player} typed={@typed.player} is_on={edit @renames_player}/>
      <Everywhere former={entry.stint.band} typed={@typed.band} is_on={edit @renames_band}/>
      if @mistake is some(made) { <p role="alert" class="danger">{made.advice}</p> }
      <footer>
        <button type="button" on.click={on.close()}>"Cancel"</button>
        <button class="primary">"Save"</button>
      </footer>
    </form>
  </dialog.AlertDialog>
}

view Everywhere(former: Str, typed: Str, edit is_on: Bool) {
  if not scene.is_same_name(former, tidy(typed)) {
    <label><input type="checkbox" checked={edit @is_on}/>"Rename {former} in every stint"</label>
  }
}
