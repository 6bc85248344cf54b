import widgets/dialog
import widgets/toasts
import widgets/tooltips
import ./ui/adding { AddingForm }
import ./ui/archive
import ./ui/chart { Chart }
import ./ui/chronicle { Chronicle }
import ./ui/controls { Controls }
import ./ui/filing { InstrumentNotice }
import ./ui/keys
import ./ui/ledger { Ledger }
import ./ui/lens
import ./ui/masthead { Masthead }
import ./ui/players { Players }
import ./ui/stages { EmptyStage, Stages }

view Page() {
  <main class="dark" on.keydown={keys.press(event)}>
    <div id="top" class="first-screen">
      <Masthead/>
      if archive.is_unreadable {
        <p role="alert" class="alert warning">
          "The scene that was saved in this browser couldn't be read, so this is the example. "
          "You can download that save from Scene, as a text file."
        </p>
      }
      <InstrumentNotice/>
      if adding.is_open { <AddingForm/> }
      if archive.stints.is_empty() {
        <div class="empty">
          <EmptyStage/>
          <h2>"The stage is empty"</h2>
          <p>"Say who played in which band and when, and their cable will appear here."</p>
        </div>
      } else {
        <Controls/>
        if lens.bands.is_empty() {
          <div class="empty">
            <EmptyStage/>
            <h2>"Nothing is left to show"</h2>
            <p>"None of these bands had a lineup in those years. Try other years, or show all."</p>
          </div>
        } else {
          <Chart/>
          <Stages/>
        }
      }
    </div>
    if not archive.stints.is_empty() {
      <div class="liner-notes">
        <div class="side-by-side"><Chronicle/><Players/></div>
        <Ledger/>
      </div>
    }
    <dialog.ConfirmDialog/>
    <toasts.ToastList/>
    <tooltips.Tooltips/>
  </main>
}
