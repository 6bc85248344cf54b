// The form for new stints. It sits above the chart, so each one can be seen joining the braid.
import ../stints { Mistake, Typed }
import ./archive
import ./editing
import ./lens
import ./spotlight
import ./stint_fields { StintFields }

var was_opened = false

// This outlives the form, so closing that loses nothing that was typed.
var typed = Typed {}

pub live is_open = @was_opened or archive.stints.is_empty()

pub fn open() {
  @was_opened = true
  Window.focus("new-player")
}

pub fn put_away() { @was_opened = false }

pub view AddingForm() {
  var mistake: Mistake? = none
  var news = "A year is enough. Add the month if you know it."

  fn add() {
    stint = @typed.to_stint() catch found {
      @mistake = found
      Window.focus("new-{found.field}")
      return
    }

    is_new = editing.add(stint)
    is_shown = lens.shows(stint)
    but = if is_shown { "" } else { ", but it's hidden while the chart is narrowed" }
    @news = if is_new {
      "Added {stint.player} to {stint.band}{but}. Who else was in it?"
    } else {
      "That stint is already here{but}."
    }

    // The band and the dates stay, since a lineup is usually entered all at once.
    @typed.player = ""
    @mistake = none
    if is_shown { spotlight.go_to(stint.from.year) }
    open()
  }

  <form aria-label="Add a stint" on.submit={add()}>
    <StintFields form="new" typed={edit @typed} mistake={@mistake}/>
    <button class="primary">"Add"</button>
    if not archive.stints.is_empty() {
      <button type="button" class="ghost" on.click={close()}>"Close"</button>
    }
    if @mistake is some(made) {
      <p role="alert" class="danger">{made.advice}</p>
    } else {
      <p role="status" class="muted">{@news}</p>
    }
  </form>
}

fn close() {
  put_away()
  Window.focus("add-stints")
}
