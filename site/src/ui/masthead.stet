// The top of the page: the scene's name and size, and the buttons that change it.
import icons { Icon }
import ../lineups
import ./adding
import ./archive
import ./calendar
import ./editing
import ./filing { SceneMenu }
import ./title
import ./undoing

pub view Masthead() {
  <header class="row">
    <div class="naming">
      <h1>"Who played with whom in"</h1>
      <input
        aria-label="The scene's name"
        placeholder="Your town"
        autocomplete="off"
        value={archive.kept.title}
        on.input={title.retype(value)}
        on.keydown.enter={title.finish()}
        on.blur={title.finish()}
      />
    </div>
    if not archive.stints.is_empty() { <Census/> }
    if filing.is_example {
      <p class="muted">
        "A made-up town. "
        <button class="link" on.click={filing.start_afresh()}>"Chart your own"</button>
      </p>
    }
    <div class="row end">
      <button
        class="ghost icon"
        aria-label="Undo"
        data-tip="Undo"
        disabled={not undoing.can_undo}
        on.click={editing.undo()}
      >
        <Icon name={icons.undo_2}/>
      </button>
      <button
        class="ghost icon"
        aria-label="Redo"
        data-tip="Redo"
        disabled={not undoing.can_redo}
        on.click={editing.redo()}
      >
        <Icon name={icons.redo_2}/>
      </button>
      <SceneMenu/>
      <button id="add-stints" class="primary" on.click={adding.open()}>
        <Icon name={icons.plus}/>"Add stints"
      </button>
    </div>
  </header>
}

view Census() {
  (first_year, last_year) = lineups.years_of(archive.periods, calendar.today)

  <p id="census" class="muted wide-only">
    "{archive.players.size.with_noun("player", "players")} · "
    "{archive.bands.size.with_noun("band", "bands")} · {first_year}"
    if last_year > first_year { "–{last_year}" }
  </p>
}
