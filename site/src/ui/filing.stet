// Starting a scene, and moving one in or out as a file.
import browser
import icons { Icon }
import uploads
import widgets/dialog
import widgets/menus
import widgets/toasts
import ../scene { Scene }
import ../spreadsheet
import ./adding
import ./archive
import ./editing
import ./unreadable

pub live is_example = archive.kept == spreadsheet.example()

// Says which of a file's instruments weren't kept, until it's dismissed or that scene is replaced.
var notice: Text? = none

// Undo doesn't outlast a reload, so a keeper's own work is only replaced once they've agreed.
fn replace_scene(next: Scene) -> Bool {
  current = archive.latest()
  if current != spreadsheet.example() and not current.entries.is_empty() {
    count = current.entries.size.with_noun("stint", "stints")
    detail = "Its {count} will go from this browser. Download it first to keep a copy."
    agreed = await dialog.confirm(
      "Replace this scene?",
      detail: detail,
      accept: "Replace",
      is_destructive: true,
    )
    if not agreed { return false }
  }

  editing.replace_with(next)
  adding.put_away()
  @notice = none
  true
}

pub action start_afresh() {
  skip if running

  if await replace_scene(Scene {}) { adding.open() }
}

action show_example() {
  skip if running

  _ = await replace_scene(spreadsheet.example())
}

action open_file(file: File) {
  queue if running

  name = Files.name(file)
  text = await Files.read_text(file) else return refuse(name, "it isn't CSV in UTF-8.")
  opened = spreadsheet.read(name.cut_last('.').0, text) catch e { return refuse(name, e.reason) }
  if not await replace_scene(opened.scene) { return }
  toasts.show("Opened {name}.", kind: :success)
  @notice = opened.notice(name)
}

fn refuse(name: Str, reason: Str) {
  toasts.show("{name} wasn't opened: {reason}", kind: :error, duration: 20s)
}

fn download() {
  name = if archive.kept.title.is_empty() { "Scene" } else { archive.kept.title }
  Files.download(File([spreadsheet.write(archive.kept)], "{name}.csv"))
}

pub view InstrumentNotice() {
  if @notice is some(text) {
    <div id="unknown-instruments" class="alert warning">
      <p role="alert">{text}</p>
      <button
        class="small"
        on.click={
          @notice = none
          Window.focus("add-stints")
        }
      >
        "Dismiss"
      </button>
    </div>
  }
}

pub view SceneMenu() {
  <menus.Popover class="ghost" popup_label="Scene">
    view label() { "Scene" <Icon name={icons.chevron_down}/> }
    <div class="stack">
      <small class="muted">"Your scene is saved in this browser, and nowhere else."</small>
      <button
        on.click={
          menus.close_popover()
          download()
        }
      >
        "Download as CSV"
      </button>
      <UnreadableSaves/>
      <uploads.FileButton
        accept=".csv,text/csv"
        multiple={false}
        on.files={
          for file in value { open_file(file) }
          menus.close_popover()
        }
      >
        "Open a CSV file"
      </uploads.FileButton>
      <button
        on.click={
          menus.close_popover()
          start_afresh()
        }
      >
        "Start a new scene"
      </button>
      <button
        on.click={
          menus.close_popover()
          show_example()
        }
      >
        "Show the example"
      </button>
    </div>
  </menus.Popover>
}

// This is drawn afresh each time that the menu opens, so it also finds what other tabs set aside.
view UnreadableSaves() {
  var saves = unreadable.texts()

  for i, save in @saves key i {
    name = if @saves.size == 1 { "unreadable save" } else { "unreadable save {i + 1}" }
    <button
      on.click={
        menus.close_popover()
        Files.download(File([save], "{name}.txt"))
      }
    >
      "Download {name}"
    </button>
  }
}
