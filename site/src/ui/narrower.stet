// The form that narrows the chart, and the line that says what the chart leaves out.
import icons { Icon }
import widgets/menus
import ../dates { Year }
import ../narrowing { BadYears, Narrowing, Subject, Years }
import ./archive
import ./lens
import ./pose

pub live has_caption = lens.is_narrowed or not pose.shows_long_gaps

pub view Narrower() {
  <menus.Popover id="narrow" popup_label="Narrow the chart">
    view label() { "Narrow" <Icon name={icons.chevron_down}/> }
    <NarrowingForm/>
  </menus.Popover>
}

// This is drawn afresh each time that it opens, so it starts from what's chosen.
view NarrowingForm() {
  var subject = lens.asked.subject
  var first = as_typed(lens.asked.years.first)
  var last = as_typed(lens.asked.years.last)
  var mistake: BadYears? = none

  fn apply() {
    years = Years.parse(@first, @last) catch found {
      @mistake = found
      Window.focus("{found.field}-year")
      return
    }

    lens.set(Narrowing { subject: @subject, years })
    menus.close_popover()
  }

  <form on.submit={apply()}>
    <label>
      "A band's family"
      <select
        autofocus
        value={if @subject is :family(band) { band } else { "" }}
        on.change={@subject = if value == "" { :town } else { :family(value) }}
      >
        <option value="">"Any band"</option>
        for band in archive.bands_by_name { <option value={band}>{band}</option> }
      </select>
    </label>
    <label>
      "Or a player's bands"
      <select
        value={if @subject is :career(player) { player } else { "" }}
        on.change={@subject = if value == "" { :town } else { :career(value) }}
      >
        <option value="">"Any player"</option>
        for player in archive.roster { <option value={player}>{player}</option> }
      </select>
    </label>
    <div class="years">
      <label>"First year" <YearField field="first" typed={edit @first} mistake={@mistake}/></label>
      <label>"Last year" <YearField field="last" typed={edit @last} mistake={@mistake}/></label>
    </div>
    if @mistake is some(made) { <p role="alert" class="danger">{made.advice}</p> }
    <button class="primary">"Show these"</button>
  </form>
}

view YearField(field: Literal, edit typed: Text, mistake: BadYears?) {
  <input
    id="{field}-year"
    value={edit @typed}
    inputmode="numeric"
    placeholder="Any"
    autocomplete="off"
    aria-invalid={mistake?.field == field}
  />
}

fn as_typed(year: Year?) -> Text { year.map(it => "{it}") else "" }

// The status is there even when it's empty, so that a screen reader hears it change.
pub view Caption() {
  <div id="caption" class="row" class.filled={@has_caption}>
    <p role="status">
      if lens.is_narrowed {
        <b>{lens.asked.label()}</b>
        " "
        <span>"{lens.bands.size} of {archive.bands.size.with_noun("band", "bands")}"</span>
      }
    </p>
    if lens.is_narrowed {
      <button
        class="small"
        on.click={
          lens.show_all()
          Window.focus("narrow")
        }
      >
        "Show all"
      </button>
    }
    if not pose.shows_long_gaps {
      <small id="left-out" class="muted">"Gaps of over two years are left out."</small>
    }
    if lens.periods.any(period => not period.hollow.is_empty()) {
      <small id="legend" class="muted end">
        "A hollow cable is someone in a hidden band. Point at it to see which."
      </small>
    }
  </div>
}
