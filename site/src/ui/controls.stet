// The row of controls above the chart.
import ./archive
import ./chart
import ./narrower { Caption, Narrower }
import ./pose

pub view Controls() {
  <div class="controls row">
    <Narrower/>
    <select
      aria-label="Pull a career straight"
      value={pose.chosen else ""}
      on.change={pose.choose(value)}
    >
      <option value="">
        if pose.chosen is none { "Choose a player…" } else { "Everyone" }
      </option>
      for player in archive.roster { <option value={player}>{player}</option> }
    </select>
    if pose.chosen is none {
      <span class="hint muted wide-only">"or click a cable, to pull that career straight."</span>
    } else {
      <button class="small" on.click={pose.choose(none)}>"Let go"</button>
      <button class="link wide-only" on.click={Window.scroll_to("players")}>
        "See {pose.bandmates.size.with_noun("bandmate", "bandmates")}"
      </button>
    }
    <Crossings/>
    <div class="switches row">
      <Switch label="Untangle" is_on={pose.untangles} on.flip={pose.set_untangles(value)}/>
      <Switch
        label="Long gaps"
        is_on={pose.shows_long_gaps}
        on.flip={pose.set_shows_long_gaps(value)}
      />
      <Switch label="Fit" is_on={chart.fits} on.flip={chart.set_fits(value)}/>
    </div>
  </div>
  <Caption/>
}

view Crossings() {
  <span id="crossings" class="muted end">
    {pose.crossings.with_noun("crossing", "crossings")}
    if pose.chosen is none and pose.crossings < pose.tangled_crossings {
      ", down from {pose.tangled_crossings.with_commas()}"
    }
  </span>
}

view Switch(label: Str, is_on: Bool, on.flip: Bool) {
  <label>
    <input type="checkbox" role="switch" checked={is_on} on.change={on.flip(checked)}/>{label}
  </label>
}
