// The row of controls above the chart.
import ./archive
import ./chart
import ./narrower { Caption, Narrower }
import ./pose

pub view Controls() {
  <div class="controls row">
    <Narrower/>
    <select
      aria-label="Pull a career straight"
      value={pose.chosen else ""}
      on.change={pose.choose(value)}
    >
      <option value="">
        if pose.chosen is none { "Choose a player…" } else { "Everyone" }
      </option>
      for player in archive.roster { <option value={player}>{player}</option> }
    </select>
    if pose.chosen is none {
      <span class="muted wide-only">"or click a cable, to pull that career straight."</span>
    } else {
      <button class="small" on.click={pose.choose(none)}>"Let go"</button>
      <button class="link wide-only" on.click={Window.scroll_to("players")}>
        "See {pose.bandmates.size.with_noun("bandmate", "bandmates")}"
      </button>
    }
    <Untangler/>
    <label>
      <input
        type="checkbox"
        role="switch"
        checked={chart.shows_whole}
        on.change={chart.set_shows_whole(checked)}
      />
      "Fit"
    </label>
  </div>
  <Caption/>
}

view Untangler() {
  <span id="crossings" class="muted end">
    {pose.crossings.with_noun("crossing", "crossings")}
    if pose.chosen is none and pose.crossings < pose.tangled_crossings {
      ", down from {pose.tangled_crossings.with_commas()}"
    }
  </span>
  <label>
    <input
      type="checkbox"
      role="switch"
      checked={pose.untangles}
      on.change={pose.set_untangles(checked)}
    />
    "Untangle"
  </label>
}
