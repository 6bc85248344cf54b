// The scene's turning points, told in order.
import ../dates
import ../story { Event }
import ./archive
import ./lens
import ./spotlight

pub view Chronicle() {
  <section id="story" class="stack">
    <h2>"The story"</h2>
    if archive.events.is_empty() {
      <p class="muted">"No splits, mergers or reunions yet. They're spotted as you add stints."</p>
    } else if lens.events.is_empty() {
      <p class="muted">"No splits, mergers or reunions in what's shown."</p>
    }
    <ol>
      for i, turn in lens.events key i {
        <li class="kind-{turn.kind.name}">
          <button class="plain" on.click={show(turn)}>
            <b>"{dates.year_of(turn.month)} "</b>
            <span><span class="kind">"{turn.kind.label} "</span>{turn.text}</span>
          </button>
        </li>
      }
    </ol>
    <small class="muted">
      "A return is a reunion only when more than half of the last lineup comes back. "
      "Otherwise it's a revival."
    </small>
  </section>
}

fn show(turn: Event) {
  spotlight.go_to(dates.year_of(turn.month))
  Window.scroll_to("top")
}
