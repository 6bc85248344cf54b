// Everyone in the scene, and the career of whoever is chosen.
import ../words
import ./archive
import ./pose

pub view Players() {
  <section id="players" class="stack">
    <h2>"The players"</h2>
    <div class="row roster">
      for player in archive.roster {
        <button
          class="small tinted"
          style.--tint={archive.players.find(player)}
          aria-pressed={pose.chosen == player}
          on.click={pose.toggle(player)}
        >
          {player}
        </button>
      }
    </div>
    if pose.chosen is some(player) {
      <Career player={player}/>
    } else {
      <p class="muted">"Choose someone to see everyone they played with."</p>
    }
  </section>
}

view Career(player: Text) {
  own = archive.stints.filter(stint => stint.player == player)

  <article class="card stack tinted" tabindex="-1" style.--tint={archive.players.find(player)}>
    <header class="row">
      <h3>{player}</h3>
      <button class="link end" on.click={Window.scroll_to("top")}>"See it pulled straight"</button>
    </header>
    <ol class="chapters">
      for i, stint in own.sorted_by(it => it.from.first_month()) key i {
        <li>
          <b>{stint.band}</b>
          <span class="muted">" {stint.instrument.label}, {stint.dates()}"</span>
        </li>
      }
    </ol>
    <Bandmates/>
  </article>
}

view Bandmates() {
  if pose.bandmates.first() is some(closest) {
    <h4>"Played with {pose.bandmates.size.with_noun("person", "people")}"</h4>
    <ul class="bandmates">
      for mate in pose.bandmates {
        has_begun = mate.months > 0
        <li
          class="tinted"
          style.--tint={archive.players.find(mate.name)}
          style.--share="{if has_begun { 100 * mate.months / closest.months } else { 0 }}%"
        >
          <button class="link" on.click={pose.choose(mate.name)}>{mate.name}</button>
          if has_begun { " {words.length_of_time(mate.months)}" } else { " not yet" }
          <small class="muted">" in {words.listed(mate.bands)}"</small>
        </li>
      }
    </ul>
  } else {
    <h4>"Always played alone"</h4>
  }
}
