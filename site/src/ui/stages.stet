// The lit year's lineups, each on a tiny stage.
import icons { Icon }
import ../bill { Act }
import ../dates
import ../words
import ./archive
import ./figure { Figure }
import ./lens
import ./pager { Pager }
import ./pose
import ./spotlight

const elbow_room = 48
const wings = 20
const beam = "M-4 -82 H4 L23 0 A23 4 0 0 1 -23 0 Z"

live all_acts = bill.acts_in(archive.periods, spotlight.year)
live acts = @all_acts.filter(act => lens.bands.has(act.lineup.band))

pub view Stages() {
  var scrolled = 0.0

  <section class="venue" aria-label="The year's lineups">
    <Marquee/>
    // This shows under the stages, but comes first so that Tab reaches it before the figures.
    <div class="footlights"><Pager acts={@acts} scrolled={@scrolled}/></div>
    <div id="stages" class="stages" on.scroll={@scrolled = event.left}>
      // A stage that's the same next year keeps its key, so only those who are new walk on.
      for act in @acts key (act.lineup.band, act.span.from % 12) { <Stage act={act}/> }
      if @all_acts.is_empty() {
        <p class="muted">"Nobody was playing in {spotlight.year}."</p>
      } else if @acts.is_empty() {
        <p class="muted">"Only hidden bands were playing in {spotlight.year}."</p>
      }
    </div>
    <Headlines/>
  </section>
}

view Headlines() {
  turns = lens.events.filter(turn => dates.year_of(turn.month) == spotlight.year)

  <p class="headlines">
    for i, turn in turns key i {
      <span class="kind kind-{turn.kind.name}">"{turn.kind.label} "</span>"{turn.text} "
    }
    if turns.is_empty() {
      <span class="muted">
        "Point at any year on the chart to see its lineups. A dotted cable is someone between bands."
      </span>
    }
  </p>
}

view Marquee() {
  <div class="marquee">
    <h2>
      <small>"On stage in "</small>
      "{spotlight.year} "
      <small class="count">
        if @acts.size < @all_acts.size { "{@acts.size} of " }
        {@all_acts.size.with_noun("lineup", "lineups")}
      </small>
    </h2>
    <input
      type="range"
      aria-label="Year"
      min={spotlight.first_year}
      max={spotlight.last_year}
      value={spotlight.year}
      on.input={spotlight.go_to(value)}
    />
    <button
      class="ghost icon small"
      aria-label={if spotlight.play.running { "Pause" } else { "Play the years" }}
      on.click={spotlight.play_or_pause()}
    >
      <Icon name={if spotlight.play.running { icons.pause } else { icons.play }}/>
    </button>
  </div>
}

view Stage(act: Act) {
  players = act.lineup.players
  width = max(players.size, 3) * elbow_room + 2 * wings

  <figure class="stage" style.--width="{width}px">
    <svg
      viewBox="0 0 {width} 116"
      width={width}
      height="116"
      role="group"
      aria-label={act.lineup.band}
    >
      <Scenery width={width}/>
      for i, player in players key player {
        x = width / 2 + (2 * i + 1 - players.size) * elbow_room / 2
        <Performer act={act} player={player} x={x} cue={i}/>
      }
    </svg>
    <figcaption>
      {act.lineup.band}
      if act.months() is some(months) { <small>" {months}"</small> }
    </figcaption>
  </figure>
}

pub view EmptyStage() {
  <svg class="empty-stage" viewBox="0 0 200 116" aria-hidden="true">
    <Scenery width={200}/>
    <path class="beam" d={beam} transform="translate(100 92)"/>
  </svg>
}

view Scenery(width: Int) {
  curtain = "M0 0 H30 Q26 44 8 58 Q14 74 14 92 H0 Z"

  <rect class="backdrop" width={width} height="116"/>
  <path class="boards" d="M12 82 H{width - 12} L{width} 98 H0 Z"/>
  <rect class="apron" y="98" width={width} height="18"/>
  <path class="curtain" d={curtain}/>
  <path class="curtain" d={curtain} transform="translate({width} 0) scale(-1 1)"/>
  <rect class="curtain" width={width} height="10"/>
  <path class="bulbs" d="M8 5 H{width}"/>
}

view Performer(act: Act, player: Text, x: Int, cue: Int) {
  instrument = act.instrument_of(player, archive.stints)

  <g
    class="performer tinted"
    style.--tint={archive.players.find(player)}
    style.--cue={cue}
    style.translate="{x}px 92px"
    role="button"
    tabindex="0"
    aria-label="{player}, {instrument.label}, {act.lineup.band}"
    aria-pressed={pose.chosen == player}
    data-tip="{player} · {instrument.label}"
    on.click={pose.toggle(player)}
    on.keydown.enter={pose.toggle(player)}
    on.keydown.space.prevent={pose.toggle(player)}
  >
    <path class="beam" d={beam}/>
    <g class="entrance"><Figure instrument={instrument}/></g>
    <text y="18.5">{words.stage_name(player, act.lineup.players)}</text>
  </g>
}
