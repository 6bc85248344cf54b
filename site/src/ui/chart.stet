// The braid itself, under a ruler of years.
import page { Rect }
import extra/zoomable { Zoomable }
import widgets/toasts
import ../axis
import ../drawing { Sleeve, Strand }
import ../excerpt
import ../labels
import ../lineups
import ../story
import ../words
import ./archive
import ./lens
import ./narrower
import ./pose
import ./scrolling
import ./spotlight

// The chart is as wide as the window, less room for the page's scroll bar and its own.
const scroll_bars = 32.0
const ruler_height = 28.0

// A short braid is centered in its box, so the years' stripes run on past it to fill that.
const overhang = 2000.0

var window_width = Window.size().0

// This is the Fit switch.
pub var fits = false

live mates = Set.of(pose.bandmates.map(mate => mate.name))
live needs = labels.needs_of(pose.target, lens.periods, lens.events)
live across = axis.measure(lens.periods, @needs, F64(@window_width) - scroll_bars)
live height = pose.shown.height + 12.0

task follow_window {
  loop {
    await Window.wait_for(["resize"])
    @window_width = Window.size().0
  }
}

fn kinds_on(sleeve: Sleeve) -> List<story.Kind> {
  labels.kinds_on(sleeve, lens.periods, lens.events)
}

// Those who never played with the chosen player fade into the background.
fn is_stranger(player: Text) -> Bool {
  pose.chosen is some(chosen) and player != chosen and not @mates.has(player)
}

fn light_year(pointer: PointerEvent) {
  if @across.year_at(pointer.x * @across.width / pointer.width) is some(year) {
    spotlight.point_at(year)
  }
}

pub fn set_fits(is_on: Bool) { @fits = is_on }

// Where a band lies in the year on stage. It's the highest, unless the family's own is playing.
fn band_on_stage() -> Rect? {
  at = try spotlight.column
  playing = pose.target.sleeves.filter(it => it.ribbon.is_in(at))
  sleeve =
    try playing.min_by(it => (lens.asked.subject != :family(it.band), it.ribbon.edges_at(at).0))
  ((top, bottom), slot) = (sleeve.ribbon.edges_at(at), @across.slots[at])
  Rect { x: slot.flat_left, y: top, width: slot.flat_right - slot.flat_left, height: bottom - top }
}

// The chart usually scrolls at a size that can be read, but it can be shrunk to be seen all at
// once.
pub view Chart() {
  task find_a_band {
    restart on lens.changes, pose.shows_long_gaps, @fits

    await next_draw()
    scrolling.show_part(band_on_stage() else return)
  }

  if @fits {
    <div id="overview">
      <Zoomable
        key={(lens.changes, pose.shows_long_gaps)}
        label={if lens.is_narrowed { "All that's shown" } else { "The whole scene" }}
        fills={true}
        most={max(4.0, @across.width / 200.0)}
      >
        <Canvas/>
      </Zoomable>
    </div>
  } else {
    <div id="chart" class.under-caption={narrower.has_caption}><Canvas/></div>
  }
}

view Canvas() {
  <div id="canvas" style.--shape={@across.width / (@height + ruler_height)}>
    <Ruler/>
    <Braid/>
  </div>
}

view Ruler() {
  <svg
    id="ruler"
    width={@across.width}
    height={ruler_height}
    viewBox="0 0 {@across.width} {ruler_height}"
    aria-hidden="true"
  >
    for tick in @across.ticks {
      <g
        class="tick"
        data-year={tick.year}
        class.lit={tick.year == spotlight.year}
        on.pointerenter={spotlight.point_at(tick.year)}
      >
        <rect x={tick.left} width={tick.right - tick.left} height={ruler_height}/>
        <text x={(tick.left + tick.right) / 2.0} y="18">"{tick.year}"</text>
      </g>
    }
  </svg>
}

view Braid() {
  <svg
    id="braid"
    class.following={pose.chosen is not none}
    width={@across.width}
    height={@height}
    viewBox="0 0 {@across.width} {@height}"
    role="img"
    aria-label="Each player's career as a cable, bundled with their bandmates'"
    on.pointermove={light_year(event)}
    on.pointerup={light_year(event)}
  >
    for tick in @across.ticks {
      <rect
        class="year"
        class.lit={tick.year == spotlight.year}
        x={tick.left}
        width={tick.right - tick.left}
        y={-overhang}
        height={@height + 2.0 * overhang}
      />
    }
    <g id="sleeves">
      for i, sleeve in pose.shown.sleeves key i {
        <path class="sleeve" data-name={sleeve.band} d={sleeve.ribbon.outline(@across.slots)}/>
      }
    </g>
    <g>
      for strand in pose.shown.strands key strand.identity() {
        if strand.kind == :dotted { <Underlay strand={strand}/> }
      }
    </g>
    <g id="strands">
      // Keyed by position, cables would fade to each other's colors when a long gap comes or goes.
      for strand in pose.shown.strands key strand.identity() { <Cable strand={strand}/> }
    </g>
    <Fades/>
    <g class="labels">
      for i, strand in pose.shown.strands key i { <CableLabel strand={strand}/> }
      for i, sleeve in pose.shown.sleeves key i { <SleeveLabels sleeve={sleeve}/> }
    </g>
  </svg>
}

// Whatever runs off an edge fades into it.
view Fades() {
  <linearGradient id="fade"><stop offset="0"/><stop offset="1" stop-opacity="0"/></linearGradient>
  for at, period in lens.periods key at {
    if not period.is_margin or period.lineups.is_empty() { continue }
    is_left = at == lineups.opening_column
    <rect
      class="fade"
      fill="url(#fade)"
      width={axis.padding}
      height={@height}
      transform={if is_left { none } else { "translate({@across.width} 0) scale(-1 1)" }}
    />
  }
}

// What pointing at a hollow strand says. A finger gets no tooltip, so it gets a toast.
fn whereabouts(strand: Strand) -> Text? {
  if strand.hollow_at.is_empty() { return none }
  during = strand.hollow_at.map(at => lens.periods[at])
  bands = excerpt.hidden_bands(archive.stints, lens.bands, strand.player, during)
  "{strand.player} in {words.listed(bands)}"
}

view Cable(strand: Strand) {
  tip = whereabouts(strand)

  <path
    class="tinted strand {strand.kind.name}"
    style.--tint={archive.players.find(strand.player)}
    data-name={strand.player}
    d={strand.outline(@across.slots)}
    data-tip={tip}
    class.hollow={tip is not none}
    class.stranger={is_stranger(strand.player)}
    class.chosen={pose.chosen == strand.player}
    role="presentation"
    on.click={pose.toggle(strand.player)}
    on.pointerup={if event.touch and tip is some(text) { toasts.show(text) }}
  >
    if tip is none { <title>{strand.player}</title> }
  </path>
}

// A dotted cable only gets the presses that land on a dot, so this unseen line takes the rest. It
// lies under all the cables, so that it takes none of theirs.
view Underlay(strand: Strand) {
  <path
    class="underlay"
    d={strand.outline(@across.slots)}
    role="presentation"
    on.click={pose.toggle(strand.player)}
  >
    <title>{strand.player}</title>
  </path>
}

view CableLabel(strand: Strand) {
  for i, name in labels.player_names(strand, @across.slots) key i {
    <text
      class="player-name"
      class.stranger={is_stranger(strand.player)}
      x={name.x}
      y={name.y}
      dx="3"
      dy="9"
    >
      {name.text}
    </text>
  }
}

view SleeveLabels(sleeve: Sleeve) {
  for i, name in labels.band_names(sleeve, @across.slots) key i {
    <text
      class="band-name"
      x={name.x}
      y={name.y}
      dy="11"
      role="presentation"
      data-tip="Show {words.possessive(sleeve.band)} family"
      on.click={lens.show_family(sleeve.band)}
    >
      {name.text}
    </text>
  }
  for tag in labels.tags(sleeve, kinds_on(sleeve), @across.slots) key tag.kind {
    <g class="tag kind-{tag.kind.name}" transform="translate({tag.x} {tag.y})">
      <rect width={tag.width} height="14" rx="7"/>
      <text x={tag.width / 2.0} y="10.2">{tag.kind.label}</text>
    </g>
  }
}
