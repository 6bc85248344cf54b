// The braid itself, under a ruler of years.
import ../axis
import ../braid
import ../drawing { Strand }
import ../layout
import ./archive

live arranged = layout.arrange(braid.thread(archive.periods), untangles: true)
live shown = drawing.draw(@arranged)
live across = axis.measure(archive.periods, [], 1240.0)

pub view Chart() {
  <div id="chart">
    <Ruler/>
    <Braid/>
  </div>
}

view Ruler() {
  <svg id="ruler" width={@across.width} height="28" aria-hidden="true">
    for tick in @across.ticks {
      <g class="tick" data-year={tick.year}>
        <rect x={tick.left} width={tick.right - tick.left} height="28"/>
        <text x={(tick.left + tick.right) / 2.0} y="18">"{tick.year}"</text>
      </g>
    }
  </svg>
}

view Braid() {
  <svg
    id="braid"
    width={@across.width}
    height={@shown.height}
    role="img"
    aria-label="Each player's career as a cable, bundled with their bandmates'"
  >
    <g id="sleeves">
      for i, sleeve in @shown.sleeves key i {
        <path class="sleeve" data-name={sleeve.band} d={sleeve.ribbon.outline(@across.slots)}/>
      }
    </g>
    <g id="strands">
      for i, strand in @shown.strands key i { <Cable strand={strand}/> }
    </g>
  </svg>
}

view Cable(strand: Strand) {
  <path
    class="tinted strand {strand.kind.name}"
    style.--tint={archive.players.find(strand.player)}
    data-name={strand.player}
    d={strand.outline(@across.slots)}
  />
}
