// A tiny musician in the color of their cable, standing on the point (0, 0).
import ../stints { Instrument }

pub view Figure(instrument: Instrument) {
  <g class="figure" data-instrument={instrument.name}>
    <path class="legs" d="M-3 -18 L-5 -1 M3 -18 L5 -1"/>
    <rect class="body" x="-7" y="-38" width="14" height="23" rx="6"/>
    <circle class="body" cy="-46" r="6.5"/>
    <Gear instrument={instrument}/>
  </g>
}

view Gear(instrument: Instrument) {
  match instrument {
    :vocals => {
      <path class="arm" d="M-5 -34 L-13 -40 L-14 -50 M5 -33 L12 -30"/>
      <path class="metal" d="M13 0 V-38 L10 -42 M8 0 H18"/>
      <circle class="ivory" cx="9" cy="-43" r="2.6"/>
    }
    :guitar => {
      <path class="neck" d="M-3 -21 L17 -34"/>
      <path class="lacquer" d="M4 -26 L-15 -23 L-8 -18 L-7 -10 Z"/>
      <path class="arm" d="M-6 -34 L-11 -27 L-5 -23 M6 -34 L9 -26 L12 -30"/>
    }
    :bass => {
      <path class="neck" d="M-5 -18 L21 -37"/>
      <path class="ivory" d="M3 -27 Q-3 -24 -7 -25 A7 7 0 1 0 0 -15 Q0 -19 5 -21 Z"/>
      <path class="arm" d="M-6 -34 L-11 -27 L-7 -21 M6 -34 L11 -27 L15 -32"/>
    }
    :drums => {
      <path class="arm" d="M-6 -34 L-12 -35 M6 -34 L11 -39"/>
      <path class="metal" d="M-12 -35 L-19 -41 M11 -39 L15 -48 M-17 0 V-26 M17 0 V-30"/>
      <path class="brass" d="M-24 -25 L-17 -29 L-10 -25 Z M10 -29 L17 -33 L24 -29 Z"/>
      <circle class="ivory" cy="-11" r="11.5"/>
      <circle class="body" cy="-11" r="4"/>
    }
    :keys => {
      <path class="arm" d="M-6 -34 L-10 -26 M6 -34 L10 -26"/>
      <path class="metal" d="M-12 0 L12 -18 M12 0 L-12 -18"/>
      <rect class="ivory" x="-18" y="-25" width="36" height="8" rx="1"/>
      <path class="ebony" d="M-13 -25 v5 M-8 -25 v5 M1 -25 v5 M6 -25 v5 M11 -25 v5"/>
    }
    :horns => {
      <path class="arm" d="M5 -33 L12 -35 L12 -43 M-6 -34 L-9 -24"/>
      <path class="brass" d="M4 -46 L16 -48 L22 -55 L24 -42 L17 -45 L4 -42.5 Z"/>
    }
    :strings => {
      <path class="neck" d="M7 -1 L11 -46"/>
      <path class="wood" d="M5 -20 A6 6 0 1 1 13 -19 A8.5 8.5 0 1 1 5 -20 Z"/>
      <path class="arm" d="M-6 -34 L-11 -26 L-6 -20"/>
      <path class="metal" d="M-7 -20 L20 -15"/>
    }
    :other => {
      <path class="arm" d="M-6 -34 L-10 -24 M6 -34 L14 -41"/>
      <circle class="tambourine" cx="16" cy="-47" r="5"/>
    }
  }
}
