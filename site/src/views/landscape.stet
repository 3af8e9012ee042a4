// The country that each track runs through. Its layers slide at different rates, for depth.
import ../rules/track { Track }

// Each layer is drawn twice, side by side, so an outline ends at the height where it began.
const layer_width = 1400.0

table skyline(track: Track) -> Literal {
  :quarry  => "M0 170h90l22 -46h40l12 -30h130l20 48h50l20 28h250l18 -34h90l16 34h170l24 -58h60l10 -26h110l26 60h60l14 24H1400"
  :forest  => "M0 150Q120 80 280 135T560 125T860 140T1150 120T1400 150"
  :prairie => "M0 172Q170 128 350 165T720 160T1080 168T1400 172"
  :coast   => "M0 168H240q50 -36 110 -28l3 -26h-3v-2h4v-7l4 -5l4 5v7h4v2h-3l3 28q50 4 84 26H900q60 -22 150 0H1400"
  :summit  => "M0 160l130 -84l60 40l100 -82l150 122l90 -56l80 50l150 -106l70 62l50 -26l130 86l140 -104l110 78l50 -22L1400 160"
}

table roadside(track: Track) -> Literal {
  :quarry  => "M-4 0v-18h-12v-20h6v14h6v-28q4 -6 8 0v20h6v-14h6v20h-12v26z"
  :forest  => "M-3 0v-12h-22l15 -26h-9l13 -24h-7l13 -28l13 28h-7l13 24h-9l15 26h-22v12z"
  :prairie => "M-1.5 0v-66h-11v-3h11v-6h-11v-3h11v-6h3v6h11v3h-11v6h11v3h-11v66z"
  :coast   => "M-8 0l-12 -30l16 22l2 -32l5 30l13 -24l-8 34z"
  :summit  => "M-2 0v-10h-13l15 -44l15 44h-13v10z"
}

const roadside_places = [60, 250, 420, 660, 830, 1040, 1230]

// `travel` is in feet. The train heads left, so the country slides right.
pub view Landscape(track: Track, travel: F64) {
  <svg
    class="landscape {track.name}"
    viewBox="0 0 {layer_width} 240"
    preserveAspectRatio="xMidYMax slice"
    aria-hidden="true"
  >
    <circle class="sun" cx="1030" cy="112" r="46"/>
    <Layer shift={travel * 0.08}>
      <path
        class="clouds"
        d="M520 52h130M570 66h150M930 92h90M1180 72h140M1140 86h110M120 108h120"
      />
    </Layer>
    <Layer shift={travel * 0.3}><path class="far" d="{skyline(track)}h1V240H0z"/></Layer>
    <Layer shift={travel * 2.0}>
      <path class="near" d="M0 200Q175 180 350 198T700 196T1050 198T1400 200h1V240H0z"/>
      for x in roadside_places {
        <path class="near" d={roadside(track)} transform="translate({x} 210)"/>
      }
    </Layer>
  </svg>
}

view Layer(shift: F64, children: view()) {
  <g class="layer" transform="translate({shift.floor_mod(layer_width)} 0)">
    children()
    <g transform="translate({-layer_width} 0)">children()</g>
  </g>
}
