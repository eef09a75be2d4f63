// A small moving picture for each broadcast, 320 by 200. It's drawn in shades of the station's one
// color, and scenes.css moves it.
import ../rules/broadcast { Broadcast }

pub view Scene(broadcast: Broadcast) {
  <g class="scene">
    <rect class="sky" x="-40" y="-60" width="400" height="320"/>
    match broadcast {
      :beacon => <Lighthouse/>
      :moth => <Porch/>
      :waltz => <Gramophone/>
      :luna => <Moon/>
      :kettle => <Kettle/>
      :sleeper => <Train/>
      :fathom => <Whale/>
      :derby => <Race/>
    }
  </g>
}

view Stars() {
  <path class="stars twinkle" d="M 30 30 h 0 M 96 18 h 0 M 250 22 h 0 M 296 66 h 0 M 58 84 h 0"/>
  <path class="stars" d="M 66 46 h 0 M 140 30 h 0 M 205 14 h 0 M 282 36 h 0 M 18 66 h 0"/>
}

view Waves(y: Int) {
  <path class="dim roll" d="M -80 {y} q 20 -12 40 0 {"t 40 0 ".repeat(11)} V 260 H -80 Z"/>
}

view Lighthouse() {
  <Stars/>
  <g transform="translate(160 54)"><path class="dim beam" d="M 0 0 L 210 -38 V 38 Z"/></g>
  <path d="M 149 68 h 22 l 8 86 h -38 Z M 144 63 h 32 v 5 h -32 Z M 147 45 l 13 -14 l 13 14 Z"/>
  <path class="dark" d="M 147.5 86 h 25 l 1.4 15 h -27.8 Z M 144.5 118 h 31 l 1.4 15 h -33.8 Z"/>
  <circle cx="160" cy="54" r="7"/>
  <path class="half" d="M 104 180 l 18 -22 l 16 -5 h 46 l 14 9 l 20 18 Z"/>
  <g transform="translate(58 164)">
    <path
      class="bob"
      d="M -20 -2 h 40 l -8 10 h -24 Z M 1 -5 v -32 l 17 32 Z M -2 -5 v -22 l -13 22 Z"
    />
  </g>
  <Waves y={168}/>
  <Waves y={184}/>
}

view Porch() {
  <circle class="dim twinkle" cx="160" cy="96" r="62"/>
  <circle class="dim" cx="160" cy="96" r="38"/>
  <path class="wire" d="M 160 -60 V 56"/>
  <path class="half" d="M 120 84 q 6 -24 32 -26 v -8 h 16 v 8 q 26 2 32 26 Z"/>
  <circle cx="160" cy="96" r="15"/>
  <g transform="translate(160 100)">
    <g class="orbit"><g transform="translate(0 72) rotate(-90)"><Moth/></g></g>
    <g class="orbit slow"><g transform="translate(-104 0) rotate(180) scale(0.7)"><Moth/></g></g>
  </g>
}

view Moth() {
  <path
    class="flutter"
    d="M 0 -3 C 10 -18 30 -14 24 0 C 22 14 6 16 0 4 C -6 16 -22 14 -24 0 C -30 -14 -10 -18 0 -3"
  />
  <ellipse class="dark" rx="2.5" ry="9"/>
  <path class="wire" d="M -7 -18 Q -2 -16 0 -8 Q 2 -16 7 -18"/>
}

view Gramophone() {
  <path class="dim" d="M -40 172 H 360 V 260 H -40 Z"/>
  <rect class="half" x="66" y="140" width="104" height="36" rx="4"/>
  <ellipse cx="120" cy="135" rx="44" ry="4"/>
  <path class="wire" d="M 170 158 h 12 v 10 h 9"/>
  <g transform="translate(80 138)">
    <g class="sway">
      <path d="M -4 0 C -20 -44 26 -52 46 -108 L 96 -44 C 40 -54 -4 -34 5 0 Z"/>
      <ellipse class="dark rimmed" cx="72" cy="-77" rx="15" ry="41" transform="rotate(-38 72 -77)"/>
    </g>
  </g>
  for i in 0..3 {
    <g transform="translate({200 + i * 36} {104 + i % 2 * 26})">
      <path
        class="rise turn-{i}"
        d="M 0 0 v -26 l 18 -4 v 26 a 6 5 0 1 1 -3 -4 v -15 l -12 3 v 20 a 6 5 0 1 1 -3 -4 Z"
      />
    </g>
  }
}

view Moon() {
  <Stars/>
  <circle class="half" cx="262" cy="52" r="15"/>
  <g transform="translate(160 320)">
    <circle class="half" r="190"/>
    <g class="orbit slow">
      for i in 0..10 {
        <ellipse
          class="dark"
          cy={-170 + i % 3 * 13}
          rx={12 + i % 2 * 9}
          ry="6"
          transform="rotate({i * 36})"
        />
      }
    </g>
  </g>
  <g transform="translate(160 112)">
    <g class="bob">
      <path d="M -36 4 v -16 h 18 l 8 -18 h 28 l 8 18 h 14 v 16 Z"/>
      <path class="dark" d="M -6 -25 h 20 l 6 13 h -32 Z"/>
      <path class="wire" d="M -28 -12 v -26 m -9 -8 q 2 14 16 8"/>
      <circle class="dark rimmed" cx="-20" cy="7" r="10"/>
      <circle class="dark rimmed" cx="24" cy="7" r="10"/>
    </g>
  </g>
}

view Kettle() {
  <path class="dim" d="M -40 178 H 360 V 260 H -40 Z"/>
  <path class="half twinkle" d="M 108 178 {"q 7 -26 14 0 ".repeat(6)} Z"/>
  <g transform="translate(150 158)">
    <g class="rattle">
      <path class="wire thick" d="M -32 -60 C -44 -122 44 -122 32 -60"/>
      <path d="M -54 0 C -60 -94 60 -94 54 0 Z"/>
      <path d="M 44 -18 Q 76 -24 84 -66 h -12 Q 62 -44 42 -44 Z"/>
      <circle cy="-76" r="6"/>
      <path class="ink" d="M -26 -58 H 26 M -26 -36 q 7 7 14 0 M 12 -36 q 7 7 14 0 M -5 -19 h 10"/>
    </g>
  </g>
  for i in 0..3 {
    <circle class="rise turn-{i}" cx={232 + i * 9} cy="78" r={8 + i * 3}/>
  }
}

view Train() {
  <Stars/>
  <path d="M 268 30 a 18 18 0 1 0 18 26 a 16 16 0 0 1 -18 -26"/>
  <path class="dim" d="M -40 130 Q 30 70 110 116 T 360 96 V 260 H -40 Z"/>
  <path
    class="half roll"
    d="M -80 146 H 400 V 260 {"h -8 v -84 a 16 16 0 0 0 -32 0 v 84 ".repeat(12)} Z"
  />
  <g transform="translate(160 146)">
    <g class="rattle">
      for x in [-124, -54] {
        <rect x={x} y="-38" width="64" height="30" rx="5"/>
        <path class="dark" d="M {x + 8} -31 {"h 12 v 11 h -12 Z m 18 0 ".repeat(3)}"/>
      }
      <path d="M 16 -8 v -40 h 28 v 16 h 24 l -3 -18 h 14 l -3 18 h 10 v 14 l 10 10 Z"/>
      <rect class="dark" x="23" y="-41" width="14" height="12"/>
    </g>
    for x in [-110, -74, -40, -4, 30, 54, 76] { <circle class="dark rimmed" cx={x} cy="-7" r="6"/> }
    for i in 0..3 {
      <circle class="rise turn-{i}" cx={70 - i * 12} cy="-56" r={6 + i * 2}/>
    }
  </g>
}

view Whale() {
  <path class="dim twinkle" d="M 60 -60 h 40 L 60 260 H -10 Z M 170 -60 h 24 l 30 320 h -60 Z"/>
  <path class="dim" d="M -40 190 Q 40 164 120 188 T 360 176 V 260 H -40 Z"/>
  <g transform="translate(150 104)">
    <g class="bob">
      <path d="M 84 4 C 84 -52 4 -46 -30 -14 Q -62 12 -74 -16 Q -58 -26 -58 -44 Q -74 -40 -80 -28 Q -92 -40 -108 -36 Q -102 -18 -88 -14 C -84 46 84 62 84 4"/>
      <path class="ink" d="M 82 12 Q 58 24 38 12 M 16 22 Q 8 40 -10 30 L -4 18"/>
      <circle class="dark" cx="44" cy="-4" r="3.5"/>
    </g>
  </g>
  for i in 0..3 {
    <circle class="wire rise turn-{i}" cx={250 + i * 13} cy={100 - i * 9} r={4 + i * 2}/>
  }
}

view Race() {
  <circle class="dim" cx="50" cy="40" r="22"/>
  <path class="dim" d="M -40 104 H 360 V 260 H -40 Z"/>
  <path class="dim" d="M -40 156 H 360 V 260 H -40 Z"/>
  <path class="wire" d="M 280 156 V 34"/>
  <path d="M 280 34 {"h 8 v 8 h -8 Z m 8 8 h 8 v 8 h -8 Z m 8 -8 ".repeat(2)}"/>
  <g transform="translate(170 104) scale(0.75)"><g class="creep turn-1"><Snail/></g></g>
  <g transform="translate(104 166) scale(1.15)"><g class="creep"><Snail/></g></g>
}

view Snail() {
  <path class="half" d="M -46 0 Q -20 -14 22 -12 Q 24 -36 36 -34 Q 48 -30 42 -10 Q 40 0 28 0 Z"/>
  <path class="wire" d="M 32 -34 l -3 -15 M 38 -33 l 8 -14"/>
  <circle cx="-6" cy="-30" r="24"/>
  <path class="ink" d="M -6 -30 a 4 4 0 0 1 8 0 a 9 9 0 0 1 -18 0 a 13 13 0 0 1 26 -3"/>
}
