// A pair of scissors that acts out the first drag, for someone who has only just arrived.

pub view Cue() {
  <g class="cue" transform="translate(-60 8) rotate(-68)">
    <line x2="108"/>
    <g class="scissors">
      <circle cx="-6" cy="-3.6" r="2.2"/>
      <circle cx="-6" cy="3.6" r="2.2"/>
      <path d="M -4.2 -2.3 L 7 4 M -4.2 2.3 L 7 -4"/>
    </g>
  </g>
}
