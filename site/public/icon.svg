<svg xmlns="http://www.w3.org/2000/svg" viewBox="-16 -16 32 32">
  <path d="M -15 2 H 15 A 15 14 0 0 1 -15 2" fill="#66747f"/>
  <path d="M -8 6 L -9 -4 L 0 -14 L 14 -7 Z" fill="#e2b356"/>
</svg>
