<svg xmlns="http://www.w3.org/2000/svg" width="240" height="240">
  <filter id="noise" x="0" y="0" width="1" height="1" color-interpolation-filters="sRGB">
    <feTurbulence type="fractalNoise" baseFrequency="0.45 0.8" numOctaves="2" stitchTiles="stitch"/>
    <feColorMatrix values="1.7 0 0 0 -0.53  1.7 0 0 0 -0.54  1.7 0 0 0 -0.57  0 0 0 0 1"/>
  </filter>
  <rect width="240" height="240" filter="url(#noise)"/>
</svg>
