<svg xmlns="http://www.w3.org/2000/svg" width="460" height="410" viewBox="0 0 460 410">
  <!-- Paper shows through wherever the ink didn't take: in specks, and in streaks along the wood. -->
  <filter id="specks" x="0" y="0" width="1" height="1" color-interpolation-filters="sRGB">
    <feTurbulence type="fractalNoise" baseFrequency="0.5 0.6" numOctaves="2" stitchTiles="stitch"/>
    <feColorMatrix values="0 0 0 0 0.969  0 0 0 0 0.937  0 0 0 0 0.863  2.6 0 0 0 -1.52"/>
  </filter>
  <filter id="streaks" x="0" y="0" width="1" height="1" color-interpolation-filters="sRGB">
    <feTurbulence type="fractalNoise" baseFrequency="0.009 0.3" numOctaves="3" seed="4" stitchTiles="stitch"/>
    <feColorMatrix values="0 0 0 0 0.969  0 0 0 0 0.937  0 0 0 0 0.863  0.62 0 0 0 -0.29"/>
  </filter>
  <rect width="460" height="410" filter="url(#specks)"/>
  <rect width="460" height="410" filter="url(#streaks)"/>
</svg>
