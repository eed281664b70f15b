/* The printer's inks. On the print, nothing but milk is ever the color of the paper. */
:root {
  --paper: #f7efdc;
  --black: #1c1820;
  --indigo: #1f3557;
  --blue: #3b6490;
  --sky: #7fa9b8;
  --green: #2c6b4c;
  --lime: #86a843;
  --yellow: #efb935;
  --straw: #ecd38c;
  --ochre: #cf9838;
  --orange: #e07b2a;
  --scarlet: #de452b;
  --red: #ac3b27;
  --rust: #7d2b22;
  --pink: #e59684;
  --tan: #d0925a;
  --brown: #6d442c;
  --gray: #858a96;
  --turquoise: #56c7b4;
}

/* Every shape has a line from the black key block, unless it says otherwise. */
.woodcut {
  stroke: var(--black);
  stroke-width: 1.8;
  stroke-linecap: round;
  stroke-linejoin: round;
}

.milk { fill: var(--paper) }
.black { fill: var(--black) }
.indigo { fill: var(--indigo) }
.blue { fill: var(--blue) }
.sky { fill: var(--sky) }
.green { fill: var(--green) }
.lime { fill: var(--lime) }
.yellow { fill: var(--yellow) }
.straw { fill: var(--straw) }
.ochre { fill: var(--ochre) }
.orange { fill: var(--orange) }
.scarlet { fill: var(--scarlet) }
.red { fill: var(--red) }
.rust { fill: var(--rust) }
.pink { fill: var(--pink) }
.tan { fill: var(--tan) }
.brown { fill: var(--brown) }
.gray { fill: var(--gray) }

.line { fill: none }
.unlined { stroke: none }
.fine { stroke-width: 1.1 }
.bold { stroke-width: 3 }
.faint { fill-opacity: 0.55 }
.in-straw { stroke: var(--straw) }
.in-yellow { stroke: var(--yellow) }
.in-sky { stroke: var(--sky) }
.in-blue { stroke: var(--blue) }
.limb { stroke: var(--tan); stroke-width: 3.8 }
.limb-edge { stroke-width: 6.8 }
.ridges { stroke-width: 6; stroke-dasharray: 1.5 6; stroke-linecap: butt }

.nameplate {
  fill: var(--straw);
  stroke: none;
  font: bold 16px Georgia, "Liberation Serif", serif;
  letter-spacing: 0.06em;
  text-anchor: middle;
}

.speech { fill: var(--black); stroke: none; font: italic bold 18px var(--font-sans); text-anchor: middle }
.wake { stroke: var(--yellow); stroke-width: 4; stroke-dasharray: 9 11 }

.ring { fill: var(--turquoise); fill-rule: evenodd; stroke-width: 4 }

.thread { stroke: var(--yellow); stroke-width: 7 }
.thread-edge { stroke-width: 12 }
.veil { fill: var(--black); fill-opacity: 0.5; stroke: none }
.medal text { fill: var(--black); stroke: none; font: bold 27px var(--font-sans); text-anchor: middle }
