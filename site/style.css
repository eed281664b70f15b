@import "stet/look";
@import "./inks.css";

@palette { color: #ac3b27; gray: warm }

:root {
  --font-sans: "Iowan Old Style", "Palatino Linotype", Palatino, Georgia, "Liberation Serif", serif;
  --font-heading: var(--font-sans);
  --font-size: 1rem;
  --radius: 2px;
  --faded: #6f6558;
  color-scheme: only light;
}

html, body { background: var(--paper) }
body { min-height: 100dvh; color: var(--black); line-height: 1.35 }

/* The layouts are at the end of this file. These are the sizes that their sums share. */
main {
  --trough: 60px;
  --play: 3rem;
  --timeline-gap: 0.25rem;
  --sign: 1.5rem;
  --above-sign: 0.25rem;
  --least-sheet: 12rem;
  --least-story: 11.5rem;
  --story-width: clamp(17rem, 21vw, 24rem);
  --beside-print: 16rem;
  display: grid;
  margin: auto;

  /* The print is 1.5 times as wide as it's tall, so more width would only part it from the words. */
  max-width: calc(max(100dvh, 36rem) * 1.5 + var(--beside-print));
}

.stage { display: contents }
.stage > header { grid-area: title }
.stage > header p { margin-top: 0.6rem; font-size: 0.95rem }

h1 {
  position: relative;
  padding: 0.6rem 0.9rem 0.7rem;
  background: var(--indigo);
  color: var(--yellow);
  border: 3px solid var(--black);
  outline: 1px solid var(--yellow);
  outline-offset: -7px;
  font-size: clamp(1.7rem, 2.1vw, 2.5rem);
  font-weight: bold;
  line-height: 1.02;
  text-align: center;
}

h1 em { color: var(--paper) }

main > footer {
  grid-area: footer;
  display: flex;
  align-items: center;
  justify-content: space-between;
  gap: 0.5rem;
}

.foothold { display: none; position: absolute; width: 1px; height: 100dvh; visibility: hidden }

.edition { font-size: 0.9rem; font-style: italic; overflow-wrap: anywhere }

button:where(:not(.plain)) {
  background: var(--paper);
  color: var(--black);
  border: 2px solid var(--black);
  box-shadow: none;
  font-size: 0.92rem;
  font-weight: bold;
}

button:where(:not(.plain)):hover { background: var(--straw) }

/* The print */

.sheet {
  --button-strip: 2.4rem;
  grid-area: sheet;
  container-type: size;
  display: grid;
  place-items: center;
}

@media (any-pointer: coarse) {
  .sheet { --button-strip: 3.1rem }
}

/* The buttons stand in the padding, where they can't hide any of the picture. */
.block {
  position: relative;
  container-type: size;
  width: min(100cqw, (100cqh - var(--button-strip)) * 1840 / 1230);
  height: min(100cqh, 100cqw * 1230 / 1840 + var(--button-strip));
  padding-bottom: var(--button-strip);
}

.print, .layer { position: absolute; inset: 0; width: 100%; height: 100% }

/* Unlike `transform`, this keeps a layer apart without letting it blur when it's zoomed. */
.layer { will-change: opacity; user-select: none }

.target { fill: transparent; stroke: none; outline: none; cursor: pointer }
.target:focus-visible { stroke: var(--yellow); stroke-width: 5 }

.layers { position: relative; width: min(100cqw, 100cqh * 1840 / 1230); aspect-ratio: 1840 / 1230 }
.following .zoomable-picture { transition: none }
.zoomable { position: static }
.zoomable-buttons { inset: auto 0 0 auto }
.follow { position: absolute; inset: auto auto 0 0 }
.follow[aria-pressed="true"] { background: var(--yellow) }

/* The grain has a layer of its own, so that it isn't worked out again for each frame. */
.block::after, .prize::after, h1::after {
  content: "";
  position: absolute;
  inset: 0;
  background: url(./grain.svg) 0 0 / 400px;
  opacity: 0.55;
  pointer-events: none;
  will-change: transform;
}

.zoomable-buttons button:is(:disabled, [aria-disabled="true"]) { color: var(--gray); opacity: 1 }

/* The timeline */

.timeline { grid-area: timeline; display: flex; align-items: center; gap: var(--timeline-gap) }
.transport { display: flex; align-items: center; gap: 0.3rem }
.transport button { width: 2.3rem; height: 2.3rem; min-height: 0; padding: 0; border-radius: 50% }
.transport .play { width: var(--play); height: var(--play); background: var(--red); color: var(--paper) }
.play svg { fill: currentColor }

.clock {
  margin-left: 0.4rem;
  font-size: 1.5rem;
  font-weight: bold;
  font-variant-numeric: lining-nums tabular-nums;
  white-space: nowrap;
}

/* A slider's thumb stops half its width from each end, so the drawing is set in by as much. */
.trough { --thumb: 40px; position: relative; flex: 1; padding: 0 calc(var(--thumb) / 2) }
.trough svg { overflow: visible }
.trough > svg { display: block; width: 100%; height: var(--trough) }
.trough:has(:focus-visible) .grip { stroke: var(--scarlet); stroke-width: 4 }

.trough input {
  position: absolute;
  inset: 0;
  width: 100%;
  height: 100%;
  margin: 0;
  padding: 0;
  border: 0;
  appearance: none;
  opacity: 0;
  cursor: ew-resize;
  touch-action: none;
}

.trough input::-webkit-slider-thumb { appearance: none; width: var(--thumb); height: var(--trough) }
.trough input::-moz-range-thumb { width: var(--thumb); height: var(--trough); border: 0 }

/* A press goes through the tip to whatever is under it. */
.pot-tip { padding: 0; border: 0; box-shadow: none; pointer-events: none }

/* One line has to fit between a pot and the picture, on a phone that's on its side. */
.pot-tip p {
  max-width: none;
  padding: 0 0.5rem;
  background: var(--straw);
  color: var(--black);
  border: 2px solid var(--black);
  font-size: 0.9rem;
  line-height: 1.25;
}

/* Otherwise a button that has the focus would show a second tip. */
main:has(.pot-tip) .floating-panel:not(.pot-tip) { visibility: hidden }

/* The story */

aside { grid-area: notes; display: flex; flex-direction: column; gap: 0.75rem; min-height: 0 }

h2 {
  color: var(--red);
  font-size: 0.82rem;
  font-variant-numeric: lining-nums;
  font-weight: bold;
  letter-spacing: 0.08em;
  text-transform: uppercase;
}

.narration {
  display: flex;
  flex: 1;
  flex-direction: column;
  gap: 0.5rem;
  min-height: 0;
  padding-top: 0.7rem;
  overflow-y: auto;
  border-top: 3px double var(--black);
}

.narration > .sentence { font-size: clamp(1rem, 2.3vh, 1.4rem); line-height: 1.25 }

.clause {
  display: block;
  width: 100%;
  padding: 0.12em 0 0.12em 0.9em;
  color: var(--faded);
  font: inherit;
  outline-offset: -2px;
  text-align: start;
  text-indent: -0.9em;
  white-space: normal;
}

.clause:not(.inked) { font-style: italic }
.clause.inked { color: var(--black) }
.clause:hover { background: var(--straw) }

.advice { margin-top: auto; color: var(--faded); font-size: 0.9rem }
.narration > header { display: flex; justify-content: space-between }

.sentences {
  display: flex;
  flex-direction: column;
  overflow-y: auto;
  font-size: 0.95rem;
  line-height: 1.15;
}

.sentences ol { display: grid; gap: 0.6rem; margin: 0; padding: 0 }
.sentences li { display: grid; grid-template-columns: auto 1fr; gap: 0.5rem; margin: 0 }
.sentences li:last-child { position: relative }
.sentences .clause { scroll-margin-bottom: 2rem }
.trace-end { position: absolute; bottom: 2px }

/* The notice gives way if it has to, so that a trace always has some words above its sign. */
.narration:where(:has(.sentences)) { min-height: 8.5rem; overflow: visible }

/* It lies over the foot of the trace and takes no room, so it can't be what hides the end. */
.more {
  position: sticky;
  bottom: 0;
  display: flex;
  flex: none;
  align-items: center;
  justify-content: center;
  gap: 0.3rem;
  height: var(--sign);
  margin: calc(-1 * var(--sign)) 0.5rem 0;
  padding: 0 0.6rem;
  background: var(--indigo);
  color: var(--yellow);
  border: 2px solid var(--black);
  font-size: 0.85rem;
  font-weight: bold;
  white-space: nowrap;
  cursor: pointer;
  user-select: none;
}

.step {
  display: grid;
  place-items: center;
  width: 1.6rem;
  height: 1.6rem;
  background: var(--yellow);
  border: 2px solid var(--black);
  border-radius: 50%;
  font-weight: bold;
}

/* The inquiry */

.inquiry:not(.speaking) { position: absolute }
.inquiry.speaking { padding-top: 0.7rem; border-top: 3px double var(--black) }
.inquiry header { display: flex; align-items: baseline; justify-content: space-between }
.inquiry header button { font-size: 0.95rem; font-weight: bold; text-decoration: underline }
.question, .conclusion { margin-block: 0.25rem; font-size: 1.2rem; font-weight: bold; line-height: 1.2 }

/* These take turns in the same room, so that a pick moves nothing. */
.reply, .inquiry .advice { min-height: 2lh; font-size: 1rem; line-height: 1.2 }
.reply { color: var(--red); font-weight: bold }
main.inquired .block { scroll-margin-top: 0.5rem }
#inquiry-words { scroll-margin-block: 0.25rem }
.solved .sentences li { display: block }

/* The search for the girl */

.notice {
  display: grid;
  grid-template-columns: 1fr auto;
  gap: 0.25rem;
  align-items: baseline;
  margin-top: auto;
  padding: 0.6rem 0.75rem;
  overflow-y: auto;
  background: var(--straw);
  border: 2px solid var(--black);
  outline: none;
  font-size: 0.95rem;
}

.notice h2 { color: var(--rust) }
.notice p { grid-column: 1 / -1; min-height: 2lh }
.notice button { display: inline; font-weight: bold; text-decoration: underline }
.hint { display: block }

.seal {
  position: absolute;
  top: -0.35rem;
  left: -0.7rem;
  padding: 0.2em 0.4em;
  background: var(--red);
  color: var(--paper);
  border: 2px solid var(--black);
  font-size: 0.62em;
  rotate: -12deg;
}

dialog.prize {
  width: min(34rem, 94vw, max(80dvh, 18rem));
  background: var(--paper);
  color: var(--black);
  border: 3px solid var(--black);
  text-align: center;
}

.prize svg { display: block; width: 100%; border: 3px solid var(--black) }
.prize h2 { margin: 0.8rem 0 0.3rem; font-size: 1.9rem; letter-spacing: 0; text-transform: none }
.prize p { margin-top: 0.3rem; color: inherit }

.prize footer {
  display: flex;
  flex-wrap: wrap;
  justify-content: center;
  gap: 0.5rem;
  margin-top: 1rem;
}

/* The layouts

   Every window gets just one of three, and each has its own block below, with its variants inside.
   No query above this point goes by the window's size. A rem is 16px at the usual font size.

   1. Sideways      Under 500px tall, and at least 7 wide to 6 tall, like a phone on its side.
   2. One column    Any other window that's under 56rem wide, or upright.
   3. Words beside  All the rest.

   test/windows.json has windows on both sides of each of these limits. */

/* 1. Sideways. The picture and the timeline fill the window, and the words come after them. The
   ratio is that of 560 by 480, so that any window of at least 568 by 320 gets this if it's too
   short for one column, which needs 480. */
@media (height < 500px) and (aspect-ratio >= 7 / 6) {
  main {
    --edge: 0.5rem;
    --row-gap: 0.5rem;
    gap: var(--row-gap) 1rem;
    padding: var(--edge) 0.75rem;
  }

  h1 { font-size: 1.5rem }

  .sheet {
    height: calc(
      100svh - var(--edge) - var(--row-gap) - var(--trough) - var(--above-sign) - var(--sign)
    );
    min-height: var(--least-sheet);
  }

  /* The buttons stand at the side. They need all of that least height, but the picture still stops
     short of the sign. */
  .block {
    width: 100%;
    height: 100%;
    padding: 0 4.5rem max(0rem, var(--edge) + var(--least-sheet) + var(--sign) - 100svh) 0;
  }

  .zoomable-buttons { right: 1rem; display: flex; flex-direction: column }

  .follow {
    inset: 0 0 auto auto;
    flex-direction: column;
    width: 4rem;
    height: auto;
    padding: 0.4rem 0;
    white-space: normal;
  }

  /* The trough takes a row of its own if it would be any narrower than this. */
  .timeline { flex-flow: row wrap-reverse }
  .trough { flex-basis: calc(200px + var(--thumb)) }

  .narration { flex: none }
  .narration:not(.solved) { min-height: var(--least-story) }

  /* Her print stands beside its words, or the dialog would open scrolled past it. */
  dialog.prize {
    display: grid;
    grid-template:
      "print title" auto
      "print words" 1fr
      "buttons buttons" auto / minmax(0, 4fr) minmax(0, 5fr);
    column-gap: 1rem;
    width: min(42rem, 94vw, 190dvh);
    padding: 0.75rem;
  }

  .prize svg { grid-area: print }
  .prize h2 { margin: 0; font-size: 1.5rem }
  .prize p { font-size: 0.95rem }
  .prize footer { grid-area: buttons; margin-top: 0.5rem }

  /* There's room for two columns. An inquiry's words stand beside the picture, to be in sight with
     it, and afterward the button for another inquiry has their room. */
  @media (width >= 30rem) {
    main {
      grid-template:
        "sheet sheet"
        "timeline timeline"
        "notes title"
        "footer footer" / minmax(0, 2fr) minmax(0, 1fr);
    }

    main.inquired {
      position: relative;
      grid-template:
        "sheet inquiry"
        "timeline timeline"
        "notes title"
        "footer footer" / minmax(0, 1fr) max(10rem, 24vw);
    }

    .inquiry.speaking { position: absolute; grid-area: inquiry; inset: 0 }

    .inquired .inquiry:not(.speaking) ~ .invitation {
      position: absolute;
      grid-area: inquiry;
      inset: 0 0 auto;
    }

    .prize svg { align-self: center }
  }

  /* A window that's narrow too, as a zoomed one is, has room for only one. */
  @media (width < 30rem) {
    main { grid-template: "sheet" "timeline" "notes" "title" "footer" / minmax(0, 1fr) }
    .prize svg { align-self: start }
  }

  /* The story is set as it is in one column, at the widths that have that layout. */
  @media (width < 56rem) {
    .narration > .sentence { font-size: 1.05rem }
  }
}

/* 2. One column. A phone or an upright tablet has no width for words beside the print. */
@media ((width < 56rem) or (orientation: portrait))
  and (not ((height < 500px) and (aspect-ratio >= 7 / 6))) {
  main {
    --edge: 0.75rem;
    --row-gap: 0.6rem;
    --words: var(--sign);
    --above-words: 0.5rem;
    gap: var(--row-gap);
    padding: var(--edge);
  }

  /* An inquiry needs room for a question of two lines, and a reply of two. */
  main.inquired { --words: 8.5rem }

  h1 { font-size: clamp(1.3rem, 6.2vw, 2.4rem) }

  /* The picture leaves room in the window for the timeline, and for the words below that. */
  .sheet {
    min-height: var(--least-sheet);
    max-height: calc(
      100svh - var(--edge) - var(--row-gap) - var(--timeline) - var(--above-words) - var(--words)
    );
  }

  .narration { flex: none }
  .narration:not(.solved) { min-height: var(--least-story) }
  .narration > .sentence { font-size: 1.05rem }

  /* On a tablet, the picture has the print's own shape, and the timeline is one row. */
  @media (width >= 36rem) {
    main { --timeline: var(--trough) }
    .sheet { height: calc(min(66vw, 72svh) + var(--button-strip)) }
  }

  /* On a phone, the picture is nearly square, and the timeline's buttons have a row of their own. */
  @media (width < 36rem) {
    main { --timeline: calc(var(--trough) + var(--timeline-gap) + var(--play)) }
    .sheet { height: 90vw }
    .block { width: 100%; height: 100% }
    .timeline { flex-direction: column-reverse; align-items: stretch }
  }

  /* The title comes first, and the picture shrinks to fit under it. On a phone, the title, the
     least picture, the timeline and the sign need nearly 34rem. A small font makes that less than
     500px, but a window so short still starts with the picture, as it would if it were sideways. */
  @media (height >= max(34rem, 500px)) {
    main { grid-template: "stage" "notes" "footer" / minmax(0, 1fr) }

    .stage {
      display: flex;
      flex-direction: column;
      gap: inherit;
      max-height: calc(100svh - var(--edge) - var(--above-sign) - var(--sign));
    }
  }

  /* Otherwise the title comes after the story. */
  @media not (height >= max(34rem, 500px)) {
    main { grid-template: "sheet" "timeline" "notes" "title" "footer" / minmax(0, 1fr) }
  }
}

/* 3. Words beside. The print takes all the room that it can, with the timeline below it. */
@media (width >= 56rem) and (orientation: landscape)
  and (not ((height < 500px) and (aspect-ratio >= 7 / 6))) {
  main {
    --row-gap: 0.75rem;
    grid-template-columns: minmax(0, 1fr) var(--story-width);
    gap: var(--row-gap) 1.5rem;
    padding: 1rem 1.25rem;
  }

  /* The page is just as tall as the window. */
  @media (height >= 36rem) {
    main {
      grid-template-areas: "sheet title" "sheet notes" "timeline footer";
      grid-template-rows: auto minmax(0, 1fr) auto;
      height: 100dvh;
    }
  }

  /* In a shorter one, the footer goes just below the window, and leaves its room to the words. */
  @media (height < 36rem) {
    main {
      --footer: 3rem;
      grid-template-areas: "sheet title" "sheet notes" "timeline notes" ". footer";
      grid-template-rows: auto minmax(0, 1fr) auto var(--footer);
      height: calc(100dvh + var(--row-gap) + var(--footer));
    }
  }

  /* The story has no room to spare, so "Who started it?" stands under the picture. Only a very
     small font gets this layout under 500px, and then the page scrolls instead. */
  @media (height >= 500px) {
    @supports (anchor-name: --picture) {
      .block { anchor-name: --picture }

      .invitation {
        position: absolute;
        position-anchor: --picture;
        bottom: anchor(bottom);
        justify-self: anchor-center;
      }
    }
  }
}

/* What two layouts share. These set nothing that a layout sets, or that one another does. */

/* In 1 and 2, the page scrolls in place of the trace, so a trace changes the page's length. */
@media (width < 56rem), (orientation: portrait), (height < 500px) {
  /* Neither a scroll bar nor the end of the page may move the picture when it does. */
  html { overflow-y: scroll }
  .foothold { display: block }

  /* All of the trace can be below the window, so these layouts keep its foot clear for the sign. */
  .more { position: fixed; align-self: center }

  /* In an inquiry it would lie over the reply. */
  .solved .more { display: none }
  .narration.solved { min-height: 0 }
}

/* In 1 and 2, a narrow window has a wider trough with smaller pots, so that all twelve fit. */
@media (width < 36rem) {
  main { --timeline-gap: 0.6rem }
  .trough { margin-inline: -0.4rem }
  .timeline-pot > * { scale: 0.68 }
  .clock { margin-left: auto }
  .seal { top: -0.6rem; left: -0.5rem }
}

/* In 1 and 3, a short, wide window has width to spare for the words, and its introduction gives way
   to a trace or an inquiry. */
@media (width >= 56rem) and (height < 46rem) {
  main { --story-width: min(29vw, 23rem); --beside-print: 18rem }
  main:has(.sentences, .speaking) .stage > header p { display: none }
}
