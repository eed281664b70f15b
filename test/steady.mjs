#!/usr/bin/env node
// A trace that comes or goes never moves or resizes the picture. If it did, it could take a pot out
// from under a pointer that's at rest, and then bring it back, over and over.
import assert from "node:assert/strict";
import { withTab } from "./chromium.mjs";

// Notes each time that a trace comes or goes, and each place that the picture is seen in.
async function keepWatch() {
  Object.assign(window, { changes: [], places: new Set() });
  for (let wasTraced = false; ; await nextFrame()) {
    const isTraced = all(".veil").length > 0;
    if (isTraced !== wasTraced) changes.push(isTraced ? "came" : "went");
    wasTraced = isTraced;
    places.add(JSON.stringify([boxOf(".zoomable-frame"), boxOf(".layers")]));
  }
}

// Brings and lets go of traces in each way that there is, and names the ways that move the picture.
// Before each, the page is scrolled as far as it can be with the picture's foot still in sight.
async function waysThatMoveIt() {
  const point = (name, type) => all(`[aria-label='${name}']`)[0].dispatchEvent(new PointerEvent(type));
  const [longest, shortest] = ["The Fernandos’ pot", "The Weerasinghes’ pot"];
  const moved = [];

  async function attempt(way, steps) {
    scrollBy(0, boxOf(".zoomable-frame").bottom - 20);
    await settle();
    const before = JSON.stringify(boxOf(".zoomable-frame"));
    await steps();
    await settle();
    if (JSON.stringify(boxOf(".zoomable-frame")) !== before) moved.push(way);
  }

  await attempt("pointing", () => point(longest, "pointerenter"));
  await attempt("pointing away", () => point(longest, "pointerleave"));
  await attempt("keeping", () => press(longest));
  await attempt("a glance at another pot", () => point(shortest, "pointerenter"));
  await attempt("looking back", () => point(shortest, "pointerleave"));
  await attempt("letting go", () => press("Stop tracing"));
  await scrub(400);
  await press("Who started it?");
  await attempt("giving up", () => press("Give up"));
  await press("Who started it?");
  await scrub(257);
  await press("The astrologer");
  await attempt("a glance after a conclusion", () => point(longest, "pointerenter"));
  await attempt("letting go of a conclusion", () => press("Stop tracing"));
  return moved;
}

// There's at least one for each of style.css's layouts.
const windows = [
  [320, 200], [450, 300], [360, 400], [320, 480], [390, 800], [568, 320], [640, 480], [844, 390],
  [800, 600], [600, 1300], [1080, 1800], [896, 500], [1093, 530], [896, 576], [1366, 650],
];

await withTab(async tab => {
  for (const [width, height] of [[1080, 1800], [960, 1300]]) {
    await tab.resize(width, height);
    await tab.open(1);
    await tab.run(() => scrub(5400));
    await tab.run(`() => void (${keepWatch})()`);
    const pot = await tab.run(() => boxOf("[aria-label='The Fernandos’ pot']"));
    await tab.pointAt(pot.right - 2, pot.y + pot.height / 2);
    await tab.run(() => new Promise(resolve => setTimeout(resolve, 10_000)));
    assert(await tab.run(() => document.documentElement.clientWidth) < width, "there's no scroll bar");
    assert.equal(await tab.run(() => changes.length), 1, `it flashes at ${width} by ${height}`);
    await tab.pointAt(1, 1);
    assert.deepEqual(await tab.run(() => [changes, places.size]), [["came", "went"], 1]);
  }

  const faults = [];
  for (const [width, height] of windows) {
    await tab.resize(width, height);

    // This reloads a page that was scrolled down, and it mustn't go back there when a trace comes.
    await tab.open(1);

    // The hints leave a trace the least room.
    for (const _ of [1, 2]) await tab.run(() => press("Hint"));
    const ways = await tab.run(waysThatMoveIt);
    if (ways.length > 0) faults.push(`${width} by ${height}: ${ways.join(", ")}`);
  }

  assert.deepEqual(faults, []);
});
