#!/usr/bin/env node
// A trace that comes or goes never moves or resizes the picture. flash.mjs tries the harm that
// this could do.
import assert from "node:assert/strict";
import { withTab } from "./chromium.mjs";
import { windows } from "./windows.mjs";

// Brings and lets go of traces in each way that there is, and names the ways that move the picture.
// Before each, the page is scrolled as far as it can be with the picture's foot still in sight.
async function waysThatMoveIt() {
  const point = (name, type) => all(`[aria-label='${name}']`)[0].dispatchEvent(new PointerEvent(type));
  const [longest, shortest] = ["The Fernandos’ pot", "The Weerasinghes’ pot"];
  const moved = [];

  async function attempt(way, steps) {
    scrollBy(0, boxOf(".zoomable-frame").bottom - 20);
    await settle();
    const before = JSON.stringify(boxOf(".zoomable-frame"));
    await steps();
    await settle();
    if (JSON.stringify(boxOf(".zoomable-frame")) !== before) moved.push(way);
  }

  await attempt("pointing", () => point(longest, "pointerenter"));
  await attempt("pointing away", () => point(longest, "pointerleave"));
  await attempt("keeping", () => press(longest));
  await attempt("a glance at another pot", () => point(shortest, "pointerenter"));
  await attempt("looking back", () => point(shortest, "pointerleave"));
  await attempt("letting go", () => press("Stop tracing"));
  await scrub(400);
  await press("Who started it?");
  await attempt("giving up", () => press("Give up"));
  await press("Who started it?");
  await scrub(257);
  await press("The astrologer");
  await attempt("a glance after a conclusion", () => point(longest, "pointerenter"));
  await attempt("letting go of a conclusion", () => press("Stop tracing"));
  return moved;
}

const faults = [], left = [...windows];

async function checkThoseLeft(tab) {
  while (left.length > 0) {
    const [width, height] = left.shift();
    await tab.resize(width, height);

    // This reloads a page that was scrolled down, and it mustn't go back there when a trace comes.
    await tab.open(1);
    await tab.run(() => hidePrint());

    // The hints leave a trace the least room.
    for (const _ of [1, 2]) await tab.run(() => press("Hint"));
    const ways = await tab.run(waysThatMoveIt);
    if (ways.length > 0) faults.push(`${width} by ${height}: ${ways.join(", ")}`);
  }
}

// Two browsers share the windows, since one would take over a minute.
await Promise.all([withTab(checkThoseLeft), withTab(checkThoseLeft)]);
assert.deepEqual(faults, []);
