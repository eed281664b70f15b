#!/usr/bin/env node
// A pointer at rest never makes the page flash. It would if a trace brought a scroll bar that took
// the pot out from under it, and the pot then came back, over and over.
import assert from "node:assert/strict";
import { withTab } from "./chromium.mjs";

// Notes each time that a trace comes or goes, and each place that the picture is seen in.
async function keepWatch() {
  Object.assign(window, { changes: [], places: new Set() });
  for (let wasTraced = false; ; await nextFrame()) {
    const isTraced = all(".veil").length > 0;
    if (isTraced !== wasTraced) changes.push(isTraced ? "came" : "went");
    wasTraced = isTraced;
    places.add(JSON.stringify([boxOf(".zoomable-frame"), boxOf(".layers")]));
  }
}

await withTab(async tab => {
  for (const [width, height] of [[1080, 1800], [960, 1300]]) {
    await tab.resize(width, height);
    await tab.open(1);
    await tab.run(() => scrub(5400));
    await tab.run(`() => void (${keepWatch})()`);
    const pot = await tab.run(() => boxOf("[aria-label='The Fernandos’ pot']"));
    await tab.pointAt(pot.right - 2, pot.y + pot.height / 2);
    await tab.run(() => new Promise(resolve => setTimeout(resolve, 10_000)));
    assert(await tab.run(() => document.documentElement.clientWidth) < width, "there's no scroll bar");
    assert.equal(await tab.run(() => changes.length), 1, `it flashes at ${width} by ${height}`);
    await tab.pointAt(1, 1);
    assert.deepEqual(await tab.run(() => [changes, places.size]), [["came", "went"], 1]);
  }
});
