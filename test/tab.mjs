#!/usr/bin/env node
// Tab never puts the focus on a pot or a girl that's outside the picture, even while it's moving.
import assert from "node:assert/strict";
import { withTab } from "./chromium.mjs";

// Notes each pot or girl that gets the focus, and whether it's in the picture at that instant.
function keepWatch() {
  window.isInPicture = target => {
    const [box, frame] = [target, all(".zoomable-frame")[0]].map(it => it.getBoundingClientRect());
    return box.left >= frame.left && box.right <= frame.right
      && box.top >= frame.top && box.bottom <= frame.bottom;
  };
  window.stops = [];
  addEventListener("focusin", ({ target }) => {
    if (target.matches(".target")) stops.push({ target, wasInPicture: isInPicture(target) });
  });
}

// A zoom by hand glides for a fifth of a second. This holds it near its start.
async function beginGlide(button) {
  await press(button);
  const glides = all(".zoomable-picture")[0].getAnimations();
  for (const glide of glides) {
    glide.pause();
    glide.currentTime = 20;
  }

  return glides.length;
}

function endGlide() {
  for (const glide of all(".zoomable-picture")[0].getAnimations()) glide.finish();
  return stops.filter(({ target }) => !isInPicture(target)).map(({ target }) => target.ariaLabel);
}

await withTab(async tab => {
  async function tabThroughPicture(when) {
    await tab.run(() => (stops.length = 0, all(".zoomable-frame")[0].focus()));
    do await tab.pressKey({ key: "Tab", code: "Tab", windowsVirtualKeyCode: 9 });
    while (await tab.run(() => document.activeElement.matches(".target")));
    const outside = await tab.run(() => {
      return stops.filter(stop => !stop.wasInPicture).map(({ target }) => target.ariaLabel);
    });
    assert.deepEqual(outside, [], `${when}, Tab stopped outside the picture`);
    return tab.run(() => stops.length);
  }

  await tab.open(1);
  await tab.run(keepWatch);
  for (const button of ["Zoom in", "Show all"]) {
    assert(await tab.run(beginGlide, button) > 0, `${button} doesn't glide`);
    assert(await tabThroughPicture(`just after ${button}`) > 0);
    assert.deepEqual(await tab.run(endGlide), [], `${button} was about to lose the focus`);
  }

  // The camera sweeps across the village here, from the Heraths to the piglet.
  await tab.run(async () => {
    await press("Follow closely");
    await scrub(2350);
    await press("Play");
  });
  let stopsMade = 0;
  do stopsMade += await tabThroughPicture("while playing");
  while (await tab.run(() => slider().value < 2700));
  assert(stopsMade > 0);
});
