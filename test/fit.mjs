#!/usr/bin/env node
// In any window of at least 320 by 480 or 568 by 320, the picture and the timeline are in sight
// together, and so are an inquiry's words. In a smaller one, a pick brings its words into sight.
import assert from "node:assert/strict";
import { withTab } from "./chromium.mjs";

// These take in both sides of each limit, and of each size at which style.css changes the layout.
const windows = [
  [320, 200], [320, 479], [360, 330], [479, 300], [480, 200], [567, 320], [567, 479], [900, 319],
  [320, 480], [320, 543], [320, 544], [375, 553], [559, 480], [560, 480], [575, 500], [575, 544],
  [568, 320], [568, 479], [576, 499], [576, 500], [576, 544], [895, 500], [895, 544], [895, 736],
  [896, 320], [896, 499], [896, 500], [896, 575], [896, 576], [1400, 500], [1000, 1001],
];

// Says what's wrong at each stage of an inquiry that has the longest question and reply.
async function faultsInWindow() {
  const fitsAll = innerWidth >= 320 && innerHeight >= 480 || innerWidth >= 568 && innerHeight >= 320;
  const [print, words] = [".zoomable-frame, .block button, .timeline", ".inquiry [role=status] p"];
  const faults = [];

  const overlap = (a, b) => Math.min(a.right, b.right) - Math.max(a.left, b.left) > 0.5
    && Math.min(a.bottom, b.bottom) - Math.max(a.top, b.top) > 0.5;

  async function expectInSight(when, selector) {
    await settle();
    const parts = all(selector), boxes = parts.map(part => part.getBoundingClientRect());
    if (parts.length === 0) faults.push(`${when}, there's no ${selector}`);
    boxes.forEach((box, i) => {
      const isInside = box.left >= 0 && box.right <= innerWidth
        && box.top >= 0 && box.bottom <= innerHeight;
      if (!isInside) faults.push(`${when}, .${parts[i].className} is out of sight`);
      if (boxes.some(other => other !== box && overlap(box, other))) {
        faults.push(`${when}, .${parts[i].className} is covered`);
      }
    });
    if (fitsAll && boxOf(".zoomable-frame").height < 120) faults.push(`${when}, the picture is tiny`);
  }

  // Whoever picks has scrolled to the picture, if it wasn't in sight.
  async function pick(name, time) {
    await scrub(time);
    if (!fitsAll) all(".zoomable-frame")[0].scrollIntoView();
    await press(name);
    await expectInSight(`after picking ${name} at ${time}`, fitsAll ? `${print}, ${words}` : words);
  }

  scrollTo(0, 0);
  if (fitsAll) await expectInSight("at first", print);
  await scrub(800);
  scrollTo(0, document.body.scrollHeight);
  await press("Who started it?");
  if (fitsAll) await expectInSight("on starting", `${print}, .inquiry :is(header, p)`);
  await pick("The drummer", 650);
  await pick("The cat", 500);
  await pick("The Weerasinghes’ pot", 342);
  await pick("The astrologer", 342);
  await pick("The astrologer", 257);

  // This starts the morning afresh, and is far quicker than a reload.
  await press("Another morning");
  history.back();
  while (all(".edition")[0].textContent !== "Morning no. 1") await nextFrame();
  await settle();
  await press("Pause");
  return faults;
}

await withTab(async tab => {
  const faults = [];
  for (const isTouch of [false, true]) {
    await tab.resize(800, 600, isTouch);
    await tab.open(1);
    assert.equal(await tab.run(() => matchMedia("(pointer: coarse)").matches), isTouch);

    // Painting the print takes most of the time, and it has no say in the layout.
    await tab.run(() => void (all(".print")[0].style.display = "none"));
    for (const [width, height] of windows) {
      await tab.resize(width, height, isTouch);
      const [first] = await tab.run(faultsInWindow);
      if (first) faults.push(`${width} by ${height}${isTouch ? " by touch" : ""}: ${first}`);
    }
  }

  assert.equal(faults.length, 0, faults.join("\n"));
});
