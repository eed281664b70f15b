// Tries morning 1 in windows of many sizes, with a mouse and by touch.
import assert from "node:assert/strict";
import { setTimeout } from "node:timers/promises";
import { withTab } from "./chromium.mjs";

// These take in both sides of each limit, and of each size at which style.css changes the layout.
const windows = [
  [320, 200], [320, 479], [360, 330], [479, 300], [480, 200], [567, 320], [567, 479], [900, 319],
  [320, 480], [320, 543], [320, 544], [375, 553], [559, 480], [560, 480], [575, 500], [575, 544],
  [568, 320], [568, 479], [576, 499], [576, 500], [576, 544], [895, 500], [895, 544], [895, 736],
  [896, 320], [896, 499], [896, 500], [896, 575], [896, 576], [1400, 500], [1000, 1001],
];

// This runs in the page, and leaves more helpers there.
function settleIn() {
  window.isInWindow = box => box.left >= 0 && box.right <= innerWidth
    && box.top >= 0 && box.bottom <= innerHeight;
  window.overlap = (a, b) => Math.min(a.right, b.right) - Math.max(a.left, b.left) > 0.5
    && Math.min(a.bottom, b.bottom) - Math.max(a.top, b.top) > 0.5;

  // Painting the print takes most of the time, and it has no say in the layout.
  all(".print")[0].style.display = "none";
}

// Going to another morning and back is far quicker than a reload.
async function startAfresh() {
  for (const seed of [2, 1]) {
    history.replaceState(history.state, "", `?seed=${seed}`);
    dispatchEvent(new PopStateEvent("popstate", { state: history.state }));
    while (all(".edition")[0].textContent !== `Morning no. ${seed}`) await nextFrame();
  }

  await settle();
  await press("Pause");
  scrollTo(0, 0);
}

// Once in some hundreds of windows, Chromium stops answering, with every thread idle.
const longestWait = 40_000;

// `findFaults` runs in the page. It's told whether the window is at least 320 by 480 or 568 by 320.
export async function checkEveryWindow(findFaults) {
  const faults = [], stalled = new Set();

  async function check(tab, [width, height], isTouch, isFirst) {
    await tab.resize(width, height, isTouch);
    if (isFirst) await tab.open(1).then(() => tab.run(settleIn));
    assert.equal(await tab.run(() => matchMedia("(pointer: coarse)").matches), isTouch);
    await tab.run(startAfresh);
    return tab.run(findFaults, height >= 480 || (width >= 568 && height >= 320));
  }

  // A window that stalls gets one more try in a new browser. One that has a fault never does.
  for (const isTouch of [false, true]) {
    const left = [...windows];
    while (left.length > 0) {
      await withTab(async tab => {
        for (let isFirst = true; left.length > 0; isFirst = false) {
          const name = `${left[0].join(" by ")}${isTouch ? " by touch" : ""}`;
          const stall = setTimeout(longestWait, null, { ref: false });
          const found = await Promise.race([check(tab, left[0], isTouch, isFirst), stall]);
          if (!found) {
            assert(!stalled.has(name), `${name}: the page hangs`);
            stalled.add(name);
            return console.error(`${name}: Chromium stalled, and is being started again`);
          }

          if (found.length > 0) faults.push(`${name}: ${found[0]}`);
          left.shift();
        }
      });
    }
  }

  assert.equal(faults.length, 0, faults.join("\n"));
}
