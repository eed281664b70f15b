// Tries morning 1 in windows of many sizes, with a mouse and by touch.
import assert from "node:assert/strict";
import { withTab } from "./chromium.mjs";

// These take in both sides of each limit, and of each size at which style.css changes the layout.
const windows = [
  [320, 200], [320, 479], [360, 330], [479, 300], [480, 200], [567, 320], [567, 479], [900, 319],
  [320, 480], [320, 543], [320, 544], [375, 553], [559, 480], [560, 480], [575, 500], [575, 544],
  [568, 320], [568, 479], [576, 499], [576, 500], [576, 544], [895, 500], [895, 544], [895, 736],
  [896, 320], [896, 499], [896, 500], [896, 575], [896, 576], [1400, 500], [1000, 1001],
];

// This runs in the page, and leaves more helpers there.
function settleIn() {
  window.isInWindow = box => box.left >= 0 && box.right <= innerWidth
    && box.top >= 0 && box.bottom <= innerHeight;
  window.overlap = (a, b) => Math.min(a.right, b.right) - Math.max(a.left, b.left) > 0.5
    && Math.min(a.bottom, b.bottom) - Math.max(a.top, b.top) > 0.5;

  // Painting the print takes most of the time, and it has no say in the layout.
  all(".print")[0].style.display = "none";
}

// Going to another morning and back is far quicker than a reload.
async function startAfresh() {
  for (const seed of [2, 1]) {
    history.replaceState(history.state, "", `?seed=${seed}`);
    dispatchEvent(new PopStateEvent("popstate", { state: history.state }));
    while (all(".edition")[0].textContent !== `Morning no. ${seed}`) await nextFrame();
  }

  await settle();
  await press("Pause");
  scrollTo(0, 0);
}

// `findFaults` runs in the page. It's told whether the window is at least 320 by 480 or 568 by 320.
export async function checkEveryWindow(findFaults) {
  const faults = [];
  await withTab(async tab => {
    for (const isTouch of [false, true]) {
      await tab.resize(800, 600, isTouch);
      await tab.open(1);
      await tab.run(settleIn);
      assert.equal(await tab.run(() => matchMedia("(pointer: coarse)").matches), isTouch);
      for (const [width, height] of windows) {
        await tab.resize(width, height, isTouch);
        await tab.run(startAfresh);
        const [first] = await tab.run(findFaults, height >= 480 || (width >= 568 && height >= 320));
        if (first) faults.push(`${width} by ${height}${isTouch ? " by touch" : ""}: ${first}`);
      }
    }
  });
  assert.equal(faults.length, 0, faults.join("\n"));
}
