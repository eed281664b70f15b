// Tries morning 1 in windows of many sizes, with a mouse and by touch.
import assert from "node:assert/strict";
import { setTimeout } from "node:timers/promises";
import { withTab } from "./chromium.mjs";
import sizes from "./windows.json" with { type: "json" };

// The page tests in site/src/windows.tests read this too, and say what it has to hold.
export const windows = Object.values(sizes.layouts).flat();

// Going to another morning and back is far quicker than a reload.
async function startAfresh() {
  for (const seed of [2, 1]) {
    history.replaceState(history.state, "", `?seed=${seed}`);
    dispatchEvent(new PopStateEvent("popstate", { state: history.state }));
    while (all(".edition")[0].textContent !== `Morning no. ${seed}`) await nextFrame();
  }

  await settle();
  await press("Pause");
  scrollTo(0, 0);
}

// Once in some hundreds of windows, Chromium stops answering, with every thread idle.
const longestWait = 40_000;

// `findFaults` runs in the page. It's told whether the window is at least 320 by 480 or 568 by 320.
export async function checkEveryWindow(findFaults) {
  const faults = [], stalled = new Set();

  async function check(tab, [width, height], isTouch, isFirst) {
    await tab.resize(width, height, isTouch);
    if (isFirst) await tab.open(1).then(() => tab.run(() => hidePrint()));
    assert.equal(await tab.run(() => matchMedia("(pointer: coarse)").matches), isTouch);
    await tab.run(startAfresh);
    return tab.run(findFaults, height >= 480 || (width >= 568 && height >= 320));
  }

  // A window that stalls gets one more try in a new browser. One that has a fault never does.
  async function checkAll(isTouch) {
    const left = [...windows];
    while (left.length > 0) {
      await withTab(async tab => {
        for (let isFirst = true; left.length > 0; isFirst = false) {
          const name = `${left[0].join(" by ")}${isTouch ? " by touch" : ""}`;
          const stall = setTimeout(longestWait, null, { ref: false });
          const found = await Promise.race([check(tab, left[0], isTouch, isFirst), stall]);
          if (!found) {
            assert(!stalled.has(name), `${name}: the page hangs`);
            stalled.add(name);
            return console.error(`${name}: Chromium stalled, and is being started again`);
          }

          if (found.length > 0) faults.push(`${name}: ${found[0]}`);
          left.shift();
        }
      });
    }
  }

  await Promise.all([checkAll(false), checkAll(true)]);
  assert.equal(faults.length, 0, faults.join("\n"));
}
