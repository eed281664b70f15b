#!/usr/bin/env node
// A timeline pot's tip is in the page's own inks, whether the device is set to light or dark.
import assert from "node:assert/strict";
import { withTab } from "./chromium.mjs";

async function pointAtFirstPot() {
  const { x, y, width, height } = all(".timeline-pot .orange")[0].getBoundingClientRect();
  const place = { clientX: x + width / 2, clientY: y + height / 2 };
  slider().dispatchEvent(new PointerEvent("pointermove", { bubbles: true, ...place }));
  while (all(".pot-tip").length === 0) await nextFrame();
  await nextFrame();
  await Promise.all(document.getAnimations().map(animation => animation.finished));
}

// The edge and the ground are read from the screen, just inside the tip's left side.
function inksOfTip() {
  const [tip] = all(".pot-tip p"), { x, y, height } = tip.getBoundingClientRect();
  const nameOf = color => ["black", "straw"].find(ink => {
    return getComputedStyle(all(`.print .${ink}`)[0]).fill === color;
  });
  const seenAt = inset => nameOf(`rgb(${colorAt(x + inset, y + height / 2).join(", ")})`);
  return { edge: seenAt(1), ground: seenAt(5), words: nameOf(getComputedStyle(tip).color) };
}

await withTab(async tab => {
  for (const scheme of ["light", "dark"]) {
    await tab.open(1, scheme);
    await tab.run(pointAtFirstPot);
    await tab.photograph();
    assert.deepEqual(await tab.run(inksOfTip), { edge: "black", ground: "straw", words: "black" });
  }
});
