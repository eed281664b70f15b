#!/usr/bin/env node
// The milk is bare paper spreading through the ink. This goes by the pixels on the screen.
import assert from "node:assert/strict";
import { withTab } from "./chromium.mjs";

const spilt = ".pool, .runnel, .stream";
const inPots = [".hearth > ellipse", ".froth > path"];
const onTimeline = [".poured", ".grip", ".timeline-pot > path + path"];
const kindsOfMilk = [...spilt.split(", "), ...inPots, ...onTimeline];
const ground = ".print rect.indigo";

// People stand in the milk, and ripples are cut in it, so no shape of it is bare all over.
const leastBare = 1 / 3;

// For each shape that matches, how much of it is the color of the page's own margin.
function bareShares(selector) {
  const paper = colorAt(2, 2);
  const isBare = ({ x, y }) => colorAt(x, y).every((part, i) => Math.abs(part - paper[i]) <= 2);
  const steps = Array.from({ length: 60 }, (_, step) => (step + 0.5) / 60);
  return all(selector).map(shape => {
    const { x, y, width, height } = shape.getBBox(), toScreen = shape.getScreenCTM();
    const points = steps
      .flatMap(across => steps.map(down => new DOMPoint(x + width * across, y + height * down)))
      .filter(point => shape.isPointInFill(point));
    return points.filter(point => isBare(point.matrixTransform(toScreen))).length / points.length;
  });
}

function outlines(selector) {
  return all(selector).map(shape => getComputedStyle(shape).stroke);
}

function paperColored(selector) {
  const paper = getComputedStyle(document.body).backgroundColor;
  const isPaper = ({ fill, stroke }) => fill === paper || stroke === paper;
  return all(selector)
    .filter(shape => isPaper(getComputedStyle(shape)))
    .map(shape => shape.outerHTML);
}

// The milk that has only just reached a lane is the shortest stream. This selects its runnel.
function newestLure() {
  const [puddle] = all(".stream").map(stream => stream.getBBox()).sort((a, b) => a.width - b.width);
  const gaps = all(".runnel").map(runnel => {
    const tip = runnel.getPointAtLength(runnel.getTotalLength() / 2);
    return Math.hypot(tip.x - puddle.x, tip.y - puddle.y);
  });
  return `:nth-child(${gaps.indexOf(Math.min(...gaps)) + 1} of .runnel)`;
}

await withTab(async tab => {
  async function look(time) {
    await tab.run(time => scrub(time), time);
    await tab.photograph();
  }

  async function expectBare(selector, when) {
    const shares = await tab.run(bareShares, selector);
    assert(shares.length > 0, `${when}, there's no ${selector}`);
    assert(shares.every(share => share > leastBare), `${when}, ${selector} isn't bare: ${shares}`);
  }

  for (const [seed, scheme] of [[308, "dark"], [1, "light"]]) {
    await tab.open(seed, scheme);
    const bare = [];
    for (const time of [0, 2700, 5400]) {
      await look(time);
      bare.push((await tab.run(bareShares, ground))[0]);
    }

    const [dawn, midway, eight] = bare;
    assert(dawn < 0.01 && 0.05 < midway && midway < 0.2 && 0.25 < eight, `milk spreads as ${bare}`);
    assert(Math.min(...await tab.run(() => colorAt(2, 2))) > 210, "the paper isn't pale");
    for (const kind of kindsOfMilk) await expectBare(kind, `at eight in morning ${seed}`);

    const strokes = await tab.run(outlines, spilt);
    assert(strokes.every(stroke => stroke === "none"), "spilt milk has an outline");

    // The print's chipped margin is bare too.
    const mayBeBare = [":has(> .pool) > *", ...inPots, "[fill-rule=evenodd]"];
    const inked = `.print :is(path, circle, ellipse, rect, text):not(${mayBeBare})`;
    assert.deepEqual(await tab.run(paperColored, inked), [], "something else looks like milk");
  }

  // A runnel is no use as a clue if a house or a palm stands in front of it.
  await look(0);
  for (let stop = 0; stop < 48; stop++) {
    await tab.run(() => press("Next event"));
    if (stop === 0 || stop % 4 !== 0) continue;
    await tab.photograph();
    await expectBare(await tab.run(newestLure), `as animal ${stop / 4} wakes`);
  }
});
