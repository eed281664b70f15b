#!/usr/bin/env node
// An animal's ring is bold, on any ground, and hides nothing. This goes by the pixels on the screen.
import assert from "node:assert/strict";
import { withTab } from "./chromium.mjs";

// The least that WCAG asks of a drawing that has to be made out.
const leastContrast = 3;

// How far the ring's ink or its key line stands out from each ground, whichever does so more.
function contrasts() {
  const inkOf = selector => getComputedStyle(all(selector)[0]);
  const lightness = color => {
    const [red, green, blue] = color.match(/\d+/g).map(part => ((part / 255 + 0.055) / 1.055) ** 2.4);
    return 0.2126 * red + 0.7152 * green + 0.0722 * blue + 0.05;
  };
  const contrast = (a, b) => Math.max(a / b, b / a);
  const inks = [inkOf(".ring").fill, inkOf(".ring").stroke].map(lightness);
  return ["g.rust", "rect.indigo", ".stream"].map(ground => {
    return Math.max(...inks.map(ink => contrast(ink, lightness(inkOf(`.print ${ground}`).fill))));
  });
}

function othersInItsInk() {
  const ink = getComputedStyle(all(".ring")[0]).fill;
  const hasInk = ({ fill, stroke }) => fill === ink || stroke === ink;
  return all(".print *:not(.ring)").filter(shape => hasInk(getComputedStyle(shape))).length;
}

// How much of the way round the ring its ink can be seen, and how many points of the animal that
// has woken lie in the ring's own shape.
function survey() {
  const [ring] = all(".ring"), toScreen = ring.getScreenCTM();
  const ink = getComputedStyle(ring).fill.match(/\d+/g);
  const isInked = ({ x, y }) => colorAt(x, y).every((part, i) => Math.abs(part - ink[i]) < 25);
  const radius = 0.43 * ring.getBBox().width;
  const round = Array.from({ length: 100 }, (_, step) => 2 * Math.PI * step / 100)
    .map(angle => new DOMPoint(radius * Math.cos(angle), radius * Math.sin(angle)));
  const outline = all("[data-state=alert] path").flatMap(path => {
    const toRing = toScreen.inverse().multiply(path.getScreenCTM());
    return Array.from({ length: 40 }, (_, step) => {
      return path.getPointAtLength(path.getTotalLength() * step / 40).matrixTransform(toRing);
    });
  });
  return {
    seen: round.filter(point => isInked(point.matrixTransform(toScreen))).length / round.length,
    touching: outline.filter(point => ring.isPointInFill(point)).length,
    points: outline.length,
  };
}

await withTab(async tab => {
  // In this morning the peacock wakes on the verge.
  await tab.open(807);
  for (let stop = 0; stop < 48; stop++) {
    await tab.run(() => press("Next event"));
    if (stop === 0 || stop % 4 !== 0) continue;
    await tab.photograph();
    const { seen, touching, points } = await tab.run(survey);
    assert(seen > 0.7, `only ${seen} of animal ${stop / 4}'s ring can be seen`);
    assert(points > 0 && touching === 0, `animal ${stop / 4} isn't clear of its ring`);
  }

  await tab.open(1);
  await tab.run(async () => {
    await scrub(2700);
    for (const name of ["Kumari Gamage", "Back to the village", "The Gamages’ pot"]) await press(name);
    await scrub(2453);
  });
  assert.equal(await tab.run(() => all(".print:has(.halo):has(.thread) .ring").length), 1);
  assert.equal(await tab.run(othersInItsInk), 0, "something else is in the ring's ink");
  const onGrounds = await tab.run(contrasts);
  assert(onGrounds.every(ratio => ratio >= leastContrast), `it stands out by ${onGrounds}`);
});
