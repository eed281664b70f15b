#!/usr/bin/env node
// Any moment looks the same whichever direction you reach it from. This compares all of the page's
// markup, so it covers every shape, ink and word.
import assert from "node:assert/strict";
import { withTab } from "./chromium.mjs";

const end = 5400;

// Each morning is looked at every `stride` seconds, and no stage of a mishap is as short as 29.
// `steps` runs in the page first, and brings up whatever `shows` selects.
const cases = [
  { seed: 308, stride: 29, shows: ".advice", steps: async () => {} },
  {
    seed: -3,
    stride: 113,
    shows: "main:has(.thread):has(.sentences):has(.hint + .hint)",
    steps: async () => {
      for (const name of ["The Silvas’ pot", "Hint", "Hint"]) await press(name);
    },
  },
  {
    seed: 1,
    stride: 271,
    shows: ".print .halo",
    steps: async () => {
      await scrub(2700);
      for (const name of ["Kumari Gamage", "Back to the village"]) await press(name);
    },
  },
  {
    seed: 1,
    stride: 173,
    shows: "main:has(.question):has(.thread):has([aria-label='The egg lady']):not(:has(.reply))",
    steps: async () => {
      await press("Who started it?");
      const picks = { "The egg lady": 4674, "The peacock": 4554, "The Bandaras’ pot": 4382 };
      for (const [name, time] of Object.entries(picks)) await scrub(time).then(() => press(name));

      // This is at a moment that's compared, and its reply mustn't be there on coming back.
      await scrub(173 * 20);
      await press("The carter");
    },
  },
];

// Goes to each moment by way of the ones that are `approach` seconds from it. The first visit is
// remembered, and this describes the first later one that differs.
async function firstDifference(moments, approach) {
  // Neither the order of attributes nor the empty text that Stet leaves as a marker can be seen.
  function describe(node) {
    if (node instanceof Text) return node.data === "" ? [] : [node.data];
    if (node instanceof Comment) return [];
    const attributes = [...node.attributes].map(({ name, value }) => `${name}="${value}"`).sort();
    const inside = [...node.childNodes].flatMap(describe);
    return [`<${node.localName} ${attributes.join(" ")}>`, ...inside, `</${node.localName}>`];
  }

  const nearest = time => Math.min(Math.max(time, 0), slider().max);
  window.remembered ??= new Map();
  for (const moment of moments) {
    for (const offset of [...approach, 0]) await scrub(nearest(moment + offset));
    const now = describe(all("main")[0]);
    if (!remembered.has(moment)) remembered.set(moment, now);
    const before = remembered.get(moment);
    const at = now.findIndex((line, i) => line !== before[i]);
    if (at >= 0) return `at ${moment}, ${before[at]} has become ${now[at]}`;
  }

  return "none";
}

// With a transition or an animation, the same markup could look different.
function movingByThemselves() {
  const moves = element => {
    const { transitionDuration, animationName } = getComputedStyle(element);
    return transitionDuration !== "0s" || animationName !== "none";
  };
  return all(".print, .print *, .overlay :not(.target), .trough > svg *")
    .filter(element => moves(element) || element instanceof SVGAnimationElement)
    .map(element => element.cloneNode().outerHTML);
}

await withTab(async tab => {
  for (const { seed, stride, shows, steps } of cases) {
    const moments = [];
    for (let time = 0; time < end; time += stride) moments.push(time);
    moments.push(end);
    const few = moments.filter((_, i) => i % 20 === 10);

    await tab.open(seed);
    await tab.run(steps);
    assert.equal(await tab.run(firstDifference, moments, [-1]), "none");
    assert.equal(await tab.run(firstDifference, moments.toReversed(), [1]), "none");
    assert.equal(await tab.run(firstDifference, few, [end, -end]), "none");
    assert.equal(await tab.run(selector => all(selector).length, shows), 1, `there's no ${shows}`);

    const looks = await tab.run(() => new Set([...remembered.values()].map(String)).size);
    assert.equal(looks, moments.length, "two moments look alike, so scrubbing isn't being seen");

    // The first visit to this moment is by playing.
    const played = await tab.run(async () => {
      await scrub(2850);
      await press("Play");
      while (slider().value < 2990) await nextFrame();
      await press("Pause");
      return Number(slider().value);
    });
    for (const approach of [[], [end], [-end]]) {
      assert.equal(await tab.run(firstDifference, [played], approach), "none");
    }

    // These take in each stage of the cat's mishap.
    for (const time of [300, 480, 580, 700, 780, 930]) {
      await tab.run(time => scrub(time), time);
      assert.deepEqual(await tab.run(movingByThemselves), []);
    }
  }
});
