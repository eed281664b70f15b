#!/usr/bin/env node
// A press goes to the figure that's seen under it, and a near miss to the one whose room it's in.
// Each figure is printed in a color of its own, so this goes by the pixels on the screen.
import assert from "node:assert/strict";
import { withTab } from "./chromium.mjs";

// Animals lie back to back at these moments, bystanders tumble in front of girls, and milk pours.
const mornings = [
  { seed: 11, moments: [873, 1100] },
  { seed: 8, moments: [2176] },
  { seed: 807, moments: [1280, 1390] },
];

// Gives a color to each drawing that can be pressed, and finds its target by name.
function printInColors() {
  const named = word => new RegExp(`\\b${word.replace("_", " ")}\\b`);
  const drawings = [
    [/astrologer/, all("[data-pot='0'] .person")],
    ...all(".animal").map(animal => [named(animal.dataset.animal), [animal]]),
    ...all(".bystander").map(bystander => [
      named(bystander.dataset.bystander),
      [bystander, ...bystander.parentNode.querySelectorAll(".load[data-state=carried]")],
    ]),
    ...all(".gathering").flatMap(family => [
      [new RegExp(`${family.dataset.family}s’ pot`, "i"), [family.querySelector(".hearth")]],
      [new RegExp(`${family.dataset.family}$`, "i"), [family.querySelector(".girl")]],
    ]),
  ];

  const inks = `paper black indigo blue sky green lime yellow straw ochre orange scarlet red rust pink
    tan brown gray`.split(/\s+/);
  for (const part of all(".print [style]")) part.removeAttribute("style");
  window.targetOf = new Map();
  for (const target of all(".target")) {
    const color = [255 - 10 * targetOf.size, targetOf.size ** 2 % 50, 255];
    for (const part of drawings.find(([name]) => name.test(target.ariaLabel))[1]) {
      for (const ink of inks) part.style.setProperty(`--${ink}`, `rgb(${color})`);
      part.style.stroke = `rgb(${color})`;
    }
    targetOf.set(String(color), target);
  }

  const plain = new CSSStyleSheet();
  plain.replaceSync(".block::after { display: none } .overlay { opacity: 0 }");
  document.adoptedStyleSheets = [plain];
}

// Describes each press that goes to another figure than it should.
async function strayPresses() {
  const girls = all(".target").filter(target => !/^The |uncle/.test(target.ariaLabel));

  // The pointer is never lifted, so that no two presses are a double one.
  function clickAt(clientX, clientY) {
    const under = document.elementFromPoint(clientX, clientY);
    const place = { bubbles: true, clientX, clientY, pointerId: 1, pointerType: "mouse" };
    for (const type of ["pointerdown", "pointercancel"]) under.dispatchEvent(new PointerEvent(type, place));
    under.dispatchEvent(new PointerEvent("click", { ...place, detail: 1 }));
  }

  // What the page says of a press, after another girl's answer has replaced the last.
  async function answerTo(steps, meant) {
    click(girls.find(girl => girl !== meant));
    await markupChanged();
    const [lastReply] = all(".reply");
    steps();
    await markupChanged();
    const [reply] = all(".reply"), [kept] = all(".target[aria-pressed=true]");
    if (kept) click(kept);
    return kept?.ariaLabel ?? (reply !== lastReply ? reply : all(".notice p")[0]).textContent;
  }

  // These are a few pixels of each drawing, many of any that's in another's room, and near misses.
  const presses = [], frame = boxOf(".zoomable-frame"), seen = new Map();
  for (let y = Math.ceil(frame.top) + 0.5; y < frame.bottom - 1; y++) {
    for (let x = Math.ceil(frame.left) + 0.5; x < frame.right - 1; x++) {
      const target = targetOf.get(String(colorAt(x, y)));
      if (!target) continue;
      const count = seen.get(target) ?? 0;
      seen.set(target, count + 1);
      if (count % 307 === 0 || (count % 13 === 0 && document.elementFromPoint(x, y) !== target)) {
        presses.push([x, y, target]);
      }
    }
  }

  if (seen.size < targetOf.size) throw new Error(`only ${seen.size} figures can be seen`);
  const isClear = (x, y) => [-3, 0, 3].every(dx => [-3, 0, 3].every(dy => colorAt(x + dx, y + dy)[2] < 240));
  for (const target of targetOf.values()) {
    const { left, top } = target.getBoundingClientRect(), [x, y] = [left + 2, top + 2];
    if (isClear(x, y) && document.elementFromPoint(x, y) === target) presses.push([x, y, target]);
  }

  // Painting takes most of the time, and a clear drawing takes presses all the same.
  document.adoptedStyleSheets[0].replaceSync(".layers { opacity: 0 }");
  const strays = [], answers = new Map();
  for (const [x, y, target] of presses) {
    if (!answers.has(target)) answers.set(target, await answerTo(() => click(target), target));
    const answer = await answerTo(() => clickAt(x, y), target);
    if (answer !== answers.get(target)) strays.push(`${target.ariaLabel} at ${x}, ${y}: ${answer}`);
  }

  return strays;
}

// Starts an inquiry into the last family, or answers its question by trying everyone at each stop.
async function goOnToNextQuestion() {
  await scrub(5400);
  const asked = () => all(".question")[0]?.textContent, before = asked();
  if (!before) return press("Who started it?");
  for (;;) {
    await press("Previous event");
    for (const suspect of all(".target").slice(0, -12)) {
      click(suspect);
      await markupChanged();
      if (asked() !== before) return;
    }
  }
}

await withTab(async tab => {
  const faults = [];
  for (const { seed, moments } of mornings) {
    await tab.open(seed);
    for (const asked of ["nothing", "a bystander", "an animal", "a pot"]) {
      if (asked !== "nothing") await tab.run(goOnToNextQuestion);
      for (const moment of moments) {
        await tab.run(time => scrub(time), moment);
        await tab.run(printInColors);
        await tab.photograph();
        const strays = await tab.run(strayPresses);
        if (strays.length > 0) {
          faults.push(`morning ${seed} at ${moment}, asked for ${asked}: ${strays.length}, as ${strays[0]}`);
        }
      }
    }
  }

  assert.equal(faults.length, 0, faults.join("\n"));
});
