#!/usr/bin/env node
// A shortcut goes by the letter that's typed, and not by where its key is on the keyboard.
import assert from "node:assert/strict";
import { withTab } from "./chromium.mjs";

// The first is the L key of a Sinhala keyboard, and the last is Dvorak's "l".
const cases = [
  { key: "ක", code: "KeyL", goesTo: 0 },
  { key: "l", code: "KeyL", goesTo: 52 },
  { key: "l", code: "KeyP", goesTo: 52 },
];

await withTab(async tab => {
  for (const { key, code, goesTo } of cases) {
    await tab.open(1);
    await tab.pressKey({ key, code });
    await tab.run(() => settle());
    assert.equal(await tab.run(() => Number(slider().value)), goesTo, `${code} typed ${key}`);
  }
});
