#!/usr/bin/env node
// In any window, pressing the sign leads through all of a trace, and does nothing else.
import { checkEveryWindow } from "./windows.mjs";

// Reads a trace by the sign alone, and says what's wrong on the way.
async function faultsInWindow(fitsAll) {
  // Over the picture, the sign could take a pot from a pointer at rest, and so flash.
  const keptClear = fitsAll ? ".block, .timeline, button:not(.clause, .more)" : ".zoomable-frame";
  const rowsOf = clause => {
    const words = new Range();
    words.selectNodeContents(clause);
    return [...words.getClientRects()];
  };
  const isSeen = (clause, row) => [row.top + 3, row.bottom - 3].every(y => {
    return document.elementFromPoint(row.left + row.width / 2, y) === clause;
  });

  // A conclusion and both hints leave a trace the least room.
  await scrub(2800);
  for (const name of ["Hint", "Hint", "Who started it?"]) await press(name);
  const picks = {
    "The schoolboy": 2658, "The wild piglet": 2538, "The Weerasinghes’ pot": 342, "The astrologer": 257,
  };
  for (const [name, time] of Object.entries(picks)) await scrub(time).then(() => press(name));

  for (const isConcluded of [true, false]) {
    if (!isConcluded) await press("The Fernandos’ pot");
    const unread = new Set(all(".clause").flatMap((clause, i) => rowsOf(clause).map((_, row) => `${i} ${row}`)));
    scrollTo(0, 0);
    for (let presses = 0; ; presses++) {
      await settle();
      all(".clause").forEach((clause, i) => rowsOf(clause).forEach((box, row) => {
        if (isSeen(clause, box)) unread.delete(`${i} ${row}`);
      }));
      const [sign] = all(".more");
      if (!sign) break;
      const box = sign.getBoundingClientRect();
      const covered = all(keptClear).find(part => overlap(box, part.getBoundingClientRect()));
      if (covered) return [`the sign is over .${covered.className}`];
      if (!isInWindow(box)) return ["the sign is out of sight"];
      if (presses > 40) return ["the sign never goes"];
      const pressed = document.elementFromPoint(presses % 2 ? box.right - 3 : box.left + 3, box.y + 12);
      if (!sign.contains(pressed)) return [`a press on the sign goes to .${pressed.className}`];
      pressed.click();
    }

    if (unread.size > 0) return [`${unread.size} rows of words never came into sight`];
    if (slider().value !== "257" || all("[aria-label=Pause]").length > 0) return ["the morning moved"];
    if (all(".veil").length === 0) return ["the trace went"];
  }

  return [];
}

await checkEveryWindow(faultsInWindow);
