#!/usr/bin/env node
// In any window of at least 320 by 480 or 568 by 320, the picture and the timeline are in sight
// together, and so are an inquiry's words. In a smaller one, a pick brings its words into sight.
import { checkEveryWindow } from "./windows.mjs";

// Says what's wrong at each stage of an inquiry that has the longest question and reply.
async function faultsInWindow(fitsAll) {
  const [print, words] = [".zoomable-frame, .block button, .timeline", ".inquiry [role=status] p"];
  const faults = [];

  async function expectInSight(when, selector) {
    await settle();
    const parts = all(selector), boxes = parts.map(part => part.getBoundingClientRect());
    if (parts.length === 0) faults.push(`${when}, there's no ${selector}`);
    boxes.forEach((box, i) => {
      if (!isInWindow(box)) faults.push(`${when}, .${parts[i].className} is out of sight`);
      if (boxes.some(other => other !== box && overlap(box, other))) {
        faults.push(`${when}, .${parts[i].className} is covered`);
      }
    });
    if (fitsAll && boxOf(".zoomable-frame").height < 120) faults.push(`${when}, the picture is tiny`);
  }

  // Whoever picks has scrolled to the picture, if it wasn't in sight.
  async function pick(name, time) {
    await scrub(time);
    if (!fitsAll) all(".zoomable-frame")[0].scrollIntoView();
    await press(name);
    await expectInSight(`after picking ${name} at ${time}`, fitsAll ? `${print}, ${words}` : words);
  }

  if (fitsAll) await expectInSight("at first", print);
  await scrub(800);
  scrollTo(0, document.body.scrollHeight);
  await press("Who started it?");
  if (fitsAll) await expectInSight("on starting", `${print}, .inquiry :is(header, p)`);
  await pick("The drummer", 650);
  await pick("The cat", 500);
  await pick("The Weerasinghes’ pot", 342);
  await pick("The astrologer", 342);
  await pick("The astrologer", 257);
  return faults;
}

await checkEveryWindow(faultsInWindow);
