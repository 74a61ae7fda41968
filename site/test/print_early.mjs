#!/usr/bin/env node
// Prints while the drawings move, and checks that the printout is the one that she'd get later.
import assert from "node:assert/strict";
import { setTimeout as sleep } from "node:timers/promises";
import { load, run, textsOf, waitFor, waitUntilStill, withTab } from "./chromium.mjs";
import { press } from "./controls.mjs";
import { makeLunchAudit } from "./lunch.mjs";
import { printout } from "./pdf.mjs";

function moveSlider(tab, value) {
  const move = (to) => {
    const slider = document.querySelector("[type=range]");
    slider.value = to;
    slider.dispatchEvent(new Event("input", { bubbles: true }));
  };
  return run(tab, move, value);
}

// Returns the part numbers that the drawing ends up with.
async function printNowAndLater(tab, drawing) {
  await waitFor(tab, drawing);
  const now = await printout(tab);
  await waitUntilStill(tab);
  assert.equal(now, await printout(tab));
  return (await textsOf(tab, `${drawing} .balloon`)).join(" ");
}

async function printSheetsAndRingGuard(tab) {
  await load(tab, "?");
  await press(tab, "Sheets");
  assert.equal(await printNowAndLater(tab, "[aria-label='Ice machine, exploded']"), "1 2");

  await load(tab, "?");
  await press(tab, "Inside the ring guard");
  assert.equal(await printNowAndLater(tab, "dialog .figure"), "1 2 3 4 5");
  await moveSlider(tab, 2);
  assert.equal(await printNowAndLater(tab, "dialog .figure"), "1 2");
}

// Every kind of press that changes a drawing or opens something. Each follows on from the last.
const presses = {
  "?": ["Ice machine", "Locked out", "Screwdriver", "In service", "Bag and filters"],
  "?screen=sheets": [
    "Behind the bin baffle",
    "Whole machine",
    "Whole machine",
    "Zoom in",
    "Zoom out",
    "All 8 parts",
    "Close",
    "Soiled: Behind the bin baffle",
    "Drop Behind the bin baffle",
    "Catalog",
  ],
};

async function printAfterEveryPress(tab) {
  const differing = [];
  for (const [address, controls] of Object.entries(presses)) {
    await load(tab, address);
    await waitUntilStill(tab);
    for (const control of controls) {
      await press(tab, control);
      await sleep(50);
      const now = await printout(tab);
      await waitUntilStill(tab);
      if (now !== (await printout(tab))) differing.push(control);
    }
  }
  assert.deepEqual(differing, []);
}

await withTab(async (tab) => {
  await makeLunchAudit(tab);
  await printSheetsAndRingGuard(tab);
  await printAfterEveryPress(tab);
});
