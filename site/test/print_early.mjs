#!/usr/bin/env node
// Prints while the drawings move, and checks that the printout is the one that she'd get later.
import assert from "node:assert/strict";
import { setTimeout as sleep } from "node:timers/promises";
import { click, load, run, waitFor, waitUntilStill, withSite } from "./chromium.mjs";
import { makeLunchAudit } from "./lunch.mjs";
import { printout } from "./pdf.mjs";

const ringGuard = "slicer-ring";

function moveSlider(tab, value) {
  const move = (to) => {
    const slider = document.querySelector("[type=range]");
    slider.value = to;
    slider.dispatchEvent(new Event("input", { bubbles: true }));
  };
  return run(tab, move, value);
}

// Returns the part numbers that the drawing ends up with.
async function printNowAndLater(tab, drawing) {
  await waitFor(tab, drawing);
  const now = await printout(tab);
  await waitUntilStill(tab);
  assert.equal(now, await printout(tab));
  const numbers = (it) => [...document.querySelectorAll(it)].map((text) => text.textContent);
  return (await run(tab, numbers, `${drawing} .balloon`)).join(" ");
}

async function printSheetsAndRingGuard(tab) {
  await load(tab, "?");
  await click(tab, "nav a:last-child");
  assert.equal(await printNowAndLater(tab, "[aria-label='Ice machine, exploded']"), "1 2");

  await load(tab, "?");
  await click(tab, `a[href$=${ringGuard}]`);
  assert.equal(await printNowAndLater(tab, "dialog .figure"), "1 2 3 4 5");
  await moveSlider(tab, 2);
  assert.equal(await printNowAndLater(tab, "dialog .figure"), "1 2");
}

// Every kind of press that changes a drawing or opens something. Each follows on from the last.
const presses = {
  "?": [
    ".lineup .facet:nth-child(3) input",
    ".facet:nth-of-type(3) [name=access]",
    "aside [type=checkbox]",
    ".facet:nth-of-type(1) [name=access]",
    ".drawer-button",
  ],
  "?screen=sheets": [
    "a[href*=ice-baffle]",
    "dialog [role=switch]",
    "dialog [role=switch]",
    "[aria-label='Zoom in']",
    "[aria-label='Zoom out']",
    "dialog summary",
    "[aria-label=Close]",
    "[aria-label='Soiled: Behind the bin baffle']",
    "[aria-label='Drop Behind the bin baffle']",
    "nav a:first-child",
  ],
};

async function printAfterEveryPress(tab) {
  const differing = [];
  for (const [address, controls] of Object.entries(presses)) {
    await load(tab, address);
    await waitUntilStill(tab);
    for (const control of controls) {
      await click(tab, control);
      await sleep(50);
      const now = await printout(tab);
      await waitUntilStill(tab);
      if (now !== (await printout(tab))) differing.push(control);
    }
  }
  assert.deepEqual(differing, []);
}

await withSite((visit) =>
  visit(async (tab) => {
    await makeLunchAudit(tab);
    await printSheetsAndRingGuard(tab);
    await printAfterEveryPress(tab);
  }),
);
