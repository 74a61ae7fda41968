#!/usr/bin/env node
// Checks that nothing lies over an entry's drawing. A page test can't set the text's size.
import assert from "node:assert/strict";
import { reportFault, run, useMedia, waitFor, withTab } from "./chromium.mjs";
import { listedSpots, lockOutEverything } from "./controls.mjs";
import {
  allSizes, desktop, insideA4Margins, largestText, narrowestPhone, phoneOnItsSide, phones, useSize,
  usualPhone,
} from "./sizes.mjs";

const screens = [narrowestPhone, usualPhone, largestText, desktop];

// This runs in the page. It tries each place of the slider, with "Whole machine" off and then on.
async function findFaults() {
  const entry = document.querySelector(".entry");
  const slider = entry.querySelector("[type=range]");
  const wholeMachine = entry.querySelector("[role=switch]");
  const faults = new Set();
  const nameOf = (it) => it.ariaLabel ?? it.localName;
  const overlap = (a, b) =>
    Math.max(a.left, b.left) < Math.min(a.right, b.right) &&
    Math.max(a.top, b.top) < Math.min(a.bottom, b.bottom);

  // An <svg> clips what's drawn to its own box, so that box has to be clear of everything else, as
  // does each label under it. Paper has no use for a control, wherever it is.
  function look(partsOff) {
    const shown = [...entry.querySelectorAll(":not(svg *)")].filter((it) => it.checkVisibility());
    const boxes = new Map(shown.map((it) => [it, it.getBoundingClientRect()]));
    const drawing = shown.find((it) => it.matches(`.figure[aria-label*=" ${partsOff} part"]`));
    for (const kept of [drawing, ...shown.filter((it) => it.matches("label, figcaption"))]) {
      for (const other of shown.filter((it) => overlap(boxes.get(it), boxes.get(kept)))) {
        if (other.contains(kept) || kept.contains(other)) continue;
        faults.add(`${nameOf(other)} lies over the ${kept.localName}`);
      }
    }
    for (const control of shown.filter((it) => it.matches("button, input"))) {
      if (matchMedia("print").matches) faults.add(`${nameOf(control)} is printed`);
    }
    if (entry.scrollWidth > entry.clientWidth) faults.add("it scrolls sideways");
  }

  // The page redraws in a microtask, so each `await` lets it catch up, without waiting for a frame.
  for (let round = 0; round < 2; round++) {
    for (let partsOff = 0; partsOff <= slider.max; partsOff++) {
      slider.value = partsOff;
      await slider.dispatchEvent(new Event("input", { bubbles: true }));
      look(partsOff);
    }
    await wholeMachine.click();
  }
  return [...faults];
}

// Goes to an entry as Back would, over the empty sheets, which is far quicker than loading it.
async function openEntry(tab, { id, title }) {
  const go = (address) => {
    history.replaceState(null, "", address);
    dispatchEvent(new PopStateEvent("popstate"));
  };
  await run(tab, go, `?screen=sheets&spot=${id}`);
  await waitFor(tab, `.entry[aria-label="${title}"]`);
}

async function checkEntries(tab, entries, sizes, media) {
  await useMedia(tab, { media });
  for (const size of sizes) {
    await useSize(tab, size);
    for (const entry of entries) {
      await openEntry(tab, entry);
      const faults = await run(tab, findFaults);
      if (faults.length === 0) continue;
      reportFault(`${entry.id} in ${media} at ${size}: ${faults.join(", ")}`);
    }
  }
  await useMedia(tab, {});
}

await withTab(async (tab) => {
  await lockOutEverything(tab);
  const entries = await listedSpots(tab);
  assert.equal(entries.length, 49);
  const cup = entries.find((entry) => entry.id === "hood-cup");
  await checkEntries(tab, entries, screens, "screen");
  await checkEntries(tab, [cup], [...phones, ...allSizes, phoneOnItsSide], "screen");
  await checkEntries(tab, entries, [insideA4Margins], "print");
});
