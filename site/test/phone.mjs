#!/usr/bin/env node
// Checks that the page fits a phone, with larger text too. A page test can't set the text's size.
import assert from "node:assert/strict";
import { click, load, run, waitFor, withSite } from "./chromium.mjs";
import { makeLunchAudit } from "./lunch.mjs";

async function usePhone(tab, [width, height, textSize]) {
  await tab("Emulation.setDeviceMetricsOverride", { width, height, deviceScaleFactor: 1, mobile: true });
  await tab("Page.setFontSizes", { fontSizes: { standard: textSize } });
  const rootSize = () => getComputedStyle(document.documentElement).fontSize;
  assert.equal(await run(tab, rootSize), `${textSize}px`);
}

// This runs in the page.
function findMisfits(width) {
  const misfits = [];
  if (document.documentElement.scrollWidth > width) misfits.push("the page scrolls sideways");
  for (const dialog of document.querySelectorAll("dialog")) {
    if (dialog.scrollWidth > dialog.clientWidth) misfits.push("a dialog scrolls sideways");
  }

  const bar = document.querySelector(".masthead").getBoundingClientRect();
  for (const item of document.querySelectorAll("h1, nav a")) {
    const words = new Range();
    words.selectNode(item);
    const { left, right, top, bottom } = words.getBoundingClientRect();
    const isInside = left >= 0 && right <= width && top >= bar.top && bottom <= bar.bottom;
    if (!isInside) misfits.push(`"${item.textContent}" isn't inside the bar`);
  }
  return misfits;
}

async function checkFit(tab, screen, phones) {
  const misfits = [];
  for (const phone of phones) {
    await usePhone(tab, phone);
    const found = await run(tab, findMisfits, phone[0]);
    misfits.push(...found.map((misfit) => `${screen} at ${phone}: ${misfit}`));
  }
  assert.deepEqual(misfits, []);
}

const phones = [
  [320, 568, 16],
  [360, 800, 20],
  [360, 800, 24],
  [390, 844, 24],
];

async function checkEachScreen(tab) {
  for (const address of ["?", "?screen=sheets", "?spot=ice-baffle"]) {
    await load(tab, address);
    await checkFit(tab, address, phones);
  }
}

async function pickEverySpot(tab) {
  await load(tab, "?");
  await click(tab, ".facet:nth-of-type(3) [name=access]");
  await waitFor(tab, "main:not(:has(.ruled-out))");
  await run(tab, () => document.querySelectorAll("[aria-pressed=false]").forEach((it) => it.click()));
  assert.equal(await run(tab, () => document.querySelector("nav small").innerText.trim()), "49 spots");
}

await withSite((visit) =>
  visit(async (tab) => {
    await tab("Emulation.setTouchEmulationEnabled", { enabled: true });
    await makeLunchAudit(tab);
    await checkEachScreen(tab);
    await pickEverySpot(tab);
    await checkEachScreen(tab);
  }),
);
