#!/usr/bin/env node
// Checks that the page fits a phone, with larger text too. A page test can't set the text's size.
import assert from "node:assert/strict";
import { boxesOf, click, load, reportFault, run, textsOf, waitFor, withTab } from "./chromium.mjs";
import { listedSpots, lockOutEverything, press } from "./controls.mjs";
import { makeLunchAudit } from "./lunch.mjs";
import { allSizes, largestText, narrowestPhone, phones, useSize, usualPhone } from "./sizes.mjs";

// This runs in the page.
function findMisfits(width) {
  const misfits = new Set();
  if (document.documentElement.scrollWidth > width) misfits.add("the page is too wide");
  for (const box of document.querySelectorAll("dialog, .spot-card, .planner, .teardown")) {
    if (box.scrollWidth > box.clientWidth) misfits.add(`what's in .${box.className} is too wide`);
  }

  // The row of machines is meant to scroll.
  for (const box of document.querySelectorAll("body :not(.lineup, svg *)")) {
    if (box.scrollWidth > box.clientWidth && /auto|scroll/.test(getComputedStyle(box).overflowX)) {
      misfits.add(`.${box.className} scrolls sideways`);
    }
  }

  const bar = document.querySelector(".masthead").getBoundingClientRect();
  for (const item of document.querySelectorAll("h1, nav a")) {
    const words = new Range();
    words.selectNode(item);
    const { left, right, top, bottom } = words.getBoundingClientRect();
    const isInside = left >= 0 && right <= width && top >= bar.top && bottom <= bar.bottom;
    if (!isInside) misfits.add(`"${item.textContent}" isn't inside the bar`);
  }

  // A control is scrolled to just under the edge of the bar that's over it, and given the focus.
  const entry = document.querySelector(".entry");
  const cover = document.querySelector(entry ? ".entry header" : ".masthead");
  const control = document.querySelector(entry ? ".entry [role=switch]" : ".cover, .boxes input");
  if (control && !document.querySelector(":modal:not(.entry)")) {
    const edge = () => cover.getBoundingClientRect().bottom;
    control.blur();
    (entry ?? window).scrollBy(0, control.getBoundingClientRect().bottom - edge());
    control.focus();
    if (control.getBoundingClientRect().top < edge()) misfits.add("a bar hides the focus");
  }
  return [...misfits];
}

async function checkFit(tab, screen, sizes) {
  for (const size of sizes) {
    await useSize(tab, size);
    for (const misfit of await run(tab, findMisfits, size[0])) {
      reportFault(`${screen} at ${size}: ${misfit}`);
    }
  }
}

async function checkEachScreen(tab) {
  for (const address of ["?", "?screen=sheets", "?spot=ice-baffle"]) {
    await load(tab, address);
    await checkFit(tab, address, [...phones, ...allSizes]);
  }
}

async function checkWhatOpens(tab) {
  await load(tab, "?");
  await click(tab, ".ruled-out summary");
  await press(tab, "Plan my visit");
  await waitFor(tab, "#plan-minutes:focus");
  await tab("Input.insertText", { text: "480" });
  await waitFor(tab, ".addition");
  await checkFit(tab, "the plan and the spots ruled out", phones);
  const machines = (await textsOf(tab, ".lineup .name")).filter((name) => name !== "All machines");
  assert.equal(machines.length, 8);
  for (const machine of machines) {
    await press(tab, machine);
    await checkFit(tab, machine, phones);
  }

  await press(tab, "Bag and filters");
  await checkFit(tab, "the drawer", phones);
  await load(tab, "?screen=sheets");
  await press(tab, "Follow-up audit");
  await checkFit(tab, "a question", phones);
}

async function checkEveryEntry(tab) {
  await load(tab, "?");
  const spots = await listedSpots(tab);
  assert.equal(spots.length, 49);
  for (const { title } of spots) {
    await press(tab, title);
    await click(tab, ".entry summary");

    // The list behind the entry has been checked, and is slow to lay out.
    await run(tab, () => (document.querySelector("main").style.display = "none"));
    await checkFit(tab, title, [narrowestPhone, largestText]);
    await press(tab, "Close");
    await waitFor(tab, "body:not(:has(.entry))");
  }
}

async function pickEverySpot(tab) {
  await load(tab, "?");
  await lockOutEverything(tab);
  await run(tab, () => {
    for (const button of document.querySelectorAll(".pick[aria-pressed=false]")) button.click();
  });
}

// The bar is at its tallest with all the spots picked.
async function checkFourCards(tab) {
  await load(tab, "?");
  await useSize(tab, usualPhone);
  const [bar, ...cards] = await boxesOf(tab, ".masthead, .spot-card");
  assert.equal(cards.length, 49);
  for (let at = 3; at < 49; at++) assert(cards[at].bottom - cards[at - 3].top <= 844 - bar.height);
}

await withTab(async (tab) => {
  await tab("Emulation.setTouchEmulationEnabled", { enabled: true });
  await makeLunchAudit(tab);
  await checkEachScreen(tab);
  await checkWhatOpens(tab);
  await pickEverySpot(tab);
  await checkEachScreen(tab);
  await checkFourCards(tab);
  await checkEveryEntry(tab);
});
