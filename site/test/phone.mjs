#!/usr/bin/env node
// Checks that the page fits a phone, with larger text too. A page test can't set the text's size.
import assert from "node:assert/strict";
import { boxesOf, click, load, textsOf, waitFor, withTab } from "./chromium.mjs";
import { pickEverySpot, press } from "./controls.mjs";
import { checkFit } from "./fit.mjs";
import { makeLunchAudit } from "./lunch.mjs";
import { allSizes, phones, useSize, usualPhone } from "./sizes.mjs";

async function checkEachScreen(tab) {
  for (const address of ["?", "?screen=sheets", "?spot=ice-baffle"]) {
    await load(tab, address);
    await checkFit(tab, address, [...phones, ...allSizes]);
  }
}

async function checkWhatOpens(tab) {
  await load(tab, "?");
  await click(tab, ".ruled-out summary");
  await press(tab, "Plan my visit");
  await waitFor(tab, "#plan-minutes:focus");
  await tab("Input.insertText", { text: "480" });
  await waitFor(tab, ".addition");
  await checkFit(tab, "the plan and the spots ruled out", phones);
  const machines = (await textsOf(tab, ".lineup .name")).filter((name) => name !== "All machines");
  assert.equal(machines.length, 8);
  for (const machine of machines) {
    await press(tab, machine);
    await checkFit(tab, machine, phones);
  }

  await press(tab, "Bag and filters");
  await checkFit(tab, "the drawer", phones);
  await load(tab, "?screen=sheets");
  await press(tab, "Follow-up audit");
  await checkFit(tab, "a question", phones);
}

// The bar is at its tallest with all the spots picked.
async function checkFourCards(tab) {
  await load(tab, "?");
  await useSize(tab, usualPhone);
  const [bar, ...cards] = await boxesOf(tab, ".masthead, .spot-card");
  assert.equal(cards.length, 49);
  for (let at = 3; at < 49; at++) assert(cards[at].bottom - cards[at - 3].top <= 844 - bar.height);
}

await withTab(async (tab) => {
  await tab("Emulation.setTouchEmulationEnabled", { enabled: true });
  await makeLunchAudit(tab);
  await checkEachScreen(tab);
  await checkWhatOpens(tab);
  await load(tab, "?");
  await pickEverySpot(tab);
  await checkEachScreen(tab);
  await checkFourCards(tab);
});
