#!/usr/bin/env node
// Prints with a question open, and checks that the printout is the one that she'd get without it.
import assert from "node:assert/strict";
import { setTimeout as sleep } from "node:timers/promises";
import { click, load, run, waitFor, waitUntilStill, withTab } from "./chromium.mjs";
import { press } from "./controls.mjs";
import { makeLunchAudit } from "./lunch.mjs";
import { printout } from "./pdf.mjs";
import { useSize, usualPhone } from "./sizes.mjs";

const question = "[role=alertdialog]";

// The question has to be waiting afterward, with the focus still on Cancel.
async function printAndCancel(tab) {
  await waitUntilStill(tab);
  const asking = await printout(tab);
  await waitUntilStill(tab);
  assert(await run(tab, (it) => document.querySelector(it).checkVisibility(), question));
  assert.equal(await run(tab, () => document.activeElement.textContent), "Cancel");
  await click(tab, `${question} :focus`);
  await waitFor(tab, `body:not(:has(${question}))`);
  await waitUntilStill(tab);
  assert.equal(asking, await printout(tab));
}

async function printLunchQuestions(tab) {
  const askers = [
    ["?screen=sheets", "Follow-up audit"],
    ["?screen=sheets", "New audit"],
    ["?screen=sheets", "Drop Behind the bin baffle"],
    ["?screen=sheets&spot=ice-baffle", "Pick Behind the bin baffle"],
  ];
  for (const [address, button] of askers) {
    console.log(`Printing ${address} after ${button}`);
    await load(tab, address);
    await press(tab, button);
    await waitFor(tab, question);
    await printAndCancel(tab);
    const count = (selector) => document.querySelectorAll(selector).length;
    assert.equal(await run(tab, count, ".inspection"), 4);
    assert.equal(await run(tab, count, ".boxes :checked"), 3);
  }
}

// Presses a button of the screen's nth kind, and returns that kind, or null if there are no more.
function pressKindOfButton(nth) {
  const buttons = [...(document.querySelector(":modal") ?? document).querySelectorAll("button")];
  const kinds = Map.groupBy(
    buttons.filter((button) => button.checkVisibility()),
    (button) => `${button.className} ${button.textContent}`,
  );
  const [kind, [button]] = [...kinds][nth] ?? [null, []];
  button?.scrollIntoView({ block: "center" });
  button?.click();
  return kind;
}

// This finds the questions by pressing buttons, so it also meets any that's added later.
async function printEveryQuestion(tab) {
  let questions = 0;
  for (const address of ["?", "?screen=sheets", "?spot=ice-baffle"]) {
    for (let at = 0; ; at++) {
      await load(tab, address);
      const kind = await run(tab, pressKindOfButton, at);
      if (kind === null) break;
      await sleep(200);
      if (!(await run(tab, (it) => document.querySelector(it) !== null, question))) continue;
      console.log(`Printing ${address} after ${kind}`);
      await printAndCancel(tab);
      questions++;
    }
  }
  assert(questions >= 5);
}

await withTab(async (tab) => {
  await makeLunchAudit(tab);
  await printLunchQuestions(tab);

  await useSize(tab, usualPhone);
  await printEveryQuestion(tab);
});
