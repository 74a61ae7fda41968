#!/usr/bin/env node
// Checks that nothing lies over an entry's drawing. A page test can't print to paper.
import assert from "node:assert/strict";
import { load, run, waitFor, waitUntilStill, withSite } from "./chromium.mjs";
import { a4, printout, readPages } from "./pdf.mjs";

// An entry has to print just as it would if it had no buttons, whether at once or later.
async function printEntry(tab, spot, numbers) {
  await load(tab, `?spot=${spot}`);
  await waitFor(tab, ".entry .figure");
  const atOnce = await printout(tab, a4);
  await waitUntilStill(tab);
  assert.equal(await printout(tab, a4), atOnce);
  assert.equal(readPages((await tab("Page.printToPDF", a4)).data).length, 1);
  const balloons = () => [...document.querySelectorAll(".entry .balloon")].map((it) => it.textContent);
  assert.deepEqual(await run(tab, balloons), numbers);

  await run(tab, () => document.querySelectorAll("button").forEach((button) => button.remove()));
  assert.equal(await printout(tab, a4), atOnce, `${spot} is printed with buttons`);
}

await withSite((visit) =>
  visit(async (tab) => {
    await printEntry(tab, "hood-cup", ["1"]);
    await printEntry(tab, "hood-gutter", ["1", "2", "3"]);
  }),
);
