#!/usr/bin/env node
// Prints two entries, each of which has to come out as it would with no buttons, at once or later.
import assert from "node:assert/strict";
import { load, run, textsOf, waitFor, waitUntilStill, withTab } from "./chromium.mjs";
import { a4, printPages, printout } from "./pdf.mjs";

async function printEntry(tab, spot, numbers) {
  await load(tab, `?spot=${spot}`);
  await waitFor(tab, ".entry .figure");
  const atOnce = await printout(tab, a4);
  await waitUntilStill(tab);
  assert.equal(await printout(tab, a4), atOnce);
  assert.equal((await printPages(tab, a4)).length, 1);
  assert.deepEqual(await textsOf(tab, ".entry .balloon"), numbers);

  await run(tab, () => document.querySelectorAll("button").forEach((button) => button.remove()));
  assert.equal(await printout(tab, a4), atOnce, `${spot} is printed with buttons`);
}

await withTab(async (tab) => {
  await printEntry(tab, "hood-cup", ["1"]);
  await printEntry(tab, "hood-gutter", ["1", "2", "3"]);
});
