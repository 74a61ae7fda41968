#!/usr/bin/env node
// Checks that every entry fits a phone, as phone.mjs does for the other screens.
import assert from "node:assert/strict";
import { click, load, run, waitFor, withTab } from "./chromium.mjs";
import { listedSpots, pickEverySpot, press } from "./controls.mjs";
import { checkFit } from "./fit.mjs";
import { largestText, narrowestPhone } from "./sizes.mjs";

async function checkEveryEntry(tab) {
  await load(tab, "?");
  const spots = await listedSpots(tab);
  assert.equal(spots.length, 49);
  for (const { title } of spots) {
    await press(tab, title);
    await click(tab, ".entry summary");

    // The list behind the entry has been checked, and is slow to lay out.
    await run(tab, () => (document.querySelector("main").style.display = "none"));
    await checkFit(tab, title, [narrowestPhone, largestText]);
    await press(tab, "Close");
    await waitFor(tab, "body:not(:has(.entry))");
  }
}

await withTab(async (tab) => {
  await tab("Emulation.setTouchEmulationEnabled", { enabled: true });
  await pickEverySpot(tab);
  await checkEveryEntry(tab);
});
