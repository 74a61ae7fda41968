#!/usr/bin/env node
// Kills the browser in the middle of an audit, as a phone may, and checks that the audit is all
// there when it starts again. A page test can't, since it has no way to kill its browser.
import assert from "node:assert/strict";
import { setTimeout as sleep } from "node:timers/promises";
import { run, waitFor, withSite } from "./chromium.mjs";
import { press } from "./controls.mjs";

async function readSheets(tab) {
  await waitFor(tab, ".boxes :checked");
  return run(tab, () => document.querySelector(".sheets").innerText);
}

await withSite(async (visit) => {
  let before;
  await visit(async (tab) => {
    // Chromium writes a site's first save soon, and holds the later ones back for up to a minute.
    await press(tab, "Pick Along the bin door's hinge");
    await sleep(7000);

    // The next pick needs its machine switched off, so the sheets show her access too.
    await press(tab, "Switched off");
    await press(tab, "Pick Behind the blade guard");

    // The first pick's machine isn't here, so they show a machine's own setting as well.
    await press(tab, "Ice machine: Not here");
    await press(tab, "Sheets");
    await press(tab, "Clean: Behind the blade guard");
    before = await readSheets(tab);

    // This is ample for a write that isn't held back.
    await sleep(3000);
  }, "SIGKILL");

  await visit(async (tab) => {
    await press(tab, "Sheets");
    assert.equal(await readSheets(tab), before);
  });
});
