#!/usr/bin/env node
// Kills the browser in the middle of an audit, as a phone may, and checks that the audit is all
// there when it starts again. A page test can't, since it has no way to kill its browser.
import assert from "node:assert/strict";
import { setTimeout as sleep } from "node:timers/promises";
import { click, run, waitFor, withSite } from "./chromium.mjs";

async function readSheets(tab) {
  await waitFor(tab, ".boxes :checked");
  return run(tab, () => document.querySelector(".sheets").innerText);
}

await withSite(async (visit) => {
  let before;
  await visit(async (tab) => {
    // Chromium writes a site's first save soon, and holds the later ones back for up to a minute.
    await click(tab, ".pick");
    await sleep(7000);

    // The next pick needs its machine switched off, so the sheets show her access too.
    await click(tab, ".facet:nth-of-type(2) [name=access]");
    await click(tab, "[aria-label='Pick Behind the blade guard']");

    // The first pick's machine isn't here, so they show a machine's own setting as well.
    await click(tab, "[name=setting-ice-machine]");
    await click(tab, "nav a:last-child");
    await click(tab, ".boxes input");
    before = await readSheets(tab);

    // This is ample for a write that isn't held back.
    await sleep(3000);
  }, "SIGKILL");

  await visit(async (tab) => {
    await click(tab, "nav a:last-child");
    assert.equal(await readSheets(tab), before);
  });
});
