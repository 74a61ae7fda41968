#!/usr/bin/env node
// Ctrl-clicks a spot's link. A page test can't see the tab that the browser opens for it.
import assert from "node:assert/strict";
import { boxesOf, run, textsOf, waitFor, waitUntil, withTab } from "./chromium.mjs";
import { desktop, useSize } from "./sizes.mjs";

// The protocol's number for Ctrl, or on a Mac for Command, which does that job there.
const modifiers = process.platform === "darwin" ? 4 : 2;

async function ctrlClick(tab, selector) {
  await run(tab, (it) => document.querySelector(it).scrollIntoView({ block: "center" }), selector);
  const [box] = await boxesOf(tab, selector);
  const [x, y] = [box.x + box.width / 2, box.y + box.height / 2];
  for (const type of ["mousePressed", "mouseReleased"]) {
    await tab("Input.dispatchMouseEvent", { type, x, y, modifiers, button: "left", clickCount: 1 });
  }
}

async function findTab(tab, url) {
  const { targetInfos } = await tab("Target.getTargets");
  return targetInfos.find((target) => target.url === url);
}

await withTab(async (tab) => {
  await useSize(tab, desktop, { mobile: false });
  const address = await run(tab, () => location.href);
  const entryAddress = `${address}?spot=ice-baffle`;
  await ctrlClick(tab, ".spot-card a[href$=ice-baffle]");
  await waitUntil(() => findTab(tab, entryAddress), "a tab has the entry's address");
  assert.equal(await run(tab, () => location.href), address);
  assert.deepEqual(await textsOf(tab, ".entry h2"), []);

  const opened = await tab.attach(await findTab(tab, entryAddress));
  await waitFor(opened, ".entry");
  assert.deepEqual(await textsOf(opened, ".entry h2"), ["Behind the bin baffle"]);
});
