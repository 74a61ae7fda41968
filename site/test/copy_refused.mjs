#!/usr/bin/env node
// Checks what the page says when the browser won't copy. In a page test, it always will.
import assert from "node:assert/strict";
import { load, run, waitUntil, withTab } from "./chromium.mjs";
import { press } from "./controls.mjs";

const messages = ["Copied.", "This browser wouldn't copy it."];

// Copies the cup's wording with just these permissions, and returns the messages that then show.
async function copyWith(tab, permissions) {
  await tab("Browser.grantPermissions", { permissions });
  await load(tab, "?");
  await press(tab, "Inside the grease cup");
  await press(tab, "Copy wording");
  const showing = (all) => all.filter((message) => document.body.innerText.includes(message));
  await waitUntil(async () => (await run(tab, showing, messages)).length > 0, "a message shows");
  return run(tab, showing, messages);
}

await withTab(async (tab) => {
  await tab("Emulation.setFocusEmulationEnabled", { enabled: true });
  const clipboard = ["clipboardReadWrite", "clipboardSanitizedWrite"];
  assert.deepEqual(await copyWith(tab, clipboard), ["Copied."]);
  assert.deepEqual(await copyWith(tab, []), ["This browser wouldn't copy it."]);
});
