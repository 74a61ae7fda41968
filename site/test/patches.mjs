// Finds the page's keys and swatches by their look, so that it also meets any that's added later.
import assert from "node:assert/strict";
import { run } from "./chromium.mjs";

export const shownPatch = "[data-shown-patch]";

// This runs in the page. Forced colors can give a clear background any hue, so only alpha counts.
function markPatches() {
  const patches = [];
  for (const span of document.querySelectorAll("span")) {
    const color = getComputedStyle(span).backgroundColor;
    const isPatch = span.textContent.length <= 1 && !/^rgba\(.*, 0\)$/.test(color);
    const isShown = isPatch && span.checkVisibility();
    span.toggleAttribute("data-shown-patch", isShown);
    if (isPatch) patches.push({ kind: span.className, color, isShown });
  }
  return patches;
}

// A patch of color with at most a letter on it stands for something that's drawn. This returns them
// all, in the page's order, and leaves those that show matching `shownPatch`.
export async function findPatches(tab) {
  const patches = await run(tab, markPatches);
  assert(patches.some((patch) => patch.isShown));
  return patches;
}
