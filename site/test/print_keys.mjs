#!/usr/bin/env node
// Reads the colors of keys and swatches from the PDF. A page test can't, since a browser leaves
// backgrounds out only when it really prints.
import assert from "node:assert/strict";
import { load, reportFault, run, useMedia, waitFor, waitUntilStill, withTab } from "./chromium.mjs";
import { press } from "./controls.mjs";
import { makeLunchAudit } from "./lunch.mjs";
import { findPatches, shownPatch } from "./patches.mjs";
import { a4, printPages } from "./pdf.mjs";
import { insideA4Margins, useSize } from "./sizes.mjs";

async function printFills(tab, paper) {
  return (await printPages(tab, paper)).flatMap((page) => page.fills);
}

// What these elements put on paper, which is the fills that go when they're hidden.
async function printedColors(tab, selector, paper = a4) {
  const show = (it, visibility) =>
    document.querySelectorAll(it).forEach((found) => (found.style.visibility = visibility));
  const fills = await printFills(tab, paper);
  await run(tab, show, selector, "hidden");
  for (const fill of await printFills(tab, paper)) {
    assert(fills.includes(fill));
    fills.splice(fills.indexOf(fill), 1);
  }
  await run(tab, show, selector, "");
  return fills.sort();
}

async function checkColor(tab, key, drawn, color) {
  assert.deepEqual(await printedColors(tab, key), [color], `${key} isn't printed in ${color}`);
  assert((await printedColors(tab, drawn)).includes(color));
}

async function printIceMachineAndCup(tab) {
  await press(tab, "Ice machine");
  await waitFor(tab, ".overview");
  await waitUntilStill(tab);
  await checkColor(tab, ".key.off", ".overview .piece.lit", "rgb(255, 228, 136)");
  await checkColor(tab, ".key.stuck", ".overview .piece.stuck", "rgb(246, 195, 184)");
  const soils = {
    mold: "rgb(47, 122, 55)",
    slime: "rgb(201, 47, 134)",
    dust: "rgb(104, 112, 128)",
  };
  for (const [soil, color] of Object.entries(soils)) {
    const ofSoil = `[data-soil=${soil}]`;
    await checkColor(tab, `.spot-card .swatch${ofSoil}`, `.overview .pin${ofSoil}`, color);
  }

  await load(tab, "?spot=hood-cup");
  await waitUntilStill(tab);
  await checkColor(tab, ".entry .swatch", ".entry .pin", "rgb(108, 60, 181)");
}

// This runs in the page. Each patch stands for the pin of its soil, or else for a tinted part.
function colorsOfDrawn(selector) {
  return [...document.querySelectorAll(selector)].map((patch) => {
    const soil = patch.closest("[data-soil]")?.dataset.soil;
    if (soil) return getComputedStyle(document.querySelector(`.pin[data-soil=${soil}] path`)).fill;
    const part = document.querySelector(patch.matches(".off") ? ".piece.lit" : ".piece.stuck");
    part.style.color = "var(--metal)";
    return getComputedStyle(part).color;
  });
}

// Checks that each patch is styled in the color of what it stands for, and returns those colors.
async function matchPatches(tab, media, scheme) {
  await useMedia(tab, { media, scheme });
  const patches = (await findPatches(tab)).filter((patch) => patch.isShown);
  const drawn = await run(tab, colorsOfDrawn, shownPatch);
  assert.deepEqual(patches.map((patch) => patch.color), drawn);
  return drawn.sort();
}

// A printout is light, even from a dark screen.
async function checkEveryPatch(tab, screen) {
  await waitUntilStill(tab);
  await matchPatches(tab, "screen", "light");
  await matchPatches(tab, "screen", "dark");
  const drawn = await matchPatches(tab, "print", "light");
  await useMedia(tab, { scheme: "dark" });
  for (const printBackground of [false, true]) {
    const printed = await printedColors(tab, shownPatch, { ...a4, printBackground });
    if (printed.join() === drawn.join()) continue;
    const fault = `${drawn.length} patches are printed in ${[...new Set(printed)].join(" and ")}`;
    reportFault(`${screen}, with backgrounds ${printBackground ? "on" : "off"}: ${fault}`);
  }
}

async function checkEachScreen(tab) {
  await useSize(tab, insideA4Margins);
  await load(tab, "?");
  await makeLunchAudit(tab);
  await checkEveryPatch(tab, "the sheets");
  await press(tab, "Along the bin door's hinge");
  await checkEveryPatch(tab, "an entry");
  await load(tab, "?");
  await press(tab, "Ice machine");
  await checkEveryPatch(tab, "a machine");

  // The drawer has a swatch for every soil, and all 49 cards are printed with it.
  await load(tab, "?");
  await press(tab, "Locked out");
  await press(tab, "Bag and filters");
  await checkEveryPatch(tab, "the drawer");
}

await withTab(async (tab) => {
  await printIceMachineAndCup(tab);
  await checkEachScreen(tab);
});
