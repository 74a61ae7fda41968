#!/usr/bin/env node
// Reads the colors of keys and swatches from the PDF. A page test can't, since a browser leaves
// backgrounds out only when it really prints.
import assert from "node:assert/strict";
import { click, load, run, waitFor, waitUntilStill, withSite } from "./chromium.mjs";
import { a4, readPages } from "./pdf.mjs";

async function printFills(tab, paper) {
  return readPages((await tab("Page.printToPDF", paper)).data).flatMap((page) => page.fills);
}

// What these elements put on paper, which is the fills that go when they're hidden.
async function printedColors(tab, selector, paper = a4) {
  const show = (it, visibility) =>
    document.querySelectorAll(it).forEach((found) => (found.style.visibility = visibility));
  const fills = await printFills(tab, paper);
  await run(tab, show, selector, "hidden");
  for (const fill of await printFills(tab, paper)) {
    assert(fills.includes(fill));
    fills.splice(fills.indexOf(fill), 1);
  }
  await run(tab, show, selector, "");
  return fills.sort();
}

async function checkColor(tab, key, drawn, color) {
  assert.deepEqual(await printedColors(tab, key), [color], `${key} isn't printed in ${color}`);
  assert((await printedColors(tab, drawn)).includes(color));
}

async function printIceMachineAndCup(tab) {
  await click(tab, ".lineup .facet:nth-child(3) input");
  await waitFor(tab, ".overview");
  await waitUntilStill(tab);
  await checkColor(tab, ".key.off", ".overview .piece.lit", "rgb(255, 228, 136)");
  await checkColor(tab, ".key.stuck", ".overview .piece.stuck", "rgb(246, 195, 184)");
  const soils = {
    mold: "rgb(47, 122, 55)",
    slime: "rgb(201, 47, 134)",
    dust: "rgb(104, 112, 128)",
  };
  for (const [soil, color] of Object.entries(soils)) {
    const ofSoil = `[data-soil=${soil}]`;
    await checkColor(tab, `.spot-card .swatch${ofSoil}`, `.overview .pin${ofSoil}`, color);
  }

  await load(tab, "?spot=hood-cup");
  await waitUntilStill(tab);
  await checkColor(tab, ".entry .swatch", ".entry .pin", "rgb(108, 60, 181)");
}

await withSite((visit) => visit(printIceMachineAndCup));
