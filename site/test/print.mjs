#!/usr/bin/env node
// Prints the built page to PDF, and checks that each machine's sheet has one page to itself, and
// that every page is marked as illustrative. A page test can't, since it gets the print styles but
// is never split into sheets of paper.
import assert from "node:assert/strict";
import { run, waitFor, withTab } from "./chromium.mjs";
import { lockOutEverything, press } from "./controls.mjs";
import { a4, printPages } from "./pdf.mjs";

const papers = {
  A4: a4,
  Letter: { paperWidth: 8.5, paperHeight: 11 },
};

// Picks each machine's first few spots, with all of them in reach, and opens the sheets.
async function pick(tab, spotsPerMachine) {
  await press(tab, "Catalog");
  await waitFor(tab, ".spot-card");
  await lockOutEverything(tab);
  const pressPicks = (most) => {
    const cards = document.querySelectorAll(".spot-card");
    const byMachine = Map.groupBy(cards, (card) => card.querySelector(".eyebrow").textContent);
    return [...byMachine.values()].map((group) =>
      group.slice(0, most).map((card) => {
        card.querySelector(".pick[aria-pressed=false]")?.click();
        return new URL(card.querySelector("a").href).searchParams.get("spot");
      }),
    );
  };
  const picked = await run(tab, pressPicks, spotsPerMachine);
  await press(tab, "Sheets");
  await waitFor(tab, ".teardown");
  return picked.map((ids) => ids.sort());
}

// Each spot's title is a link to its entry.
function spotsOn(page) {
  return [...new Set(page.links.map((link) => new URL(link).searchParams.get("spot")))].sort();
}

function countRisks(page) {
  return page.text.match(/(High|Medium|Low) risk/g)?.length;
}

async function printSheets(tab) {
  // Short sheets could share a page, and full ones could spill onto a second.
  for (const spotsPerMachine of [1, 99]) {
    const picked = await pick(tab, spotsPerMachine);
    assert.equal(picked.length, 8);
    assert.equal(picked.flat().length, spotsPerMachine === 1 ? 8 : 49);
    for (const [name, paper] of Object.entries(papers)) {
      console.log(`Printing ${picked.flat().length} picks on ${name}`);
      const pages = await printPages(tab, paper);
      assert.deepEqual(pages.map(spotsOn), picked);
      assert.deepEqual(pages.map(countRisks), picked.map((ids) => ids.length));
    }
  }
}

// On paper this small, every screen runs on over several pages.
async function printEachScreen(tab) {
  const screens = [
    ["Sheets", ".teardown"],
    ["Catalog", ".spot-card"],
    ["Behind the blade guard", ".entry"],
  ];
  for (const [link, screen] of screens) {
    await press(tab, link);
    await waitFor(tab, screen);
    const pages = await printPages(tab, { paperWidth: 8.27, paperHeight: 4 });
    const unmarked = pages.filter((page) => !/illustrative/i.test(page.text));
    console.log(`Printing ${screen}: ${unmarked.length} of ${pages.length} pages are unmarked`);
    assert(pages.length > 1);
    assert.equal(unmarked.length, 0);
  }
}

await withTab(async (tab) => {
  await printSheets(tab);
  await printEachScreen(tab);
});
