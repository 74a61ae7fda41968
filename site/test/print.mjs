#!/usr/bin/env node
// Prints the built page's sheets to PDF, and checks that each machine has one page to itself.
// A page test can't, since it gets the print styles but is never split into sheets of paper.
import assert from "node:assert/strict";
import { run, waitFor, withSite } from "./chromium.mjs";

const papers = {
  A4: { paperWidth: 8.27, paperHeight: 11.69 },
  Letter: { paperWidth: 8.5, paperHeight: 11 },
};

// Picks each machine's first few spots, with all of them in reach, and opens the sheets.
async function pick(tab, spotsPerMachine) {
  await run(tab, () => document.querySelector("nav a:first-child").click());
  await waitFor(tab, ".spot-card");
  await run(tab, () => [...document.getElementsByName("access")].at(-1).click());
  await waitFor(tab, "main:not(:has(.ruled-out))");
  const pressPicks = (most) => {
    const cards = document.querySelectorAll(".spot-card");
    const byMachine = Map.groupBy(cards, (card) => card.querySelector(".eyebrow").textContent);
    return [...byMachine.values()].map((group) =>
      group.slice(0, most).map((card) => {
        card.querySelector(".pick[aria-pressed=false]")?.click();
        return new URL(card.querySelector("a").href).searchParams.get("spot");
      }),
    );
  };
  const picked = await run(tab, pressPicks, spotsPerMachine);
  await run(tab, () => document.querySelector("nav a:last-child").click());
  await waitFor(tab, ".teardown");
  return picked.map((ids) => ids.sort());
}

// A PDF's words are compressed, but each spot's title is a link, whose address is in plain text.
function spotsByPage(pdf) {
  const found = pdf.matchAll(/^(\d+) 0 obj$(.*?)^endobj$/gms);
  const objects = new Map([...found].map(([, number, body]) => [number, body]));
  const pages = [...objects.values()].filter((body) => /\/Type \/Page\b/.test(body));
  return pages.map((page) => {
    const links = page.match(/\/Annots \[(.*?)\]/s)?.[1].match(/\d+(?= 0 R)/g) ?? [];
    const ids = links.map((number) => objects.get(number).match(/spot=([\w-]+)/)[1]);
    return [...new Set(ids)].sort();
  });
}

async function printSheets(tab) {
  // Short sheets could share a page, and full ones could spill onto a second.
  for (const spotsPerMachine of [1, 99]) {
    const picked = await pick(tab, spotsPerMachine);
    assert.equal(picked.length, 8);
    assert.equal(picked.flat().length, spotsPerMachine === 1 ? 8 : 49);
    for (const [name, paper] of Object.entries(papers)) {
      console.log(`Printing ${picked.flat().length} picks on ${name}`);
      const { data } = await tab("Page.printToPDF", paper);
      assert.deepEqual(spotsByPage(Buffer.from(data, "base64").toString("latin1")), picked);
    }
  }
}

await withSite((visit) => visit(printSheets));
