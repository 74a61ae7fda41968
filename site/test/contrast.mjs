#!/usr/bin/env node
// Looks at the page's pixels with forced colors on, which a page test can't turn on.
import assert from "node:assert/strict";
import { boxesOf, load, run, textsOf, useMedia, waitUntilStill, withTab } from "./chromium.mjs";
import { press } from "./controls.mjs";
import { makeLunchAudit } from "./lunch.mjs";
import { findPatches } from "./patches.mjs";
import { tallDesktop, useSize } from "./sizes.mjs";

async function picture(tab, { x, y, width, height }) {
  const clip = { x: Math.round(x), y: Math.round(y), width, height, scale: 1 };
  return (await tab("Page.captureScreenshot", { clip })).data;
}

// One pixel, at these fractions of the box's width and height.
function colorAt(tab, box, across, down) {
  const [x, y] = [box.x + box.width * across, box.y + box.height * down];
  return picture(tab, { x, y, width: 1, height: 1 });
}

async function checkTileStandsOut(tab, chosen) {
  await press(tab, chosen);
  await run(tab, () => document.querySelector("[type=search]").focus());
  await waitUntilStill(tab);
  const colors = [];
  for (const tile of await boxesOf(tab, ".lineup .facet")) {
    colors.push(await colorAt(tab, tile, 0.06, 0.06));
  }
  const isAlone = (color) => colors.filter((other) => other === color).length === 1;
  const names = await textsOf(tab, ".lineup .name");
  assert.equal(names.length, 9);
  assert.deepEqual(names.filter((_, at) => isAlone(colors[at])), [chosen]);
}

async function checkIceMachine(tab) {
  await checkTileStandsOut(tab, "Ice machine");
  const [off] = await boxesOf(tab, ".key.off");
  const [stuck] = await boxesOf(tab, ".key.stuck");
  const keys = [await colorAt(tab, off, 0.5, 0.5), await colorAt(tab, stuck, 0.5, 0.5)];
  assert.notEqual(keys[0], keys[1]);

  // The bin door is the part that's off and furthest left, and the top cover is the highest.
  const [door] = (await boxesOf(tab, ".overview .piece.lit")).sort((a, b) => a.x - b.x);
  const [cover] = (await boxesOf(tab, ".overview .piece.stuck")).sort((a, b) => a.y - b.y);
  assert.equal(await colorAt(tab, door, 0.4, 0.4), keys[0]);
  assert.equal(await colorAt(tab, cover, 0.5, 0.4), keys[1]);
  await checkTileStandsOut(tab, "All machines");
}

// Each group's first choice has to look different once it's chosen, with the focus elsewhere.
async function findUnseenChoices(tab) {
  const unseen = [];
  const names = () => [...document.querySelectorAll("[type=radio]")].map((radio) => radio.name);
  for (const name of new Set(await run(tab, names))) {
    const looks = [];
    for (const nth of [0, 1]) {
      await run(tab, (it, at) => document.getElementsByName(it)[at].click(), name, nth);
      looks.push(await picture(tab, (await boxesOf(tab, `label:has([name=${name}])`))[0]));
    }
    if (looks[0] === looks[1]) unseen.push(name);
  }
  return unseen;
}

// A key or a swatch has to keep its color, since the drawing does.
async function findLostPatches(tab, scheme) {
  const patchesWith = async (forcedColors) => {
    await useMedia(tab, { scheme, forcedColors });
    return (await findPatches(tab)).map((patch) => `${patch.kind} ${patch.color}`);
  };
  const usual = await patchesWith("none");
  const forced = await patchesWith("active");
  return [...new Set(usual)].filter((patch) => !forced.includes(patch));
}

async function checkEveryChoiceAndKey(tab, scheme) {
  const lost = [];
  await load(tab, "?screen=sheets");
  lost.push(...(await findLostPatches(tab, scheme)));
  await load(tab, "?");
  await press(tab, "Ice machine");
  lost.push(...(await findLostPatches(tab, scheme)));
  assert.deepEqual([...lost, ...(await findUnseenChoices(tab))], []);
}

await withTab(async (tab) => {
  await useSize(tab, tallDesktop, { mobile: false });
  await makeLunchAudit(tab);
  for (const scheme of ["light", "dark"]) {
    await useMedia(tab, { scheme, forcedColors: "active" });
    await checkEveryChoiceAndKey(tab, scheme);
    await load(tab, "?");
    await press(tab, "In service");
    await checkIceMachine(tab);
  }
});
