// The sizes of screen and text that the scripts in this folder share.
import assert from "node:assert/strict";
import { run } from "./chromium.mjs";

// Each is a width, a height and the size of the browser's text.
export const usualPhone = [390, 844, 16];
export const narrowestPhone = [320, 568, 16];
export const largestText = [360, 800, 24];
export const phones = [narrowestPhone, [360, 800, 20], largestText, [390, 844, 24]];

const widths = [360, 375, 390, 412, 440, 480, 540, 600, 720, 850, 1000, 1260];
export const allSizes = [
  ...[320, 340].map((width) => [width, 568, 16]),
  ...[16, 18, 20, 24].flatMap((textSize) => widths.map((width) => [width, 700, textSize])),
];

export const phoneOnItsSide = [844, 390, 16];
export const desktop = [1280, 800, 16];
export const tallDesktop = [1280, 1800, 16];
export const insideA4Margins = [703, 1032, 16];

export async function useSize(tab, [width, height, textSize], { mobile = true } = {}) {
  const metrics = { width, height, deviceScaleFactor: 1, mobile };
  await tab("Emulation.setDeviceMetricsOverride", metrics);
  await tab("Page.setFontSizes", { fontSizes: { standard: textSize } });
  const rootSize = () => getComputedStyle(document.documentElement).fontSize;
  assert.equal(await run(tab, rootSize), `${textSize}px`);
}
