// Finds the page's controls by the names that she sees or hears, for the scripts in this folder.
import { run, waitFor, waitUntil } from "./chromium.mjs";

// This runs in the page. A name leaves out the count beside it, and a dialog hides what's under it.
function pressIfThere(name) {
  const nameOf = (control) =>
    control.ariaLabel ??
    [...(control.closest("label") ?? control).childNodes]
      .filter((piece) => piece instanceof Text || piece.matches?.(":not(.count, .hint, small)"))
      .map((piece) => piece.textContent)
      .join("")
      .trim();
  const screen = [...document.querySelectorAll(":modal")].at(-1) ?? document;
  const controls = [...screen.querySelectorAll("a, button, input, summary")];
  const named = controls.filter((control) => nameOf(control) === name);
  if (named.length === 1) named[0].click();
  return named.length === 1;
}

// Presses the one control that has this name, such as "Locked out" or "Ice machine: Not here".
export function press(tab, name) {
  return waitUntil(() => run(tab, pressIfThere, name), `one control is named "${name}"`);
}

// With a full bag, this puts all 49 spots in the list.
export async function lockOutEverything(tab) {
  await press(tab, "Locked out");
  await waitFor(tab, "main:not(:has(.ruled-out))");
}

// The id and the title of each card's spot.
export function listedSpots(tab) {
  const read = () =>
    [...document.querySelectorAll(".spot-card h3 a")].map((link) => ({
      id: new URL(link).searchParams.get("spot"),
      title: link.textContent,
    }));
  return run(tab, read);
}

export async function pickEverySpot(tab) {
  await lockOutEverything(tab);
  await run(tab, () => {
    for (const button of document.querySelectorAll(".pick[aria-pressed=false]")) button.click();
  });
}
