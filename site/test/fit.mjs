// Checks that what's showing fits a phone, for the scripts in this folder.
import { reportFault, run } from "./chromium.mjs";
import { useSize } from "./sizes.mjs";

// This runs in the page.
function findMisfits(width) {
  const misfits = new Set();
  if (document.documentElement.scrollWidth > width) misfits.add("the page is too wide");
  for (const box of document.querySelectorAll("dialog, .spot-card, .planner, .teardown")) {
    if (box.scrollWidth > box.clientWidth) misfits.add(`what's in .${box.className} is too wide`);
  }

  // The row of machines is meant to scroll.
  for (const box of document.querySelectorAll("body :not(.lineup, svg *)")) {
    if (box.scrollWidth > box.clientWidth && /auto|scroll/.test(getComputedStyle(box).overflowX)) {
      misfits.add(`.${box.className} scrolls sideways`);
    }
  }

  const bar = document.querySelector(".masthead").getBoundingClientRect();
  for (const item of document.querySelectorAll("h1, nav a")) {
    const words = new Range();
    words.selectNode(item);
    const { left, right, top, bottom } = words.getBoundingClientRect();
    const isInside = left >= 0 && right <= width && top >= bar.top && bottom <= bar.bottom;
    if (!isInside) misfits.add(`"${item.textContent}" isn't inside the bar`);
  }

  // A control is scrolled to just under the edge of the bar that's over it, and given the focus.
  const entry = document.querySelector(".entry");
  const cover = document.querySelector(entry ? ".entry header" : ".masthead");
  const control = document.querySelector(entry ? ".entry [role=switch]" : ".cover, .boxes input");
  if (control && !document.querySelector(":modal:not(.entry)")) {
    const edge = () => cover.getBoundingClientRect().bottom;
    control.blur();
    (entry ?? window).scrollBy(0, control.getBoundingClientRect().bottom - edge());
    control.focus();
    if (control.getBoundingClientRect().top < edge()) misfits.add("a bar hides the focus");
  }
  return [...misfits];
}

export async function checkFit(tab, screen, sizes) {
  for (const size of sizes) {
    await useSize(tab, size);
    for (const misfit of await run(tab, findMisfits, size[0])) {
      reportFault(`${screen} at ${size}: ${misfit}`);
    }
  }
}
