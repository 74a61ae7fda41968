// The audit that the scripts in this folder share.
import { waitFor } from "./chromium.mjs";
import { press } from "./controls.mjs";

const findings = {
  "Along the bin door's hinge": "Clean",
  "Behind the bin baffle": "Soiled",
  "The lid's hinge channel": "Clean",
  "Inside the grease cup": null,
};

// Goes from a first visit to three sheets, with four picks and three findings.
export async function makeLunchAudit(tab) {
  for (const title in findings) await press(tab, `Pick ${title}`);
  await press(tab, "Sheets");
  for (const [title, finding] of Object.entries(findings)) {
    if (finding) await press(tab, `${finding}: ${title}`);
  }
  await waitFor(tab, "[aria-label='Soiled: Behind the bin baffle']:checked");
}
