// The audit that the scripts in this folder share.
import { click, waitFor } from "./chromium.mjs";

const findings = {
  "Along the bin door's hinge": "Clean",
  "Behind the bin baffle": "Soiled",
  "The lid's hinge channel": "Clean",
  "Inside the grease cup": null,
};

// Goes from a first visit to three sheets, with four picks and three findings.
export async function makeLunchAudit(tab) {
  for (const title in findings) await click(tab, `[aria-label="Pick ${title}"]`);
  await click(tab, "nav a:last-child");
  for (const [title, finding] of Object.entries(findings)) {
    if (finding) await click(tab, `[aria-label="${finding}: ${title}"]`);
  }
  await waitFor(tab, "[aria-label='Soiled: Behind the bin baffle']:checked");
}
