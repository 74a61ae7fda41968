// Where she records what she found, and the draft of her report that comes of it.
import ../audit
import ../rules/checklist { Finding }
import ../rules/machine { Spot }
import ./copy_button { CopyButton, illustrative_mark }

// These are checkboxes so that a slip can be unticked, and so that they print as boxes.
pub view FindingBoxes(spot: Spot) {
  <div class="boxes">
    for finding in Finding.all {
      <label>
        <input
          type="checkbox"
          aria-label="{finding.label}: {spot.title}"
          checked={audit.finding_at(spot) == finding}
          on.change={audit.record(spot, finding, checked)}
        />
        {finding.label}
      </label>
    }
  </div>
}

pub view DraftReport() {
  <section class="draft screen-only">
    <header>
      <h3>"Draft for the report"</h3>
      <CopyButton label="Copy report" text={audit.report_lines.join("\n")}/>
    </header>
    <p class="muted">"Tick Clean or Soiled on a sheet, and its wording appears here."</p>
    <p><strong>{illustrative_mark}</strong></p>
    for line in audit.report_lines { <p class="wording">{line}</p> }
  </section>
}
