// The shape in which an audit is saved. Only this file goes between that and an Audit.
import json { Json }
import ../rules/audits { Audit }
import ../rules/checklist { Checklist, Finding }
import ../rules/kit { Access, Tool }
import ../rules/kitchen { Kitchen, Setting }

// A kitchen's tools and its default access.
pub data SavedKit { tools: List<Tool>, access: Access }

// This is flat because earlier versions' saves are. It has no claims, since a save that broke one
// would be unreadable as a whole. The defaults only say how a save that lacks a field is read.
pub data Saved {
  // The first version started at "Switched off", so a save with no kit has always opened that way,
  // and still has to. No audit starts from this. `new_audit` starts each one "In service".
  kit: SavedKit = SavedKit { tools: Tool.all.list(), access: :off },
  settings: Map<Text, Setting> = Map(),
  picks: List<Text> = [],
  findings: Map<Text, Finding> = Map(),
  follow_ups: Int = 0,
}

Saved is Json

pub fn Saved.audit(self) -> Audit {
  claim result.kitchen.tools == @kit.tools and result.kitchen.default_access == @kit.access
  claim identical(result.kitchen.settings, @settings)
  claim result.checklist.picks == @picks and result.follow_ups == @follow_ups
  claim every id in @picks { result.checklist.findings.get(id) == @findings.get(id) }

  Audit {
    kitchen: Kitchen { tools: @kit.tools, default_access: @kit.access, settings: @settings },
    checklist: Checklist(@picks, @findings),
    follow_ups: @follow_ups,
  }
}

pub fn Saved.of(audit: Audit) -> Saved {
  claim identical(result.audit().kitchen, audit.kitchen) and result.follow_ups == audit.follow_ups
  claim result.picks == audit.checklist.picks
  claim identical(result.findings, audit.checklist.findings)

  (picks, findings) = (audit.checklist.picks, audit.checklist.findings)
  var saved = Saved { picks, findings, follow_ups: audit.follow_ups }
  saved.set_kitchen(audit.kitchen)
  saved
}

// The rest stays just as it was saved, even a finding that a Checklist would leave out.
pub fn Saved.set_kitchen(edit self, kitchen: Kitchen) {
  claim identical(@audit().kitchen, kitchen) and @follow_ups == old @follow_ups
  claim @picks == old @picks and identical(@findings, old @findings)

  @kit = SavedKit { tools: kitchen.tools, access: kitchen.default_access }
  @settings = kitchen.settings
}
