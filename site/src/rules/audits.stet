// What an audit holds, and how a new one and a follow-up start.
import ./checklist { Checklist }
import ./kit { Tool }
import ./kitchen { Kitchen }

pub data Audit {
  kitchen: Kitchen,
  checklist: Checklist,
  follow_ups: Int,  // By this, every tab can tell a follow-up from a box that was unticked.
}

// A first visit starts here too.
pub fn new_audit(tools: [Tool]) -> Audit {
  // Nobody in this kitchen has yet agreed to stop anything.
  claim every id: Text { result.kitchen.setting_of(id) == :here(:running) }
  claim result.kitchen.tools == tools
  claim result.checklist.picks.is_empty() and result.checklist.findings.size == 0

  Audit {
    kitchen: Kitchen { tools: tools.list(), default_access: :running },
    checklist: Checklist([], Map()),
    follow_ups: 0,
  }
}

pub fn follow_up_to(last: Audit) -> Audit {
  spec picks = last.checklist.picks
  spec findings = last.checklist.findings
  claim every id: Text {
    result.checklist.picks.has(id) == (picks.has(id) and findings.get(id) != :clean)
  }

  claim result.checklist.findings.size == 0
  claim result.kitchen.tools == last.kitchen.tools
  claim every id: Text {
    (result.kitchen.setting_of(id) == :absent) == (last.kitchen.setting_of(id) == :absent)
  }

  // She never loses track of a spot that she found soiled.
  claim every id in picks {
    if findings.get(id) == :soiled { result.checklist.picks.has(id) }
  }

  // Leave to stop a machine was for her last visit, and nobody has yet given it for this one.
  claim every id: Text {
    if result.kitchen.setting_of(id) is :here(access) { access == :running }
  }

  var same_kitchen = last.kitchen
  same_kitchen.set_all(:running)
  Audit {
    kitchen: same_kitchen,
    checklist: Checklist(last.checklist.outstanding(), Map()),
    follow_ups: last.follow_ups + 1,
  }
}
