// What the auditor has to work with today: the tools in her bag, and the access that she's given.
import json { Json }

pub table Tool | label: Str    | phrase: Str {
  screwdriver  | "Screwdriver" | "a screwdriver"
  hex_keys     | "Hex keys"    | "hex keys"
  wrench       | "Wrench"      | "a wrench"
  pick         | "Seal pick"   | "a seal pick"
  gloves       | "Cut gloves"  | "cut gloves"
  stool        | "Step stool"  | "a step stool"
}

// How far the kitchen will let a machine be stopped.
pub table Access | label: Str     | phrase: Str {
  running        | "In service"   | "in service"
  off            | "Switched off" | "switched off"
  isolated       | "Locked out"   | "locked out"
}

// Whoever may lock a machine out may also just switch it off, or leave it running.
pub table permits(granted: Access, needed: Access) -> Bool {
  _                 | :running  => true
  :off or :isolated | :off      => true
  :isolated         | :isolated => true
  _                 | _         => false
}

claim every granted: Access {
  every needed: Access { permits(granted, needed) == (Int(granted) >= Int(needed)) }
}

pub data Kit { tools: List<Tool>, access: Access }

Tool is Json
Access is Json
Kit is Json

// Packs a tool, or leaves it behind.
pub fn Kit.with_tool(self, tool: Tool, is_packed: Bool) -> Kit {
  claim result.access == @access
  claim every other: Tool {
    result.tools.has(other) == if other == tool { is_packed } else { @tools.has(other) }
  }

  var tools = @tools.filter(other => other != tool)
  if is_packed { tools.push(tool) }
  Kit { tools, access: @access }
}
