// Which spots the auditor can get to today, and what stops her at the others.
import ./kit { Access, Kit, Tool, permits }
import ./machine { Machine, Part, Spot, is_in_way }

// Whether the kit is enough for this one part, whatever lies over it.
pub fn can_remove(kit: Kit, part: Part) -> Bool {
  spec has_tools = every tool in part.tools { kit.tools.has(tool) }
  claim result == (has_tools and Int(kit.access) >= Int(part.access))

  permits(kit.access, part.access) and part.tools.all(tool => kit.tools.has(tool))
}

pub fn is_reachable(machine: Machine, spot: Spot, kit: Kit) -> Bool {
  claim result == every part in 0..machine.parts.size {
    if is_in_way(machine, spot, part) { can_remove(kit, machine.parts[part]) }
  }

  machine.way_to(spot).all(part => can_remove(kit, machine.parts[part]))
}

// Leaving a tool behind rules out everything beneath a panel that needs it, however deep.
pub proof fn a_fixed_panel_hides_all_beneath_it(
  machine: Machine,
  spot: Spot,
  kit: Kit,
  panel: Size,
  inner: Size,
  tool: Tool,
) {
  require panel < machine.parts.size and inner < machine.parts.size
  require machine.parts[panel].tools.has(tool) and not kit.tools.has(tool)
  require machine.covers(panel, inner) and is_in_way(machine, spot, inner)
  claim not is_reachable(machine, spot, kit)
}

// Packing another tool, or being given more access, never costs her a spot.
pub proof fn more_never_hurts(machine: Machine, spot: Spot, less: Kit, more: Kit) {
  require every tool in less.tools { more.tools.has(tool) }
  require permits(more.access, less.access)
  claim if is_reachable(machine, spot, less) { is_reachable(machine, spot, more) }
}

// The least that it takes to remove all of these parts.
pub fn kit_for(machine: Machine, parts: [Size]) -> Kit {
  tools = Tool.all.filter(tool => parts.any(part => machine.parts[part].tools.has(tool)))
  access = Access.all.first_where(level => {
    parts.all(part => permits(level, machine.parts[part].access))
  })

  Kit { tools, access: access else panic("locking out permits everything") }
}

// What she'd need on top of her kit. `access` is none if she has enough of that.
pub data Shortfall { tools: List<Tool>, access: Access? }

pub fn shortfall(machine: Machine, parts: [Size], kit: Kit) -> Shortfall {
  needed = kit_for(machine, parts)
  Shortfall {
    tools: needed.tools.filter(tool => not kit.tools.has(tool)),
    access: if permits(kit.access, needed.access) { none } else { needed.access },
  }
}
