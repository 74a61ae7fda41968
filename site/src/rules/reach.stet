// Which spots the auditor can get to today, and what stops her at the others.
import ./kit { Access, Kit, Tool, permits }
import ./kitchen { Kitchen }
import ./machine { Machine, Part, Spot, is_at_or_above, is_in_way }

// Whether the kit is enough for this one part, whatever lies over it.
pub fn can_remove(kit: Kit, part: Part) -> Bool {
  spec has_tools = every tool in part.tools { kit.tools.has(tool) }
  claim result == (has_tools and Int(kit.access) >= Int(part.access))

  permits(kit.access, part.access) and part.tools.all(tool => kit.tools.has(tool))
}

// Whether she can get this part off today, and so everything above it too.
pub fn is_removable(machine: Machine, target: Size, kitchen: Kitchen) -> Bool {
  require target < machine.parts.size
  claim if kitchen.setting_of(machine.id) == :absent { not result }
  claim if kitchen.kit_at(machine) is some(kit) {
    result == every part in 0..machine.parts.size {
      if is_at_or_above(machine, target, part) { can_remove(kit, machine.parts[part]) }
    }
  }

  // She's refused exactly when there's a reason to give.
  claim if kitchen.kit_at(machine) is some(kit) {
    lacking = shortfall(machine, machine.way_through(target), kit)
    result == (lacking.tools.is_empty() and lacking.access is none)
  }

  kit = kitchen.kit_at(machine) else return false
  machine.way_through(target).all(part => can_remove(kit, machine.parts[part]))
}

// She's never offered a part while one that covers it is refused.
pub proof fn a_stuck_cover_holds(machine: Machine, kitchen: Kitchen, cover: Size, inner: Size) {
  require cover < machine.parts.size and inner < machine.parts.size
  require machine.covers(cover, inner)
  claim if is_removable(machine, inner, kitchen) { is_removable(machine, cover, kitchen) }

  what_is_above_a_cover(machine, cover, inner, 0)
}

// What's above a cover is above the part that it covers.
proof fn what_is_above_a_cover(machine: Machine, cover: Size, inner: Size, from: Int) {
  require cover < machine.parts.size and inner < machine.parts.size and from >= 0
  require machine.covers(cover, inner)
  decreases machine.parts.size - from
  claim every part in from..machine.parts.size {
    if is_at_or_above(machine, cover, part) { is_at_or_above(machine, inner, part) }
  }

  if from < machine.parts.size { what_is_above_a_cover(machine, cover, inner, from + 1) }
}

pub fn is_reachable(machine: Machine, spot: Spot, kitchen: Kitchen) -> Bool {
  claim if kitchen.setting_of(machine.id) == :absent { not result }
  claim if kitchen.kit_at(machine) is some(kit) {
    result == every part in 0..machine.parts.size {
      if is_in_way(machine, spot, part) { can_remove(kit, machine.parts[part]) }
    }
  }

  kit = kitchen.kit_at(machine) else return false
  machine.way_to(spot).all(part => can_remove(kit, machine.parts[part]))
}

// Leaving a tool behind rules out everything beneath a panel that needs it, however deep.
pub proof fn a_fixed_panel_hides_all_beneath_it(
  machine: Machine,
  spot: Spot,
  kitchen: Kitchen,
  panel: Size,
  inner: Size,
  tool: Tool,
) {
  require panel < machine.parts.size and inner < machine.parts.size
  require machine.parts[panel].tools.has(tool) and not kitchen.tools.has(tool)
  require machine.covers(panel, inner) and is_in_way(machine, spot, inner)
  claim not is_reachable(machine, spot, kitchen)
}

// Packing another tool, or being given more access, never costs her a spot.
pub proof fn more_never_hurts(machine: Machine, spot: Spot, less: Kitchen, more: Kitchen) {
  require every tool in less.tools { more.tools.has(tool) }
  require if less.setting_of(machine.id) is :here(before) {
    more.setting_of(machine.id) is :here(after) and permits(after, before)
  }

  claim if is_reachable(machine, spot, less) { is_reachable(machine, spot, more) }
}

// The least that it takes to remove all of these parts.
pub fn kit_for(machine: Machine, parts: [Size]) -> Kit {
  require every part in parts { part < machine.parts.size }

  // With this kit, she's never stuck at a part, or working on a machine that's too live for it.
  claim every part in parts { can_remove(result, machine.parts[part]) }

  // It lists each tool once, and asks for nothing that none of the parts needs.
  claim every tool: Tool {
    is_needed = any part in parts { machine.parts[part].tools.has(tool) }
    result.tools.count(listed => listed == tool) == if is_needed { 1 } else { 0 }
  }

  claim result.access == :running
    or any part in parts { machine.parts[part].access == result.access }

  tools = Tool.all.filter(tool => parts.any(part => machine.parts[part].tools.has(tool)))
  access = Access.all.first_where(level => {
    parts.all(part => permits(level, machine.parts[part].access))
  })

  Kit { tools, access: access else panic("locking out permits everything") }
}

// What she'd need on top of her kit. `access` is none if she has enough of that.
pub data Shortfall { tools: List<Tool>, access: Access? }

pub fn shortfall(machine: Machine, parts: [Size], kit: Kit) -> Shortfall {
  require every part in parts { part < machine.parts.size }

  // It names just the tools that a part needs and that she hasn't packed.
  claim every tool: Tool {
    is_needed = any part in parts { machine.parts[part].tools.has(tool) }
    result.tools.has(tool) == (is_needed and not kit.tools.has(tool))
  }

  // It asks for more access only if hers won't do, and then for the least that will.
  claim every part in parts {
    permits(result.access else kit.access, machine.parts[part].access)
  }

  claim if result.access is some(asked) {
    not permits(kit.access, asked) and any part in parts { machine.parts[part].access == asked }
  }

  needed = kit_for(machine, parts)
  Shortfall {
    tools: needed.tools.filter(tool => not kit.tools.has(tool)),
    access: if permits(kit.access, needed.access) { none } else { needed.access },
  }
}

// On a machine that's here, a spot is out of reach exactly when there's a shortfall to give as the
// reason, and that reason is all of it.
pub proof fn a_shortfall_is_the_whole_reason(
  machine: Machine,
  spot: Spot,
  kitchen: Kitchen,
  kit: Kit,
  more: Kitchen,
) {
  require kitchen.kit_at(machine) == kit

  spec lacking = shortfall(machine, machine.way_to(spot), kit)
  claim is_reachable(machine, spot, kitchen)
    == (lacking.tools.is_empty() and lacking.access is none)

  spec has_tools = every tool in kit.tools + lacking.tools { more.tools.has(tool) }
  spec has_access =
    more.setting_of(machine.id) is :here(access) and permits(access, lacking.access else kit.access)
  claim if has_tools and has_access { is_reachable(machine, spot, more) }
}
