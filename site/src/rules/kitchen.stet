// The kitchen that she's in: which machines it has, how far each may be stopped, and the tools that
// she has brought to it.
import json { Json }
import ./kit { Access, Kit, Tool }
import ./machine { Machine }

pub type Setting = absent | here(Access)

Setting is Json

pub fn Setting.label(self) -> Str {
  match self {
    :absent => "Not here"
    :here(access) => access.label
  }
}

pub data Kitchen {
  tools: List<Tool>,
  default_access: Access,  // A machine with no setting of its own is here, with this access.
  settings: Map<Text, Setting> = Map(),  // This goes by the machines' ids.
}

pub fn Kitchen.setting_of(self, id: Text) -> Setting {
  claim result == if @settings.has(id) { @settings[id] } else { :here(@default_access) }

  @settings.get(id) else :here(@default_access)
}

// What she has to work with at this machine, or none if it isn't here.
pub fn Kitchen.kit_at(self, machine: Machine) -> Kit? {
  claim (result is none) == (@setting_of(machine.id) == :absent)
  claim if result is some(kit) {
    kit.tools == @tools and @setting_of(machine.id) == :here(kit.access)
  }

  :here(access) = @setting_of(machine.id) else return none
  Kit { tools: @tools, access }
}

// Packs a tool, or leaves it behind.
pub fn Kitchen.set_packed(edit self, tool: Tool, is_packed: Bool) {
  claim @default_access == old @default_access and identical(@settings, old @settings)
  claim every other: Tool {
    @tools.has(other) == if other == tool { is_packed } else { old @tools.has(other) }
  }

  @tools.retain(other => other != tool)
  if is_packed { @tools.push(tool) }
}

pub fn Kitchen.set(edit self, id: Text, setting: Setting) {
  claim @tools == old @tools and @default_access == old @default_access
  claim every other: Text {
    @setting_of(other) == if other == id { setting } else { old @setting_of(other) }
  }

  @settings[id] = setting
}

// Gives this access to every machine that's here.
pub fn Kitchen.set_all(edit self, access: Access) {
  claim @tools == old @tools
  claim every id: Text {
    @setting_of(id) == if old @setting_of(id) == :absent { :absent } else { :here(access) }
  }

  @default_access = access
  @settings.retain((_, setting) => setting == :absent)
}

pub type Overall = no_machines | mixed | same(Access)

// What the machines that are here have in common.
pub fn Kitchen.overall(self, machines: [Machine]) -> Overall {
  claim (result == :no_machines) == every machine in machines { @setting_of(machine.id) == :absent }
  claim every access: Access {
    is_shared = every machine in machines {
      @setting_of(machine.id) == :absent or @setting_of(machine.id) == :here(access)
    }

    (result == :same(access)) == (is_shared and result != :no_machines)
  }

  var found = Overall.no_machines
  for at, machine in machines {
    invariant every done in machines[..at] {
      if @setting_of(done.id) is :here(access) { found == :same(access) }
    }

    :here(access) = @setting_of(machine.id) else continue
    if found is :same(other) and other != access { return :mixed }
    found = :same(access)
  }

  found
}

pub fn Overall.label(self) -> Str {
  match self {
    :no_machines => "No machines"
    :mixed => "Mixed access"
    :same(access) => access.label
  }
}
