// The kitchen that she's in: which machines it has, and how far each may be stopped.
import json { Json }
import ./kit { Access, Kit }
import ./machine { Machine }

pub type Setting = absent | here(Access)

Setting is Json

pub fn Setting.label(self) -> Str {
  match self {
    :absent => "Not here"
    :here(access) => access.label
  }
}

// `settings` goes by the machines' ids. One that isn't in it is here, with the kit's access.
pub data Kitchen { kit: Kit, settings: Map<Text, Setting> = Map() }

pub fn Kitchen.setting_of(self, id: Text) -> Setting {
  claim result == if @settings.has(id) { @settings[id] } else { :here(@kit.access) }

  @settings.get(id) else :here(@kit.access)
}

// What she has to work with at this machine, or none if it isn't here.
pub fn Kitchen.kit_at(self, machine: Machine) -> Kit? {
  claim (result is none) == (@setting_of(machine.id) == :absent)
  claim if result is some(kit) {
    kit.tools == @kit.tools and @setting_of(machine.id) == :here(kit.access)
  }

  :here(access) = @setting_of(machine.id) else return none
  Kit { tools: @kit.tools, access }
}

pub fn Kitchen.set(edit self, id: Text, setting: Setting) {
  claim @kit == old @kit
  claim every other: Text {
    @setting_of(other) == if other == id { setting } else { old @setting_of(other) }
  }

  @settings[id] = setting
}

// Gives this access to every machine that's here.
pub fn Kitchen.set_all(edit self, access: Access) {
  claim @kit.tools == old @kit.tools
  claim every id: Text {
    @setting_of(id) == if old @setting_of(id) == :absent { :absent } else { :here(access) }
  }

  @kit.access = access
  @settings.retain((_, setting) => setting == :absent)
}

pub type Overall = no_machines | mixed | same(Access)

// What the machines that are here have in common.
pub fn Kitchen.overall(self, machines: [Machine]) -> Overall {
  claim (result == :no_machines) == every machine in machines { @setting_of(machine.id) == :absent }
  claim every access: Access {
    is_shared = every machine in machines {
      @setting_of(machine.id) == :absent or @setting_of(machine.id) == :here(access)
    }

    (result == :same(access)) == (is_shared and result != :no_machines)
  }

  var found = Overall.no_machines
  for at, machine in machines {
    invariant every done in machines[..at] {
      if @setting_of(done.id) is :here(access) { found == :same(access) }
    }

    :here(access) = @setting_of(machine.id) else continue
    if found is :same(other) and other != access { return :mixed }
    found = :same(access)
  }

  found
}

pub fn Overall.label(self) -> Str {
  match self {
    :no_machines => "No machines"
    :mixed => "Mixed access"
    :same(access) => access.label
  }
}
