// The plate for each of the catalog's machines.
import ./drawing/plate { Plate }
import ./plates/dishwasher
import ./plates/fryer
import ./plates/hood
import ./plates/ice_machine
import ./plates/mixer
import ./plates/prep_fridge
import ./plates/slicer
import ./plates/soft_serve
import ./rules/machine { Machine }

pub fn draw(machine: Machine) -> Plate {
  match machine.id {
    "slicer" => Plate(machine, slicer.moves, slicer.layers())
    "ice-machine" => Plate(machine, ice_machine.moves, ice_machine.layers())
    "fryer" => Plate(machine, fryer.moves, fryer.layers())
    "dishwasher" => Plate(machine, dishwasher.moves, dishwasher.layers())
    "mixer" => Plate(machine, mixer.moves, mixer.layers())
    "prep-fridge" => Plate(machine, prep_fridge.moves, prep_fridge.layers())
    "soft-serve" => Plate(machine, soft_serve.moves, soft_serve.layers())
    "hood" => Plate(machine, hood.moves, hood.layers())
    else => panic("a machine has no plate")
  }
}
