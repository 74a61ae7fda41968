// The plate for each of the catalog's machines.
import ./drawing/plate { Plate }
import ./plates/dishwasher
import ./plates/fryer
import ./plates/ice_machine
import ./plates/slicer
import ./rules/machine { Machine }

pub fn draw(machine: Machine) -> Plate {
  match machine.id {
    "slicer" => Plate(machine, slicer.moves, slicer.layers())
    "ice-machine" => Plate(machine, ice_machine.moves, ice_machine.layers())
    "fryer" => Plate(machine, fryer.moves, fryer.layers())
    "dishwasher" => Plate(machine, dishwasher.moves, dishwasher.layers())
    else => panic("a machine has no plate")
  }
}
