// The plate for each of the catalog's machines.
import ./drawing/plate { Plate }
import ./plates/slicer
import ./rules/machine { Machine }

pub fn draw(machine: Machine) -> Plate {
  match machine.id {
    "slicer" => Plate(machine, slicer.moves, slicer.layers())
    else => panic("a machine has no plate")
  }
}
