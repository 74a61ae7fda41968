// The machines in the catalog. All of them are invented, as illustrations.
import ./machines/dishwasher
import ./machines/fryer
import ./machines/ice_machine
import ./machines/slicer
import ./rules/machine { Machine }

pub const machines: List<Machine> = [
  slicer.manual,
  ice_machine.manual,
  fryer.manual,
  dishwasher.manual,
]
