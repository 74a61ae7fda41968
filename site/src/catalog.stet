// The machines in the catalog. All of them are invented, as illustrations.
import ./machines/dishwasher
import ./machines/fryer
import ./machines/hood
import ./machines/ice_machine
import ./machines/mixer
import ./machines/prep_fridge
import ./machines/slicer
import ./machines/soft_serve
import ./rules/machine { Machine }

pub const machines: List<Machine> = [
  slicer.manual,
  ice_machine.manual,
  fryer.manual,
  dishwasher.manual,
  mixer.manual,
  prep_fridge.manual,
  soft_serve.manual,
  hood.manual,
]
