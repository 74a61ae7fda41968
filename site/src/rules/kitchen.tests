import ./samples { full_kit, grown, locked_out, oven }

// The second is set by itself, and then the first with all the others.
fn overall_of(second: Setting, first: Access) -> Overall {
  var kitchen = Kitchen { ..locked_out, default_access: first }
  kitchen.set("grown", second)
  kitchen.overall([oven, grown([], [])])
}

test "an access is overall only if some machine is here, and all that are here have it" {
  expect overall_of(:here(:off), :off) == :same(:off)
  expect overall_of(:absent, :off) == :same(:off)
  expect overall_of(:here(:running), :off) == :mixed
  expect Kitchen { ..locked_out, settings: Map.of_pairs([("oven", :absent)]) }.overall([oven])
    == :no_machines
}

test "setting them all leaves out a machine that isn't here" {
  var kitchen = locked_out
  kitchen.set("oven", :absent)
  kitchen.set("grown", :here(:running))
  kitchen.set_all(:off)
  expect kitchen.kit_at(oven) is none
  expect kitchen.kit_at(grown([], [])) == Kit { ..full_kit, access: :off }
}
