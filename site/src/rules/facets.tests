import ./samples { entry_ids, locked_out, sample_entries }

const everything = Filters { kitchen: locked_out, interest: Interest {} }

fn shown_after(choices: [Choice]) -> Text {
  var filters = everything
  for choice in choices { filters = filters.after(choice) }
  entry_ids(shown(sample_entries(), filters))
}

test "each facet narrows the list, and they combine" {
  expect shown_after([]) == "shaft runner spindle feet 0"
  expect shown_after([:machine("oven")]) == "shaft runner spindle feet"
  expect shown_after([:soil(:food)]) == "runner 0"
  expect shown_after([:access(:off)]) == "runner spindle feet 0"
  expect shown_after([:tool(:screwdriver, false)]) == "spindle feet 0"
  expect shown_after([:soil(:food), :machine("oven")]) == "runner"
}

test "a machine's setting is its own, and one that's not here has no spot within reach" {
  expect shown_after([:setting("oven", :here(:off))]) == "runner spindle feet 0"
  expect shown_after([:setting("oven", :absent)]) == "0"
  expect shown_after([:setting("grown", :absent), :access(:off)]) == "runner spindle feet"
}

test "a later choice in a facet replaces the earlier one" {
  expect shown_after([:soil(:food), :soil(:dust)]) == "feet"
  expect shown_after([:soil(:food), :soil(none)]) == shown_after([])
  expect shown_after([:tool(:wrench, false), :tool(:wrench, true)]) == shown_after([])
}

test "a spot that takes exactly the time she has is shown" {
  expect shown_after([:minutes(10)]) == "runner spindle feet 0"
  expect shown_after([:minutes(9)]) == "spindle feet 0"
}

test "only spots of interest are listed as ruled out" {
  filters = everything.after(:tool(:screwdriver, false)).after(:soil(:grease))
  expect entry_ids(ruled_out(sample_entries(), filters)) == "shaft"
}
