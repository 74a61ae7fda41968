import ./samples { oven, oven_spot }

test "the way to a spot includes what covers its covers, once each" {
  expect oven.way_to(oven_spot("shaft")) == [0, 2, 3, 4]
  expect oven.way_to(oven_spot("runner")) == [0, 3]
  expect oven.way_to(oven_spot("feet")) == []
}

test "a spot's minutes are its look and each part in its way" {
  expect oven.spots.map(spot => oven.minutes_for(spot)) == [30, 10, 3, 1]
}

test "parts can't be listed inside out, or cover themselves" {
  expect is_outside_in(oven.parts)
  expect not is_outside_in(oven.parts.reversed())
  expect not is_outside_in([Part { name: "Lid", beneath: ["Lid"], access: :off, minutes: 1 }])
}

test "a name has to belong to exactly one part" {
  expect names_are_sound(oven.parts, oven.spots)
  expect not names_are_sound(oven.parts[1..], [])
  expect not names_are_sound(oven.parts[..4], oven.spots)
  expect not names_are_sound(oven.parts + [oven.parts[1]], [])
}
