const origin = Position { aisle: "A", along_cm: 0, across_cm: 0, height_cm: 0 }

test "reach is measured in a straight line, and includes its end" {
  there = Position { aisle: "A", along_cm: 20, across_cm: 30, height_cm: 60 }
  expect is_nearby(origin, there, 70) and not is_nearby(origin, there, 69)
  expect is_nearby(there, origin, 70) and not is_nearby(there, origin, 69)
}

test "another aisle is never nearby" {
  expect not is_nearby(origin, Position { ..origin, aisle: "B" }, max_centimeters)
}
