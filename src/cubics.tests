test "a cubic can be counted from another step" (cubic: Cubic, start: i32, step: i32) {
  expect cubic.from(start).at(step) == cubic.at(Int(start) + step)
}
