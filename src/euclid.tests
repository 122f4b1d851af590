import random

// The plain version tries every step.
fn steps_in_window(line: Line, window: Window) -> List<Int> {
  List.filled_by(2 * window.radius + 1, i => i - window.radius).filter(step => {
    -window.width <= line.value +% line.slope *% step <= window.width
  })
}

fn check(strides: Strides, line: Line, window: Window) {
  if strides.count_clear([line], window) == 1 { expect steps_in_window(line, window) == [] }
  sighting = strides.look(line, window)
  if sighting is :clear { expect steps_in_window(line, window) == [] }
  if sighting is :only_at(step) { expect steps_in_window(line, window) == [step] }
}

test "any strides give a true answer" (start: Strides, line: Line, radius: u8, width: Width) {
  var strides = copy start
  window = Window { radius, width }
  check(strides, line, window)
  strides.adapt(line.slope, window)
  check(strides, line, window)
}

test "a slope near a simple fraction" (top: u8, bottom: u8, offset: i32, value: i32, width: u32) {
  slope = Int.wrap(turn * top / (Int(bottom) + 1)) +% offset
  var strides = Strides {}
  (line, window) = (Line { value: Int(value) +% slope *% 17, slope }, Window { radius: 99, width })
  strides.adapt(slope, window)
  check(strides, line, window)
}

test "as a slope drifts, nearly every stretch is settled, and none wrongly" {
  var rng = random.new(1), strides = Strides {}, slope = 0x1234_5678_9abc_def1
  var unsure_count = 0, sighting_count = 0, clear_count = 0
  window = Window { radius: 100, width: 1 << 49 }
  for round in 0..4000 {
    slope +%= 1 << 45

    // Every other line is put at the window's edge, or just outside it.
    planted = (window.width + rng.below(2)) -% slope *% (rng.below(205) - 102)
    line = Line { value: if round % 2 == 0 { planted } else { rng.below(1 << 62) *% 4 }, slope }
    check(strides, line, window)
    strides.adapt(slope, window)
    check(strides, line, window)
    sighting = strides.look(line, window)
    clear_count += strides.count_clear([line], window)
    unsure_count += Int(sighting is :unsure)
    sighting_count += Int(sighting is :only_at(_))
  }

  expect unsure_count < 80 and sighting_count > 900 and clear_count > 1700
}
