// Lefèvre's test: can a line come near a whole number within a short stretch?
//
// A *stride* is a number of steps, and its *rise* is how far the line moves in that many. Euclid's
// algorithm on the slope finds two strides whose rises are both tiny. All steps are made of those
// two, so they leave only one step at which the line could be near a boundary.
//
// The next stretch has almost the same slope, so it starts from the same strides. Most stretches
// then need no division at all.
import ./heights {
  Line, Width, Window, enters, is_within, product_bound, stays_out, turn, whole_turns, wrapped,
}

part proofs/euclid

// What's known about the steps at which a line is in a window.
pub type Sighting = clear | only_at(Int) | unsure

pub type Stride = Int where -(1 << 60) <= it <= 1 << 60

// Any two strides give a true answer. Bad ones only give `unsure`.
pub data Strides { first: Stride = 0, second: Stride = 0 }

// A long stride's rise changes quickly with the slope, so it would have to be replaced for nearly
// every stretch. But the other stride is then flat enough to rule out most stretches by itself.
const long_stride_in_radii = 16

const half_turn = turn / 2

// If the line is at height y at step t, then stride * y - rise * t = stride * value, give or take
// whole turns. This bounds the left side, for any y and t in the window. Below half a turn, it
// leaves no room for a whole one, and the equation is exact.
fn reach(stride: Stride, slope: Int, window: Window) -> i128 {
  i128(stride.abs()) * window.width + i128(stride *% slope).abs() * window.radius
}

// Returns true if every step can be made of the two strides.
fn Strides.is_basis(self, slope: Int) -> Bool {
  i128(@first) * (@second *% slope) - i128(@second) * (@first *% slope) == turn
}

inline fn rules_out(stride: Stride, line: Line, window: Window) -> Bool {
  claim every t: Int {
    if result { not enters(line, window, t) }
  } by {
    stride_equation(stride, line, window, t)
  }

  i128(stride *% line.value).abs() > reach(stride, line.slope, window)
}

pub fn Strides.look(self, line: Line, window: Window) -> Sighting {
  claim every t: Int {
    if enters(line, window, t) {
      result is :unsure or (result is :only_at(found) and found == t)
    }
  }

  claim if result is :only_at(found) { enters(line, window, found) }

  // If the slope is close to a simple fraction, only one stride is good, but it's usually enough.
  if rules_out(@first, line, window) or rules_out(@second, line, window) { return :clear }
  if reach(@first, line.slope, window) >= half_turn { return :unsure }
  if reach(@second, line.slope, window) >= half_turn { return :unsure }
  if not @is_basis(line.slope) { return :unsure }

  // Solve the two equations for t.
  step =
    Int((i128(@second) * (@first *% line.value) - i128(@first) * (@second *% line.value)) >> 64)
  prove every t: Int {
    if enters(line, window, t) { t == step }
  } by {
    solve_for_step(@first, @second, line, window, t)
  }

  height = line.value +% line.slope *% step
  if is_within(height, window.width) and is_within(step, window.radius) {
    :only_at(step)
  } else {
    :clear
  }
}

// Returns a number of lines, from the first on, that all stay out of the window. It stops at one
// that needs other strides or a closer look.
pub fn Strides.count_clear(self, lines: [Line], window: Window) -> Size {
  claim result <= lines.size, every i in 0..result { stays_out(lines[i], window) }

  long = long_stride_in_radii * window.radius
  if @first.abs() > long { return count_clear_with_one(@second, lines, window) }
  if @second.abs() > long { return count_clear_with_one(@first, lines, window) }
  count_clear_with_two(@first, @second, lines, window)
}

fn count_clear_with_one(stride: Stride, lines: [Line], window: Window) -> Size {
  claim result <= lines.size, every i in 0..result { stays_out(lines[i], window) }

  lines.find_where(line => not rules_out(stride, line, window)) else lines.size
}

fn count_clear_with_two(first: Stride, second: Stride, lines: [Line], window: Window) -> Size {
  claim result <= lines.size, every i in 0..result { stays_out(lines[i], window) }

  // While both rises are within max_rise, both equations are exact.
  room = Width.of(half_turn - 1 - i128(max(first.abs(), second.abs())) * window.width) else return 0
  max_rise = room / max(window.radius, 1)

  // Solving them for y gives determinant * y = cross. So in the window, cross has a small bound.
  max_determinant = i128(first.abs() + second.abs()) * max_rise
  max_cross = Width.of(((max_determinant >> 64) + 1) * window.width + 1) else return 0
  prove max_determinant * window.width <= (max_cross - 1) * turn
  for at, line in lines {
    (first_rise, second_rise) = (first *% line.slope, second *% line.slope)
    if not is_within(first_rise, max_rise) or not is_within(second_rise, max_rise) { return at }
    cross = turns(second_rise, first *% line.value) - turns(first_rise, second *% line.value)
    if is_within(cross, max_cross) { return at }
    prove every t: Int { not enters(line, window, t) } by {
      prove first_rise == wrapped(first * line.slope)
        and second_rise == wrapped(second * line.slope)
      prove first *% line.value == wrapped(first * line.value)
      prove second *% line.value == wrapped(second * line.value)
      cross_is_small(first, second, line, window, max_rise, t)
    }
  }

  lines.size
}

// Returns the whole turns in a product.
inline fn turns(a: Int, b: Int) -> Int { Int((i128(a) * b) >> 64) }

// Takes steps of Euclid's algorithm until both rises are small, or a stride would be too long.
pub fn Strides.adapt(edit self, slope: Int, window: Window) {
  if not @is_basis(slope) { self = Strides.start(slope) }

  // The rises get most of the half turn, since a stride is seldom long enough to need much of it.
  small_rise = u64(half_turn / 8 * 7) / u64(max(window.radius, 1))
  loop {
    (first_rise, second_rise) = (@first *% slope, @second *% slope)
    if max(magnitude(first_rise), magnitude(second_rise)) <= small_rise { return }
    if magnitude(first_rise) > magnitude(second_rise) {
      @first = remainder(@first, @second, slope, window) else return
    } else {
      @second = remainder(@second, @first, slope, window) else return
    }
  }
}

// Takes Euclid's first step, which divides a whole turn by the slope.
fn Strides.start(slope: Int) -> Strides {
  Strides { first: 1, second: if slope == 0 { 0 } else { Stride.of(-turn / slope) else 0 } }
}

// Returns the stride whose rise is the remainder of dividing one rise by the other, if it's usable.
inline fn remainder(steep: Stride, flat: Stride, slope: Int, window: Window) -> Stride? {
  quotient = try (steep *% slope).checked_div(flat *% slope)
  stride = try Stride.of(steep - i128(quotient) * flat)
  if i128(stride.abs()) * window.width < half_turn { stride } else { none }
}

inline fn magnitude(n: Int) -> u64 {
  u64.wrap(if n < 0 { 0 -% n } else { n })
}
