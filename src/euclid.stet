// Lefèvre's test: can a line come near a whole number within a short stretch?
//
// Heights are fractions of 2^64, and wrap around, so a boundary is at 0. A *stride* is a number of
// steps, and its *rise* is how far the line moves in that many. Euclid's algorithm on the slope
// finds two strides whose rises are both tiny. All steps are made of those two, so they leave only
// one step at which the line could be near a boundary.
//
// The next stretch has almost the same slope, so it starts from the same strides. Most stretches
// then need no division at all.

pub type Radius = Int where 0 <= it <= 1 << 32
pub type Width = Int where 0 <= it

// The height at a step is value + slope * step.
pub data Line { value: Int, slope: Int }

// The steps from -radius to radius, and the heights from -width to width.
pub data Window { radius: Radius, width: Width }

// What's known about the steps at which a line is in a window.
pub type Sighting = clear | only_at(Int) | unsure

pub type Stride = Int where -(1 << 60) <= it <= 1 << 60

// Any two strides give a true answer. Bad ones only give `unsure`.
pub data Strides { first: Stride = 0, second: Stride = 0 }

const turn = i128(1) << 64
const half_turn = i128(1) << 63

// Looks for the line in the window, and takes steps of Euclid's algorithm if that needs them.
pub fn Strides.look(edit self, line: Line, window: Window) -> Sighting {
  sighting = @look_with_both(line, window)
  if sighting is not :unsure { return sighting }

  if not @is_basis(line.slope) { self = Strides.start(line.slope) }
  @reduce(line.slope, window)

  // If the slope is close to a simple fraction, only one stride is good, but it's very good.
  if rules_out(@first, line, window) or rules_out(@second, line, window) { return :clear }
  @look_with_both(line, window)
}

// If the line is at height y at step t, then stride * y - rise * t = stride * value, give or take
// whole turns. This bounds the left side, for any y and t in the window.
fn reach(stride: Stride, slope: Int, window: Window) -> i128 {
  i128(stride.abs()) * window.width + i128(stride *% slope).abs() * window.radius
}

fn rules_out(stride: Stride, line: Line, window: Window) -> Bool {
  i128(stride *% line.value).abs() > reach(stride, line.slope, window)
}

// Returns true if every step can be made of the two strides.
fn Strides.is_basis(self, slope: Int) -> Bool {
  i128(@first) * (@second *% slope) - i128(@second) * (@first *% slope) == turn
}

fn Strides.look_with_both(self, line: Line, window: Window) -> Sighting {
  if reach(@first, line.slope, window) >= half_turn
      or reach(@second, line.slope, window) >= half_turn
      or not @is_basis(line.slope) {
    return :unsure
  }

  // Neither stride's equation has room for a whole turn, so both are exact. Solve them for t.
  step =
    Int((i128(@second) * (@first *% line.value) - i128(@first) * (@second *% line.value)) >> 64)
  height = line.value +% line.slope *% step
  if -window.width <= height <= window.width and -window.radius <= step <= window.radius {
    :only_at(step)
  } else {
    :clear
  }
}

// Takes Euclid's first step, which divides a whole turn by the slope.
fn Strides.start(slope: Int) -> Strides {
  if slope == 0 { return Strides { first: 1 } }
  Strides { first: 1, second: Stride.of(-turn / slope) else 0 }
}

// Divides the larger rise by the smaller, until both are small enough or a stride is too long.
fn Strides.reduce(edit self, slope: Int, window: Window) {
  loop {
    (first_rise, second_rise) = (@first *% slope, @second *% slope)
    if magnitude(first_rise) > magnitude(second_rise) {
      @first = shortened(@first, @second, slope, window) else return
    } else {
      @second = shortened(@second, @first, slope, window) else return
    }
  }
}

// Returns a stride with a smaller rise than `steep` has, or none if that wouldn't help.
fn shortened(steep: Stride, flat: Stride, slope: Int, window: Window) -> Stride? {
  if reach(steep, slope, window) < half_turn { return none }
  quotient = try (steep *% slope).checked_div(flat *% slope)
  stride = try Stride.of(steep - i128(quotient) * flat)
  if reach(stride, slope, window) < reach(steep, slope, window) { stride } else { none }
}

fn magnitude(n: Int) -> u64 { u64(i128(n).abs()) }
