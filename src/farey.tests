import random { Rng }
import ./cases { Query, Rounding }
import ./curves { draw, planted }
import ./formats { Format, ordinal_of_one }
import ./functions { Function }
import ./heights { Width }
import ./planner { Planner }
import ./span { Span }
import ./taylor { Block }

// Returns a curve of up to 2^stretch_bits stretches, with one step just inside its tolerance.
fn any_curve(edit rng: Rng, stretch_bits: Int) -> Curve {
  order_bits = 2 + rng.below(21)
  count = 1 + rng.below(1 << min(order_bits + rng.below(stretch_bits + 1), 32))
  c2 = draw(edit rng, 128 - 3 * order_bits)
  c3 = (c2 / 100 / count) >> [0, 0, rng.below(8), rng.below(40)][rng.below(4)]
  tolerance = rng.below(1 << (60 - order_bits - rng.below(30)))

  // Half of the slopes are near a fraction whose stretch is longer than most.
  denominator = 1 + rng.below(1 << rng.below(order_bits))
  fraction = i128.max_value() / denominator *% i128(2 * rng.below(denominator))
  offset_bits = if rng.below(2) == 0 { 127 } else { 128 - 2 * order_bits + rng.below(8) - 4 }
  c1 = fraction +% draw(edit rng, min(offset_bits, 127))
  cubic = Cubic { c0: 0, c1, c2, c3: if rng.below(2) == 0 { c3 } else { -c3 } }
  step = [0, count - 1, rng.below(count), rng.below(count)][rng.below(4)]
  Curve { cubic: planted(edit rng, cubic, step, tolerance), count, tolerance }
}

fn check(curves: [Curve]) {
  plain = curves.map(curve => sieve.near_steps(curve, 1 << 32))
  expect near_steps(curves, 1 << 32) == plain
}

test "it matches the plain sieve on any cubics" (cubics: List<Cubic>, count: u8, tolerance: Width) {
  check(cubics.map(cubic => Curve { cubic, count: Int(count) + 1, tolerance }))
}

test "it matches the plain sieve on gentle curves" (seed: u64) {
  var rng = random.new(seed)
  check(List.filled_by(1 + rng.below(80), _ => any_curve(edit rng, 6)))
}

// With little twist, the frames are as long as they get, and so have the most rounding error.
test "it matches the plain sieve through many long frames" (seed: u64) {
  var rng = random.new(seed), curves = List<Curve>()
  while curves.size < 16 {
    curve = any_curve(edit rng, 9)
    if Shape.of(curve) is some(shape) and shape.best_moves() == max_moves { curves.push(curve) }
  }

  check(curves)
}

test "it finds a step that's planted far along a curve" {
  var rng = random.new(1)
  check(List.filled_by(batch_size, _ => {
    cubic = Cubic { c0: 0, c1: draw(edit rng, 127), c2: draw(edit rng, 76), c3: draw(edit rng, 26) }
    count = 1 << 29
    Curve {
      cubic: planted(edit rng, cubic, count - 1 - rng.below(count / 8), 9),
      count,
      tolerance: 9,
    }
  }))
}

// The slope passes a whole number halfway along, and the twist has the stretch searched in pieces.
test "it finds a step that's planted anywhere in a long stretch" {
  set_time_limit(120s)
  var rng = random.new(1)
  (c2, count) = (i128(7) << 107, 4500)
  cubic = Cubic { c0: 0, c1: -c2 * count, c2, c3: c2 / 121 / count * each(1, -1) }
  for step in 0..count {
    curve = Curve { cubic: planted(edit rng, cubic, step, 5), count, tolerance: 5 }
    var found = Found { curves: [curve], steps: [[]], room: 100 }
    found.search_stretch(0, 1, 0, 0, count)
    expect found.steps[0].has(step)
  }
}

test "Euclid's algorithm finds the last fraction up to a slope" (slope: u64, small_order: u8) {
  order = Int(small_order) + 1
  (p, q, r) = fraction_below(slope, order)
  expect 1 <= q <= order and i128(p) << 64 <= i128(slope) * q and (p * r - 1) % q == 0
  for other in 1..=order { expect ((i128(slope) * other) >> 64) * q <= p * other }
}

test "it gives up past the limit" {
  parabola = Curve {
    cubic: Cubic { c0: 0, c1: 0, c2: 1 << 98, c3: 0 },
    count: 1 << 20,
    tolerance: 0,
  }

  expect near_steps([parabola], 1000) == [List.filled_by(32, i => i << 15)]
  expect near_steps([parabola], 31) fails TooMany {}
}

// A planted step shows that a bound is too tight only if it falls just where the error is worst. So
// these tests follow each lane, and compare every move with the exact cubic at its stretch's ends.

// One of a curve's fractions, p / q.
data Fraction { p: Int, q: Int }

// A curve near an origin, less its fraction's slope: bend t^2 + twist t^3 - rise t.
data Tilted { bend: F64, twist: F64, rise: F64 }

// The fixed-point cubic has dropped its whole numbers, so they come from a rough answer.
fn with_whole_part(fraction: i128, rough: F64) -> F64 {
  in_turns(fraction) + (rough - in_turns(fraction)).round()
}

fn Tilted.at(curve: Curve, origin: Int, fraction: Fraction) -> Tilted {
  (cubic, t, q) = (upward(curve.cubic), F64(origin), F64(fraction.q))
  local = cubic.from(origin)
  slope = F64(u64.wrap(cubic.c1 >> 64)) * height_unit
    + t * (2.0 * in_turns(cubic.c2) + 3.0 * in_turns(cubic.c3) * t)
  rise = with_whole_part(0 -% local.c1 *% fraction.q, F64(fraction.p) - q * slope) / q
  Tilted { bend: in_turns(local.c2), twist: in_turns(local.c3), rise }
}

// Returns how far from the origin the slope has risen this much, or else the curve's nearer end.
fn Tilted.steps_to(self, rise: F64, first: F64, last: F64) -> F64 {
  if rise < first * (2.0 * @bend + 3.0 * @twist * first) { return first - 0.5 }
  if rise > last * (2.0 * @bend + 3.0 * @twist * last) { return last + 0.5 }
  rise / (@bend + (@bend * @bend + 3.0 * @twist * rise).sqrt())
}

// Returns the first and last steps whose slopes are within 1 / (q order) of the fraction.
fn exact_stretch(curve: Curve, origin: Int, fraction: Fraction, order: F64) -> (Int, Int) {
  tilted = Tilted.at(curve, origin, fraction)
  (first, last, width) =
    (F64(-origin), F64(curve.count - 1 - origin), 1.0 / (F64(fraction.q) * order))
  (
    origin + whole_of(tilted.steps_to(tilted.rise - width, first, last).ceil()),
    origin + whole_of(tilted.steps_to(tilted.rise + width, first, last).floor()),
  )
}

fn check_frame(curve: Curve, shape: Shape, frames: Frames, k: Lane, fraction: Fraction) {
  origin = whole_of(frames.origin[k])
  value = F64(frames.value_high[k]) + F64(frames.value_low[k])
  value_off = (with_whole_part(upward(curve.cubic).from(origin).c0, value) - value).abs()
  tolerance = F64(curve.tolerance + 1) * height_unit
  expect value_off + tolerance <= 0.992 * F64(frames.constant_error[k]) + u * u / 2.0

  // The linear term allows twice the F64s' error in the touch.
  tilted = Tilted.at(curve, origin, fraction)
  scale = 1.0 / tilted.bend.sqrt()
  touch = 0.5 * tilted.rise * scale
  spare = F64(frames.least_linear_error[k]) - 22.0 * u * shape.order / scale
  expect (F64(frames.scale[k]) - scale).abs() <= 1.07 * u * scale
  expect (F64(frames.touch[k]) - touch).abs() <= 1.07 * u * touch.abs() + spare / 2.0
}

fn check_move(
  curve: Curve,
  order: F64,
  frames: Frames,
  now: Fractions,
  k: Lane,
  fraction: Fraction,
) {
  expect is_in_range(frames, now, k, order)
  level = Level.of(frames, now, k)
  bound = Bound.of(frames, k, level.inverse, level.touch)
  expect level.height * level.inverse >= -bound.line_error()
  origin_value = F64(frames.value_high[k]) + F64(frames.value_low[k])
  for (stride, value) in [
    (now.stride[k], level.value),
    (now.stride_before[k], now.value_before[k]),
  ] {
    off = F64(stride) * origin_value - F64(value)
    expect value.abs() <= 0.6 and (off - off.round()).abs() <= 2.0 * u
  }

  (origin, q) = (whole_of(frames.origin[k]), F64(fraction.q))
  tilted = Tilted.at(curve, origin, fraction)
  value = with_whole_part(upward(curve.cubic).from(origin).c0 *% fraction.q, F64(level.value))
  above_line = (value - F64(level.number) + F64(level.height)) / q
  tolerance = F64(curve.tolerance + 1) * height_unit
  (first, last) = exact_stretch(curve, origin, fraction, order)
  if first > last { return }
  for step in [first, (first + last) / 2, last] {
    t = F64(step - origin)
    height = above_line + t * (t * (tilted.bend + tilted.twist * t) - tilted.rise)
    distance = (t - 0.5 * tilted.rise / tilted.bend) * tilted.bend.sqrt()

    // A level that this step was near would be tested, and the step would be looked for.
    expect (height - tolerance) * q >= F64(lowest_height)
    expect height + tolerance <= F64(bound.line_error())
    expect (height - distance * distance).abs() + tolerance <= F64(bound.error)
    scale = F64(frames.scale[k])
    expect (t - (F64(level.touch) + distance) * scale).abs() <= frames.slack(k, bound)
  }
}

// Reads a lane's fraction, and checks that it's the one that it was, or the next of its order.
fn follow(edit fraction: Fraction, first: Fraction, now: Fractions, k: Lane, order: F64) {
  (q, index) = (whole_of(now.stride[k]), whole_of(now.index[k]))
  next = Fraction { p: (index + first.p * q) / first.q, q }
  expect F32(q) == now.stride[k] and next.p * first.q - first.p * q == index
  expect (next.p * whole_of(now.stride_before[k]) - 1) % q == 0
  if next != fraction {
    expect next.p * fraction.q - fraction.p * q == 1 and F64(q) <= order < F64(q + fraction.q)
  }

  fraction = next
}

// Moves the first group of lanes as `search_batch` does. Returns how many moves it checked.
fn check_every_move(curves: [Curve], moves: Moves) -> Int {
  all_shapes = curves.map(curve => Shape.of(curve) else panic("the caller chose it"))
  var shapes = Shapes {}, frames = [Frames {}; groups], scratch = [Scratch {}; groups]
  var now = [Fractions {}; groups], next = [Fractions {}; groups]
  var found = Found { curves, steps: List.filled(curves.size, List<Int>()), room: 1 << 32 }
  var fractions = all_shapes.map(shape => Fraction { p: shape.numerator, q: shape.stride })
  var live = List.filled_by(curves.size, k => k), checked = 0
  for k, shape in all_shapes { shapes.put(k, shape, moves, edit frames[0], edit now[0]) }
  while not live.is_empty() {
    shapes.choose_origins(now[0], edit frames[0])
    past_end = shapes.describe(edit frames[0])
    in_doubt = shapes.start(edit now[0], edit frames[0])
    firsts = copy fractions
    for k in live {
      (curve, order, origin) = (curves[k], all_shapes[k].order, whole_of(frames[0].origin[k]))
      expect shapes.numerator[k] == F64(firsts[k].p)
      (first, last) = exact_stretch(curve, origin, firsts[k], order)
      if (past_end >> k) & 1 == 1 {
        expect first >= curve.count
        continue
      }

      check_frame(curve, all_shapes[k], frames[0], k, firsts[k])
      if (in_doubt >> k) & 1 == 1 {
        (start, end) = frames[0].first_stretch(k, now[0].stride[k], curve.count)
        expect first > last or (start <= first and last < end)
        settle_doubt(edit frames[0], edit now[0], k, k, edit found)
        follow(edit fractions[k], firsts[k], now[0], k, order)
      }
    }

    live.retain(k => (past_end >> k) & 1 == 0)
    for _ in 0..moves {
      _ = move(frames, now, edit next, edit scratch)
      for k in live {
        (before, order) = (fractions[k], all_shapes[k].order)
        follow(edit fractions[k], firsts[k], next[0], k, order)
        if fractions[k] != before or next[0].tested_to[k] != lowest_height {
          check_move(curves[k], order, frames[0], now[0], k, before)
          checked += 1
        }
      }

      now = copy next
    }
  }

  checked
}

// Returns a curve that has a Shape, and is often at one of its limits.
fn any_shaped_curve(edit rng: Rng) -> Curve {
  loop {
    usual = any_curve(edit rng, 7)
    twist = usual.cubic.c2 / (20 + rng.below(110)) / usual.count * (1 - 2 * rng.below(2))
    curve = Curve {
      ..usual,
      cubic: if rng.below(2) == 0 { usual.cubic } else { Cubic { ..usual.cubic, c3: twist } },
      tolerance: if rng.below(2) == 0 { usual.tolerance } else { 0 },
    }

    if Shape.of(curve) is not none { return curve }
  }
}

test "every move of a lane is within its bounds, and its stretches leave no gap" (seed: u64) {
  var rng = random.new(seed)
  curves = List.filled_by(lanes, _ => any_shaped_curve(edit rng))
  expect check_every_move(curves, 2 + rng.below(max_moves - 1)) > lanes
}

// Double precision loses the most a long way from a curve's start.
test "so is every move along a curve of billions of steps" (seed: u64) {
  var rng = random.new(seed), curves = List<Curve>()
  while curves.size < 8 {
    c2 = draw(edit rng, 62 + rng.below(12))
    cubic = Cubic {
      c0: draw(edit rng, 127),
      c1: draw(edit rng, 127),
      c2,
      c3: c2 >> (39 + rng.below(20)),
    }

    curve = Curve { cubic, count: (1 << 32) >> rng.below(4), tolerance: 0 }
    if Shape.of(curve) is not none { curves.push(curve) }
  }

  expect check_every_move(curves, max_moves) > 1000
}

// Returns the first block of a search that starts at a random input, if it gets a lane.
fn any_real_curve(edit rng: Rng, function: Function, format: Format) -> Curve? {
  one = ordinal_of_one(format)
  offset = rng.below(1 << rng.below(format.precision))
  middling = one - 8 * format.binade_size() + rng.below(18 * format.binade_size())
  magnitude = [offset, one - offset, one + offset, middling, middling][rng.below(5)]
  first = if function.is_logarithm or rng.below(2) == 0 { magnitude } else { -magnitude }
  rounding = Rounding.all[rng.below(3)]
  query = Query { function, format, rounding, min_bits: 10 + rng.below(60) }
  var planner = Planner.new(query, :filtered, Span { first, last: format.infinity() - 1 })
  job = try planner.next()
  :filter(ulp_exponent, block_size) = job.task else return none
  block = Block { first, count: Int(job.span.prefix(block_size).size()), ulp_exponent }
  curve = (try taylor.approximate(query, block)).curve
  if Shape.of(curve) is none { none } else { curve }
}

// A binary64 block has hundreds of times as many stretches as the drawn curves with its bend.
test "so is every move along the blocks of real searches" (function: Function, seed: u64) {
  var rng = random.new(seed), curves = List<Curve>()
  while curves.size < 4 {
    format = if curves.is_empty() { Format.binary64 } else { Format.binary32 }
    if any_real_curve(edit rng, function, format) is some(curve) { curves.push(curve) }
  }

  moves = (Shape.of(curves[0]) else panic("it gets a lane")).best_moves()
  expect check_every_move(curves, moves) > 0
}
