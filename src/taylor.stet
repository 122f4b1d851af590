// Approximates a function over a span by a cubic, with a bound on the error.
import ./cases { Boundary, NearMiss, Query }
import ./cubics { Cubic, exact_value, height_of }
import ./curves { Curve, StepCount, max_steps }
import ./formats { Float, Ordinal }
import ./heights { height_unit }
import ./number_line { Point }
import ./wide { Wide }

part proofs/taylor

// Evenly spaced inputs, whose answers all have one ulp.
pub data Block { first: Ordinal, count: StepCount, ulp_exponent: Int }

// The cubic is a whole number at each boundary, and its height is within the tolerance for every
// input that the query would list as a near miss or a tie.
pub type Approximation {
  pub readonly query: Query,
  // The input at the curve's step 0.
  pub readonly first: Ordinal,
  pub readonly curve: Curve,
  // The cubic's height is within this of the true answer's.
  error: Int where 0 <= it <= max_error + 2,
  // The cubic's whole part is `whole`, and about as much more as `rough` gives at so many steps
  // from `center`. That's none if F64s aren't precise enough.
  rough: [F64; 4]?,
  whole: Int,
  center: Int,
  // Counted in floats and midpoints, the ordinal of the boundary at which the cubic is 0.
  first_boundary: i128,
}
  claim @query.rounding.changes_at(kind_of(@first_boundary))
  claim threshold_bits(@query) <= max_threshold_bits
    and @curve.tolerance >= @error + (1 << threshold_bits(@query))

// The error bound, which is only tested: x is as high above this boundary as the cubic says.
pub spec fn Approximation.follows(self, step: Int, boundary: Int, x: Point) -> Bool {
  height = above_boundary(x, boundary) * if @query.rounding is :any { 1 << 64 } else { 1 << 63 }
  @query.rounding.changes_at(kind_of(boundary))
    and (@exact_height(step) - @error) * x.ulp <= height <= (@exact_height(step) + @error) * x.ulp
}

spec fn Approximation.exact_height(self, step: Int) -> Int {
  height_of(exact_value(@curve.cubic, step))
}

// Boundaries are counted in floats and midpoints.
spec fn kind_of(boundary: Int) -> Boundary {
  if boundary % 2 == 0 { :float } else { :midpoint }
}

spec fn above_boundary(x: Point, boundary: Int) -> Int {
  (2 * x.down - boundary) * x.ulp + 2 * x.above
}

// If the error bound holds, a filter that keeps each near step loses no near miss and no tie.
pub proof fn hard_answers_are_near(block: Approximation, step: Int, boundary: Int, x: Point) {
  require block.follows(step, boundary, x), block.query.is_hard(x)
  claim block.curve.has_near(step)

  if block.query.rounding.changes_at(:float)
      and x.needs_at_least(block.query.min_bits, x.from_float()) {
    near_boundary_is_cubics(block, step, boundary, x, 2 * (x.down + Int(2 * x.above > x.ulp)))
  } else {
    near_boundary_is_cubics(block, step, boundary, x, 2 * x.down + 1)
  }
}

// Describes the answer at a step that's near a boundary, if the cubic is close enough to settle it.
// It may have fewer extra bits than the query asks for.
pub inline fn Approximation.near_miss(self, step: Int) -> NearMiss? {
  claim if result is some(miss) { miss.input == @first + step }

  // The line is right for every answer that's within the error bound.
  claim every x: Point {
    if result is some(miss)
        and @nearest_boundary(step) returns some(boundary)
        and @follows(step, boundary, x) {
      miss.describes(@query.rounding, x)
    }
  }

  height = @curve.cubic.height(step)
  (nearest, farthest) = (height.abs() - @error, height.abs() + @error)
  width = u64(farthest).bit_width()
  if nearest <= 0 or u64(nearest).bit_width() != width { return none }

  boundary = try @nearest_boundary(step)
  below = boundary + (height >> 63)
  miss = NearMiss {
    input: @first + step,
    down: Int(below >> 1),
    rounds_up: below & 1 == 1,
    extra_bits: 65 + boundaries_per_ulp_bits(@query) - width,
    boundary: Boundary.all[1 - Int(boundary & 1)],
  }

  prove miss.boundary == kind_of(boundary)
  prove every x: Point {
    if @follows(step, boundary, x) { miss.describes(@query.rounding, x) }
  } by {
    cubic_gives_line(self, step, boundary, x, width)
  }

  miss
}

// Returns the boundary that the cubic is near at this step, or none if F64s can't tell.
inline fn Approximation.nearest_boundary(self, step: Int) -> i128? {
  claim if result is some(boundary) { @query.rounding.changes_at(kind_of(boundary)) }

  rough = try @rough
  t = F64(step - @center)
  rise = ((rough[3] * t + rough[2]) * t + rough[1]) * t + rough[0]
  more = rise.round_half_even().to_int() else panic("it's below max_rough_rise, or nearly")
  @first_boundary + ((@whole + more) << (1 - boundaries_per_ulp_bits(@query)))
}

// A block is worth cutting if the cubic's error would let through more inputs than this.
const max_false_survivors = 4

const max_threshold_bits = 62
const max_error = 1 << 60

// Up to this many boundaries from its center, the rough cubic is off by under 1/16.
const max_rough_rise = F64(1).ldexp(45)

const third = Wide.reciprocal(3)

// A function's Taylor series at an input. Its variable counts inputs, and its unit is the distance
// from one boundary to the next.
data Series {
  // The coefficients of t^0 to t^3, each with a relative error below 2^-109.
  terms: [Wide; 4],
  // That of t^4. Each later coefficient is at most `growth` times the one before, in magnitude.
  fourth: F64,
  growth: F64,
}

fn Series.at(query: Query, x: Float, ulp_exponent: Int) -> Series {
  scale = boundaries_per_ulp_bits(query) - ulp_exponent
  value = query.function.estimate(x).shifted(scale)
  ln_base = query.function.base.logarithm()
  if query.function.is_logarithm {
    // ln(x + t h) = ln x + r t - (r t)^2 / 2 + ..., where r is h / x.
    ratio = Wide.reciprocal(x.significand)
    slope = ratio.mul(ln_base.reciprocal).shifted(scale)
    square = slope.mul(ratio)
    cube = square.mul(ratio)
    growth = ratio.to_float()
    terms = [value, slope, square.negated().shifted(-1), cube.mul(third)]
    return Series { terms, fourth: -cube.to_float() * growth / 4.0, growth }
  }

  rate = ln_base.value.shifted(x.exponent)
  slope = value.mul(rate)
  bend = slope.mul(rate).shifted(-1)
  twist = bend.mul(rate).mul(third)
  growth = rate.to_float()
  Series { terms: [value, slope, bend, twist], fourth: twist.to_float() * growth / 4.0, growth }
}

fn boundaries_per_ulp_bits(query: Query) -> Int {
  if query.rounding is :any { 1 } else { 0 }
}

// Bounds the error of the fixed-point cubic, up to `radius` inputs from the series' own.
fn Series.error(self, radius: F64) -> F64? {
  if @growth * radius > 0.25 { return none }

  // Chebyshev's cubic is within radius^4 / 8 of t^4, and the later terms are a geometric series.
  ratio = @growth * radius
  remainder = @fourth.abs() * (radius * radius) * (radius * radius) * (0.125 + 4.0 / 3.0 * ratio)

  // Each conversion to fixed point loses under 2^-128. Within a binade, the terms add up to less
  // than 2^56, so their own errors are below 2^-53 in all.
  fixed_point_error = (radius + 2.0) * (radius + 2.0) * (radius + 2.0) * two_to_minus_128

  // The last factor covers the rounding of these floats.
  (remainder + fixed_point_error + two_to_minus_53) * 1.000001
}

const two_to_minus_128 = F64(1).ldexp(-128)
const two_to_minus_32 = F64(1).ldexp(-32)
const two_to_minus_53 = F64(1).ldexp(-53)

// A rough guide to the inputs from one on, for choosing the sizes of jobs. The slope and the bend
// are the magnitudes of the coefficients of t and t^2.
pub data Outlook {
  slope: F64,
  bend: F64,
  // The share of inputs that are near misses, if answers fall at random.
  density: F64,
  // How many inputs a cubic can follow, or 0 if the threshold would let most of them through.
  block_size: Int,
  // How many inputs all that holds for.
  reach: Int,
}

pub fn outlook(query: Query, x: Float, ulp_exponent: Int) -> Outlook {
  series = Series.at(query, x, ulp_exponent)

  // The error lets through about half an input in a block, and the bend changes by under 1/40.
  longest = (32.0 / series.fourth.abs()).pow(0.2).min_ignoring_nan(1.0 / (84.0 * series.growth))
  bits = threshold_bits(query)
  Outlook {
    slope: series.terms[1].to_float(),
    bend: series.terms[2].to_float().abs(),
    density: F64(1).ldexp(bits - 63),
    block_size: if bits > max_threshold_bits { 0 } else { longest.to_int_clamped(0, max_steps) },
    reach: (0.25 / series.growth).to_int_clamped(1),
  }
}

// An answer that needs n extra bits is less than 2^(1 - n) ulp from a boundary. This is that
// exponent where the distance between boundaries is 2^64.
fn threshold_bits(query: Query) -> Int {
  max(65 - query.min_bits + boundaries_per_ulp_bits(query), 0)
}

// Returns none if the cubic wouldn't rule out enough inputs. It's inline to save copying its result
// for each block.
pub inline fn approximate(query: Query, block: Block) -> Approximation? {
  claim if result is some(found) {
    found.query == query and found.first == block.first and found.curve.count == block.count
  }

  radius = block.count / 2
  center = query.format.decode(block.first + radius)
  series = Series.at(query, center, block.ulp_exponent)
  error = try series.error(F64(radius))
  if 2.0 * error * F64(block.count) > F64(max_false_survivors) { return none }

  // From here on, the unit is 2^-64. The error and the height each lose under one.
  height_error = (try (error / height_unit).to_int(0, max_error)) + 2
  if threshold_bits(query) > max_threshold_bits { return none }

  // Where only midpoints count, the cubic is half an ulp above the function.
  is_raised = query.rounding is :nearest
  terms = series.terms

  // In place of t^4, the cubic has Chebyshev's radius^2 t^2 - radius^4 / 8.
  square = F64(radius) * F64(radius)
  (extra_bend, extra_value) = (series.fourth * square, -0.125 * series.fourth * square * square)
  centered = Cubic {
    c0: terms[0].fixed(128)
      +% Wide.of_float(extra_value).fixed(128)
      +% if is_raised { i128.min_value() } else { 0 },
    c1: terms[1].fixed(128),
    c2: terms[2].fixed(128) +% Wide.of_float(extra_bend).fixed(128),
    c3: terms[3].fixed(128),
  }

  fraction = F64(u32.wrap(terms[0].fixed(32))) * two_to_minus_32 + if is_raised { 0.5 } else { 0.0 }
  rough = [
    fraction + extra_value,
    terms[1].to_float(),
    terms[2].to_float() + extra_bend,
    terms[3].to_float(),
  ]
  doublings = block.ulp_exponent - query.format.min_ulp_exponent()
  first_float = terms[0].mantissa.sign() * doublings * query.format.binade_size()
  Approximation {
    query,
    first: block.first,
    curve: Curve {
      cubic: centered.from(-radius),
      count: block.count,
      tolerance: height_error + (1 << threshold_bits(query)),
    },
    error: height_error,
    rough: if rough[1] * F64(radius) < max_rough_rise { rough } else { none },
    whole: Int(terms[0].fixed(0)),
    center: radius,
    first_boundary: 2 * first_float - Int(is_raised),
  }
}
