// Lefèvre's filter for a wide tolerance, where most stretches hold several near steps.
//
// Each stretch has a fixed-point line and a window, as in the plain sieve. By the three-gap
// theorem, the steps at which the line is in its window are apart by one of two strides or by their
// sum. Euclid's algorithm finds those strides, and then the filter hops from one such step to the
// next.
import ./bends { Bend, Fit }
import ./cubics { Cubic, exact_slope, exact_value, height_of, in_turns }
import ./curves { Curve, TooMany, rise_within }
import ./heights { Line, Radius, Width, is_within, product_bound, turn, wrapped }
import ./sieve

part proofs/gaps

// A window of this width or more holds so many steps that it's as quick to try each.
const max_width = 1 << 60

// The steps that a filter couldn't rule out. It has room for a fixed number.
pub type Survivors { buffer: List<Int>, size: Size = 0 }

pub fn Survivors.new(limit: Size) -> Survivors { Survivors { buffer: List.filled(limit + 1, 0) } }

pub fn Survivors.steps(self) -> [Int] { @buffer[..@size] }

// The steps are in rising order and below `end`, and have all of the curve's near steps up to
// there.
pub spec fn Survivors.is_done_to(self, curve: Curve, end: Int) -> Bool {
  @size <= @buffer.size
    and rise_within(@buffer[..@size], 0, end)
    and curve.is_covered_by(@buffer[..@size], 0, end)
}

// Replaces the steps with a rising list that has all of the curve's near steps, and few others.
pub fn Survivors.search(edit self, curve: Curve) {
  claim if succeeds { @is_done_to(curve, curve.count) }

  @size = 0
  bend = Bend.of(curve) else return @search_plainly(curve, 0, curve.count)

  // Longer stretches are fewer, but have wider windows. This was found by timing.
  longest = (1.7 / in_turns(bend.high - bend.low).cbrt()).to_int_clamped(0, curve.count)
  stretches = curve.count.ceil_div(2 * longest + 1)
  radius: Radius = curve.count.ceil_div(stretches) / 2
  if radius < 8 or curve.tolerance >= max_width { return @search_plainly(curve, 0, curve.count) }
  fit = bend.fit(radius, curve.tolerance)
  if fit.window.width >= max_width { return @search_plainly(curve, 0, curve.count) }

  allowed = allowed_height(curve, radius)
  var gaps = Gaps {}, start = 0
  while start < curve.count {
    invariant 0 <= start <= curve.count, @is_done_to(curve, start)

    end = min(start + 2 * radius + 1, curve.count)
    center = start + radius
    local = curve.cubic.from(center)
    line = raised_tangent(local, fit)
    if end <= center or not gaps.adapt(line.slope, 2 * fit.window.width + 1) {
      @search_plainly(curve, start, end)
    } else {
      parabola = Parabola.of(local, fit, allowed)
      prove every step in start..end {
        if curve.has_near(step) { gaps.keeps(line, parabola, step - center) }
      } by {
        near_step_is_kept(curve, bend, fit, allowed, local, center, step - center)
      }

      @hop_along(gaps, line, parabola, center, -radius, end - center)
    }

    start = end
  }
}

// Adds the visits from `first` up to `stop` that the parabola keeps. They count from the center.
inline fn Survivors.hop_along(
  edit self,
  gaps: Gaps,
  line: Line,
  parabola: Parabola,
  center: Int,
  first: Int,
  stop: Int,
) {
  spec before = (old @buffer)[..old @size]
  proved require gaps.suit(line.slope),
    -(1 << 31) <= first <= stop <= (1 << 31) + 1,
    0 <= center + first
  proved require @size <= @buffer.size, rise_within(before, 0, center + first)
  claim if succeeds { @has_kept(before, gaps, line, parabola, center, first, stop) }

  var (step, height) = gaps.last_visit(line, first)
  while step < first {
    invariant gaps.is_visit(line, step, height), gaps.stays_out(line, first, step)

    proof hop_skips_nothing(gaps, line, step, height)
    (step, height) = gaps.hop(step, height)
  }

  var size = @size
  while step < stop {
    invariant gaps.is_visit(line, step, height), first <= step
    invariant are_kept(
      @buffer[..size],
      before,
      gaps,
      line,
      parabola,
      center,
      first,
      min(step, stop),
    )

    // Whether a step is kept is too hard to predict for a branch.
    @buffer[size] = center + step
    is_kept = parabola.keeps(step, height)
    size += Int(is_kept)
    if size == @buffer.size { fail TooMany {} }
    proof hop_skips_nothing(gaps, line, step, height)
    (step, height) = gaps.hop(step, height)
  }

  @size = size
}

fn Survivors.search_plainly(edit self, curve: Curve, start: Int, end: Int) {
  proved require 0 <= start <= end, @is_done_to(curve, start)
  claim if succeeds { @is_done_to(curve, end) }

  spec before = @buffer[..@size]
  steps = sieve.near_steps_between(curve, start, end, @buffer.size - 1 - @size)
  @buffer[@size..@size + steps.size].copy_from(steps)
  @size += steps.size
  prove @buffer[..@size] == before + steps
}

// A stretch's line, whose heights count from the bottom of its window and steps from its center.
inline fn raised_tangent(local: Cubic, fit: Fit) -> Line {
  Line { value: Int((local.c0 +% fit.lift) >> 64) +% fit.window.width, slope: Int(local.c1 >> 64) }
}

// The cubic's term in t^2, which the line leaves out. With it, most visits are seen to be misses.
data Parabola { bend: i128, lift: Int, allowed: Width }

inline fn Parabola.of(local: Cubic, fit: Fit, allowed: Width) -> Parabola {
  Parabola { bend: local.c2, lift: Int(fit.lift >> 64) +% fit.window.width, allowed }
}

// Returns false if the cubic can't be near a boundary where the line has this height.
inline fn Parabola.keeps(self, step: Int, height: Int) -> Bool {
  claim if step.abs() <= 1 << 31 { result == @is_near(step, height) }

  square = i128(u64.wrap(step *% step))
  prove if step.abs() <= 1 << 31 { square == step * step }
  is_within(Int((@bend *% square) >> 64) +% height -% @lift, @allowed)
}

// A parabola is off by the cubic term, and by the low bits of its slope and its other parts.
fn allowed_height(curve: Curve, radius: Radius) -> Width {
  twist = curve.cubic.c3.abs() * radius * radius * radius
  curve.tolerance + Int(twist >> 64) + radius + 4
}

// One stride takes a line up and the other down, by less than the window's width, but by at least
// that between them. Every step can be made of the two.
type Gaps { up_stride: Int = 1, down_stride: Int = 1, up: Int = 0, down: Int = 0, width: Int = 0 }
  claim @up_stride >= 1, @down_stride >= 1

// Returns false if the slope is so near a simple fraction that a stride would be very long.
inline fn Gaps.adapt(edit self, slope: Int, width: Int) -> Bool {
  proved require 0 < width <= 2 * max_width
  claim if result { @suit(slope) and @width == width }

  var (up_stride, down_stride) = (@up_stride, @down_stride)
  var up = i128(up_stride *% slope), down = -i128(down_stride *% slope)

  // The last stretch's strides are nearly right, so undo just a few of Euclid's steps.
  is_basis = up_stride * down + down_stride * up == 1 << 64
  while is_basis and up_stride != down_stride and (min(up, down) <= 0 or up + down < width) {
    invariant if is_basis { is_basis_for(slope, up_stride, down_stride, up, down) }

    if up_stride > down_stride {
      n = (up_stride - 1) / down_stride
      (up_stride, up) = (up_stride - n * down_stride, up + n * down)
    } else {
      n = (down_stride - 1) / up_stride
      (down_stride, down) = (down_stride - n * up_stride, down + n * up)
    }
  }

  if not is_basis or up_stride == down_stride {
    if slope == 0 { return false }
    (up_stride, down_stride, up, down) = (1, 1, u64.wrap(slope), u64.wrap(0 -% slope))
  }

  var rise = u64(up), fall = u64(down)
  while max(rise, fall) >= u64(width) {
    invariant up_stride >= 1, down_stride >= 1, rise > 0, fall > 0, rise + fall >= width
    invariant is_basis_for(slope, up_stride, down_stride, rise, fall)

    if rise == fall { return false }
    if rise > fall {
      n = (rise - max(u64(width), fall + 1)) / fall + 1
      proof euclid_keeps_basis(slope, up_stride, down_stride, rise, fall, n)
      up_stride = usable(up_stride + i128(n) * down_stride, width) else return false
      rise -= n * fall
    } else {
      n = (fall - max(u64(width), rise + 1)) / rise + 1
      down_stride = usable(down_stride + i128(n) * up_stride, width) else return false
      fall -= n * rise
    }
  }

  self = Gaps { up_stride, down_stride, up: Int(rise), down: Int(fall), width }
  true
}

// Up to a stride's worth of visits come before a stretch, and have to be hopped over. If that's
// more than this many, the plain sieve takes the stretch. This has no effect on what's found.
const max_visits_per_stride = 200

// A line is in its window for about width / turn of its steps.
inline fn usable(stride: i128, width: Int) -> Int? {
  if stride <= 1 << 60 and stride * width <= max_visits_per_stride * turn {
    Int(stride)
  } else {
    none
  }
}

// Returns a step at or before `first` at which the line is in the window, and its height there.
inline fn Gaps.last_visit(self, whole_line: Line, first: Int) -> (Int, Int) {
  proved require @suit(whole_line.slope)
  claim result.0 <= first, @is_visit(whole_line, result.0, result.1)

  line = Line { ..whole_line, value: whole_line.value +% whole_line.slope *% first }

  // Going back from (0, up) by these fractions of the two strides ends on the line, at a whole
  // step.
  up_part = u64.wrap(@down_stride *% (@up -% line.value))
  down_part = u64.wrap(@up_stride *% (line.value -% @up))
  step = -Int((i128(up_part) * @up_stride + i128(down_part) * @down_stride) >> 64)
  proof same_multiple(line.value -% @up, line.value - @up, @up_stride)
  proof going_back_ends_on_line(self, line, up_part, down_part, step)

  height = line.value +% line.slope *% step
  prove height == wrapped(line.value + line.slope * step)
  is_above = (@width - 1 - height) >> 63
  (first + step - (@up_stride & is_above), height - (@up & is_above))
}

// Goes up if there's room, or else down if there's room, or else both.
inline fn Gaps.hop(self, step: Int, height: Int) -> (Int, Int) {
  claim result.0 == step + @next_stride(height), result.1 == height + @next_rise(height)

  cant_go_down = (height - @down) >> 63
  cant_go_up = (@width - 1 - @up - height) >> 63
  (
    step + (@up_stride & cant_go_down) + (@down_stride & cant_go_up),
    height + (@up & cant_go_down) - (@down & cant_go_up),
  )
}
