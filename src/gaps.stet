// Lefèvre's filter for a wide tolerance, where most stretches hold several near steps.
//
// Each stretch has a fixed-point line and a window, as in the plain sieve. By the three-gap
// theorem, the steps at which the line is in its window are apart by one of two strides or by their
// sum. Euclid's algorithm finds those strides, and then the filter hops from one such step to the
// next.
import ./curves { Curve, to_float, turn }
import ./euclid { Radius }
import ./sieve { Bend, TooMany }

// A window of this width or more holds so many steps that it's as quick to try each.
const max_width = 1 << 60

// The steps that a filter couldn't rule out. It has room for a fixed number.
pub type Survivors { buffer: List<Int>, size: Size = 0 }

pub fn Survivors.new(limit: Size) -> Survivors { Survivors { buffer: List.filled(limit + 1, 0) } }

pub fn Survivors.steps(self) -> [Int] { @buffer[..@size] }

// Replaces the steps with a rising list that has all of the curve's near steps, and few others.
pub fn Survivors.search(edit self, curve: Curve) {
  @size = 0
  bend = Bend.of(curve.cubic, curve.count) else return @search_plainly(curve, 0, curve.count)

  // Longer stretches are fewer, but have wider windows. This was found by timing.
  longest = (1.7 / to_float(bend.high - bend.low).cbrt()).to_int_clamped(0, curve.count)
  stretches = curve.count.ceil_div(2 * longest + 1)
  radius: Radius = curve.count.ceil_div(stretches) / 2
  if radius < 8 or curve.tolerance >= max_width { return @search_plainly(curve, 0, curve.count) }
  fit = bend.fit(radius, curve.tolerance)
  if fit.window.width >= max_width { return @search_plainly(curve, 0, curve.count) }

  // This allows for the cubic term, the line's low bits and the rounding of floats.
  width = fit.window.width
  twist = (to_float(curve.cubic.c3) * F64(radius).powi(3)).abs() * turn
  allowed = F64(curve.tolerance + radius + 4) + 1.001 * twist + F64(width >> 45)
  lift = F64(Int(fit.lift >> 64)) + F64(width)

  var gaps = Gaps {}
  for start in 0..curve.count by 2 * radius + 1 {
    end = min(start + 2 * radius + 1, curve.count)
    center = start + radius
    local = curve.cubic.from(center)
    slope = Int(local.c1 >> 64)
    if end <= center or not gaps.adapt(slope, 2 * width + 1) {
      @search_plainly(curve, start, end)
      continue
    }

    // Heights count from the bottom of the window, and steps from the center.
    value = Int((local.c0 +% fit.lift) >> 64) +% width
    var (step, height) = gaps.last_visit(value -% slope *% radius, slope)
    step -= radius
    while step < -radius { (step, height) = gaps.hop(step, height) }

    (curvature, stop) = (to_float(local.c2) * turn, end - center)
    var size = @size
    while step < stop {
      // Whether a step is kept is too hard to predict for a branch.
      @buffer[size] = center + step
      size += Int((F64(step) * F64(step) * curvature + (F64(height) - lift)).abs() <= allowed)
      if size == @buffer.size { fail TooMany {} }
      (step, height) = gaps.hop(step, height)
    }

    @size = size
  }
}

fn Survivors.search_plainly(edit self, curve: Curve, start: Int, end: Int) {
  for step in curve.near_steps_between(start, end, @buffer.size - 1 - @size) {
    @buffer[@size] = step
    @size += 1
  }
}

// One stride takes a line up and the other down, by less than the window's width, but by at least
// that between them. Every step can be made of the two.
type Gaps { up_stride: Int = 0, down_stride: Int = 0, up: Int = 0, down: Int = 0, width: Int = 0 }

// Returns false if the slope is so near a simple fraction that a stride would be very long.
inline fn Gaps.adapt(edit self, slope: Int, width: Int) -> Bool {
  var (up_stride, down_stride) = (@up_stride, @down_stride)
  var up = i128(up_stride *% slope), down = -i128(down_stride *% slope)

  // The last stretch's strides are nearly right, so undo just a few of Euclid's steps.
  is_basis = up_stride * down + down_stride * up == 1 << 64
  while is_basis and up_stride != down_stride and (min(up, down) <= 0 or up + down < width) {
    if up_stride > down_stride {
      n = (up_stride - 1) / down_stride
      (up_stride, up) = (up_stride - n * down_stride, up + n * down)
    } else {
      n = (down_stride - 1) / up_stride
      (down_stride, down) = (down_stride - n * up_stride, down + n * up)
    }
  }

  if not is_basis or up_stride == down_stride {
    if slope == 0 { return false }
    (up_stride, down_stride, up, down) = (1, 1, u64.wrap(slope), u64.wrap(0 -% slope))
  }

  var rise = u64(up), fall = u64(down)
  while max(rise, fall) >= u64(width) {
    if rise == fall { return false }
    if rise > fall {
      n = (rise - max(u64(width), fall + 1)) / fall + 1
      up_stride = usable(up_stride + i128(n) * down_stride, width) else return false
      rise -= n * fall
    } else {
      n = (fall - max(u64(width), rise + 1)) / rise + 1
      down_stride = usable(down_stride + i128(n) * up_stride, width) else return false
      fall -= n * rise
    }
  }

  self = Gaps { up_stride, down_stride, up: Int(rise), down: Int(fall), width }
  true
}

// Up to a stride's worth of visits come before a stretch, and have to be hopped over.
inline fn usable(stride: i128, width: Int) -> Int? {
  if stride <= 1 << 60 and stride * width <= 200 << 64 { Int(stride) } else { none }
}

// Returns a step at or before 0 at which the line is in the window, and its height there.
inline fn Gaps.last_visit(self, value: Int, slope: Int) -> (Int, Int) {
  // Going back from (0, up) by these fractions of the two strides ends on the line, at a whole
  // step.
  up_part = u64.wrap(@down_stride *% (@up -% value))
  down_part = u64.wrap(@up_stride *% (value -% @up))
  step = -Int((i128(up_part) * @up_stride + i128(down_part) * @down_stride) >> 64)
  height = value +% slope *% step
  is_above = (@width - 1 - height) >> 63
  (step - (@up_stride & is_above), height - (@up & is_above))
}

// Goes up if there's room, or else down if there's room, or else both.
inline fn Gaps.hop(self, step: Int, height: Int) -> (Int, Int) {
  cant_go_down = (height - @down) >> 63
  cant_go_up = (@width - 1 - @up - height) >> 63
  (
    step + (@up_stride & cant_go_down) + (@down_stride & cant_go_up),
    height + (@up & cant_go_down) - (@down & cant_go_up),
  )
}
