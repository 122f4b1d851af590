// Why an answer's height above a boundary gives its line in the list.
part of taylor

// `far` is how far x is above the boundary, in the units of a Point's distances.
proof fn height_gives_bits(x: Point, far: Int, scale_bits: Int, low: Int, high: Int, width: Int) {
  require 63 <= scale_bits <= 64, 1 <= width <= 63
  require 1 << (width - 1) <= low, high < 1 << width
  require low * x.ulp <= far * (1 << scale_bits) <= high * x.ulp
  claim x.needs(scale_bits + 2 - width, far), 0 < far, far * (1 << scale_bits) < (1 << 63) * x.ulp

  spec bits = scale_bits + 2 - width
  spec least = pow2(width - 1)
  pow2_is_shift(width - 1)
  pow2_is_shift(scale_bits + 1)
  pow2_of_sum(bits, width - 1)
  prove least * x.ulp <= far * (1 << scale_bits) < 2 * least * x.ulp
}

// A number that's less than half an ulp from a boundary is between the floats beside that.
proof fn boundary_gives_floats(x: Point, boundary: Int) {
  spec offset = above_boundary(x, boundary)
  spec below = if offset < 0 { boundary - 1 } else { boundary }

  require 0 < offset.abs() < x.ulp

  claim x.down == below >> 1, x.nearest() == x.down + below.floor_mod(2), not x.is_float()
  claim kind_of(boundary).distance(x) == offset.abs()

  spec halves = 2 * x.down - boundary
  prove if halves <= -3 { halves * x.ulp <= -3 * x.ulp }
}

proof fn cubic_gives_line(block: Approximation, step: Int, boundary: Int, x: Point, width: Int) {
  spec height = block.exact_height(step)
  spec below = if height < 0 { boundary - 1 } else { boundary }
  spec scale_bits = 63 + boundaries_per_ulp_bits(block.query)

  require block.follows(step, boundary, x), 1 <= width <= 63
  require 1 << (width - 1) <= height.abs() - block.error, height.abs() + block.error < 1 << width

  claim x.down == below >> 1, x.nearest() == x.down + below.floor_mod(2), not x.is_float()
  claim block.query.rounding.is_missed_by(x, kind_of(boundary), scale_bits + 2 - width)

  spec offset = above_boundary(x, boundary)
  spec far = if height < 0 { -offset } else { offset }
  height_gives_bits(
    x,
    far,
    scale_bits,
    height.abs() - block.error,
    height.abs() + block.error,
    width,
  )
  boundary_gives_floats(x, boundary)
}

// The threshold, in the units of a height.
proof fn threshold_gives_height(x: Point, far: Int, scale_bits: Int, min_bits: Int) {
  spec threshold = max(scale_bits + 2 - min_bits, 0)

  require 63 <= scale_bits <= 64, far >= 0, min_bits >= 1, x.needs_at_least(min_bits, far)

  claim far * (1 << scale_bits) < (1 << threshold) * x.ulp

  spec bits = scale_bits + 2 - threshold
  pow2_grows(bits, min_bits)
  pow2_of_sum(bits, threshold)
  pow2_is_shift(threshold)
  prove far * pow2(bits) * pow2(threshold) < 4 * x.ulp * pow2(threshold)
}

// The cubic is near `boundary`, which is the only one that's within half a turn of it.
proof fn near_boundary_is_cubics(
  block: Approximation,
  step: Int,
  boundary: Int,
  x: Point,
  near: Int,
) {
  spec query = block.query

  require block.follows(step, boundary, x), query.rounding.changes_at(kind_of(near))
  require x.needs_at_least(query.min_bits, above_boundary(x, near).abs())

  claim block.curve.has_near(step)

  spec scale_bits = 63 + boundaries_per_ulp_bits(query)
  spec threshold = 1 << threshold_bits(query)
  threshold_gives_height(x, above_boundary(x, near).abs(), scale_bits, query.min_bits)
  spec gap = (block.exact_height(step) - (near - boundary) * (1 << scale_bits)).abs()
  prove gap * x.ulp <= (block.error + threshold) * x.ulp
  prove gap <= block.error + threshold
  prove threshold <= 1 << 62
  prove near == boundary
}
