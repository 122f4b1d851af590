// Why the strides' equations hold.
part of euclid

// The equation that `reach` describes.
proof fn stride_equation(stride: Int, line: Line, window: Window, t: Int) {
  spec y = wrapped(line.value + line.slope * t)
  spec rise = wrapped(stride * line.slope)
  spec bound = stride.abs() * window.width + rise.abs() * window.radius
  claim if enters(line, window, t) { (stride * y - rise * t).abs() <= bound }
  claim if enters(line, window, t) and bound < 1 << 63 {
    stride * y - rise * t == wrapped(stride * line.value)
  }

  spec k = whole_turns(stride * line.slope) * t - stride * whole_turns(line.value + line.slope * t)

  // The slope cancels, and only whole turns are left.
  prove stride * y - rise * t == stride * line.value + (1 << 64) * k
}

proof fn solve_for_step(u: Int, v: Int, line: Line, window: Window, t: Int) {
  spec p = wrapped(u * line.slope)
  spec q = wrapped(v * line.slope)
  claim if enters(line, window, t)
      and u.abs() * window.width + p.abs() * window.radius < 1 << 63
      and v.abs() * window.width + q.abs() * window.radius < 1 << 63 {
    v * wrapped(u * line.value) - u * wrapped(v * line.value) == (u * q - v * p) * t
  }

  stride_equation(u, line, window, t)
  stride_equation(v, line, window, t)
}

proof fn cross_is_small(u: Int, v: Int, line: Line, window: Window, max_rise: Int, t: Int) {
  spec p = wrapped(u * line.slope)
  spec q = wrapped(v * line.slope)

  require p.abs() <= max_rise, q.abs() <= max_rise
  require max(u.abs(), v.abs()) * window.width + max_rise * window.radius < 1 << 63

  claim if enters(line, window, t) {
    (q * wrapped(u * line.value) - p * wrapped(v * line.value)).abs()
      <= (u.abs() + v.abs()) * max_rise * window.width
  }

  if not enters(line, window, t) { return }
  spec y = wrapped(line.value + line.slope * t)
  stride_equation(u, line, window, t)
  stride_equation(v, line, window, t)

  // In q times the first equation minus p times the second, t cancels.
  prove u * y - p * t == wrapped(u * line.value), v * y - q * t == wrapped(v * line.value)
  prove q * wrapped(u * line.value) - p * wrapped(v * line.value) == (u * q - v * p) * y
  product_bound(u, q, u.abs(), max_rise)
  product_bound(v, p, v.abs(), max_rise)
  product_bound(u * q - v * p, y, (u.abs() + v.abs()) * max_rise, window.width)
}
