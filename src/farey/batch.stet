// Takes a batch of curves through their frames, and looks into whatever the lanes can't rule out.
part of farey

// Some of a batch's lanes. Bit i is for the batch's curve i, which has lane i % lanes of group
// i / lanes.
type LaneSet = u64

// Turns a mask of one group's lanes into a LaneSet.
inline fn in_group(g: Int, mask: u32) -> LaneSet { u64(mask) << (g * lanes) }

// The lanes' fractions before each of a frame's moves, and after the last.
type Trail = [[Fractions; groups]; max_moves + 1]

// Searches `count` curves from `first_index` on, a frame at a time. A lane is *live* from when it's
// given a curve until it has passed that curve's end.
simd fn search_batch(first_index: Size, count: Size, edit found: Found) {
  require count <= batch_size

  // These are locals so that their rows are aligned.
  var shapes = [Shapes {}; groups], frames = [Frames {}; groups], scratch = [Scratch {}; groups]
  var trail: Trail = [[Fractions {}; groups]; max_moves + 1]
  var (live, moves) =
    set_up_lanes(first_index, count, edit shapes, edit frames, edit trail[0], edit found)
  loop {
    (past_end, in_doubt) =
      start_frames(count.ceil_div(lanes), edit shapes, edit frames, edit trail[0])
    live &= ~past_end
    if live == 0 { return }

    settle_doubts(in_doubt & live, edit frames, edit trail[0], first_index, edit found)
    flags = make_moves(moves, live, frames, edit trail, edit scratch)
    follow_up(flags, frames, trail, first_index, edit found)
    trail[0] = trail[moves]
  }
}

// Gives each curve a lane, or leaves it to the plain sieve. Returns the lanes that got one, and how
// many moves to make in each frame.
inline fn set_up_lanes(
  first_index: Size,
  count: Size,
  edit shapes: [Shapes; groups],
  edit frames: [Frames; groups],
  edit fractions: [Fractions; groups],
  edit found: Found,
) -> (LaneSet, Moves) {
  var live: LaneSet = 0, moves: Moves = max_moves
  for i in 0..count {
    curve = found.curves[first_index + i]
    if Shape.of(curve) is some(shape) {
      // The lanes move together, and their curves are alike, so the first one chooses for all.
      if live == 0 { moves = shape.best_moves() }
      (g, k) = (i / lanes, i % lanes)
      shapes[g].put(k, shape, moves, edit frames[g], edit fractions[g])
      live |= u64(1) << i
    } else {
      found.search_plainly(first_index + i, 0, curve.count)
    }
  }

  (live, moves)
}

// Gives each lane a new frame. Returns the lanes that have passed their curves' ends, and those
// that are in doubt.
inline fn start_frames(
  used_groups: Int,
  edit shapes: [Shapes; groups],
  edit frames: [Frames; groups],
  edit fractions: [Fractions; groups],
) -> (LaneSet, LaneSet) {
  var past_end: LaneSet = 0, in_doubt: LaneSet = 0
  for g in 0..used_groups { shapes[g].choose_origins(fractions[g], edit frames[g]) }
  for g in 0..used_groups { past_end |= in_group(g, shapes[g].describe(edit frames[g])) }
  for g in 0..used_groups {
    in_doubt |= in_group(g, shapes[g].start(edit fractions[g], edit frames[g]))
  }

  (past_end, in_doubt)
}

// The levels that a frame's moves couldn't rule out.
data Flags {
  // For each move, the lanes that had such a level.
  lanes_by_move: [LaneSet; max_moves] = [0; max_moves],
  // Bit n is set if move n had any, so that one loop can go straight from each flag to the next.
  moves: u64 = 0,
}

inline fn make_moves(
  moves: Moves,
  live: LaneSet,
  frames: [Frames; groups],
  edit trail: Trail,
  edit scratch: [Scratch; groups],
) -> Flags {
  var flags = Flags {}
  for at in 0..moves {
    flags.lanes_by_move[at] = move(frames, trail[at], edit trail[at + 1], edit scratch) & live
    flags.moves |= u64(Int(flags.lanes_by_move[at] != 0)) << at
  }

  flags
}

// Looks closer at each flagged level, with the fractions that its lane had at that move.
inline fn follow_up(
  take flags: Flags,
  frames: [Frames; groups],
  trail: Trail,
  first_index: Size,
  edit found: Found,
) {
  var left = take flags
  while left.moves != 0 {
    at = masks.first_set_bit(left.moves)
    i = take_first(edit left.lanes_by_move[at])

    // A move's bit is cleared along with its last lane.
    left.moves ^= u64(Int(left.lanes_by_move[at] == 0)) << at
    (g, k) = (i / lanes, i % lanes)
    look_closer(frames[g], trail[at][g], k, first_index + i, edit found)
  }
}

// Removes the first lane of a set that isn't empty, and returns it.
inline fn take_first(edit set: LaneSet) -> Int {
  i = masks.first_set_bit(set)
  set = masks.clear_first_set_bit(set)
  i
}

inline fn settle_doubts(
  in_doubt: LaneSet,
  edit frames: [Frames; groups],
  edit fractions: [Fractions; groups],
  first_index: Size,
  edit found: Found,
) {
  var left = in_doubt
  while left != 0 {
    i = take_first(edit left)
    (g, k) = (i / lanes, i % lanes)
    settle_doubt(edit frames[g], edit fractions[g], k, first_index + i, edit found)
  }
}

// Searches the first stretch of a lane's frame for it, and has it wait at the next one.
fn settle_doubt(
  edit frames: Frames,
  edit fractions: Fractions,
  k: Lane,
  index: Size,
  edit found: Found,
) {
  (stride, stride_before) = (whole_of(fractions.stride[k]), whole_of(fractions.stride_before[k]))
  (start, end) = frames.first_stretch(k, fractions.stride[k], found.curves[index].count)
  found.search_stretch(index, stride, stride_before, start, end)

  order = whole_of(frames.order[k].floor())
  fractions.stride[k] = F32(order - (order + stride_before) % stride)
  fractions.stride_before[k] = F32(stride)
  (fractions.index_before[k], fractions.index[k]) = (0.0, 1.0)
  fractions.tested_to[k] = lowest_height
  frames.park(k)
}

// Returns the steps at which a frame's first stretch starts and ends.
inline fn Frames.first_stretch(self, k: Lane, stride: F32, count: StepCount) -> (Int, Int) {
  bound = Bound.of(self, k, 1.0 / stride, @touch[k])

  // The cubic term moves the stretch's ends.
  (scale, reach) = (F64(@scale[k]), F64(bound.reach))
  drift = (1.5 * F64(@cubic_error[k]) * reach).min_ignoring_nan(0.04) * reach
  radius = (F64(bound.radius) + drift) * scale + @slack(k, bound)
  center = @origin[k] + F64(@touch[k]) * scale
  ((center - radius).to_int_clamped(0, count), (center + radius + 1.0).to_int_clamped(0, count))
}

// Bounds how many steps a place in the stretch is off by, for rounding.
inline fn Frames.slack(self, k: Lane, bound: Bound) -> F64 {
  F64(10.0 * unit_error * (@touch[k].abs() + bound.reach) * @scale[k]) + 0.001
}

// Tries the steps at a level that a lane couldn't rule out.
fn look_closer(frames: Frames, fractions: Fractions, k: Lane, index: Size, edit found: Found) {
  level = Level.of(frames, fractions, k)
  bound = Bound.of(frames, k, level.inverse, level.touch)
  (scale, error, slack) = (F64(frames.scale[k]), F64(bound.error), frames.slack(k, bound))

  // The curve is at this level once on each side of where the line touches it.
  height = F64(level.height * level.inverse)
  inner = (height - error).max_ignoring_nan(0.0).sqrt() * scale - slack
  outer = (height + error).max_ignoring_nan(0.0).sqrt() * scale + slack
  stride = fractions.stride[k]
  dropped = (stride * frames.value_high[k]).round_half_even()
  on_level = -F64(fractions.stride_before[k]) * F64(level.number + dropped)
  steps = Steps {
    first: whole_of(frames.origin[k] + on_level),
    stride: whole_of(stride),
    inverse_stride: 1.0 / F64(stride),
  }

  center = F64(level.touch) * scale - on_level
  found.try_between(index, steps, center - outer, center - inner)
  found.try_between(index, steps, center + inner, center + outer)
}
