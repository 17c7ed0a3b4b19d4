// The quick way to split a piece, which marks the same boxes in the same order as `split_plainly`.
//
// A box of positions is always split in the same way, whatever the angles are, and so is a box of
// angles. So each is split and bounded just once, and the walk only has to choose which goes next.
part of mapper

// How a box of positions or of angles is split. The one with the higher priority goes first, unless
// that's negative. Its halves are side by side in the walk's lists, once they've been needed.
data Fork { priority: Int, lower_half: u32 = 0 }

// The lists on each line are in step with the batch's positions, or with its angles.
type Walk {
  position_forks: List<Fork> = [],
  spans: List<[Span; 3]> = [],
  angle_forks: List<Fork> = [],
  turns: List<[PackedTurn; 3]> = [],
  offsets: List<Offsets> = [],
  batch: Batch = Batch {},
  unfinished: List<Piece> = [],
  budget: Int,
}

// Maps the piece until `budget` boxes have been marked, and hands back the rest.
pub fn Mapper.walk(self, piece: Piece, budget: Int) -> (Batch, List<Piece>) {
  require budget > 0, @grid.has(piece.box)
  claim never panics except [too_many_boxes, "deep recursion"]
  claim result.0.is_complete() and result.0.is_countable()
  claim if @is_sound(piece) { @carries_on(piece, result.0.listed(), result.1) }

  // No pose of the piece is lost or repeated, and no other pose is added.
  claim every point: Point {
    if @is_sound(piece) {
      result.0.listed().sum(marked => marked.box.times_covered(point))
          + result.1.sum(rest => rest.box.times_covered(point))
        == piece.box.times_covered(point)
    }
  } by {
    progress_covers_once(self, piece, result.0.listed(), result.1, point)
  }

  claim if @is_sound(piece) {
    every marked in result.0.listed() { @is_true(marked) }
  } by {
    map_is_true(self, piece.box)
  }

  var walk = Walk { budget }
  walk.start(self, piece)
  proof batch_is_countable(self, walk)
  (take walk.batch, take walk.unfinished)
}

inline fn Mapper.turn(self, i: Int, angles: Sides) -> PackedTurn {
  require 0 <= i < 3
  proved require @has_sides(angles, 3)
  claim never panics
  claim @is_turn(result, angles, i)

  PackedTurn.of(Turn.over(@grid.ranges[3 + i].span(angles[i])))
}

// A priority's low bits give its axis, and make the first one win a tie, as in `axis_to_split`.
inline fn Mapper.fork(self, sides: Sides, first_axis: Int) -> Fork {
  proved require first_axis == 0 or first_axis == 3, @has_sides(sides, first_axis)
  claim never panics
  claim result.lower_half == 0 and result.priority == @top_priority(sides, first_axis)

  var priority = -1
  for i in 0..3 {
    (size, axis) = (sides[i].size(), first_axis + i)
    own = 8 * (size - 1) * @step_lengths[axis] + (7 - axis)
    priority = max(priority, if size > @resolution { own } else { -1 })
  }

  Fork { priority }
}

// Returns which of the three sides is split.
inline fn Fork.side(self) -> Int { (7 - @priority % 8) % 3 }

// Returns where the next two halves will go.
inline fn next_place(forks: [Fork]) -> u32 {
  if forks.size >= u32.max_value() - 1 { too_many_boxes() }
  u32(forks.size)
}

// This would take a budget of billions, and over 100 GB.
pub fn too_many_boxes() -> never { panic("a walk has too many boxes to number") }

inline fn Walk.add_position(edit self, mapper: Mapper, sides: Sides) {
  proved require mapper.has_sides(sides, 0)
  claim never panics

  var spans = [Span { low: 0, high: 0 }; 3]
  for i in 0..3 {
    span = mapper.grid.ranges[i].span(sides[i])
    spans[i] = Span { low: i32(span.low), high: i32(span.high) }
  }

  @batch.positions.push(sides)
  @position_forks.push(mapper.fork(sides, 0))
  @spans.push(spans)
}

inline fn Walk.add_angles(edit self, mapper: Mapper, sides: Sides, turns: [PackedTurn; 3]) {
  proved require mapper.has_sides(sides, 3), every i in 0..3 { mapper.is_turn(turns[i], sides, i) }
  claim never panics
  claim @batch.angles == old @batch.angles + [sides] and @turns == old @turns + [turns]
  claim @angle_forks == old @angle_forks + [mapper.fork(sides, 3)]
  claim @offsets == old @offsets + [mapper.leg_lanes.offsets(turns)]
  claim mapper.are_offsets(mapper.leg_lanes.offsets(turns), turns, sides)

  @batch.angles.push(sides)
  @angle_forks.push(mapper.fork(sides, 3))
  @turns.push(turns)
  @offsets.push(mapper.leg_lanes.offsets(turns))
}

fn Walk.halve_position(edit self, mapper: Mapper, position: u32) {
  proved require @has_good_positions(mapper), position < @position_forks.size
  proved require @position_forks[position].priority >= 0
  claim never panics except [too_many_boxes]
  claim @has_good_positions(mapper) and (old @batch.positions).is_prefix_of(@batch.positions)
  claim @position_forks[position].lower_half != 0

  @position_forks[position].lower_half = next_place(@position_forks)
  var sides = copy @batch.positions[position]
  i = @position_forks[position].side()
  (lower, upper) = sides[i].halves()
  for half in [lower, upper] {
    sides[i] = half
    @add_position(mapper, sides)
  }
}

fn Walk.halve_angles(edit self, mapper: Mapper, angles: u32) {
  proved require @has_good_angles(mapper), angles < @angle_forks.size
  proved require @angle_forks[angles].priority >= 0
  claim never panics except [too_many_boxes]
  claim @has_good_angles(mapper) and (old @batch.angles).is_prefix_of(@batch.angles)
  claim @angle_forks[angles].lower_half != 0

  @angle_forks[angles].lower_half = next_place(@angle_forks)
  var sides = copy @batch.angles[angles], turns = copy @turns[angles]
  i = @angle_forks[angles].side()
  (lower, upper) = sides[i].halves()
  for half in [lower, upper] {
    sides[i] = half
    turns[i] = mapper.turn(i, sides)
    @add_angles(mapper, sides, turns)
  }
}

simd fn Walk.start(edit self, mapper: Mapper, piece: Piece) {
  proved require self == Walk { budget: @budget }, mapper.grid.has(piece.box)
  claim never panics except [too_many_boxes, "deep recursion"]
  claim @is_good(mapper)
  claim if mapper.is_sound(piece) { mapper.carries_on(piece, @batch.listed(), @unfinished) }

  angles = piece.box.angles()
  @add_position(mapper, piece.box.position())
  @add_angles(mapper, angles, [
    mapper.turn(0, angles),
    mapper.turn(1, angles),
    mapper.turn(2, angles),
  ])
  @visit(mapper, 0, 0, piece.open_legs, @fits(mapper, 0, 0))
}

inline fn Walk.fits(self, mapper: Mapper, position: u32, angles: u32) -> Fits {
  proved require @has_good_positions(mapper), @has_good_angles(mapper), @has_box(position, angles)
  claim never panics
  claim mapper.are_fits(result, @box(position, angles))

  proof lanes_are_the_boxes(
    mapper,
    @batch.positions[position],
    @spans[position],
    @batch.angles[angles],
    @turns[angles],
    @offsets[angles],
  )
  mapper.leg_lanes.fits(@offsets[angles], @spans[position])
}

inline fn Walk.visit(
  edit self,
  mapper: Mapper,
  position: u32,
  angles: u32,
  open_legs: LegSet,
  fits: Fits,
) {
  proved require @is_good(mapper), @has_box(position, angles)
  proved require mapper.are_fits(fits, @box(position, angles))
  claim never panics except [too_many_boxes, "deep recursion"]
  claim @is_good(mapper) and @extends(old self)
  claim @has_added(mapper, old self, Piece { box: (old self).box(position, angles), open_legs })

  if @batch.marks.size >= @budget {
    return @unfinished.push(Piece { box: @batch.box(position, angles), open_legs })
  }

  (still_open, verdict) = judge(fits, open_legs)
  proof judgment_is_right(mapper, Piece { box: @box(position, angles), open_legs }, fits)
  if still_open != 0 { return @split(mapper, position, angles, still_open) }
  @batch.marks.push(Mark { position, angles, verdict })
}

// Returns the legs that are still open, and the verdict if there are none.
inline fn judge(fits: Fits, open_legs: LegSet) -> (LegSet, VerdictCode) {
  claim never panics

  too_long = fits.too_long & open_legs
  exceeded = too_long | (fits.too_short & open_legs)
  still_open = if exceeded == 0 { fits.not_within & open_legs } else { 0 }

  // This is `Limit.rank` with no branch. If no leg is past a limit, it's the code for reachable.
  leg = (exceeded | (1 << leg_count)).trailing_zeros()
  (still_open, u8(2 * leg) + ((too_long >> leg) & 1))
}

simd fn Walk.split(edit self, mapper: Mapper, position: u32, angles: u32, open_legs: LegSet) {
  proved require @is_good(mapper), @has_box(position, angles), @unfinished.is_empty()
  claim never panics except [too_many_boxes, "deep recursion"]
  claim @is_good(mapper) and @extends(old self)
  claim if mapper.settled_verdict((old self).box(position, angles)) is none {
    @has_added(mapper, old self, Piece { box: (old self).box(position, angles), open_legs })
  }

  (by_position, by_angles) = (@position_forks[position].priority, @angle_forks[angles].priority)
  proof priorities_pick_the_widest(mapper, @batch.positions[position], @batch.angles[angles])
  spec before = self
  var lower_position = position
  var lower_angles = angles
  var upper_position = position
  var upper_angles = angles
  if by_position > by_angles {
    if @position_forks[position].lower_half == 0 { @halve_position(mapper, position) }
    lower_position = @position_forks[position].lower_half
    upper_position = lower_position + 1
  } else if by_angles >= 0 {
    if @angle_forks[angles].lower_half == 0 { @halve_angles(mapper, angles) }
    lower_angles = @angle_forks[angles].lower_half
    upper_angles = lower_angles + 1
  } else {
    return @batch.marks.push(Mark { position, angles, verdict: batch.uncertain_code })
  }

  spec box = before.box(position, angles)
  spec lower = Piece { box: @box(lower_position, lower_angles), open_legs }
  spec upper = Piece { box: @box(upper_position, upper_angles), open_legs }
  prove @is_good(mapper) and @extends(before)
  prove mapper.splits_into(box, lower.box, upper.box)
  prove if mapper.is_sound(Piece { box, open_legs }) {
    mapper.is_sound(lower) and mapper.is_sound(upper)
  } by {
    part_is_sound(mapper, Piece { box, open_legs }, lower.box)
    part_is_sound(mapper, Piece { box, open_legs }, upper.box)
  }

  prove @boxes(mapper) == before.boxes(mapper) by { marks_keep_their_meaning(before.batch, @batch) }

  // Both halves are bounded first, so that the processor needn't wait for the second.
  lower_fits = @fits(mapper, lower_position, lower_angles)
  upper_fits = @fits(mapper, upper_position, upper_angles)
  @visit(mapper, lower_position, lower_angles, open_legs, lower_fits)
  prove @box(upper_position, upper_angles) == upper.box
  @visit(mapper, upper_position, upper_angles, open_legs, upper_fits)
}
