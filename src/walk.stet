// The quick way to split a piece, which marks the same boxes in the same order as `plain_work_on`.
//
// A box of positions is always split in the same way, whatever the angles are, and so is a box of
// angles. So each is split and bounded just once, and the walk only has to choose which goes next.
part of mapper

// How a box of positions or of angles is split. The one with the higher priority goes first, unless
// that's negative. Its halves are side by side in the walk's lists, once they've been needed.
data Fork { priority: Int, lower_half: u32 = 0 }

// The lists on each line are in step with the batch's positions, or with its angles.
type Walk {
  position_forks: List<Fork> = [],
  spans: List<[Span; 3]> = [],
  angle_forks: List<Fork> = [],
  turns: List<[PackedTurn; 3]> = [],
  offsets: List<Offsets> = [],
  batch: Batch = Batch {},
  unfinished: List<Piece> = [],
  budget: Int,
}

// Maps the piece until `budget` boxes have been marked, and hands back the rest.
pub fn Mapper.work_on(self, piece: Piece, budget: Int) -> (Batch, List<Piece>) {
  require budget > 0

  var walk = Walk { budget }
  walk.start(self, piece)
  (take walk.batch, take walk.unfinished)
}

inline fn Mapper.turn(self, i: Int, angles: Sides) -> PackedTurn {
  PackedTurn.of(Turn.over(@grid.ranges[3 + i].span(angles[i])))
}

// A priority's low bits give its axis, and make the first one win a tie, as in `axis_to_split`.
inline fn Mapper.fork(self, sides: Sides, first_axis: Int) -> Fork {
  var priority = -1
  for i in 0..3 {
    (size, axis) = (sides[i].size(), first_axis + i)
    own = 8 * (size - 1) * @step_lengths[axis] + (7 - axis)
    priority = max(priority, if size > @resolution { own } else { -1 })
  }

  Fork { priority }
}

// Returns which of the three sides is split.
inline fn Fork.side(self) -> Int { (7 - @priority % 8) % 3 }

inline fn Walk.add_position(edit self, mapper: Mapper, sides: Sides) {
  var spans = [Span { low: 0, high: 0 }; 3]
  for i in 0..3 {
    span = mapper.grid.ranges[i].span(sides[i])
    spans[i] = Span { low: i32(span.low), high: i32(span.high) }
  }

  @batch.positions.push(sides)
  @position_forks.push(mapper.fork(sides, 0))
  @spans.push(spans)
}

inline fn Walk.add_angles(edit self, mapper: Mapper, sides: Sides, turns: [PackedTurn; 3]) {
  @batch.angles.push(sides)
  @angle_forks.push(mapper.fork(sides, 3))
  @turns.push(turns)
  @offsets.push(mapper.leg_lanes.offsets(turns))
}

fn Walk.halve_position(edit self, mapper: Mapper, position: u32) {
  @position_forks[position].lower_half = u32(@position_forks.size)
  var sides = copy @batch.positions[position]
  i = @position_forks[position].side()
  (lower, upper) = sides[i].halves()
  for half in [lower, upper] {
    sides[i] = half
    @add_position(mapper, sides)
  }
}

fn Walk.halve_angles(edit self, mapper: Mapper, angles: u32) {
  @angle_forks[angles].lower_half = u32(@angle_forks.size)
  var sides = copy @batch.angles[angles], turns = copy @turns[angles]
  i = @angle_forks[angles].side()
  (lower, upper) = sides[i].halves()
  for half in [lower, upper] {
    sides[i] = half
    turns[i] = mapper.turn(i, sides)
    @add_angles(mapper, sides, turns)
  }
}

simd fn Walk.start(edit self, mapper: Mapper, piece: Piece) {
  (sides, angles) = (piece.box.sides, layer.angles_of(piece.box))
  @add_position(mapper, [sides[0], sides[1], sides[2]])
  @add_angles(mapper, angles, [
    mapper.turn(0, angles),
    mapper.turn(1, angles),
    mapper.turn(2, angles),
  ])
  @visit(mapper, 0, 0, piece.open_legs, mapper.leg_lanes.fits(@offsets[0], @spans[0]))
}

inline fn Walk.visit(
  edit self,
  mapper: Mapper,
  position: u32,
  angles: u32,
  open_legs: LegSet,
  fits: Fits,
) {
  if @batch.marks.size >= @budget {
    return @unfinished.push(Piece { box: @batch.box(position, angles), open_legs })
  }

  too_short = fits.too_short & open_legs
  exceeded = too_short | (fits.too_long & open_legs)
  still_open = if exceeded == 0 { fits.not_within & open_legs } else { 0 }
  if still_open != 0 { return @split(mapper, position, angles, still_open) }

  // If no leg is past a limit, this gives the code for reachable.
  leg = (exceeded | (1 << leg_count)).trailing_zeros()
  @batch.marks.push(Mark { position, angles, verdict: u8(2 * leg) + ((too_short >> leg) & 1) })
}

simd fn Walk.split(edit self, mapper: Mapper, position: u32, angles: u32, open_legs: LegSet) {
  (by_position, by_angles) = (@position_forks[position].priority, @angle_forks[angles].priority)
  var lower_position = position
  var lower_angles = angles
  var upper_position = position
  var upper_angles = angles
  if by_position > by_angles {
    if @position_forks[position].lower_half == 0 { @halve_position(mapper, position) }
    lower_position = @position_forks[position].lower_half
    upper_position = lower_position + 1
  } else if by_angles >= 0 {
    if @angle_forks[angles].lower_half == 0 { @halve_angles(mapper, angles) }
    lower_angles = @angle_forks[angles].lower_half
    upper_angles = lower_angles + 1
  } else {
    return @batch.marks.push(Mark { position, angles, verdict: batch.uncertain_code })
  }

  // Both halves are bounded first, so that the processor needn't wait for the second.
  lower_fits = mapper.leg_lanes.fits(@offsets[lower_angles], @spans[lower_position])
  upper_fits = mapper.leg_lanes.fits(@offsets[upper_angles], @spans[upper_position])
  @visit(mapper, lower_position, lower_angles, open_legs, lower_fits)
  @visit(mapper, upper_position, upper_angles, open_legs, upper_fits)
}
