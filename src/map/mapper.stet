// Splits boxes of poses until the bounds settle each one, or it's too small to split.
//
// What happens to a box depends on that box alone, so the map is the same in whatever order, and on
// whatever thread, its pieces are worked on.
part definition, regions, true_verdicts, walk, proofs/definition, proofs/regions, proofs/walk

import ../geometry/grid { Axis, Grid, Point, PoseBox, Side, Sides, axis_count }
import ../geometry/inner_bounds { Splits }
import ../geometry/interval { Interval }
import ../geometry/leg_lanes { Fits, LegLanes, Offsets, Span }
import ../geometry/platform {
  Attitude, ExactPose, Fit, Limit, Platform, Stop, VectorBounds, leg_count,
}
import ../geometry/trig { PackedTurn, Turn }
import ./batch { Batch, Mark, VerdictCode }

pub type Verdict = reachable | impossible(Limit) | uncertain

pub data MarkedBox { box: PoseBox, verdict: Verdict }

// Bit i stands for the leg at index i.
type LegSet = u8 where it < 1 << leg_count

const all_legs: LegSet = (1 << leg_count) - 1

// A box that's still to be mapped. Only its open legs need bounds, since the others were found to
// be within their limits over a box that includes it. Near an edge, that usually leaves one.
pub type Piece { pub readonly box: PoseBox, open_legs: LegSet }

// Between them, these cover the piece that was worked on.
pub data Progress { marked: List<MarkedBox> = [], unfinished: List<Piece> = [] }

pub spec fn Progress.times_covered(self, point: Point) -> Int {
  @marked.sum(marked => marked.box.times_covered(point))
    + @unfinished.sum(piece => piece.box.times_covered(point))
}

// A side with this many poses, or fewer, isn't split.
pub type Resolution = Int where it >= 1

pub type Mapper {
  pub readonly platform: Platform,
  pub readonly grid: Grid,
  pub readonly resolution: Resolution,
  // How far one step along each axis can move a mount.
  pub readonly step_lengths: [Int; axis_count],
  leg_lanes: LegLanes,
}
  claim @leg_lanes.is_of(@platform)
  claim every axis in 0..axis_count {
    0 <= @step_lengths[axis] <= @grid.ranges[axis].step * 2 * grid.max_length
  }

// The bounds that depend only on a piece's angles, which its halves can often reuse. Only the open
// legs' offsets are kept up to date.
type Orientation { attitude: Attitude, offsets: [VectorBounds; leg_count] }

type Decision = mark(Verdict) | split(Axis, open_legs: LegSet)

pub fn Mapper.new(platform: Platform, grid: Grid, resolution: Resolution = 1) -> Mapper {
  claim result.platform == platform and result.grid == grid and result.resolution == resolution

  var radius = 0
  for leg in platform.legs {
    radius = max(radius, leg.cabin.sum(coordinate => coordinate.units * coordinate.units).isqrt())
  }

  var step_lengths = [0; axis_count]
  for axis in Axis.all {
    step = grid.range(axis).step

    // These are in 57,296ths of a length's unit, as there are that many angle units in a radian.
    step_lengths[Int(axis)] = step * if axis.is_angle { radius } else { trig.radian }
  }

  Mapper { platform, grid, resolution, step_lengths, leg_lanes: LegLanes(platform) }
}

pub fn Mapper.whole(self) -> Piece {
  claim result.box == @grid.whole() and @is_sound(result)

  Piece { box: @grid.whole(), open_legs: all_legs }
}

// Maps the piece until `budget` boxes have been marked, and hands back the rest.
pub fn Mapper.split_plainly(self, piece: Piece, budget: Int) -> Progress {
  require budget > 0, @grid.has(piece.box)
  claim never panics except ["deep recursion"]
  claim if @is_sound(piece) { @carries_on(piece, result.marked, result.unfinished) }

  // No pose of the piece is lost or repeated, and no other pose is added.
  claim every point: Point {
    result.times_covered(point) == piece.box.times_covered(point)
  }

  claim if @is_sound(piece) {
    every marked in result.marked { @is_true(marked) }
  } by {
    map_is_true(self, piece.box)
  }

  var progress = Progress {}
  @subdivide(piece, @orientation(piece), budget, edit progress)
  progress
}

// Marks the piece or splits it once.
pub fn Mapper.step(self, piece: Piece) -> Progress {
  require @grid.has(piece.box)
  claim never panics
  claim if @is_sound(piece) { @carries_on(piece, result.marked, result.unfinished) }
  claim every point: Point {
    result.times_covered(point) == piece.box.times_covered(point)
  }

  claim if @is_sound(piece) {
    every marked in result.marked { @is_true(marked) }
  } by {
    map_is_true(self, piece.box)
  }

  match @decide(piece, @orientation(piece)) {
    :mark(verdict) => Progress { marked: [MarkedBox { box: piece.box, verdict }] }
    :split(axis, open_legs) => {
      (lower, upper) = @halves(piece.box, axis, open_legs)
      Progress { unfinished: [lower, upper] }
    }
  }
}

// Returns the map's box for each pose, by making only the splits that lead to it. It's quickest if
// each pose is near the one before.
pub fn Mapper.boxes_at(self, points: [Point]) -> List<MarkedBox> {
  require points.all(point => @grid.whole().has(point))
  claim never panics
  claim result.size == points.size
  claim every i in 0..points.size { result[i].box.has(points[i]) and @map().has(result[i]) }
  claim every marked in result { @is_true(marked) } by { map_is_true(self, @grid.whole()) }

  // Each half that's passed on the way to a box is kept, as a later pose may be in it.
  var passed = List<Piece>(), found = List<MarkedBox>()
  for at, point in points {
    invariant found.size == at and every other in passed { @is_on_map(other) }
    invariant every i in 0..at { found[i].box.has(points[i]) and @map().has(found[i]) }

    if found.last() is some(last) and last.box.has(point) {
      found.push(last)
      continue
    }

    var piece = @whole()
    while passed.pop() is some(other) {
      invariant every rest in passed { @is_on_map(rest) }

      if other.box.has(point) {
        piece = other
        break
      }
    }

    found.push(@descend(piece, point, edit passed))
  }

  found
}

fn Mapper.descend(self, start: Piece, point: Point, edit passed: List<Piece>) -> MarkedBox {
  proved require @is_on_map(start),
    start.box.has(point),
    every other in passed { @is_on_map(other) }
  claim never panics
  claim result.box.has(point) and @map().has(result)
  claim every other in passed { @is_on_map(other) }

  var piece = start, orientation = @orientation(start)
  loop {
    invariant @is_oriented(orientation, piece) and @is_on_map(piece) and piece.box.has(point)
    decreases piece.box.extent()

    match @decide(piece, orientation) {
      :mark(verdict) => return MarkedBox { box: piece.box, verdict }
      :split(axis, open_legs) => {
        (lower, upper) = @halves(piece.box, axis, open_legs)
        spec box = piece.box
        is_lower = point[Int(axis)] <= lower.box.side(axis).last
        piece = if is_lower { lower } else { upper }
        passed.push(if is_lower { upper } else { lower })
        proof halves_differ_along(self, box, axis)
        if axis.is_angle { @narrow(edit orientation, piece, axis) }
      }
    }
  }
}

// Each level halves a side, so the grid's size keeps this to under 70 levels.
fn Mapper.subdivide(
  self,
  piece: Piece,
  orientation: Orientation,
  budget: Int,
  edit progress: Progress,
) {
  proved require @is_oriented(orientation, piece)
  proved require progress.unfinished.is_empty() or progress.marked.size >= budget
  claim never panics except ["deep recursion"]
  claim progress.unfinished.is_empty() or progress.marked.size >= budget
  claim every point: Point {
    progress.times_covered(point)
      == (old progress).times_covered(point) + piece.box.times_covered(point)
  }

  claim if @is_sound(piece) {
    progress.marked + @map_of_all(progress.unfinished)
      == old progress.marked + @map_of_all(old progress.unfinished) + @map_of(piece.box)
  }

  claim if @is_sound(piece) and every rest in old progress.unfinished { @is_sound(rest) } {
    every rest in progress.unfinished { @is_sound(rest) }
  }

  if progress.marked.size >= budget { return progress.unfinished.push(piece) }
  match @decide(piece, orientation) {
    :mark(verdict) => progress.marked.push(MarkedBox { box: piece.box, verdict })
    :split(axis, open_legs) => {
      (lower, upper) = @halves(piece.box, axis, open_legs)
      if axis.is_angle {
        var narrowed = orientation
        @narrow(edit narrowed, lower, axis)
        @subdivide(lower, narrowed, budget, edit progress)
        @narrow(edit narrowed, upper, axis)
        @subdivide(upper, narrowed, budget, edit progress)
      } else {
        @subdivide(lower, orientation, budget, edit progress)
        @subdivide(upper, orientation, budget, edit progress)
      }
    }
  }
}

inline fn Mapper.halves(self, box: PoseBox, axis: Axis, open_legs: LegSet) -> (Piece, Piece) {
  require box.side(axis).size() > 1
  claim never panics
  claim result.0 == Piece { box: box.halves(axis).0, open_legs }
  claim result.1 == Piece { box: box.halves(axis).1, open_legs }
  claim if @grid.has(box) { @grid.has(result.0.box) and @grid.has(result.1.box) }
  claim if @is_sound(Piece { box, open_legs }) { @is_sound(result.0) and @is_sound(result.1) } by {
    part_is_sound(self, Piece { box, open_legs }, result.0.box)
    part_is_sound(self, Piece { box, open_legs }, result.1.box)
  }

  (lower, upper) = box.halves(axis)
  (Piece { box: lower, open_legs }, Piece { box: upper, open_legs })
}

inline fn Mapper.decide(self, piece: Piece, orientation: Orientation) -> Decision {
  proved require @is_oriented(orientation, piece)
  claim never panics
  claim if result is :split(axis, open_legs) {
    piece.box.side(axis).size() > 1 and every leg in 0..leg_count {
      if has_leg(open_legs, leg) { has_leg(piece.open_legs, leg) }
    }
  }

  claim if @is_sound(piece) { @is_decided(piece.box, result) }

  position = @position(piece.box)
  var open_legs: LegSet = 0, remaining = piece.open_legs
  while remaining != 0 {
    invariant every leg in 0..leg_count {
      if has_leg(open_legs, leg) or has_leg(remaining, leg) { has_leg(piece.open_legs, leg) }
    }

    invariant every leg in 0..leg_count {
      if has_leg(piece.open_legs, leg) and not has_leg(remaining, leg) {
        @fit(piece.box, leg) == if has_leg(open_legs, leg) { Fit.undecided } else { Fit.within }
      }
    }

    invariant remaining < 1 << leg_count and open_legs & remaining == 0

    leg = remaining.trailing_zeros()
    prove @fit(piece.box, leg) == @platform.legs[leg].fit(orientation.offsets[leg], position)
    prove every lower in 0..leg { not has_leg(remaining, lower) }
    proof first_limit_is_named(self, piece.box, leg)
    match @platform.legs[leg].fit(orientation.offsets[leg], position) {
      :within => {}
      :undecided => open_legs |= 1 << leg
      :too_short => return :mark(:impossible(Limit { leg: u8(leg), stop: :too_short }))
      :too_long => return :mark(:impossible(Limit { leg: u8(leg), stop: :too_long }))
    }

    remaining &= remaining - 1
  }

  if open_legs == 0 { return :mark(:reachable) }
  proof open_box_is_split(self, piece.box, open_legs.trailing_zeros())
  axis = @axis_to_split(piece.box) else return :mark(:uncertain)
  :split(axis, open_legs)
}

// Picks the side along which a mount can move the farthest, since it loosens the bounds the most.
pub inline fn Mapper.axis_to_split(self, box: PoseBox) -> Axis? {
  claim result == @widest_axis(box)

  var chosen: Axis? = none, longest = -1
  for axis in Axis.all {
    size = box.side(axis).size()
    length = (size - 1) * @step_lengths[Int(axis)]
    if size > @resolution and length > longest { (chosen, longest) = (axis, length) }
  }

  chosen
}

pub inline fn Mapper.position(self, box: PoseBox) -> VectorBounds {
  claim if @grid.has(box) { result.is_within(grid.max_length) }

  VectorBounds { x: @grid.span(box, :x), y: @grid.span(box, :y), z: @grid.span(box, :z) }
}

pub inline fn Mapper.attitude(self, box: PoseBox) -> Attitude {
  require @grid.has(box)
  claim never panics
  claim result.is_in_range()

  Attitude {
    roll: Turn.over(@grid.span(box, :roll)),
    pitch: Turn.over(@grid.span(box, :pitch)),
    yaw: Turn.over(@grid.span(box, :yaw)),
  }
}

fn Mapper.orientation(self, piece: Piece) -> Orientation {
  proved require @grid.has(piece.box)
  claim never panics
  claim @is_oriented(result, piece)

  attitude = @attitude(piece.box)
  var offsets = [@platform.legs[0].offset(attitude); leg_count]
  for leg in 1..leg_count { offsets[leg] = @platform.legs[leg].offset(attitude) }
  Orientation { attitude, offsets }
}

// Updates an orientation for a piece whose angles differ from it along just one axis.
fn Mapper.narrow(self, edit orientation: Orientation, piece: Piece, axis: Axis) {
  require axis.is_angle
  proved require @grid.has(piece.box)
  proved require agree_apart_from(axis, orientation.attitude, @attitude(piece.box))
  claim never panics
  claim @is_oriented(orientation, piece)

  turn = Turn.over(@grid.span(piece.box, axis))
  match axis {
    :roll => orientation.attitude.roll = turn
    :pitch => orientation.attitude.pitch = turn
    else => orientation.attitude.yaw = turn
  }

  var remaining = piece.open_legs
  while remaining != 0 {
    invariant remaining <= all_legs and orientation.attitude == @attitude(piece.box)
    invariant every leg in 0..leg_count {
      if has_leg(piece.open_legs, leg) and not has_leg(remaining, leg) {
        orientation.offsets[leg] == @platform.legs[leg].offset(orientation.attitude)
      }
    }

    leg = remaining.trailing_zeros()
    orientation.offsets[leg] = @platform.legs[leg].offset(orientation.attitude)
    remaining &= remaining - 1
  }
}
