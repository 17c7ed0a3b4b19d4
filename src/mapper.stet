// Splits boxes of poses until the bounds settle each one, or it's too small to split.
//
// What happens to a box depends on that box alone, so the map is the same in whatever order, and on
// whatever thread, its pieces are worked on.
part true_verdicts, walk

import ./batch { Batch, Mark, Sides }
import ./fraction { Fraction }
import ./grid { Axis, Grid, Point, PoseBox, Side, axis_count }
import ./layer
import ./leg_lanes { Fits, LegLanes, Offsets, Span }
import ./platform { Attitude, ExactPose, Limit, Platform, Stop, VectorBounds, leg_count }
import ./trig { PackedTurn, Turn }

pub type Verdict = reachable | impossible(Limit) | uncertain

pub data MarkedBox { box: PoseBox, verdict: Verdict }

// Bit i stands for the leg at index i.
type LegSet = u8 where it < 1 << leg_count

const all_legs: LegSet = (1 << leg_count) - 1

// A box that's still to be mapped. Only its open legs need bounds, since the others were found to
// be within their limits over a box that includes it. Near an edge, that usually leaves one.
pub type Piece { pub readonly box: PoseBox, open_legs: LegSet }

// Between them, these cover the piece that was worked on.
pub data Progress { marked: List<MarkedBox> = [], unfinished: List<Piece> = [] }

pub spec fn Progress.times_covered(self, point: Point) -> Int {
  @marked.sum(marked => marked.box.times_covered(point))
    + @unfinished.sum(piece => piece.box.times_covered(point))
}

// A side with this many poses, or fewer, isn't split.
pub type Resolution = Int where it >= 1

pub type Mapper {
  pub readonly platform: Platform,
  pub readonly grid: Grid,
  pub readonly resolution: Resolution,
  // How far one step along each axis can move a mount.
  pub readonly step_lengths: [Int; axis_count],
  leg_lanes: LegLanes,
}

// The bounds that depend only on a piece's angles, which its halves can often reuse. Only the open
// legs' offsets are kept up to date.
type Orientation { attitude: Attitude, offsets: [VectorBounds; leg_count] }

type Decision = mark(Verdict) | split(Axis, open_legs: LegSet)

pub fn Mapper.new(platform: Platform, grid: Grid, resolution: Resolution = 1) -> Mapper {
  var radius = 0
  for leg in platform.legs {
    radius = max(radius, leg.cabin.sum(coordinate => coordinate.units * coordinate.units).isqrt())
  }

  var step_lengths = [0; axis_count]
  for axis in Axis.all {
    step = grid.range(axis).step

    // These are in 57,296ths of a length's unit, as there are that many angle units in a radian.
    step_lengths[Int(axis)] = step * if axis.is_angle { radius } else { 57_296 }
  }

  Mapper { platform, grid, resolution, step_lengths, leg_lanes: LegLanes(platform) }
}

pub fn Mapper.whole(self) -> Piece {
  claim every pose: ExactPose { @is_sound_at(result, pose) }

  Piece { box: @grid.whole(), open_legs: all_legs }
}

// Maps the piece until `budget` boxes have been marked, and hands back the rest.
//
// This is the version that's proved, and that `work_on` and the blocks are compared with.
pub fn Mapper.plain_work_on(self, piece: Piece, budget: Int) -> Progress {
  require budget > 0

  // No pose of the piece is lost or repeated, and no other pose is added.
  claim every point: Point {
    result.times_covered(point) == piece.box.times_covered(point)
  }

  claim every pose: ExactPose {
    if @is_sound_at(piece, pose) { @is_right_at(result, pose) }
  }

  var progress = Progress {}
  @subdivide(piece, @orientation(piece), budget, edit progress)
  progress
}

// Marks the piece or splits it once.
pub fn Mapper.step(self, piece: Piece) -> Progress {
  claim every point: Point {
    result.times_covered(point) == piece.box.times_covered(point)
  }

  claim every pose: ExactPose {
    if @is_sound_at(piece, pose) { @is_right_at(result, pose) }
  }

  match @decide(piece, @orientation(piece)) {
    :mark(verdict) => Progress { marked: [MarkedBox { box: piece.box, verdict }] }
    :split(axis, open_legs) => {
      (lower, upper) = @halves(piece.box, axis, open_legs)
      Progress { unfinished: [lower, upper] }
    }
  }
}

// Returns the map's box for each pose, by making only the splits that lead to it. It's quickest if
// each pose is near the one before.
pub fn Mapper.boxes_at(self, points: [Point]) -> List<MarkedBox> {
  require points.all(point => @grid.whole().has(point))

  // Each half that's passed on the way to a box is kept, as a later pose may be in it.
  var passed = List<Piece>(), found = List<MarkedBox>()
  for point in points {
    if found.last() is some(last) and last.box.has(point) {
      found.push(last)
      continue
    }

    var piece = @whole()
    while passed.pop() is some(other) {
      if other.box.has(point) {
        piece = other
        break
      }
    }

    found.push(@descend(piece, point, edit passed))
  }

  found
}

fn Mapper.descend(self, start: Piece, point: Point, edit passed: List<Piece>) -> MarkedBox {
  var piece = start, orientation = @orientation(start)
  loop {
    match @decide(piece, orientation) {
      :mark(verdict) => return MarkedBox { box: piece.box, verdict }
      :split(axis, open_legs) => {
        (lower, upper) = @halves(piece.box, axis, open_legs)
        is_lower = point[Int(axis)] <= lower.box.side(axis).last
        piece = if is_lower { lower } else { upper }
        passed.push(if is_lower { upper } else { lower })
        if axis.is_angle { @narrow(edit orientation, piece, axis) }
      }
    }
  }
}

// Each level halves a side, so the grid's size keeps this to under 70 levels.
fn Mapper.subdivide(
  self,
  piece: Piece,
  orientation: Orientation,
  budget: Int,
  edit progress: Progress,
) {
  claim every point: Point {
    progress.times_covered(point)
      == (old progress).times_covered(point) + piece.box.times_covered(point)
  }

  claim every pose: ExactPose {
    if @is_right_at(old progress, pose)
        and @is_sound_at(piece, pose)
        and (not @covers(piece.box, pose) or @bounds(orientation, piece.open_legs, pose)) {
      @is_right_at(progress, pose)
    }
  }

  if progress.marked.size >= budget { return progress.unfinished.push(piece) }
  match @decide(piece, orientation) {
    :mark(verdict) => progress.marked.push(MarkedBox { box: piece.box, verdict })
    :split(axis, open_legs) => {
      (lower, upper) = @halves(piece.box, axis, open_legs)
      if axis.is_angle {
        var narrowed = orientation
        @narrow(edit narrowed, lower, axis)
        @subdivide(lower, narrowed, budget, edit progress)
        @narrow(edit narrowed, upper, axis)
        @subdivide(upper, narrowed, budget, edit progress)
      } else {
        @subdivide(lower, orientation, budget, edit progress)
        @subdivide(upper, orientation, budget, edit progress)
      }
    }
  }
}

inline fn Mapper.halves(self, box: PoseBox, axis: Axis, open_legs: LegSet) -> (Piece, Piece) {
  require box.side(axis).size() > 1
  claim result.0.open_legs == open_legs and result.1.open_legs == open_legs
  claim every pose: ExactPose {
    if @covers(result.0.box, pose) or @covers(result.1.box, pose) { @covers(box, pose) }
  }

  (lower, upper) = box.halves(axis)

  // Along each axis, a half spans only values that the whole box does.
  prove every along: Axis, value: Fraction {
    if @grid.covers(lower, along, value) or @grid.covers(upper, along, value) {
      @grid.covers(box, along, value)
    }
  }

  (Piece { box: lower, open_legs }, Piece { box: upper, open_legs })
}

inline fn Mapper.decide(self, piece: Piece, orientation: Orientation) -> Decision {
  claim every pose: ExactPose {
    if @covers(piece.box, pose)
        and @is_sound_at(piece, pose)
        and @bounds(orientation, piece.open_legs, pose) {
      match result {
        :mark(verdict) => @is_true_at(verdict, pose)
        :split(_, open_legs) =>
          @are_others_within(open_legs, pose) and @bounds(orientation, open_legs, pose)
      }
    }
  }

  position = VectorBounds {
    x: @grid.span(piece.box, :x),
    y: @grid.span(piece.box, :y),
    z: @grid.span(piece.box, :z),
  }

  var open_legs: LegSet = 0, remaining = piece.open_legs
  while remaining != 0 {
    invariant every leg in 0..leg_count {
      if has_leg(open_legs, leg) or has_leg(remaining, leg) { has_leg(piece.open_legs, leg) }
    }

    invariant every pose: ExactPose {
      if @covers(piece.box, pose)
          and @is_sound_at(piece, pose)
          and @bounds(orientation, piece.open_legs, pose) {
        every leg in 0..leg_count {
          has_leg(open_legs, leg)
            or has_leg(remaining, leg)
            or @platform.legs[leg].has_fit(pose, :within)
        }
      }
    }

    leg = remaining.trailing_zeros()
    match @platform.legs[leg].fit(orientation.offsets[leg], position) {
      :within => {}
      :undecided => open_legs |= 1 << leg
      :too_short => return :mark(:impossible(Limit { leg: u8(leg), stop: :too_short }))
      :too_long => return :mark(:impossible(Limit { leg: u8(leg), stop: :too_long }))
    }

    remaining &= remaining - 1
  }

  if open_legs == 0 { return :mark(:reachable) }
  axis = @axis_to_split(piece.box) else return :mark(:uncertain)
  :split(axis, open_legs)
}

// Picks the side along which a mount can move the farthest, since it loosens the bounds the most.
pub inline fn Mapper.axis_to_split(self, box: PoseBox) -> Axis? {
  var chosen: Axis? = none, longest = -1
  for axis in Axis.all {
    size = box.side(axis).size()
    length = (size - 1) * @step_lengths[Int(axis)]
    if size > @resolution and length > longest { (chosen, longest) = (axis, length) }
  }

  chosen
}

pub inline fn Mapper.attitude(self, box: PoseBox) -> Attitude {
  Attitude {
    roll: Turn.over(@grid.span(box, :roll)),
    pitch: Turn.over(@grid.span(box, :pitch)),
    yaw: Turn.over(@grid.span(box, :yaw)),
  }
}

fn Mapper.orientation(self, piece: Piece) -> Orientation {
  claim every pose: ExactPose {
    if @covers(piece.box, pose) { @bounds(result, all_legs, pose) }
  }

  attitude = @attitude(piece.box)
  var offsets = [@platform.legs[0].offset(attitude); leg_count]
  for leg in 1..leg_count { offsets[leg] = @platform.legs[leg].offset(attitude) }
  Orientation { attitude, offsets }
}

// Updates an orientation for a piece whose angles differ from it along just one axis.
fn Mapper.narrow(self, edit orientation: Orientation, piece: Piece, axis: Axis) {
  require axis.is_angle
  claim agree_apart_from(axis, orientation.attitude, old orientation.attitude)
  claim every pose: ExactPose, wider: Attitude {
    if @covers(piece.box, pose)
        and wider.has(pose.attitude)
        and agree_apart_from(axis, wider, old orientation.attitude) {
      @bounds(orientation, piece.open_legs, pose)
    }
  }

  turn = Turn.over(@grid.span(piece.box, axis))
  match axis {
    :roll => orientation.attitude.roll = turn
    :pitch => orientation.attitude.pitch = turn
    else => orientation.attitude.yaw = turn
  }

  var remaining = piece.open_legs
  while remaining != 0 {
    leg = remaining.trailing_zeros()
    orientation.offsets[leg] = @platform.legs[leg].offset(orientation.attitude)
    remaining &= remaining - 1
  }
}
