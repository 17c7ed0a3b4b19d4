// The choices that make a search along a way quick. None of them can make its answer wrong, so long
// as the two claims here hold. search.stet has what the answer does depend on.
import ../geometry/grid { Axis, Grid, PoseBox, Spans, axis_count }
import ../geometry/interval { Interval }
import ../geometry/platform { Attitude, Leg, Mount }
import ../geometry/trig

pub type Guide {
  // About how far one step along each axis can move the leg's mount.
  step_moves: [Int; axis_count],
  // A box is tiny if none of its sides moves the mount farther than this.
  tiny_move: Int,
  splits: Int = 0,
}

// Guides a search for one of this leg's limits, along the `moving` axis and within `spans`.
pub fn Guide.new(leg: Leg, spans: Spans, mapped: Grid, moving: Axis) -> Guide {
  levers = levers_of(leg, spans)
  var step_moves = levers
  for axis in Axis.all {
    if axis != moving {
      step_moves[Int(axis)] *= mapped.range(axis).step
    } else if not axis.is_angle {
      // The bounds lose nothing along a slide, so splitting it is left until last.
      step_moves[Int(axis)] = 1
    }
  }

  // The close bounds are loose by about the square of a mount's move over its lever. This is the
  // move for which that's a thousandth.
  tiny_move = trig.radian * max(levers[3], max(levers[4], levers[5])).isqrt()
  Guide { step_moves, tiny_move }
}

const no_turn = trig.Turn.over(Interval.exactly(0))

// Returns about how far the leg's mount can move as each axis changes by `trig.radian`. For a turn,
// that's the mount's distance from the line that it turns around, which may be 0.
fn levers_of(leg: Leg, spans: Spans) -> [Int; axis_count] {
  // No lever depends on the yaw, so this spares the work of bounding it.
  attitude = Attitude { ..platform.attitude_over(spans), yaw: no_turn }
  Mount { at_rest, rolled, pitched, .. } = leg.mount(attitude)
  roll = radius(at_rest.y, at_rest.z)
  pitch = radius(rolled.z, rolled.x)
  yaw = radius(pitched.x, pitched.y)
  [trig.radian, trig.radian, trig.radian, roll, pitch, yaw]
}

fn radius(u: Interval, v: Interval) -> Int { u.squared().plus(v.squared()).high.isqrt() }

// Returns none only for a single pose.
pub fn Guide.axis_to_split(self, box: PoseBox) -> Axis? {
  claim match result {
    some(axis) => box.side(axis).size() > 1
    none => every axis in 0..axis_count { box.sides[axis].size() <= 1 }
  }

  // Only rounding can hide whether a tiny box has a stop. The close bounds know it exactly for each
  // turn that's down to one value, but only in the order of the turns.
  if @is_tiny(box) and @first_turn(box) is some(turn) { turn } else { @widest_axis(box) }
}

inline fn Guide.mount_move(self, box: PoseBox, axis: Axis) -> Int {
  (box.side(axis).size() - 1) * @step_moves[Int(axis)]
}

inline fn Guide.is_tiny(self, box: PoseBox) -> Bool {
  Axis.all.all(axis => @mount_move(box, axis) <= @tiny_move)
}

// Returns the first turn that varies within the box and moves the mount.
inline fn Guide.first_turn(self, box: PoseBox) -> Axis? {
  for axis in [Axis.roll, :pitch, :yaw] {
    if box.side(axis).size() > 1 and @step_moves[Int(axis)] > 0 { return axis }
  }

  none
}

// Of the sides that can be split, returns the first along which the mount moves the farthest.
inline fn Guide.widest_axis(self, box: PoseBox) -> Axis? {
  var chosen: Axis? = none, longest = 0
  for axis in Axis.all {
    length = @mount_move(box, axis)
    if box.side(axis).size() > 1 and (chosen is none or length > longest) {
      (chosen, longest) = (axis, length)
    }
  }

  chosen
}

// Most searches end within this many splits, and the close bounds would only slow them down.
const usual_splits = 256

pub inline fn Guide.count_split(edit self) { @splits += 1 }

pub inline fn Guide.wants_close_bounds(self) -> Bool { @splits > usual_splits }

// Half of a box, with how far along the way it begins, and how far past the limit it may go.
pub data Half { box: PoseBox, distance: Int, risk: i128 }

// The half that's likelier to have the nearest stop comes first. Otherwise the search could find a
// slightly nearer stop at each held combination in turn.
pub inline fn likelier_first(lower: Half, upper: Half) -> (Half, Half) {
  claim result == (lower, upper) or result == (upper, lower)

  if upper.distance <= lower.distance and upper.risk > lower.risk {
    (upper, lower)
  } else {
    (lower, upper)
  }
}
