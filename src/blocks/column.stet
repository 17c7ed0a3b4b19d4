// Counts a whole column of boxes at once. Those are boxes that differ only in z.
//
// While a leg's mount on the cabin is above its mount on the base, both bounds on its length rise
// with z. So each limit cuts a column in one place, which a square root finds.
part proofs/column

import ../geometry/grid { Range, Side }
import ../geometry/interval { Interval }
import ../geometry/platform { Leg, VectorBounds, leg_count }
import ./limit_set { LimitSet }

// A column has at most this many poses from top to bottom, so that a vector can hold its tables.
pub const max_height = 63

// A number of a column's poses, counted from the lowest.
pub type Level = Int where 0 <= it <= max_height

// A box is `within` if its bounds keep every leg within its limits, and `possible` unless they put
// some leg past one.
pub type Test = within | possible

// One end of the bounds on a leg's length, or both at once.
pub type Bound = lower | upper | both

// No leg is too short from `bottom` on, and none is too long before `top`. They may have crossed.
pub data Window { bottom: Level, top: Level }

// What's being counted.
pub type Unit = boxes | poses

pub inline fn Unit.weight(self, side: Side) -> Int {
  if self is :poses { side.size() } else { 1 }
}

// For one test, the weight of the sides that a window's top lets in, and that its bottom shuts out.
pub type Tables { up_to_top: [u8; max_height + 1], up_to_bottom: [u8; max_height + 1] }

// Returns the weight of the boxes that pass the test, given the column's window for that test.
pub inline fn Tables.count(self, window: Window) -> u8 {
  @up_to_top[window.top].saturating_sub(@up_to_bottom[window.bottom])
}

// The sides that a layer's columns have along z.
pub type Stack {
  pub readonly lowest: Int,
  pub readonly step: Int,
  pub readonly height: Level,
  // The fewest and the most poses that a side has.
  shortest: Level,
  tallest: Level,
  // Whether each pose is a side of its own.
  pub readonly is_plain: Bool,
  by_test: [Tables; 2],
}

// The sides are parts of `whole`, and there may be gaps between them.
pub fn Stack.new(range: Range, whole: Side, sides: [Side], unit: Unit) -> Stack {
  require whole.size() <= max_height

  // These are the total weight of the sides that begin below each level, and that end below it.
  var begun = [u8(0); max_height + 1], ended = [u8(0); max_height + 1]
  for side in sides {
    begun[side.first - whole.first + 1] = u8(unit.weight(side))
    ended[side.last - whole.first + 1] = u8(unit.weight(side))
  }

  for level in 1..=max_height {
    begun[level] += begun[level - 1]
    ended[level] += ended[level - 1]
  }

  sizes = sides.map(side => side.size())
  Stack {
    lowest: range.value(whole.first),
    step: range.step,
    height: whole.size(),
    shortest: sizes.min() else panic("a layer has sides"),
    tallest: sizes.max() else panic("a layer has sides"),
    is_plain: sides.size == whole.size(),
    by_test: [
      Tables { up_to_top: ended, up_to_bottom: begun },
      Tables { up_to_top: begun, up_to_bottom: ended },
    ],
  }
}

// No box passes a test unless the top of its window is this far above the bottom. A tall box can be
// possible even if they've crossed, as it may span them both.
pub inline fn Stack.least_gap(self, test: Test) -> Int {
  if test is :within { @shortest } else { 2 - @tallest }
}

pub inline fn Stack.tables(self, test: Test) -> read Tables { @by_test[Int(test)] }

// Bounds the vector along a leg at a column's lowest pose.
pub inline fn Stack.foot(self, offset: VectorBounds, x: Interval, y: Interval) -> VectorBounds {
  VectorBounds {
    x: offset.x.plus(x),
    y: offset.y.plus(y),
    z: offset.z.plus(Interval.exactly(@lowest)),
  }
}

// Narrows a column's window by some of the limits. `foot` is called with a leg's index.
pub inline fn Stack.narrowed(
  self,
  window: Window,
  test: Test,
  legs: [Leg; leg_count],
  limits: LimitSet,
  foot: fn(Int) -> VectorBounds,
) -> Window {
  var bottom = window.bottom, top = window.top, remaining = limits
  while remaining != 0 {
    slot = remaining.trailing_zeros()
    leg = limit_set.leg_of(slot)
    if limit_set.end_of(slot) is :top {
      longest = legs[leg].longest.units
      top = min(top, @poses_up_to(longest * longest, foot(leg), test is :within))
    } else {
      shortest = legs[leg].shortest.units
      bottom = max(bottom, @poses_up_to(shortest * shortest - 1, foot(leg), test is :possible))
    }

    remaining &= remaining - 1
  }

  Window { bottom, top }
}

// Counts the poses where the upper or the lower bound on a leg's squared length is at most
// `square`.
inline fn Stack.poses_up_to(self, square: Int, foot: VectorBounds, is_upper: Bool) -> Level {
  require foot.z.low > 0
  claim every level in 0..@height {
    if foot.z.low <= foot.z.high and @step > 0 {
      (level < result) == (bound_on_square(foot, level * @step, is_upper) <= square)
    }
  }

  across = foot.x.squared().plus(foot.y.squared())
  (room, rise) = if is_upper {
    (square - across.high, foot.z.high)
  } else {
    (square - across.low, foot.z.low)
  }

  prove every level in 0..@height {
    if rise > 0 and @step > 0 and room < rise * rise {
      room < (rise + level * @step) * (rise + level * @step)
    }
  } by {
    root_counts_levels(room, 0, rise, @step, level)
  }

  if room < rise * rise { return 0 }
  root = room.isqrt()
  prove every level in 0..@height {
    if rise > 0 and @step > 0 {
      rise <= root
        and (level <= (root - rise) / @step)
          == ((rise + level * @step) * (rise + level * @step) <= room)
    }
  } by {
    root_counts_levels(room, root, rise, @step, level)
  }

  min((root - rise) / @step + 1, @height)
}
