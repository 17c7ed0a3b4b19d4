// Sets of limits. A limit's slot is its bit in a set, and its place in a block's tables.
//
// Everywhere else, limits are numbered by `Limit.rank`. Slots have another order, for speed, and no
// other file relies on it. Each end's six limits are side by side, so one shift gives that end's
// legs, and a loop over a set changes ends only once. By rank, a fine map is about 3% slower.
import ../geometry/platform { leg_count, limit_count }

// Legs that are too long set the top of a column's window, and those too short set its bottom.
pub type End = top | bottom

pub type LimitSet = u32

pub const all_limits: LimitSet = (1 << limit_count) - 1

const all_legs: u32 = (1 << leg_count) - 1

pub inline fn End.slot(self, leg: Int) -> Int {
  if self is :top { leg } else { leg_count + leg }
}

pub inline fn end_of(slot: Int) -> End {
  if slot < leg_count { :top } else { :bottom }
}

pub inline fn leg_of(slot: Int) -> Int {
  if slot < leg_count { slot } else { slot - leg_count }
}

// Every limit at this end.
pub inline fn End.limits(self) -> LimitSet { all_legs << @slot(0) }

// Returns a bit for each leg whose limit at this end is in the set.
pub inline fn End.legs_in(self, limits: LimitSet) -> u32 { (limits >> @slot(0)) & all_legs }
