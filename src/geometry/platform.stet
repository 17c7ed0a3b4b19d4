// The platform's legs and their limits. leg_bounds.stet bounds their lengths over a box of poses.
//
// A pose turns the cabin about its own origin, first by roll around x, then by pitch around y and
// then by yaw around z, and then moves it to its position. A leg reaches from its mount on the base
// to wherever that leaves its mount on the cabin.
part exact_legs, leg_bounds, proofs/leg_bounds

import json { Json }
import ./fraction { Fraction }
import ./grid { Axis, Spans, Thousandths, axis_count }
import ./interval { Interval, one }
import ./trig { ExactTurn, Turn }

pub const leg_count = 6

// These are grid.max_length, in millimeters.
type Coordinate = Thousandths where -100_000 <= it <= 100_000
type Length = Thousandths where 0 <= it <= 100_000

pub data Leg is Json {
  base: [Coordinate; 3],
  cabin: [Coordinate; 3],
  shortest: Length,
  longest: Length,
} where shortest <= longest, "shortest is more than longest"

pub data Platform is Json { legs: [Leg; leg_count] }

// A leg's position in the platform's list. Users count legs from 1.
pub type LegIndex = u8 where it < leg_count

pub type Stop = too_short | too_long

// One end of one leg's travel.
pub data Limit { leg: LegIndex, stop: Stop }

pub const limit_count = 2 * leg_count

// Numbers the limits by leg, with too short first. The lowest rank wins a tie.
pub fn Limit.rank(self) -> Int {
  claim 0 <= result < limit_count and Limit.of_rank(result) == self

  2 * Int(@leg) + Int(@stop is :too_long)
}

pub fn Limit.of_rank(rank: Int) -> Limit {
  require 0 <= rank < limit_count

  Limit { leg: u8(rank / 2), stop: if rank % 2 == 0 { :too_short } else { :too_long } }
}

// As in 3+, for leg 3 too long.
pub fn Limit.label(self) -> Text { "{@leg + 1}{if @stop is :too_long { "+" } else { "-" }}" }

// Says what a limit does at a pose where rounding hides whether it's passed.
pub type Doubt = stops | lets_by
