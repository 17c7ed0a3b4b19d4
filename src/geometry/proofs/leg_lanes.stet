// What each lane stands for, and why it gives the same fit as `Leg.fit`.
part of leg_lanes

pub spec fn LegLanes.is_of(self, platform: Platform) -> Bool {
  every k in 0..leg_count { @has_leg(k, platform.legs[k]) }
}

pub spec fn LegLanes.has_leg(self, k: Int, leg: Leg) -> Bool {
  require 0 <= k < lanes

  (every i in 0..3 {
    @base[i][k] == leg.base[i].units and @cabin[i][k] == leg.cabin[i].units
  })
    and @least[k] == leg.shortest.units * leg.shortest.units
    and @most[k] == leg.longest.units * leg.longest.units
}

pub spec fn Offsets.of(self, leg: Int) -> VectorBounds {
  require 0 <= leg < lanes

  VectorBounds {
    x: Interval { low: @low[0][leg], high: -@minus_high[0][leg] },
    y: Interval { low: @low[1][leg], high: -@minus_high[1][leg] },
    z: Interval { low: @low[2][leg], high: -@minus_high[2][leg] },
  }
}

pub spec fn Fits.says(self, leg: Int, fit: Fit) -> Bool {
  require 0 <= leg < leg_count

  ((@too_short >> leg) & 1 == 1) == (fit is :too_short)
    and ((@too_long >> leg) & 1 == 1) == (fit is :too_long)
    and ((@not_within >> leg) & 1 == 1) == (fit is not :within)
}

pub spec fn position_of(spans: [Span; 3]) -> VectorBounds {
  VectorBounds {
    x: Interval { low: spans[0].low, high: spans[0].high },
    y: Interval { low: spans[1].low, high: spans[1].high },
    z: Interval { low: spans[2].low, high: spans[2].high },
  }
}

// Says whether the bounds are ones that a box could have, so that none of them is empty.
pub spec fn can_fit(offset: VectorBounds, position: VectorBounds) -> Bool {
  offset.is_within(max_offset) and offset.includes(offset) and position.includes(position)
}

spec fn LegLanes.is_read_off(self, fits: Fits, k: Int, square: Interval) -> Bool {
  require 0 <= k < leg_count

  ((fits.too_short >> k) & 1 == 1) == (square.high < @least[k])
    and ((fits.too_long >> k) & 1 == 1) == (square.low > @most[k])
    and ((fits.not_within >> k) & 1 == 1) == (square.low < @least[k] or square.high > @most[k])
}

proof fn lane_has_fit(
  all: LegLanes,
  offsets: Offsets,
  position: [Span; 3],
  fits: Fits,
  k: Int,
  leg: Leg,
) {
  require 0 <= k < leg_count,
    all.has_leg(k, leg),
    all.is_read_off(fits, k, lane_square(offsets, k, position))
  require can_fit(offsets.of(k), position_of(position))
  claim fits.says(k, leg.fit(offsets.of(k), position_of(position)))

  (offset, spans) = (offsets.of(k), position_of(position))
  platform.fit_stays(leg, offset, offset, spans, spans)
}

spec fn lane_square(offsets: Offsets, k: Int, position: [Span; 3]) -> Interval {
  require 0 <= k < lanes

  squared(offsets, 0, k, position[0])
    .plus(squared(offsets, 1, k, position[1]))
    .plus(squared(offsets, 2, k, position[2]))
}
