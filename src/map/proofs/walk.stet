// What the walk's lists hold, and why it makes the splits that the map does.
part of mapper

// `first_axis` is 0 for positions and 3 for angles.
spec fn Mapper.has_sides(self, sides: Sides, first_axis: Int) -> Bool {
  0 <= first_axis <= 3 and every i in 0..3 { @grid.ranges[first_axis + i].has(sides[i]) }
}

spec fn Mapper.priority(self, side: Side, axis: Int) -> Int {
  require 0 <= axis < axis_count

  if side.size() > @resolution {
    8 * ((side.size() - 1) * @step_lengths[axis]) + 7 - axis
  } else {
    -1
  }
}

spec fn Mapper.top_priority(self, sides: Sides, first_axis: Int) -> Int {
  require 0 <= first_axis <= 3

  max(
    max(@priority(sides[0], first_axis), @priority(sides[1], first_axis + 1)),
    @priority(sides[2], first_axis + 2),
  )
}

spec fn Mapper.are_spans(self, spans: [Span; 3], sides: Sides) -> Bool {
  every i in 0..3 {
    Interval { low: spans[i].low, high: spans[i].high } == @grid.ranges[i].span(sides[i])
  }
}

spec fn Mapper.is_turn(self, turn: PackedTurn, angles: Sides, i: Int) -> Bool {
  0 <= i < 3
    and @grid.ranges[3 + i].has(angles[i])
    and turn.turn() == Turn.over(@grid.ranges[3 + i].span(angles[i]))
}

spec fn Mapper.are_offsets(self, offsets: Offsets, turns: [PackedTurn; 3], angles: Sides) -> Bool {
  opaque

  (every i in 0..3 { @is_turn(turns[i], angles, i) }) and every leg in 0..leg_count {
    offsets.of(leg) == @platform.legs[leg].offset(leg_lanes.attitude_of(turns))
  }
}

spec fn Mapper.are_fits(self, fits: Fits, box: PoseBox) -> Bool {
  @grid.has(box) and every leg in 0..leg_count { fits.says(leg, @fit(box, leg)) }
}

// Returns one half of some sides, cut where a priority says.
spec fn half_of(sides: Sides, priority: Int, is_upper: Bool) -> Sides {
  i = (7 - priority % 8) % 3
  if priority < 0 or sides[i].size() <= 1 { return sides }
  var half = sides
  half[i] = if is_upper { sides[i].halves().1 } else { sides[i].halves().0 }
  half
}

// Each box is on the grid, and its fork has its priority and leads to its halves.
spec fn Mapper.are_forks(self, forks: [Fork], boxes: [Sides], first_axis: Int) -> Bool {
  0 <= first_axis <= 3
    and forks.size == boxes.size
    and forks.size <= u32.max_value()
    and every i in 0..forks.size {
      @has_sides(boxes[i], first_axis)
        and forks[i].priority == @top_priority(boxes[i], first_axis)
        and (forks[i].lower_half == 0
          or (forks[i].lower_half + 1 < boxes.size
            and boxes[forks[i].lower_half] == half_of(boxes[i], forks[i].priority, false)
            and boxes[forks[i].lower_half + 1] == half_of(boxes[i], forks[i].priority, true)))
    }
}

spec fn Walk.has_good_positions(self, mapper: Mapper) -> Bool {
  mapper.are_forks(@position_forks, @batch.positions, 0)
    and @spans.size == @batch.positions.size
    and every i in 0..@spans.size { mapper.are_spans(@spans[i], @batch.positions[i]) }
}

spec fn Walk.has_good_angles(self, mapper: Mapper) -> Bool {
  mapper.are_forks(@angle_forks, @batch.angles, 3)
    and @turns.size == @batch.angles.size
    and @offsets.size == @batch.angles.size
    and every i in 0..@offsets.size { mapper.are_offsets(@offsets[i], @turns[i], @batch.angles[i]) }
}

spec fn Walk.is_good(self, mapper: Mapper) -> Bool {
  @has_good_positions(mapper)
    and @has_good_angles(mapper)
    and @batch.is_complete()
    and (@unfinished.is_empty() or @batch.marks.size >= @budget)
}

spec fn Walk.has_box(self, position: u32, angles: u32) -> Bool {
  position < @batch.positions.size and angles < @batch.angles.size
}

spec fn Walk.box(self, position: u32, angles: u32) -> PoseBox {
  batch.meaning(@batch.positions, @batch.angles, Mark { position, angles, verdict: 0 }).box
}

spec fn Walk.extends(self, before: Walk) -> Bool {
  before.batch.positions.is_prefix_of(@batch.positions)
    and before.batch.angles.is_prefix_of(@batch.angles)
}

// The boxes that are marked, and then those that the unfinished pieces have.
spec fn Walk.boxes(self, mapper: Mapper) -> [MarkedBox] {
  @batch.listed() + mapper.map_of_all(@unfinished)
}

spec fn Walk.has_added(self, mapper: Mapper, before: Walk, piece: Piece) -> Bool {
  if mapper.is_sound(piece) and every rest in before.unfinished { mapper.is_sound(rest) } {
    @boxes(mapper) == before.boxes(mapper) + mapper.map_of(piece.box)
      and every rest in @unfinished { mapper.is_sound(rest) }
  } else {
    true
  }
}

spec fn Mapper.splits_into(self, box: PoseBox, lower: PoseBox, upper: PoseBox) -> Bool {
  box.includes(lower)
    and box.includes(upper)
    and (@settled_verdict(box) is not none or @map_of(box) == @map_of(lower) + @map_of(upper))
}

proof fn lanes_are_the_boxes(
  mapper: Mapper,
  position: Sides,
  spans: [Span; 3],
  angles: Sides,
  turns: [PackedTurn; 3],
  offsets: Offsets,
) {
  require mapper.has_sides(position, 0), mapper.are_spans(spans, position)
  require mapper.has_sides(angles, 3), mapper.are_offsets(offsets, turns, angles)
  claim mapper.grid.has(PoseBox.of(position, angles))
  claim every leg in 0..leg_count {
    leg_lanes.can_fit(offsets.of(leg), leg_lanes.position_of(spans))
      and mapper.fit(PoseBox.of(position, angles), leg)
        == mapper.platform.legs[leg].fit(offsets.of(leg), leg_lanes.position_of(spans))
  }

  box = PoseBox.of(position, angles)
  attitude = mapper.attitude(box)
  prove leg_lanes.attitude_of(turns) == attitude
  prove leg_lanes.position_of(spans) == mapper.position(box)
  trig.turn_narrows(mapper.grid.span(box, :roll), mapper.grid.span(box, :roll))
  trig.turn_narrows(mapper.grid.span(box, :pitch), mapper.grid.span(box, :pitch))
  trig.turn_narrows(mapper.grid.span(box, :yaw), mapper.grid.span(box, :yaw))
  prove every leg in 0..leg_count { offsets.of(leg).includes(offsets.of(leg)) } by {
    platform.offset_narrows(mapper.platform.legs[leg], attitude, attitude)
  }
}

proof fn judgment_is_right(mapper: Mapper, piece: Piece, fits: Fits) {
  require mapper.are_fits(fits, piece.box)
  claim if mapper.is_sound(piece) {
    (still_open, verdict) = judge(fits, piece.open_legs)
    if still_open == 0 {
      mapper.map_of(piece.box) == [MarkedBox { box: piece.box, verdict: batch.verdicts[verdict] }]
    } else {
      mapper.settled_verdict(piece.box) is none
        and mapper.is_sound(Piece { box: piece.box, open_legs: still_open })
    }
  }

  if not mapper.is_sound(piece) { return }
  exceeded = (fits.too_short | fits.too_long) & piece.open_legs
  prove every leg in 0..leg_count {
    has_leg(exceeded, leg) == (mapper.fit(piece.box, leg) is :too_short | :too_long)
  }

  (still_open, verdict) = judge(fits, piece.open_legs)
  if exceeded != 0 {
    first = exceeded.trailing_zeros()
    prove every lower in 0..first { not has_leg(exceeded, lower) }
    first_limit_is_named(mapper, piece.box, first)
    prove still_open == 0 and verdict == 2 * first + Int(mapper.fit(piece.box, first) is :too_long)
    prove mapper.settled_verdict(piece.box) == batch.verdicts[verdict] by { cases first }
  } else {
    prove every leg in 0..leg_count {
      has_leg(still_open, leg) == (mapper.fit(piece.box, leg) is :undecided)
    }

    prove verdict == 2 * leg_count
    prove mapper.settled_verdict(piece.box)
      == if still_open == 0 { Verdict.reachable } else { none }
  }
}

proof fn priorities_pick_the_widest(mapper: Mapper, position: Sides, angles: Sides) {
  require mapper.has_sides(position, 0), mapper.has_sides(angles, 3)
  claim {
    box = PoseBox.of(position, angles)
    (by_position, by_angles) = (mapper.top_priority(position, 0), mapper.top_priority(angles, 3))
    if by_position > by_angles {
      by_position >= 0
        and mapper.splits_into(
          box,
          PoseBox.of(half_of(position, by_position, false), angles),
          PoseBox.of(half_of(position, by_position, true), angles),
        )
    } else if by_angles >= 0 {
      mapper.splits_into(
        box,
        PoseBox.of(position, half_of(angles, by_angles, false)),
        PoseBox.of(position, half_of(angles, by_angles, true)),
      )
    } else {
      mapper.settled_verdict(box) is not none
        or mapper.map_of(box) == [MarkedBox { box, verdict: :uncertain }]
    }
  }

  box = PoseBox.of(position, angles)
  top = max(mapper.top_priority(position, 0), mapper.top_priority(angles, 3))
  prove mapper.grid.has(box)
  prove every axis in 0..axis_count { mapper.priority(box.sides[axis], axis) <= top }
  match mapper.widest_axis(box) {
    none => prove top < 0
    some(axis) => {
      prove top == mapper.priority(box.side(axis), Int(axis)) by { cases axis }
      prove top >= 0 and 7 - top % 8 == Int(axis)
      prove mapper.splits_into(box, box.halves(axis).0, box.halves(axis).1)
    }
  }
}

proof fn marks_keep_their_meaning(before: Batch, after: Batch) {
  require before.is_complete(), after.marks == before.marks
  require before.positions.is_prefix_of(after.positions), before.angles.is_prefix_of(after.angles)
  claim after.listed() == before.listed()
}

proof fn batch_is_countable(mapper: Mapper, walk: Walk) {
  require walk.is_good(mapper)
  claim walk.batch.is_countable()

  first = [Side { first: 0, last: 0 }; 3]
  prove every sides in walk.batch.positions { grid.is_countable(sides) } by {
    grid.boxes_are_countable(mapper.grid, PoseBox.of(sides, first))
  }

  prove every sides in walk.batch.angles { grid.is_countable(sides) } by {
    grid.boxes_are_countable(mapper.grid, PoseBox.of(first, sides))
  }
}
