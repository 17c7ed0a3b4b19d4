// What the map is, in the plainest terms. Each way of mapping claims to give these boxes.
part of mapper

// Returns the boxes that a box splits into, in order.
pub spec fn Mapper.map_of(self, box: PoseBox) -> [MarkedBox] {
  opaque

  decreases box.extent()

  if not @grid.has(box) { return [] }
  if @settled_verdict(box) is some(verdict) { return [MarkedBox { box, verdict }] }
  axis = @widest_axis(box) else return [MarkedBox { box, verdict: :uncertain }]
  (lower, upper) = box.halves(axis)
  @map_of(lower) + @map_of(upper)
}

pub spec fn Mapper.map(self) -> [MarkedBox] { @map_of(@grid.whole()) }

// An impossible box names the lowest leg that its bounds rule out.
pub spec fn Mapper.settled_verdict(self, box: PoseBox) -> Verdict? {
  opaque

  past_limit = range_list(0, leg_count).find_where(leg => @fit(box, leg) is :too_short | :too_long)
  if past_limit is some(leg) {
    stop: Stop = if @fit(box, leg) is :too_short { :too_short } else { :too_long }
    return :impossible(Limit { leg: u8(leg), stop })
  }

  if every leg in 0..leg_count { @fit(box, leg) is :within } { :reachable } else { none }
}

spec fn Mapper.fit(self, box: PoseBox, leg: Int) -> Fit {
  opaque

  if not @grid.has(box) or not 0 <= leg < leg_count { return :undecided }
  @platform.legs[leg].fit(@platform.legs[leg].offset(@attitude(box)), @position(box))
}

// Of the sides that aren't too small to split, this is the first along which a mount moves
// farthest.
pub spec fn Mapper.widest_axis(self, box: PoseBox) -> Axis? {
  opaque

  claim if result is some(axis) { box.side(axis).size() > @resolution }

  Axis.all.first_where(axis => @is_widest(box, Int(axis)))
}

spec fn Mapper.is_widest(self, box: PoseBox, axis: Int) -> Bool {
  require 0 <= axis < axis_count

  box.sides[axis].size() > @resolution and every other in 0..axis_count {
    box.sides[other].size() <= @resolution or @mount_move(box, other) <= @mount_move(box, axis)
  }
}

// How far a mount can move across one of a box's sides.
spec fn Mapper.mount_move(self, box: PoseBox, axis: Int) -> Int {
  require 0 <= axis < axis_count

  (box.sides[axis].size() - 1) * @step_lengths[axis]
}

// A piece is sound if the bounds keep the legs that it no longer checks within their limits.
pub spec fn Mapper.is_sound(self, piece: Piece) -> Bool {
  @grid.has(piece.box) and every leg in 0..leg_count {
    has_leg(piece.open_legs, leg) or @fit(piece.box, leg) is :within
  }
}

pub spec fn Mapper.map_of_all(self, pieces: [Piece]) -> [MarkedBox] {
  pieces.flat_map(piece => @map_of(piece.box))
}

// Says whether the marked boxes are the start of a piece's map, and what's unfinished has the rest.
pub spec fn Mapper.carries_on(
  self,
  piece: Piece,
  marked: [MarkedBox],
  unfinished: [Piece],
) -> Bool {
  marked + @map_of_all(unfinished) == @map_of(piece.box)
    and every rest in unfinished { @is_sound(rest) }
}

spec fn has_leg(legs: u8, leg: Int) -> Bool { 0 <= leg < leg_count and (legs >> leg) & 1 == 1 }

pub spec fn volume(boxes: [MarkedBox]) -> Int { boxes.sum(marked => marked.box.volume()) }
