// Why a box's poses can be counted in 64 bits.
part of grid

pub proof fn boxes_are_countable(mapped: Grid, box: PoseBox) {
  require mapped.has(box)
  claim box.is_countable()

  whole = mapped.whole()
  (a, b) = (box.sides, whole.sides)
  volume_grows(a[0], a[1], a[2], b[0], b[1], b[2])
  volume_grows(a[3], a[4], a[5], b[3], b[4], b[5])
  factors_grow(
    volume_of(a[0], a[1], a[2]),
    volume_of(a[3], a[4], a[5]),
    volume_of(b[0], b[1], b[2]),
    volume_of(b[3], b[4], b[5]),
  )
}

// Nor can a product overflow on the way.
pub proof fn factors_are_countable(box: PoseBox) {
  require box.is_countable()
  claim is_countable([box.sides[0], box.sides[1], box.sides[2]])
  claim is_countable([box.sides[3], box.sides[4], box.sides[5]])
}

pub spec fn is_countable(sides: Sides) -> Bool {
  1 <= volume_of(sides[0], sides[1], sides[2]) <= max_poses
}

proof fn volume_grows(a: Side, b: Side, c: Side, wide_a: Side, wide_b: Side, wide_c: Side) {
  require 1 <= a.size() <= wide_a.size(),
    1 <= b.size() <= wide_b.size(),
    1 <= c.size() <= wide_c.size()
  claim 1 <= volume_of(a, b, c) <= volume_of(wide_a, wide_b, wide_c)

  factors_grow(a.size() * b.size(), c.size(), wide_a.size() * wide_b.size(), wide_c.size())
}

proof fn factors_grow(a: Int, b: Int, wide_a: Int, wide_b: Int) {
  require 1 <= a <= wide_a, 1 <= b <= wide_b
  claim 1 <= a * b <= wide_a * wide_b
}

proof fn volume_splits(box: PoseBox, lower: PoseBox, upper: PoseBox, axis: Int) {
  require 0 <= axis < axis_count
  require lower.sides[axis].size() + upper.sides[axis].size() == box.sides[axis].size()
  require every other in 0..axis_count {
    other == axis
      or (lower.sides[other] == box.sides[other] and upper.sides[other] == box.sides[other])
  }

  claim lower.volume() + upper.volume() == box.volume()

  (a, b, c) = (lower.sides, upper.sides, box.sides)
  (a_move, b_move, c_move) =
    (volume_of(a[0], a[1], a[2]), volume_of(b[0], b[1], b[2]), volume_of(c[0], c[1], c[2]))
  (a_turn, b_turn, c_turn) =
    (volume_of(a[3], a[4], a[5]), volume_of(b[3], b[4], b[5]), volume_of(c[3], c[4], c[5]))
  if axis < 3 {
    prove a_move + b_move == c_move by { cases axis }
  } else {
    prove a_turn + b_turn == c_turn
  }
}
