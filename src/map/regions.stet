// What the map says of a region, which is a box of poses that may cut across the map's own boxes.
part of mapper

// A lower limit is worse, as it's the one to name.
fn Verdict.severity(self) -> Int {
  match self {
    :reachable => 0
    :uncertain => 1
    :impossible(limit) => worst_severity - limit.rank()
  }
}

const impossible_severity = 2
const worst_severity = impossible_severity + platform.limit_count - 1

// A region is impossible if the map calls any of its poses impossible, reachable if it calls them
// all reachable, and otherwise uncertain.
pub spec fn Mapper.is_verdict_over(self, region: PoseBox, verdict: Verdict) -> Bool {
  is_impossible = any marked in @map() {
    marked.box.overlaps(region) and marked.verdict is :impossible(_)
  }

  is_reachable = every marked in @map() {
    if marked.box.overlaps(region) { marked.verdict is :reachable }
  }

  (verdict is :impossible(_)) == is_impossible and (verdict is :reachable) == is_reachable
}

// Says whether all six legs are within their limits at each of a region's grid poses.
pub spec fn Mapper.is_truly_reachable(self, region: PoseBox) -> Bool {
  opaque

  every point: Point, pose: ExactPose {
    if region.has(point) and @covers(PoseBox.only(point), pose) { @is_true_at(:reachable, pose) }
  }
}

// It's quickest if each region is near the one before.
pub fn Mapper.verdicts_over(self, regions: [PoseBox]) -> List<Verdict> {
  require every region in regions { @grid.has(region) }
  claim never panics
  claim result.size == regions.size
  claim every i in 0..regions.size { @is_verdict_over(regions[i], result[i]) }
  claim every i in 0..regions.size {
    if result[i] is :reachable { @is_truly_reachable(regions[i]) }
  }

  corners = @boxes_at(regions.map(region => region.first_point()))
  List.filled_by(regions.size, i => @verdict_over(regions[i], corners[i]))
}

fn Mapper.verdict_over(self, region: PoseBox, corner: MarkedBox) -> Verdict {
  proved require @grid.has(region), @map().has(corner), corner.box.has(region.first_point())
  claim never panics
  claim @is_verdict_over(region, result)
  claim if result is :reachable { @is_truly_reachable(region) } by {
    reachable_region_is_true(self, region)
  }

  @worst_box(region, corner, enough: impossible_severity).verdict
}

// Returns the lowest limit that's named by any box with a pose in the region.
pub fn Mapper.lowest_limit_in(self, region: PoseBox) -> Limit? {
  require @grid.has(region)
  claim never panics
  claim if result is some(lowest) {
    any marked in @map() {
      marked.box.overlaps(region) and marked.verdict == :impossible(lowest)
    }
  }

  claim every marked in @map() {
    if marked.box.overlaps(region) and marked.verdict is :impossible(limit) {
      result is some(lowest) and lowest.rank() <= limit.rank()
    }
  }

  corner = @boxes_at([region.first_point()])[0]
  :impossible(limit) = @worst_box(region, corner, enough: worst_severity).verdict else return none
  limit
}

// Of the map's boxes that overlap the region, as `known` does, this returns the worst or else one
// that's severe enough. It makes only the splits that could lead to a worse one than it has.
fn Mapper.worst_box(self, region: PoseBox, known: MarkedBox, enough: Int) -> MarkedBox {
  proved require @grid.has(region), @map().has(known), known.box.overlaps(region)
  claim never panics
  claim @map().has(result) and result.box.overlaps(region)
  claim result.verdict.severity() >= enough or every marked in @map() {
    if marked.box.overlaps(region) { marked.verdict.severity() <= result.verdict.severity() }
  }

  prove every marked in @map() { marked == known or not marked.box.overlaps(known.box) } by {
    boxes_are_apart(self, @grid.whole(), marked, known)
  }

  if known.box.includes(region) { return known }
  var worst = known, pending: List<Piece> = [@whole()]
  while worst.verdict.severity() < enough and pending.pop() is some(piece) {
    invariant @map().has(worst) and worst.box.overlaps(region)
    invariant every other in pending { @is_on_map(other) }
    invariant every marked in @map() {
      if marked.box.overlaps(region) and marked.verdict.severity() > worst.verdict.severity() {
        any other in pending { @map_of(other.box).has(marked) }
      }
    }

    prove every marked in @map_of(piece.box) { piece.box.includes(marked.box) } by {
      box_is_a_part(self, piece.box, marked)
    }

    if not piece.box.overlaps(region) { continue }
    match @decide(piece, @orientation(piece)) {
      :mark(verdict) => if verdict.severity() > worst.verdict.severity() {
        worst = MarkedBox { box: piece.box, verdict }
      }
      :split(axis, open_legs) => {
        if not @may_be_worse(Piece { box: piece.box, open_legs }, worst.verdict) { continue }
        (lower, upper) = @halves(piece.box, axis, open_legs)
        pending.push(lower)
        pending.push(upper)
      }
    }
  }

  worst
}

fn Mapper.may_be_worse(self, piece: Piece, verdict: Verdict) -> Bool {
  proved require @is_sound(piece)
  claim never panics
  claim result
    or every marked in @map_of(piece.box) { marked.verdict.severity() <= verdict.severity() }

  if verdict is :reachable { return true }
  for rank in 0..worst_severity - verdict.severity() {
    if @may_name(piece, Limit.of_rank(rank)) { return true }
  }

  false
}

fn Mapper.may_name(self, piece: Piece, limit: Limit) -> Bool {
  proved require @is_sound(piece)
  claim never panics
  claim every marked in @map_of(piece.box) {
    if marked.verdict == :impossible(limit) { result }
  } by {
    named_limit_is_foreseen(self, piece, marked, limit)
  }

  (piece.open_legs >> limit.leg) & 1 == 1 and @may_be_past(piece.box, limit)
}

// If this is false, no box that this one splits into is found to be past the limit.
fn Mapper.may_be_past(self, box: PoseBox, limit: Limit) -> Bool {
  proved require @grid.has(box)
  claim never panics

  leg = @platform.legs[limit.leg]
  leg.least_past(limit.stop, inner_bounds.square_over(leg, @grid.spans(box), @splits(box))) > 0
}

fn Mapper.splits(self, box: PoseBox) -> Splits {
  claim every axis in 0..axis_count { result[axis] == (box.sides[axis].size() > @resolution) }

  var splits: Splits = [false; axis_count]
  for axis, side in box.sides { splits[axis] = side.size() > @resolution }
  splits
}
