// What the map says of a region, which is a box of poses that may cut across the map's own boxes.
part of mapper

// A lower limit is worse, as it's the one to name.
fn Verdict.severity(self) -> Int {
  match self {
    :reachable => 0
    :uncertain => 1
    :impossible(limit) => worst_severity - limit.rank()
  }
}

const impossible_severity = 2
const worst_severity = impossible_severity + platform.limit_count - 1

// A region is impossible if the map calls any of its poses impossible, reachable if it calls them
// all reachable, and otherwise uncertain. It's quickest if each region is near the one before.
pub fn Mapper.verdicts_over(self, regions: [PoseBox]) -> List<Verdict> {
  require every region in regions { @grid.has(region) }

  corners = @boxes_at(regions.map(region => region.first_point()))
  List.filled_by(regions.size, i => {
    @worst_box(regions[i], corners[i], enough: impossible_severity).verdict
  })
}

// Returns the lowest limit that's named by any box with a pose in the region.
pub fn Mapper.lowest_limit_in(self, region: PoseBox) -> Limit? {
  require @grid.has(region)

  corner = @boxes_at([region.first_point()])[0]
  :impossible(limit) = @worst_box(region, corner, enough: worst_severity).verdict else return none
  limit
}

// Of the map's boxes that overlap the region, as `known` does, this returns the worst or else one
// that's severe enough. It makes only the splits that could lead to a worse one than it has.
fn Mapper.worst_box(self, region: PoseBox, known: MarkedBox, enough: Int) -> MarkedBox {
  if known.box.includes(region) { return known }
  var worst = known, pending: List<Piece> = [@whole()]
  while worst.verdict.severity() < enough and pending.pop() is some(piece) {
    if not piece.box.overlaps(region) { continue }
    match @decide(piece, @orientation(piece)) {
      :mark(verdict) => if verdict.severity() > worst.verdict.severity() {
        worst = MarkedBox { box: piece.box, verdict }
      }
      :split(axis, open_legs) => {
        if not @may_be_worse(Piece { box: piece.box, open_legs }, worst.verdict) { continue }
        (lower, upper) = @halves(piece.box, axis, open_legs)
        pending.push(lower)
        pending.push(upper)
      }
    }
  }

  worst
}

// Returns false only if none of the piece's boxes has a worse verdict than this.
fn Mapper.may_be_worse(self, piece: Piece, verdict: Verdict) -> Bool {
  verdict is :reachable or platform.limits.any(limit => {
    Verdict.impossible(limit).severity() > verdict.severity() and @may_name(piece, limit)
  })
}

// Returns false only if none of the piece's boxes names the limit.
fn Mapper.may_name(self, piece: Piece, limit: Limit) -> Bool {
  if (piece.open_legs >> limit.leg) & 1 == 0 { return false }
  var splits: Splits = [false; axis_count]
  for axis, side in piece.box.sides { splits[axis] = side.size() > @resolution }
  leg = @platform.legs[limit.leg]
  leg.least_past(limit.stop, inner_bounds.square_over(leg, @grid.spans(piece.box), splits)) > 0
}
