// Checks on each run that blocks count as plain splitting does, for this platform on this
// processor.
//
// A block's impossible poses are whatever is left over, so its poses add up even if it's
// miscounted.
import ../geometry/grid { PoseBox }
import ../map/mapper { Mapper, Piece }
import ../map/tally { Tally }
import ./block { Block }

// A sample could split into this many boxes. Counting it both ways takes well under a millisecond.
const sample_size = 4096

// Panics if a small part of a block is counted wrong.
pub fn run(mapper: Mapper, whole: Piece) {
  proved require mapper.is_sound(whole)

  piece = sample(mapper, whole) else return
  part = Block.of(mapper, piece.box) else panic("part of a block is a block")
  plain = mapper.split_plainly(piece, Int.max_value())
  proof tally.start_is_countable(mapper, piece, plain.marked, plain.unfinished)
  if part.tally() != Tally.of(plain.marked) { panic("a block's counts aren't those of its boxes") }
}

// Returns the first small part that the bounds don't settle, as that's where the limits cut.
fn sample(mapper: Mapper, whole: Piece) -> Piece? {
  proved require mapper.is_sound(whole)
  claim if result is some(found) { mapper.is_sound(found) }

  var pieces: List<Piece> = [whole]
  while pieces.pop() is some(piece) {
    invariant every waiting in pieces { mapper.is_sound(waiting) }

    halves = mapper.step(piece).unfinished
    if not halves.is_empty() and most_boxes(mapper, piece.box) <= sample_size { return piece }
    pieces.extend(halves)
  }

  none
}

fn most_boxes(mapper: Mapper, box: PoseBox) -> Int {
  var count = 1
  for side in box.sides { count *= side.size().ceil_div(mapper.resolution) }
  count
}
