// Maps a whole grid on all threads.
//
// One box may be settled at once and its neighbor take a billion splits, and nothing says which in
// advance. So the work goes in rounds. In each, the threads take pieces as they become free, and
// spend only a small budget on any one. What they leave unfinished is shared out again in later
// rounds. The rounds don't depend on the threads, so even the order of the boxes is always the
// same.
import parallel
import ./batch { Batch }
import ./block { Block }
import ./mapper { Mapper, MarkedBox, Piece }
import ./tally { Tally }

type Count = Int where it >= 1

// A round should be long beside one piece, so that threads seldom wait for the last of them, and
// short enough that its results don't take much memory.
pub data Pace {
  boxes_per_piece: Count = 2048,
  pieces_per_round: Count = 1024,
  // A box that can't split into this many is quicker to split than to count as a block.
  least_block_boxes: Count = 32_768,
}

// Calls `digest` on each batch of boxes, on the thread that found them, and passes the results to
// `collect` in order.
pub fn run<R: Owned, E>(
  mapper: Mapper,
  digest: pure fn(Batch) -> R,
  collect: fn(take R) fails E,
  pace: Pace = Pace {},
) {
  work_in_rounds(mapper.whole(), pace, collect, piece => {
    (marked, unfinished) = mapper.work_on(piece, pace.boxes_per_piece)
    (digest(marked), unfinished)
  })
}

// Counts the boxes that `run` would find. That's far quicker, as most are counted in blocks.
pub fn count(mapper: Mapper, pace: Pace = Pace {}) -> Tally {
  var tally = Tally {}
  work_in_rounds(
    mapper.whole(),
    pace,
    part => tally.add(part),
    piece => { count_some(mapper, piece, pace) },
  )

  tally
}

// Returns the tally of some of a piece, and the pieces that are left.
fn count_some(mapper: Mapper, piece: Piece, pace: Pace) -> (Tally, List<Piece>) {
  if not block.is_worth_seeking(mapper, piece.box, pace.least_block_boxes) {
    (marked, unfinished) = mapper.work_on(piece, pace.boxes_per_piece)
    return (Tally.of_batch(marked), unfinished)
  }

  progress = mapper.step(piece)
  if progress.marked.is_empty() and Block.of(mapper, piece.box) is some(found) {
    return (found.tally(), [])
  }

  (Tally.of(progress.marked), take progress.unfinished)
}

fn work_in_rounds<R: Owned, E>(
  whole: Piece,
  pace: Pace,
  collect: fn(take R) fails E,
  work: pure fn(Piece) -> (R, List<Piece>),
) {
  var waiting: List<Piece> = [whole]
  while not waiting.is_empty() {
    // The newest pieces are the smallest, so taking them first keeps the list short.
    round = waiting.split_off(max(waiting.size - pace.pieces_per_round, 0))
    for (result, unfinished) in take parallel.map(round, piece => work(piece)) {
      collect(result)
      waiting.append(unfinished)
    }
  }
}
