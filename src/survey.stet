// Maps a whole grid on all threads.
//
// One box may be settled at once and its neighbor take a billion splits, and nothing says which in
// advance. So the work goes in rounds. In each, the threads take pieces as they become free, and
// spend only a small budget on any one. What they leave unfinished is shared out again in later
// rounds. The rounds don't depend on the threads, so even the order of the boxes is always the
// same.
import parallel
import ./batch { Batch }
import ./block { Block }
import ./mapper { Mapper, MarkedBox, Piece, Progress }
import ./method { BlockRule, Method }
import ./tally { Tally }

type Count = Int where it >= 1

// A round should be long beside one piece, so that threads seldom wait for the last of them, and
// short enough that its results don't take much memory.
pub data Pace {
  boxes_per_piece: Count = 2048,
  pieces_per_round: Count = 1024,
  // A Survey takes on pieces until they could make this many boxes.
  boxes_at_once: Count = 65_536,
  block_rule: BlockRule = BlockRule {},
}

// Finds every box, a few pieces at a time, so that they needn't all be kept.
pub type Survey { pace: Pace, waiting: List<Piece>, round: List<Piece> = [], done: Size = 0 }

pub fn Survey.new(mapper: Mapper, pace: Pace = Pace {}) -> Survey {
  Survey { pace, waiting: [mapper.whole()] }
}

// Calls `digest` on each of the next batches of boxes, on the thread that found them, and returns
// the results in order. There are none once the whole grid is mapped.
pub fn Survey.next<R: Owned>(edit self, mapper: Mapper, digest: pure fn(Batch) -> R) -> List<R> {
  if @done == @round.size { (@round, @done) = (next_round(edit @waiting, @pace), 0) }
  var end = @done, most_boxes = 0
  while end < @round.size and most_boxes < @pace.boxes_at_once {
    most_boxes += min(@round[end].box.pose_count(), @pace.boxes_per_piece)
    end += 1
  }

  results = parallel.map(@round[@done..end], piece => {
    (marked, unfinished) = mapper.work_on(piece, @pace.boxes_per_piece)
    (digest(marked), unfinished)
  })

  @done = end
  var digests = List<R>()
  for (result, unfinished) in take results {
    digests.push(result)
    @waiting.append(unfinished)
  }

  digests
}

// The newest pieces are the smallest, so taking them first keeps the list short.
fn next_round(edit waiting: List<Piece>, pace: Pace) -> List<Piece> {
  waiting.split_off(max(waiting.size - pace.pieces_per_round, 0))
}

// Counts the boxes that a Survey would find. That's far quicker, as most are counted in blocks.
pub fn count(mapper: Mapper, pace: Pace = Pace {}) -> Tally {
  var waiting: List<Piece> = [mapper.whole()], tally = Tally {}
  while not waiting.is_empty() {
    round = next_round(edit waiting, pace)
    for (part, unfinished) in take parallel.map(round, piece => count_some(mapper, piece, pace)) {
      tally.add(part)
      waiting.append(unfinished)
    }
  }

  tally
}

// Returns the tally of some of a piece, and the pieces that are left.
fn count_some(mapper: Mapper, piece: Piece, pace: Pace) -> (Tally, List<Piece>) {
  match Method.best(mapper, piece.box, pace.block_rule) {
    :plain => tally_of(mapper.plain_work_on(piece, pace.boxes_per_piece))
    :walk => {
      (marked, unfinished) = mapper.work_on(piece, pace.boxes_per_piece)
      (Tally.of_batch(marked), unfinished)
    }
    :blocks => {
      progress = mapper.step(piece)
      if progress.marked.is_empty() and Block.of(mapper, piece.box) is some(found) {
        return (found.tally(), [])
      }

      tally_of(progress)
    }
  }
}

fn tally_of(take progress: Progress) -> (Tally, List<Piece>) {
  (Tally.of(progress.marked), take progress.unfinished)
}
