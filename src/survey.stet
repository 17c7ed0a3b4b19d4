// Maps a whole grid on all threads.
//
// One box may be settled at once and its neighbor take a billion splits, and nothing says which in
// advance. So the work goes in rounds. In each, the threads take pieces as they become free, and
// spend only a small budget on any one. What they leave unfinished is shared out again in later
// rounds. The rounds don't depend on the threads, so even the order of the boxes is always the
// same.
import parallel
import ./mapper { Mapper, MarkedBox, Piece }

type Count = Int where it >= 1

// A round should be long beside one piece, so that threads seldom wait for the last of them, and
// short enough that its results don't take much memory.
pub data Pace { boxes_per_piece: Count = 2048, pieces_per_round: Count = 1024 }

// Calls `digest` on each batch of boxes, on the thread that found them, and passes the results to
// `collect` in order.
pub fn run<R: Owned, E>(
  mapper: Mapper,
  digest: pure fn([MarkedBox]) -> R,
  collect: fn(take R) fails E,
  pace: Pace = Pace {},
) {
  var waiting: List<Piece> = [mapper.whole()]
  while not waiting.is_empty() {
    // The newest pieces are the smallest, so taking them first keeps the list short.
    round = waiting.split_off(max(waiting.size - pace.pieces_per_round, 0))
    results = parallel.map(round, piece => {
      progress = mapper.work_on(piece, pace.boxes_per_piece)
      (digest(progress.marked), take progress.unfinished)
    })

    for (result, unfinished) in take results {
      collect(result)
      waiting.append(unfinished)
    }
  }
}
