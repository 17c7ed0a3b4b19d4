// Maps a whole grid on all threads.
//
// One box may be settled at once and its neighbor take a billion splits, and nothing says which in
// advance. So the work goes in rounds. In each, the threads take pieces as they become free, and
// spend only a small budget on any one. What they leave unfinished is shared out again in later
// rounds. The rounds don't depend on the threads, so even the order of the boxes is always the
// same.
part proofs/survey

import parallel
import ../blocks/block { Block }
import ../blocks/spot_check
import ../geometry/grid
import ./batch { Batch }
import ./mapper { Mapper, MarkedBox, Piece, map_keeps_volume, too_many_boxes, volume }
import ./method { BlockRule, Method }
import ./tally { Tally }

type Quota = Int where it >= 1

// A round should be long beside one piece, so that threads seldom wait for the last of them, and
// short enough that its results don't take much memory.
pub data Pace {
  boxes_per_piece: Quota = 2048,
  pieces_per_round: Quota = 1024,
  // A Survey takes on pieces until they could make this many boxes.
  boxes_at_once: Quota = 65_536,
  block_rule: BlockRule = BlockRule {},
}

// What came of some work on a piece. Its tally is for `boxes`, which only the claims need.
data Outcome {
  tally: Tally,
  unfinished: List<Piece>,
  boxes: ProofOnly<List<MarkedBox>>,
  is_block: Bool = false,
}

// The pieces that no round has taken on yet, and the tally of the work that's done.
type Ledger {
  waiting: List<Piece>,
  tally: Tally = Tally {},
  boxes: ProofOnly<List<MarkedBox>> = proof_only([]),
}

// The newest pieces are the smallest, so taking them first keeps the list short.
fn Ledger.next_round(edit self, pace: Pace) -> List<Piece> {
  claim never panics
  claim @waiting + result == old @waiting and result.is_empty() == (old @waiting).is_empty()

  @waiting.split_off(max(@waiting.size - pace.pieces_per_round, 0))
}

inline fn Ledger.record(edit self, take outcome: Outcome) {
  proved require @is_possible(), outcome.tally.shares_out(volume(outcome.boxes))
  proved require volume(@boxes) + volume(outcome.boxes) <= grid.max_poses
  claim never panics
  claim @waiting == old @waiting + outcome.unfinished and @boxes == old @boxes + outcome.boxes
  claim @is_possible()
  claim if (old @tally).counts(old @boxes) and outcome.tally.counts(outcome.boxes) {
    @tally.counts(@boxes)
  }

  @tally.add(outcome.tally)
  @boxes = proof_only(@boxes + outcome.boxes)
  @waiting.append(take outcome.unfinished)
}

// Finds every box, a few pieces at a time, so that they needn't all be kept.
pub type Survey {
  pub readonly mapper: Mapper,
  pace: Pace,
  ledger: Ledger,
  round: List<Piece> = [],
  done: Size = 0,
  // Every batch that has been digested.
  pub readonly batches: ProofOnly<List<Batch>> = proof_only([]),
}
  claim @done <= @round.size and @ledger.accounts_for(@mapper, @round[@done..])
  claim @ledger.boxes == boxes_in(@batches) and @ledger.tally.counts(@ledger.boxes)

pub spec fn boxes_in(batches: [Batch]) -> [MarkedBox] {
  batches.flat_map(marked => marked.listed())
}

pub fn Survey.new(mapper: Mapper, pace: Pace = Pace {}) -> Survey {
  claim result.mapper == mapper and result.batches.is_empty()

  Survey { mapper, pace, ledger: Ledger { waiting: [mapper.whole()] } }
}

pub fn Survey.is_done(self) -> Bool {
  claim if result { is_permutation(boxes_in(@batches), @mapper.map()) }

  @ledger.waiting.is_empty() and @done == @round.size
}

// Calls `digest` on each of the next batches of boxes, on the thread that found them, and returns
// the results in order. There are none once the whole grid is mapped.
pub fn Survey.next<R: Owned>(edit self, digest: pure fn(Batch) -> R) -> List<R> {
  claim result.is_empty() == (old self).is_done()
  claim @mapper == old @mapper and (not result.is_empty() or @is_done())
  claim (old @batches).is_prefix_of(@batches) and @batches.size == (old @batches).size + result.size
  claim every i in 0..result.size {
    identical(result[i], digest(@batches[(old @batches).size + i]))
  }

  if @done == @round.size {
    spec before = @ledger
    (@round, @done) = (@ledger.next_round(@pace), 0)
    proof round_is_accounted_for(@mapper, before, @ledger, @round)
  }

  spec pending = @round[@done..]
  count = count_at_once(@mapper, @round[@done..], @pace)
  results = parallel.map(@round[@done..@done + count], piece => {
    (marked, outcome) = walk_some(@mapper, piece, @pace)
    (digest(marked), outcome, remembered(marked))
  })

  spec all = results
  prove every i in 0..count {
    all[i].1.is_of(@mapper, pending[i])
      and all[i].1.tally.counts(all[i].1.boxes)
      and all[i].1.boxes == all[i].2.listed()
      and identical(all[i].0, digest(all[i].2))
  }

  var digests = List<R>()
  for at, (digested, outcome, marked) in take results {
    invariant @ledger.accounts_for(@mapper, pending[at..])
    invariant @ledger.boxes == boxes_in(@batches) and @ledger.tally.counts(@ledger.boxes)
    invariant digests.size == at
      and (old @batches).is_prefix_of(@batches)
      and @batches.size == (old @batches).size + at

    proof outcome_is_accounted_for(@mapper, @ledger, pending[at..], outcome)
    digests.push(digested)
    @ledger.record(outcome)
    @batches = proof_only(@batches + [marked])
  }

  @done += count
  digests
}

inline fn remembered(marked: Batch) -> ProofOnly<Batch> { proof_only(marked) }

// Returns the tally of the batches' boxes, which are now just those of the map.
pub fn Survey.tally(self) -> Tally {
  require @is_done()
  claim result.counts(@mapper.map()) and result.shares_out(@mapper.grid.pose_count)

  proof ledger_is_complete(@mapper, @ledger)
  @ledger.tally
}

// Returns how many of the pieces a Survey takes on next.
fn count_at_once(mapper: Mapper, pieces: [Piece], pace: Pace) -> Size {
  proved require are_sound(mapper, pieces)
  claim never panics
  claim result <= pieces.size and (result == 0) == pieces.is_empty()

  var room = Int(pace.boxes_at_once)
  for at, piece in pieces {
    invariant at > 0 or room > 0

    if room <= 0 { return at }
    proof grid.boxes_are_countable(mapper.grid, piece.box)
    proof grid.factors_are_countable(piece.box)
    room -= min(piece.box.pose_count(), pace.boxes_per_piece)
  }

  pieces.size
}

// Counts the boxes that a Survey would find. That's far quicker, as most are counted in blocks.
pub fn count(mapper: Mapper, pace: Pace = Pace {}) -> Tally {
  claim result.shares_out(mapper.grid.pose_count)
  claim if block.are_counted_right(mapper) { result.counts(mapper.map()) }

  var ledger = Ledger { waiting: [mapper.whole()] }
  while not ledger.waiting.is_empty() {
    // Between rounds, each box of the map is either counted or in a piece that's waiting.
    invariant ledger.accounts_for(mapper, [])

    spec before = ledger
    round = ledger.next_round(pace)
    proof round_is_accounted_for(mapper, before, ledger, round)
    outcomes = parallel.map(round, piece => count_some(mapper, piece, pace))
    if outcomes.find_where(outcome => outcome.is_block) is some(first) {
      spot_check.run(mapper, round[first])
    }

    spec all = outcomes
    prove every i in 0..round.size {
      all[i].is_of(mapper, round[i])
        and if block.are_counted_right(mapper) { all[i].tally.counts(all[i].boxes) }
    }

    for at, outcome in take outcomes {
      invariant ledger.accounts_for(mapper, round[at..])
      invariant if block.are_counted_right(mapper) { ledger.tally.counts(ledger.boxes) }

      proof outcome_is_accounted_for(mapper, ledger, round[at..], outcome)
      ledger.record(outcome)
    }
  }

  proof ledger_is_complete(mapper, ledger)
  ledger.tally
}

fn count_some(mapper: Mapper, piece: Piece, pace: Pace) -> Outcome {
  proved require mapper.is_sound(piece)
  claim result.is_of(mapper, piece)
  claim if block.are_counted_right(mapper) { result.tally.counts(result.boxes) }

  progress = match Method.best(mapper, piece.box, pace.block_rule) {
    :plain => mapper.split_plainly(piece, pace.boxes_per_piece)
    :walk => return walk_some(mapper, piece, pace).1
    :blocks => {
      stepped = mapper.step(piece)
      if stepped.marked.is_empty() and Block.of(mapper, piece.box) is some(found) {
        proof map_keeps_volume(mapper, piece.box)
        return Outcome {
          tally: found.tally(),
          unfinished: [],
          boxes: proof_only(mapper.map_of(piece.box)),
          is_block: true,
        }
      }

      stepped
    }
  }

  proof tally.start_is_countable(mapper, piece, progress.marked, progress.unfinished)
  Outcome {
    tally: Tally.of(progress.marked),
    boxes: proof_only(progress.marked),
    unfinished: take progress.unfinished,
  }
}

fn walk_some(mapper: Mapper, piece: Piece, pace: Pace) -> (Batch, Outcome) {
  proved require mapper.is_sound(piece)
  claim never panics except [too_many_boxes, "deep recursion"]
  claim result.1.is_of(mapper, piece) and result.1.boxes == result.0.listed()
  claim result.1.tally.counts(result.1.boxes)

  (marked, unfinished) = mapper.walk(piece, pace.boxes_per_piece)
  proof tally.start_is_countable(mapper, piece, marked.listed(), unfinished)
  outcome = Outcome {
    tally: Tally.of_batch(marked),
    unfinished,
    boxes: proof_only(marked.listed()),
  }

  (marked, outcome)
}
