// Why the rounds take up every piece just once.
part of survey

// Says whether each box of the map is in just one place: counted, waiting, or in a piece in hand.
spec fn Ledger.accounts_for(self, mapper: Mapper, in_hand: [Piece]) -> Bool {
  @is_possible()
    and are_sound(mapper, @waiting)
    and are_sound(mapper, in_hand)
    and is_permutation(
      @boxes + mapper.map_of_all(@waiting) + mapper.map_of_all(in_hand),
      mapper.map(),
    )
}

spec fn Ledger.is_possible(self) -> Bool { @tally.shares_out(volume(@boxes)) }

spec fn are_sound(mapper: Mapper, pieces: [Piece]) -> Bool {
  every piece in pieces { mapper.is_sound(piece) }
}

spec fn Outcome.is_of(self, mapper: Mapper, piece: Piece) -> Bool {
  mapper.carries_on(piece, @boxes, @unfinished) and @tally.shares_out(volume(@boxes))
}

proof fn round_is_accounted_for(mapper: Mapper, before: Ledger, after: Ledger, round: [Piece]) {
  require before.accounts_for(mapper, []), after.waiting + round == before.waiting
  require after.tally == before.tally, after.boxes == before.boxes
  claim after.accounts_for(mapper, round)

  prove mapper.map_of_all(before.waiting)
    == mapper.map_of_all(after.waiting) + mapper.map_of_all(round)
}

// Recording the first piece's outcome accounts for that piece.
proof fn outcome_is_accounted_for(
  mapper: Mapper,
  ledger: Ledger,
  in_hand: [Piece],
  outcome: Outcome,
) {
  require ledger.accounts_for(mapper, in_hand), in_hand.size > 0, outcome.is_of(mapper, in_hand[0])
  claim volume(ledger.boxes) + volume(outcome.boxes) <= grid.max_poses
  claim is_permutation(
    (ledger.boxes + outcome.boxes)
      + mapper.map_of_all(ledger.waiting + outcome.unfinished)
      + mapper.map_of_all(in_hand[1..]),
    mapper.map(),
  )

  (waiting, unfinished, later) = (
    mapper.map_of_all(ledger.waiting),
    mapper.map_of_all(outcome.unfinished),
    mapper.map_of_all(in_hand[1..]),
  )
  prove in_hand == [in_hand[0]] + in_hand[1..]
  prove mapper.map_of_all(in_hand) == outcome.boxes + unfinished + later
  prove mapper.map_of_all(ledger.waiting + outcome.unfinished) == waiting + unfinished
  work_moves(ledger.boxes, waiting, outcome.boxes, unfinished, later, mapper.map())
  start_fits(mapper, ledger.boxes + outcome.boxes, waiting + unfinished + later)
}

proof fn work_moves<T: Exact>(
  done: [T],
  waiting: [T],
  marked: [T],
  unfinished: [T],
  later: [T],
  all: [T],
) {
  require is_permutation(done + waiting + (marked + unfinished + later), all)
  claim is_permutation((done + marked) + (waiting + unfinished) + later, all)
}

proof fn start_fits(mapper: Mapper, start: [MarkedBox], rest: [MarkedBox]) {
  require is_permutation(start + rest, mapper.map())
  claim volume(start) <= grid.max_poses

  map_keeps_volume(mapper, mapper.grid.whole())
  permutation_sum(start + rest, mapper.map(), marked => marked.box.volume())
  permutation_all(start + rest, mapper.map(), marked => marked.box.volume() >= 0)
  prove volume(rest) >= 0
}

proof fn ledger_is_complete(mapper: Mapper, ledger: Ledger) {
  require ledger.accounts_for(mapper, []), ledger.waiting.is_empty()
  claim is_permutation(ledger.boxes, mapper.map())
    and ledger.tally.shares_out(mapper.grid.pose_count)
  claim if ledger.tally.counts(ledger.boxes) { ledger.tally.counts(mapper.map()) }

  prove is_permutation(ledger.boxes, mapper.map())

  map_keeps_volume(mapper, mapper.grid.whole())
}
