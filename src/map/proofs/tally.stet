// Why counting by each verdict's code, and then adding those up, gives the same tally.
part of tally

// Adds up a figure over the counts for the codes below `end`.
spec fn Figure.of_codes(self, counts: [Count; batch.verdict_count], end: Int) -> Int {
  if not 0 < end <= batch.verdict_count { return 0 }
  @of_codes(counts, end - 1) + @of_count(batch.verdicts[end - 1], counts[end - 1])
}

spec fn Figure.of_count(self, verdict: Verdict, count: Count) -> Int {
  if @takes(verdict) { @in_count(count) } else { 0 }
}

proof fn one_code_changes(
  figure: Figure,
  before: [Count; batch.verdict_count],
  after: [Count; batch.verdict_count],
  code: Int,
  end: Int,
) {
  require 0 <= code < batch.verdict_count, 0 <= end <= batch.verdict_count
  require every other in 0..batch.verdict_count { other == code or after[other] == before[other] }
  claim figure.of_codes(after, end) - figure.of_codes(before, end)
    == if code < end {
      figure.of_count(batch.verdicts[code], after[code])
        - figure.of_count(batch.verdicts[code], before[code])
    } else {
      0
    }

  if end > 0 { one_code_changes(figure, before, after, code, end - 1) }
}

// The boxes that some work on a piece marks can always be counted.
pub proof fn start_is_countable(
  mapper: Mapper,
  piece: Piece,
  marked: [MarkedBox],
  unfinished: [Piece],
) {
  require mapper.is_sound(piece), mapper.carries_on(piece, marked, unfinished)
  claim are_countable(marked)

  map_keeps_volume(mapper, piece.box)
  grid.boxes_are_countable(mapper.grid, piece.box)
  prove every rest in mapper.map_of_all(unfinished) { rest.box.is_countable() }
  prove volume(mapper.map_of_all(unfinished)) >= 0
}
