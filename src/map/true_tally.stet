// What it means for a tally to be right, for the claims.
part of tally

pub spec type Kind = reachable | impossible | uncertain

// One of a tally's six numbers.
pub spec data Figure { kind: Kind, is_poses: Bool }

// Says whether each number is that of these boxes.
pub spec fn Tally.counts(self, boxes: [MarkedBox]) -> Bool {
  every figure: Figure { @figure(figure) == figure.of_all(boxes) }
}

pub spec fn Tally.figure(self, figure: Figure) -> Int {
  figure.in_count(match figure.kind {
    :reachable => @reachable
    :impossible => @impossible
    :uncertain => @uncertain
  })
}

spec fn Figure.in_count(self, count: Count) -> Int {
  if @is_poses { count.poses } else { count.boxes }
}

pub spec fn Figure.of_all(self, boxes: [MarkedBox]) -> Int { boxes.sum(marked => @of(marked)) }

pub spec fn Figure.of(self, marked: MarkedBox) -> Int {
  if not @takes(marked.verdict) { 0 } else if @is_poses { marked.box.volume() } else { 1 }
}

spec fn Figure.takes(self, verdict: Verdict) -> Bool {
  match verdict {
    :reachable => @kind is :reachable
    :impossible(_) => @kind is :impossible
    :uncertain => @kind is :uncertain
  }
}

// Says whether a tally could be that of some boxes with this many poses, whatever their verdicts.
pub spec fn Tally.shares_out(self, poses: Int) -> Bool {
  @reachable.is_possible()
    and @impossible.is_possible()
    and @uncertain.is_possible()
    and @reachable.poses + @impossible.poses + @uncertain.poses == poses
}

pub spec fn Tally.poses(self) -> Int { @reachable.poses + @impossible.poses + @uncertain.poses }

pub fn Count.is_possible(self) -> Bool { 0 <= @boxes <= @poses }

// The counts of a grid's boxes always fit in 64 bits.
pub spec fn are_countable(boxes: [MarkedBox]) -> Bool {
  (every marked in boxes { marked.box.is_countable() }) and volume(boxes) <= grid.max_poses
}
