// Counts of the boxes and poses that got each verdict.
part true_tally, proofs/tally

import ../geometry/grid
import ./batch { Batch }
import ./mapper { Mapper, MarkedBox, Piece, Verdict, map_keeps_volume, volume }

pub data Count { boxes: Int = 0, poses: Int = 0 }

fn Count.add(edit self, other: Count) {
  @boxes += other.boxes
  @poses += other.poses
}

pub data Tally {
  reachable: Count = Count {},
  impossible: Count = Count {},
  uncertain: Count = Count {},
}

pub fn Tally.of(boxes: [MarkedBox]) -> Tally {
  proved require are_countable(boxes)
  claim never panics
  claim result.counts(boxes) and result.shares_out(volume(boxes))

  var tally = Tally {}
  for at, marked in boxes {
    invariant tally.counts(boxes[..at]) and tally.shares_out(volume(boxes[..at]))

    prove volume(boxes[..at]) + marked.box.volume() <= grid.max_poses
    proof grid.factors_are_countable(marked.box)
    tally.count(marked.verdict, Count { boxes: 1, poses: marked.box.pose_count() })
  }

  tally
}

pub fn Tally.of_batch(marked: Batch) -> Tally {
  proved require marked.is_complete(), marked.is_countable(), are_countable(marked.listed())
  claim never panics
  claim result.counts(marked.listed()) and result.shares_out(volume(marked.listed()))

  positions = marked.positions.map(sides => grid.poses_in(sides))
  angles = marked.angles.map(sides => grid.poses_in(sides))
  var counts = [Count {}; batch.verdict_count], tally = Tally {}
  spec boxes = marked.listed()
  for at, mark in marked.marks {
    invariant every figure: Figure {
      figure.of_codes(counts, batch.verdict_count) == figure.of_all(boxes[..at])
    }

    invariant every count in counts { count.is_possible() }
    invariant counts.sum(count => count.poses) == volume(boxes[..at])

    prove positions[mark.position] * angles[mark.angles] == boxes[at].box.volume()
    prove volume(boxes[..at]) + boxes[at].box.volume() <= grid.max_poses
    spec before = counts
    counts[mark.verdict].add(Count {
      boxes: 1,
      poses: positions[mark.position] * angles[mark.angles],
    })

    prove every figure: Figure {
      figure.of_codes(counts, batch.verdict_count)
        == figure.of_codes(before, batch.verdict_count) + figure.of(boxes[at])
    } by {
      one_code_changes(figure, before, counts, mark.verdict, batch.verdict_count)
    }
  }

  for code, count in counts {
    invariant every figure: Figure { tally.figure(figure) == figure.of_codes(counts, code) }
    invariant tally.shares_out(counts[..code].sum(earlier => earlier.poses))

    prove counts[..code].sum(earlier => earlier.poses) + count.poses <= grid.max_poses
    tally.count(batch.verdicts[code], count)
  }

  tally
}

fn Tally.count(edit self, verdict: Verdict, count: Count) {
  claim every figure: Figure {
    @figure(figure) == (old self).figure(figure) + figure.of_count(verdict, count)
  }

  match verdict {
    :reachable => @reachable.add(count)
    :impossible(_) => @impossible.add(count)
    :uncertain => @uncertain.add(count)
  }
}

pub fn Tally.add(edit self, other: Tally) {
  proved require @shares_out(@poses()), other.shares_out(other.poses())
  proved require @poses() + other.poses() <= grid.max_poses
  claim never panics
  claim @shares_out((old self).poses() + other.poses())
  claim every figure: Figure {
    @figure(figure) == (old self).figure(figure) + other.figure(figure)
  }

  @reachable.add(other.reachable)
  @impossible.add(other.impossible)
  @uncertain.add(other.uncertain)
}

pub fn Tally.total(self) -> Count {
  var total = @reachable
  total.add(@impossible)
  total.add(@uncertain)
  total
}

pub fn Tally.table(self) -> Text {
  total = @total()
  var table = row("", "boxes", "poses", "share")
  for (name, count) in [
    ("reachable", @reachable),
    ("impossible", @impossible),
    ("uncertain", @uncertain),
    ("total", total),
  ] {
    table += row(
      name,
      count.boxes.with_commas(),
      count.poses.with_commas(),
      share(count.poses, total.poses),
    )
  }

  table
}

fn row(name: Str, boxes: Str, poses: Str, share: Str) -> Text {
  "{name.pad_end(10)} {boxes.pad_start(15)} {poses.pad_start(25)} {share.pad_start(8)}\n"
}

// Only none and all are shown as 0.00% and 100.00%.
fn share(part: Int, whole: Int) -> Text {
  percent = (100.0 * F64(part) / F64(whole)).to_fixed(2)
  if percent == "0.00" and part > 0 { return "<0.01%" }
  if percent == "100.00" and part < whole { return ">99.99%" }
  "{percent}%"
}

test share {
  0, 7               => "0.00%"
  1, 1_000_000       => "<0.01%"
  2, 3               => "66.67%"
  999_999, 1_000_000 => ">99.99%"
  7, 7               => "100.00%"
}
