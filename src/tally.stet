// Counts of the boxes and poses that got each verdict.
import ./batch { Batch, Sides }
import ./mapper { MarkedBox, Verdict }

pub data Count { boxes: Int = 0, poses: Int = 0 }

fn Count.add(edit self, other: Count) {
  @boxes += other.boxes
  @poses += other.poses
}

pub data Tally {
  reachable: Count = Count {},
  impossible: Count = Count {},
  uncertain: Count = Count {},
}

pub fn Tally.of(boxes: [MarkedBox]) -> Tally {
  var tally = Tally {}
  for marked in boxes {
    tally.count(marked.verdict, Count { boxes: 1, poses: marked.box.pose_count() })
  }

  tally
}

pub fn Tally.of_batch(marked: Batch) -> Tally {
  (positions, angles) = (marked.positions.map(pose_count), marked.angles.map(pose_count))
  var counts = [Count {}; batch.verdict_count], tally = Tally {}
  for mark in marked.marks {
    counts[mark.verdict].add(Count {
      boxes: 1,
      poses: positions[mark.position] * angles[mark.angles],
    })
  }

  for code, count in counts { tally.count(batch.verdicts[code], count) }
  tally
}

fn pose_count(sides: Sides) -> Int { sides[0].size() * sides[1].size() * sides[2].size() }

fn Tally.count(edit self, verdict: Verdict, count: Count) {
  match verdict {
    :reachable => @reachable.add(count)
    :impossible(_) => @impossible.add(count)
    :uncertain => @uncertain.add(count)
  }
}

pub fn Tally.add(edit self, other: Tally) {
  @reachable.add(other.reachable)
  @impossible.add(other.impossible)
  @uncertain.add(other.uncertain)
}

pub fn Tally.total(self) -> Count {
  var total = @reachable
  total.add(@impossible)
  total.add(@uncertain)
  total
}

pub fn Tally.table(self) -> Text {
  total = @total()
  var table = row("", "boxes", "poses", "share")
  for (name, count) in [
    ("reachable", @reachable),
    ("impossible", @impossible),
    ("uncertain", @uncertain),
    ("total", total),
  ] {
    table += row(
      name,
      count.boxes.with_commas(),
      count.poses.with_commas(),
      share(count.poses, total.poses),
    )
  }

  table
}

fn row(name: Str, boxes: Str, poses: Str, share: Str) -> Text {
  "{name.pad_end(10)} {boxes.pad_start(15)} {poses.pad_start(25)} {share.pad_start(8)}\n"
}

// Only none and all are shown as 0.00% and 100.00%.
fn share(part: Int, whole: Int) -> Text {
  percent = (100.0 * F64(part) / F64(whole)).to_fixed(2)
  if percent == "0.00" and part > 0 { return "<0.01%" }
  if percent == "100.00" and part < whole { return ">99.99%" }
  "{percent}%"
}

test share {
  0, 7               => "0.00%"
  1, 1_000_000       => "<0.01%"
  2, 3               => "66.67%"
  999_999, 1_000_000 => ">99.99%"
  7, 7               => "100.00%"
}
