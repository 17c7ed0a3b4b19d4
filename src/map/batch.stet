// Marked boxes, each as a choice of a box of positions and a box of angles. Far fewer of those are
// needed than there are marks, so work that's done for each of them is shared.
import ../geometry/grid { PoseBox, Side, Sides }
import ../geometry/platform { Limit, limit_count }
import ./mapper { MarkedBox, Verdict }

// A verdict's place in `verdicts`. It's quicker to look one up than to branch on it.
pub type VerdictCode = u8 where it < verdict_count

pub const verdict_count = limit_count + 2
pub const uncertain_code: VerdictCode = verdict_count - 1

// An impossible box's code is its limit's rank, and after those come reachable and uncertain.
pub const verdicts: List<Verdict> = List.filled_by(
  limit_count,
  rank => Verdict.impossible(Limit.of_rank(rank)),
) + [Verdict.reachable, Verdict.uncertain]

// `position` and `angles` are places in a batch's lists.
pub data Mark { position: u32, angles: u32, verdict: VerdictCode }

pub data Batch { positions: List<Sides> = [], angles: List<Sides> = [], marks: List<Mark> = [] }

pub fn Batch.box(self, position: Int, angles: Int) -> PoseBox {
  require 0 <= position < @positions.size, 0 <= angles < @angles.size

  PoseBox.of(@positions[position], @angles[angles])
}

pub spec fn Batch.is_complete(self) -> Bool {
  every mark in @marks {
    mark.position < @positions.size and mark.angles < @angles.size
  }
}

pub spec fn Batch.is_countable(self) -> Bool {
  (every sides in @positions { grid.is_countable(sides) })
    and every sides in @angles { grid.is_countable(sides) }
}

// The boxes that the marks stand for.
pub spec fn Batch.listed(self) -> [MarkedBox] {
  @marks.map(mark => meaning(@positions, @angles, mark))
}

pub spec fn meaning(positions: [Sides], angles: [Sides], mark: Mark) -> MarkedBox {
  nowhere = [Side { first: 0, last: 0 }; 3]
  MarkedBox {
    box: PoseBox.of(
      positions.get(mark.position) else nowhere,
      angles.get(mark.angles) else nowhere,
    ),
    verdict: verdicts[mark.verdict],
  }
}

pub fn Batch.boxes(self) -> List<MarkedBox> {
  claim result == @listed()

  @marks.map(mark => MarkedBox {
    box: @box(mark.position, mark.angles),
    verdict: verdicts[mark.verdict],
  })
}
