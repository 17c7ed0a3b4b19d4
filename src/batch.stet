// Marked boxes, each as a choice of a box of positions and a box of angles. Far fewer of those are
// needed than there are marks, so work that's done for each of them is shared.
import ./grid { PoseBox, Side }
import ./mapper { MarkedBox, Verdict }
import ./platform { Limit, Stop, leg_count }

// The sides along x, y and z, or along roll, pitch and yaw.
pub type Sides = [Side; 3]

// A verdict's place in `verdicts`. It's quicker to look one up than to branch on it.
pub type VerdictCode = u8 where it < verdict_count

pub const verdict_count = 2 * leg_count + 2
pub const uncertain_code: VerdictCode = verdict_count - 1

// Each leg is too long and then too short, and after those come reachable and uncertain.
pub const verdicts: List<Verdict> = List.filled_by(2 * leg_count, code => {
  stop: Stop = if code % 2 == 0 { :too_long } else { :too_short }
  Verdict.impossible(Limit { leg: u8(code / 2), stop })
}) + [Verdict.reachable, Verdict.uncertain]

// `position` and `angles` are places in a batch's lists.
pub data Mark { position: u32, angles: u32, verdict: VerdictCode }

pub data Batch { positions: List<Sides> = [], angles: List<Sides> = [], marks: List<Mark> = [] }

pub fn Batch.box(self, position: Int, angles: Int) -> PoseBox {
  (a, b) = (@positions[position], @angles[angles])
  PoseBox { sides: [a[0], a[1], a[2], b[0], b[1], b[2]] }
}

pub fn Batch.boxes(self) -> List<MarkedBox> {
  @marks.map(mark => MarkedBox {
    box: @box(mark.position, mark.angles),
    verdict: verdicts[mark.verdict],
  })
}
