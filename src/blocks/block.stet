// Counts the boxes that a block splits into, a layer at a time and without listing them.
//
// A half's bounds are never wider than its whole's. So a box is split just if it's splittable and
// unsettled, whatever became of the boxes around it, and the counts of each layer give the tally.
part proofs/block

import parallel
import ../geometry/grid { Axis, PoseBox, Sides }
import ../geometry/platform { Attitude, Leg, limit_count }
import ../map/mapper { Mapper, verdict_is_inherited }
import ../map/tally { Count, Figure, Tally }
import ./bundle { Bundle, TurnTable }
import ./column { Test }
import ./gauge { Gauge, lanes }
import ./hull { Hull }
import ./layer { Layer }
import ./limit_set { End }
import ./sheet { Passes, Sheet }
import ./sweep { Sweep }
import ./tile { Tiles }

// This keeps a block's tables small, and its counts exact in floats.
const max_side = 128

pub fn longest_side(axis: Axis) -> Int {
  if axis is :z { column.max_height } else { max_side }
}

// A box whose sides are short enough to count, and in which the cabin stays above the base.
pub type Block { mapper: Mapper, pub readonly box: PoseBox, gauge: Gauge, turns: [TurnTable; 3] }

pub fn Block.of(mapper: Mapper, box: PoseBox) -> Block? {
  claim if result is some(block) { block.box == box }

  if Axis.all.any(axis => box.side(axis).size() > longest_side(axis)) { return none }
  (legs, mapped) = (mapper.platform.legs, mapper.grid)
  attitude = mapper.attitude(box)
  position = mapper.position(box)
  gauge = Gauge(legs, legs.map(leg => leg.offset(attitude)), position, mapped.range(:z).step)
  if gauge.least_rise <= 0.0 { return none }
  turns = [
    TurnTable(mapped.range(:roll), box.side(:roll)),
    TurnTable(mapped.range(:pitch), box.side(:pitch)),
    TurnTable(mapped.range(:yaw), box.side(:yaw)),
  ]

  Block { mapper, box, gauge, turns }
}

// Threads share out a block's work in jobs of up to this many boxes of angles.
const angles_per_job = 512

// A job counts a sheet's boxes within some angles, or else only those with just these angles.
data Job { sheet: Int, angles: Sides, has_parts: Bool }

pub fn Block.tally(self, job_size: Int = angles_per_job) -> Tally {
  claim result.shares_out(@box.volume())

  var sheets = List<Sheet>(), jobs = List<Job>()
  for each_layer in layer.layers_of(@mapper, @box) {
    sheets.push(Sheet(@mapper.grid, @box, each_layer, :boxes))
    if each_layer.role is :smallest and @mapper.resolution > 1 {
      sheets.push(Sheet(@mapper.grid, @box, each_layer, :poses))
    }
  }

  for i, sheet in sheets { add_jobs(edit jobs, i, sheet.layer, @box.angles(), job_size) }

  var splittable = Passes {}, smallest = Passes {}, poses = Passes {}
  for i, passes in parallel.map(jobs, job => @count(sheets[job.sheet], job)) {
    sheet = sheets[jobs[i].sheet]
    if sheet.unit is :poses {
      poses = poses.plus(passes)
    } else if sheet.layer.role is :smallest {
      smallest = smallest.plus(passes)
    } else {
      splittable = splittable.plus(passes)
    }
  }

  if @mapper.resolution == 1 { poses = smallest }
  tally_of(@box, splittable, smallest, poses)
}

// Works out a box's tally from how many of the boxes that it could split into pass each test.
fn tally_of(box: PoseBox, splittable: Passes, smallest: Passes, poses: Passes) -> Tally {
  claim result.shares_out(box.volume())
  claim every mapper: Mapper {
    if mapper.grid.has(box)
        and are_passes(splittable, mapper, box, :splittable)
        and are_passes(smallest, mapper, box, :smallest)
        and are_passes(poses, mapper, box, :poses) {
      result.counts(mapper.map_of(box))
    }
  } by {
    layers_give_the_tally(mapper, box)
  }

  // Each split makes one more box. That goes for the splits that are made, and also for those that
  // would cut a reachable box into its smallest ones.
  all_boxes = 1 + splittable.unsettled()
  reachable = Count { boxes: smallest.within - splittable.within, poses: poses.within }
  uncertain = Count { boxes: smallest.unsettled(), poses: poses.unsettled() }
  impossible = Count {
    boxes: all_boxes - reachable.boxes - uncertain.boxes,
    poses: box.pose_count() - poses.possible,
  }

  if not (reachable.is_possible() and impossible.is_possible() and uncertain.is_possible()) {
    panic("a block has more boxes than poses, or fewer than none")
  }

  Tally { reachable, impossible, uncertain }
}

// Claims about counts that come from blocks have to suppose this, as it isn't proved.
pub spec fn are_counted_right(mapper: Mapper) -> Bool {
  every box: PoseBox {
    if mapper.grid.has(box) and Block.of(mapper, box) returns some(block) {
      if block.tally() returns counted { counted.counts(mapper.map_of(box)) }
    }
  }
}

fn add_jobs(edit jobs: List<Job>, sheet: Int, counted: Layer, angles: Sides, job_size: Int) {
  count = counted.count(angles)
  if count == 0 { return }
  if count <= job_size { return jobs.push(Job { sheet, angles, has_parts: true }) }
  if counted.has(angles) { jobs.push(Job { sheet, angles, has_parts: false }) }
  (lower, upper) = counted.halves(angles) else panic("angles with many boxes have halves")
  add_jobs(edit jobs, sheet, counted, lower, job_size)
  add_jobs(edit jobs, sheet, counted, upper, job_size)
}

fn Block.count(self, sheet: Sheet, job: Job) -> Passes {
  var scratch = Scratch {}
  if not job.has_parts {
    return @count_alone(sheet, job.angles, sheet.tiles, edit scratch)
  }

  @count_within(sheet, job.angles, sheet.tiles, Int.max_value(), edit scratch)
}

data Scratch { boxes: List<Sides> = [], bundle: Bundle = Bundle(), sweep: Sweep = Sweep() }

// The tiles are narrowed again once the angles have been cut down by this much.
const narrowing_ratio = 4

// Splits the angles until they fit in a bundle, and drops the tiles and limits that the bounds
// settle on the way. The tiles were last narrowed for `narrowed_for` boxes of angles.
fn Block.count_within(
  self,
  sheet: Sheet,
  angles: Sides,
  tiles: Tiles,
  narrowed_for: Int,
  edit scratch: Scratch,
) -> Passes {
  count = sheet.layer.count(angles)
  if count == 0 or tiles.patches.is_empty() { return Passes {} }
  if count <= lanes {
    scratch.boxes.clear()
    sheet.layer.list(angles, edit scratch.boxes)
    return @count_bundle(sheet, tiles, edit scratch)
  }

  if count > 2 * lanes and count <= narrowed_for / narrowing_ratio {
    fewer = tiles.narrowed(@gauge, sheet.stack, @hulls(sheet, angles, tiles.legs()))
    return @count_within(sheet, angles, fewer, count, edit scratch)
  }

  var passes = Passes {}
  if sheet.layer.has(angles) { passes = @count_alone(sheet, angles, tiles, edit scratch) }
  (lower, upper) = sheet.layer.halves(angles) else panic("angles with many boxes have halves")
  for half in [lower, upper] {
    passes = passes.plus(@count_within(sheet, half, tiles, narrowed_for, edit scratch))
  }

  passes
}

// Bounds the offsets of the legs whose bits are set.
fn Block.hulls(self, sheet: Sheet, angles: Sides, legs: u32) -> [Hull; limit_count] {
  attitude = Attitude {
    roll: @turns[0].get(angles[0]),
    pitch: @turns[1].get(angles[1]),
    yaw: @turns[2].get(angles[2]),
  }

  var hulls = [Hull {}; limit_count]
  for i, leg in @mapper.platform.legs {
    if (legs >> i) & 1 == 0 { continue }
    hull = Hull.around(leg.offset(attitude), sheet.stack.lowest)
    (hulls[End.top.slot(i)], hulls[End.bottom.slot(i)]) = (hull, hull)
  }

  hulls
}

fn Block.count_alone(
  self,
  sheet: Sheet,
  angles: Sides,
  tiles: Tiles,
  edit scratch: Scratch,
) -> Passes {
  scratch.boxes.clear()
  scratch.boxes.push(angles)
  @count_bundle(sheet, tiles, edit scratch)
}

fn Block.count_bundle(self, sheet: Sheet, tiles: Tiles, edit scratch: Scratch) -> Passes {
  scratch.bundle.set_angles(scratch.boxes, @turns, sheet.unit)
  scratch.bundle.bound_legs(@mapper.platform.legs, tiles.legs(), sheet.stack)
  scratch.sweep.count(sheet, @gauge, @mapper.platform, scratch.bundle, tiles)
}
