// reachmap PLATFORM [OPTIONS]
//
// Maps which poses a six-legged motion platform can reach.
import cli
import cores
import io
import system
import ./blocks/block
import ./csv/saving
import ./geometry/grid { Grid, Range }
import ./geometry/platform { Platform }
import ./input/holds { OffGrid }
import ./input/platform_file
import ./input/slice_request { SliceRequest }
import ./input/travel_request { TravelRequest }
import ./map/mapper { Mapper }
import ./map/survey
import ./map/tally { Tally }
import ./views/slice { Slice }
import ./views/travel { Travel }

type Positive = Int where it >= 1

// Maps which poses a six-legged motion platform can reach. A RANGE is one value, or FROM:TO:STEP.
data Options {
  platform: cli.File,        // a JSON file with each leg's mounts and limits
  x: Range = Range.only(0),  // positions in millimeters
  y: Range = Range.only(0),
  z: Range = Range.only(0),
  roll: Range = Range.only(0),   // degrees around x
  pitch: Range = Range.only(0),  // degrees around y, after the roll
  yaw: Range = Range.only(0),    // degrees around z, after the pitch
  slices: List<SliceRequest>,    // draw this slice, as in x,z or x,z,y=50,roll=-10:10
  travels: List<TravelRequest>,  // show how far these axes can move, as in x,z or x,z,roll=-10:10
  resolution: Positive = 1,      // don't split a side of N poses or fewer
  boxes: cli.File?,              // save every box to this file, as CSV
  threads: Positive?,            // use at most N threads
}

Options is cli.Cli {
  platform as "PLATFORM",
  x as "--x RANGE",
  y as "--y RANGE",
  z as "--z RANGE",
  roll as "--roll RANGE",
  pitch as "--pitch RANGE",
  yaw as "--yaw RANGE",
  slices as "--slice AXES",
  travels as "--travel AXES"
}

// The ways that a run can fail, with any message for the user.
type Failure = bad_input(Text) | write_failed(Text) | interrupted

fn read_grid(options: Options) -> Grid {
  Grid([options.x, options.y, options.z, options.roll, options.pitch, options.yaw]) catch e {
    fail Failure.bad_input(match e {
      :angle_too_large(axis) => "--{axis.name} must stay within 180 degrees of 0"
      :too_many_poses => "the grid has more than 10^18 poses, so use larger steps"
    })
  }
}

fn read_slices(options: Options, grid: Grid) -> List<Slice> {
  if options.slices.is_empty() and options.travels.is_empty() { return slice.default_slices(grid) }
  options.slices.map(request => request.slice(grid) catch e {
    fail off_grid("--slice {request}", e, grid)
  })
}

fn read_travels(options: Options, grid: Grid) -> List<Travel> {
  options.travels.map(request => request.travel(grid) catch e {
    fail off_grid("--travel {request}", e, grid)
  })
}

fn off_grid(option: Str, fault: OffGrid, grid: Grid) -> Failure {
  :bad_input("{option} is off the grid, which has --{fault.axis.name} {grid.range(fault.axis)}")
}

fn read_platform(options: Options) -> Platform {
  source = io.read(options.platform.path()) catch e { fail Failure.bad_input("{e}") }
  platform_file.parse(source) catch e { fail Failure.bad_input("{options.platform.text()}: {e}") }
}

fn map_grid(mapper: Mapper, options: Options) -> Tally {
  // The counts are the map's, so they're the same with and without --boxes.
  claim if succeeds and (options.boxes is not none or block.are_counted_right(mapper)) {
    result.counts(mapper.map())
  }

  file = options.boxes else return survey.count(mapper)
  is_input = io.is_same_file(file.path(), options.platform.path()) catch e {
    fail Failure.write_failed("the boxes weren't saved: {e}")
  }

  if is_input {
    fail Failure.bad_input("--boxes would overwrite the platform's file")
  }

  saving.save_boxes(mapper, file.path()) catch e {
    if e.reason is :canceled { fail Failure.interrupted }
    fail Failure.write_failed("the boxes weren't saved: {e}")
  }
}

fn run(options: Options) {
  grid = read_grid(options)
  slices = read_slices(options, grid)
  travels = read_travels(options, grid)
  mapper = Mapper(read_platform(options), grid, options.resolution)
  if options.threads is some(threads) { cores.at_most(threads) }
  tally = map_grid(mapper, options)
  if tally.total().poses != grid.pose_count { panic("the boxes don't add up to the grid") }
  pictures = slices.map(view => "\n{view.draw(mapper)}").join("")
  tables = travels.map(travel => "\n{travel.table(mapper.platform, grid)}").join("")
  io.with_stdout(print => print("{tally.table()}\n{slice.legend}{pictures}{tables}")) catch e {
    fail Failure.write_failed("the output is incomplete: {e.text()}")
  }
}

// Prints the message on standard error, with any control characters escaped, and returns the code.
fn report_error(exit_code: u8, message: Str) -> u8 {
  io.report(exit_code, "reachmap: {system.unquoted_line(message)}")
}

fn main() -> u8 {
  options = cli.read<Options>("reachmap", reject_repeats: true) catch e { return cli.report(e) }
  run(options) catch failure {
    return match failure {
      :bad_input(message) => report_error(2, message)
      :write_failed(message) => report_error(3, message)
      :interrupted => 3  // The signal then ends the program, in place of this code.
    }
  }

  0
}
