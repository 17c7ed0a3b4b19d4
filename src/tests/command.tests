// Runs the real main on a simulated machine, for the tests in this folder.
import server/scenarios { CommandResult, main_host }
import ../main
import ./samples

pub fn with_tool(scene: fn()) {
  files: [(Str, [u8])] = [("trainer.json", samples.trainer_json), ("empty.json", `{}`)]
  scenarios.run(main.main, autostart: false, files: files, scene)
}

// Each verdict's boxes and poses.
pub data Counts {
  reachable: (Int, Int) = (0, 0),
  impossible: (Int, Int) = (0, 0),
  uncertain: (Int, Int) = (0, 0),
}

const legend = "## reachable   . impossible   ?? uncertain   3+ leg 3 too long   3- leg 3 too short"

// The whole result of a run that prints these counts, the legend, and then these slices and tables.
pub fn printed(counts: Counts, views: Str) -> CommandResult {
  CommandResult { exit_code: 0, stdout: "{counts.table()}\n{legend}\n\n{views}" }
}

// This shares no code with the program's own table, which counts.tests also spells out in full.
fn Counts.table(self) -> Text {
  rows = [("reachable", @reachable), ("impossible", @impossible), ("uncertain", @uncertain)]
  total = (rows.sum(((_, count)) => count.0), rows.sum(((_, count)) => count.1))
  var table = "                     boxes                     poses    share\n"
  for (name, (boxes, poses)) in rows[..] + [("total", total)] {
    table += name.pad_end(10) + boxes.with_commas().pad_start(16)
    table += poses.with_commas().pad_start(26) + share(poses, total.1).pad_start(9) + "\n"
  }

  table
}

fn share(part: Int, whole: Int) -> Text {
  hundredths = (10_000 * part + whole / 2) / whole
  if hundredths == 0 and part > 0 { return "<0.01%" }
  if hundredths == 10_000 and part < whole { return ">99.99%" }
  "{hundredths / 100}.{(hundredths % 100).zero_pad(2)}%"
}

pub fn refused(message: Str) -> CommandResult {
  CommandResult { exit_code: 2, stderr: "reachmap: {message}\n" }
}

pub fn file_names() -> List<Text> { main_host().edit_disk(disk => disk.files.keys().sorted()) }
