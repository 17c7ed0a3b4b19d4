// Runs the real main on a simulated machine, for the tests in this folder.
import server/scenarios { CommandResult, main_host }
import ../main
import ../model

pub fn with_tool(scene: fn()) {
  files: [(Str, [u8])] = [("trainer.json", model.trainer_json), ("empty.json", `{}`)]
  scenarios.run(main.main, autostart: false, files: files, scene)
}

pub fn printed(stdout: Str) -> CommandResult { CommandResult { exit_code: 0, stdout } }

pub fn refused(message: Str) -> CommandResult {
  CommandResult { exit_code: 2, stderr: "reachmap: {message}\n" }
}

pub fn file_names() -> List<Text> { main_host().edit_disk(disk => disk.files.keys().sorted()) }
