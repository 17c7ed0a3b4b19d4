// Runs that are stopped from outside, and the files that they leave.
import server/scenarios {
  HostProcess, read_file, run_command, set_disk_fault, start_command, write_file,
}
import tasks
import unix { SignalKind }
import ./command { file_names, with_tool }

fn written_names() -> List<Text> { file_names().filter(name => read_file(name) != "") }

test "a signal at any point of a save leaves the old file or the new one, and no other"
    with scenarios {
  (signal, delay) = (each(SignalKind.int, :term, :hup), Duration.from_ms(5 + 10 * each(0..25)))
  with_tool(() => {
    arguments = "trainer.json --x -900:900:5 --z -900:900:5 --boxes boxes.csv"
    expect run_command(arguments).exit_code == 0
    (complete, names) = (read_file("boxes.csv"), file_names())
    write_file("boxes.csv", "old")

    // This spreads the save out in time. The earliest signal comes before anything is written.
    set_disk_fault(:slow(10ms), optional: true)
    process = start_command(arguments)
    _ = tasks.sleep(delay)
    has_ended = process.wait_for_exit(0s) is not none
    process.signal(signal)
    expect process.wait_for_exit(1m) == if has_ended { 0 } else { Int(signal.exit_code()) }
    expect file_names() == names
    expect read_file("boxes.csv") == complete or (not has_ended and read_file("boxes.csv") == "old")
  })
}

type Fate = killed | interrupted | still_running
type Fates = List<Fate> where it.size <= 8

// Some of these are named much as a save's hidden file is.
const own_files = [".boxes.csv.saving~", ".boxes.csv.0123456789abcdef-2.saving~", "boxes.csv~"]

test "a save removes what killed ones left, and spares running ones and the user's files" (
  fates: Fates,
) with scenarios {
  with_tool(() => {
    arguments = "trainer.json --boxes boxes.csv"
    for name in own_files { write_file(name, "mine") }
    expect run_command(arguments).exit_code == 0
    (complete, names) = (read_file("boxes.csv"), file_names())

    // Each save is suspended once it has written to its hidden file.
    set_disk_fault(:slow(10ms), optional: true)
    var saves = List<HostProcess>()
    for _ in fates {
      written = written_names().size
      process = start_command(arguments)
      while written_names().size == written { _ = tasks.sleep(1ms) }
      process.signal(:stop)
      saves.push(process)
    }

    for i, fate in fates {
      if fate is :still_running { continue }
      saves[i].signal(if fate is :killed { :kill } else { :term })
      if fate is :interrupted { saves[i].signal(:cont) }
      expect saves[i].wait_for_exit(1m) is not none
    }

    expect run_command(arguments).exit_code == 0
    expect file_names().size == names.size + fates.count(fate => fate is :still_running)
    for i, fate in fates {
      if fate is not :still_running { continue }
      saves[i].signal(:cont)
      expect saves[i].wait_for_exit(1m) == 0
    }

    expect file_names() == names and read_file("boxes.csv") == complete
    expect own_files.all(name => read_file(name) == "mine")
  })
}

test "a reader that goes away ends the tool with 141" with scenarios {
  options = each("", " --boxes boxes.csv")
  with_tool(() => {
    process = start_command("trainer.json{options}")
    process.close_output()
    expect process.wait_for_exit(1m) == 141
  })
}
