// What --boxes saves, and what happens when it can't.
import server/scenarios { main_host, read_file, run_command, write_file }
import ../map/mapper { Mapper }
import ../map/survey
import ./command { refused, with_tool }
import ./model
import ./samples

test "it saves every box" with scenarios {
  with_tool(() => {
    arguments = "trainer.json --z -1000:999.5:0.5 --yaw -0.25 --resolution 500"
    expect run_command("{arguments} --boxes boxes.csv") == run_command(arguments)
    expect read_file("boxes.csv") == """
      x_from,x_to,y_from,y_to,z_from,z_to,roll_from,roll_to,pitch_from,pitch_to,yaw_from,yaw_to,verdict,leg,limit
      0,0,0,0,-1000,-750.5,0,0,0,0,-0.25,-0.25,impossible,1,too_short
      0,0,0,0,-750,-500.5,0,0,0,0,-0.25,-0.25,uncertain,,
      0,0,0,0,-500,-0.5,0,0,0,0,-0.25,-0.25,reachable,,
      0,0,0,0,0,499.5,0,0,0,0,-0.25,-0.25,reachable,,
      0,0,0,0,500,749.5,0,0,0,0,-0.25,-0.25,uncertain,,
      0,0,0,0,750,999.5,0,0,0,0,-0.25,-0.25,impossible,1,too_long

      """
  })
}

// The claims stop at the batches. This grid takes several rounds of them, and many pages of rows.
test "a file that's written in many parts has each box of the map once" with scenarios {
  mapped = samples.grid_of([(:x, -1200, 1200, 20), (:z, -700, 700, 20), (:roll, -30, 30, 2)])
  mapper = Mapper(samples.trainer(), mapped)
  boxes = samples.plain_map(mapper)
  expect boxes.size > 2 * survey.Pace {}.boxes_per_piece
  with_tool(() => {
    arguments = "trainer.json --x -1200:1200:20 --z -700:700:20 --roll -30:30:2 --boxes boxes.csv"
    expect run_command(arguments).exit_code == 0
    saved = read_file("boxes.csv") else panic("it was saved")
    expect saved.lines()[1..].sorted() == model.plain_rows(mapped, boxes).lines().sorted()
  })
}

test "it says when the boxes can't be saved, and never saves them over the platform"
    with scenarios {
  with_tool(() => {
    result = run_command("trainer.json --boxes missing/boxes.csv")
    expect result.exit_code == 3 and result.stdout == ""
    expect result.stderr.starts_with("reachmap: the boxes weren't saved: ")
    expect run_command("trainer.json --boxes {each("trainer.json", "./trainer.json")}")
      == refused("--boxes would overwrite the platform's file")
    expect read_file("trainer.json") == samples.trainer_json.utf8_lossy()
  })
}

test "a full disk stops it, and leaves the old file" with scenarios {
  with_tool(() => {
    write_file("boxes.csv", "old")
    main_host().edit_disk(disk => { disk.free_bytes = 10_000 })
    result = run_command("trainer.json --x -900:900:10 --z -900:900:10 --boxes boxes.csv")
    expect result.exit_code == 3 and result.stdout == ""
    expect result.stderr.contains("reachmap: the boxes weren't saved: ")
    expect read_file("boxes.csv") == "old"
  })
}
