// These tests run the real main on a simulated machine.
import json
import server/scenarios {
  CommandResult, HostProcess, main_host, read_file, run_command, set_disk_fault, start_command,
  write_file,
}
import tasks
import unix { SignalKind }
import ./model
import ./platform { Leg }

fn with_tool(scene: fn()) {
  files: [(Str, [u8])] = [("trainer.json", model.trainer_json), ("empty.json", `{}`)]
  scenarios.run(main, autostart: false, files: files, scene)
}

fn printed(stdout: Str) -> CommandResult { CommandResult { exit_code: 0, stdout } }

fn refused(message: Str) -> CommandResult {
  CommandResult { exit_code: 2, stderr: "reachmap: {message}\n" }
}

// The trainer's legs span 1,206 mm across the floor, so it sinks 597 mm and rises 582 mm.
test "it counts the boxes and poses of each verdict" with scenarios {
  with_tool(() => {
    expect run_command("trainer.json --z -1000:1000:1").stdout.starts_with("""
                           boxes                     poses    share
      reachable               10                     1,180   58.97%
      impossible              12                       821   41.03%
      uncertain                0                         0    0.00%
      total                   22                     2,001  100.00%
      """)
  })
}

test "a coarse map leaves its unresolved boxes uncertain" with scenarios {
  with_tool(() => {
    expect run_command("trainer.json --z -1000:999:1 --resolution 250").stdout.starts_with("""
                           boxes                     poses    share
      reachable                2                     1,000   50.00%
      impossible               2                       500   25.00%
      uncertain                2                       500   25.00%
      total                    6                     2,000  100.00%
      """)
  })
}

test "it draws the slices that are asked for, and otherwise the usual ones" with scenarios {
  with_tool(() => {
    ranges = "trainer.json --x -9:9:9 --y -9:9:9 --z -600:600:600"
    usual = run_command(ranges).stdout
    expect usual == run_command("{ranges} --slice x,y --slice x,z").stdout
    expect run_command("{ranges} --slice y,z,x=9").stdout.ends_with("""
      100.00%

      ## reachable   . impossible   ?? uncertain   3+ leg 3 too long   3- leg 3 too short

      y (mm) across, z (mm) up, at x=9 roll=0 pitch=0 yaw=0
       600 |2+2+5+
         0 |######
      -600 |1-1-6-
           +------
            -9   9

      """)
  })
}

test "a slice can hold its other axes over ranges" with scenarios {
  with_tool(() => {
    ranges = "--x -600:600:200 --z -200:200:100 --roll -10:10:5 --pitch -10:10:5"
    expect run_command("trainer.json {ranges} --slice x,z,roll=-10:7")
      == refused("--slice x,z,roll=-10:7 is off the grid, which has --roll -10:10:5")
    expect run_command("trainer.json {ranges} --slice x,z,roll=5:5")
      == run_command("trainer.json {ranges} --slice x,z,roll=5")

    // The cabin fits at both ends of this range, but not at its middle.
    expect run_command("trainer.json --z -4000:0:2000 --slice x,y,z=-4000:0").stdout.ends_with("""
      x (mm) across, y (mm) up, at z=-4000:0 roll=0 pitch=0 yaw=0
      0 | .
        +--
         0

      """)
  })
}

test "it saves every box" with scenarios {
  with_tool(() => {
    arguments = "trainer.json --z -1000:999.5:0.5 --yaw -0.25 --resolution 500"
    expect run_command("{arguments} --boxes boxes.csv") == run_command(arguments)
    expect read_file("boxes.csv") == """
      x_from,x_to,y_from,y_to,z_from,z_to,roll_from,roll_to,pitch_from,pitch_to,yaw_from,yaw_to,verdict,leg,limit
      0,0,0,0,-1000,-750.5,0,0,0,0,-0.25,-0.25,impossible,1,too_short
      0,0,0,0,-750,-500.5,0,0,0,0,-0.25,-0.25,uncertain,,
      0,0,0,0,-500,-0.5,0,0,0,0,-0.25,-0.25,reachable,,
      0,0,0,0,0,499.5,0,0,0,0,-0.25,-0.25,reachable,,
      0,0,0,0,500,749.5,0,0,0,0,-0.25,-0.25,uncertain,,
      0,0,0,0,750,999.5,0,0,0,0,-0.25,-0.25,impossible,1,too_long

      """
  })
}

// The claims stop at the batches. This grid takes several rounds of them, and many pages of rows.
test "a file that's written in many parts has each box of the map once" with scenarios {
  mapped = model.grid_of([(:x, -1200, 1200, 20), (:z, -700, 700, 20), (:roll, -30, 30, 2)])
  mapper = Mapper(model.trainer(), mapped)
  boxes = mapper.plain_work_on(mapper.whole(), Int.max_value()).marked
  expect boxes.size > 2 * survey.Pace {}.boxes_per_piece
  with_tool(() => {
    arguments = "trainer.json --x -1200:1200:20 --z -700:700:20 --roll -30:30:2 --boxes boxes.csv"
    expect run_command(arguments).exit_code == 0
    saved = read_file("boxes.csv") else panic("it was saved")
    expect saved.lines()[1..].sorted() == model.plain_rows(mapped, boxes).lines().sorted()
  })
}

test "it says when the boxes can't be saved, and never saves them over the platform"
    with scenarios {
  with_tool(() => {
    result = run_command("trainer.json --boxes missing/boxes.csv")
    expect result.exit_code == 3 and result.stdout == ""
    expect result.stderr.starts_with("reachmap: the boxes weren't saved: ")
    expect run_command("trainer.json --boxes ./trainer.json")
      == refused("--boxes would overwrite the platform's file")
    expect read_file("trainer.json") == model.trainer_json.utf8_lossy()
  })
}

test "a full disk stops it, and leaves the old file" with scenarios {
  with_tool(() => {
    write_file("boxes.csv", "old")
    main_host().edit_disk(disk => { disk.free_bytes = 10_000 })
    result = run_command("trainer.json --x -900:900:10 --z -900:900:10 --boxes boxes.csv")
    expect result.exit_code == 3 and result.stdout == ""
    expect result.stderr.contains("reachmap: the boxes weren't saved: ")
    expect read_file("boxes.csv") == "old"
  })
}

fn file_names() -> List<Text> { main_host().edit_disk(disk => disk.files.keys().sorted()) }

fn written_names() -> List<Text> { file_names().filter(name => read_file(name) != "") }

test "a signal at any point of a save leaves the old file or the new one, and no other"
    with scenarios {
  (signal, delay) = (each(SignalKind.int, :term, :hup), Duration.from_ms(5 + 10 * each(0..25)))
  with_tool(() => {
    arguments = "trainer.json --x -900:900:5 --z -900:900:5 --boxes boxes.csv"
    expect run_command(arguments).exit_code == 0
    (complete, names) = (read_file("boxes.csv"), file_names())
    write_file("boxes.csv", "old")

    // This spreads the save out in time. The earliest signal comes before anything is written.
    set_disk_fault(:slow(10ms), optional: true)
    process = start_command(arguments)
    _ = tasks.sleep(delay)
    has_ended = process.wait_for_exit(0s) is not none
    process.signal(signal)
    expect process.wait_for_exit(1m) == if has_ended { 0 } else { Int(signal.exit_code()) }
    expect file_names() == names
    expect read_file("boxes.csv") == complete or (not has_ended and read_file("boxes.csv") == "old")
  })
}

type Fate = killed | interrupted | still_running
type Fates = List<Fate> where it.size <= 8

// Some of these are named much as a save's hidden file is.
const own_files = [".boxes.csv.saving~", ".boxes.csv.0123456789abcdef-2.saving~", "boxes.csv~"]

test "a save removes what killed ones left, and spares running ones and the user's files" (
  fates: Fates,
) with scenarios {
  with_tool(() => {
    arguments = "trainer.json --boxes boxes.csv"
    for name in own_files { write_file(name, "mine") }
    expect run_command(arguments).exit_code == 0
    (complete, names) = (read_file("boxes.csv"), file_names())

    // Each save is suspended once it has written to its hidden file.
    set_disk_fault(:slow(10ms), optional: true)
    var saves = List<HostProcess>()
    for _ in fates {
      written = written_names().size
      process = start_command(arguments)
      while written_names().size == written { _ = tasks.sleep(1ms) }
      process.signal(:stop)
      saves.push(process)
    }

    for i, fate in fates {
      if fate is :still_running { continue }
      saves[i].signal(if fate is :killed { :kill } else { :term })
      if fate is :interrupted { saves[i].signal(:cont) }
      expect saves[i].wait_for_exit(1m) is not none
    }

    expect run_command(arguments).exit_code == 0
    expect file_names().size == names.size + fates.count(fate => fate is :still_running)
    for i, fate in fates {
      if fate is not :still_running { continue }
      saves[i].signal(:cont)
      expect saves[i].wait_for_exit(1m) == 0
    }

    expect file_names() == names and read_file("boxes.csv") == complete
    expect own_files.all(name => read_file(name) == "mine")
  })
}

test "bad input is refused" with scenarios {
  with_tool(() => {
    expect run_command("none.json") == refused(`"none.json": no such file or folder`)
    expect run_command("empty.json") == refused(`empty.json: "legs": is needed`)
    expect run_command("trainer.json --yaw 0:181:1")
      == refused("--yaw must stay within 180 degrees of 0")
    expect run_command("trainer.json --x 0:9999:0.001 --y 0:9999:0.001 --z 0:9999:0.001")
      == refused("the grid has more than 10^18 poses, so use larger steps")
    expect run_command("trainer.json --z 0:10:5 --slice x,y,z=3")
      == refused("--slice x,y,z=3 is off the grid, which has --z 0:10:5")
    expect run_command("trainer.json --slice x,y,z=-9223372036854775.808")
      == refused("--slice x,y,z=-9223372036854775.808 is off the grid, which has --z 0")
    for option in ["--x 0:10:3", "--slice x", "--travel x,x", "--threads 0", "--resolution 0"] {
      result = run_command("trainer.json {option}")
      expect result.exit_code == 2 and result.stderr.contains(option.cut(' ').0)
    }
  })
}

test "a tiny coordinate is refused for its digits" with scenarios {
  number = each("1.1e-13", "1e-4", "0.0001")
  with_tool(() => {
    write_file("tiny.json", model.trainer_json.replace("1103.2, 0", "1103.2, {number}"))
    expect run_command("tiny.json")
      == refused(`tiny.json: "legs[0].cabin[2]": must have at most 3 digits after the point`)
  })
}

test "it shows the travel on every axis, and then draws no slice" with scenarios {
  with_tool(() => {
    expect run_command("trainer.json --travel x,y,z,roll,pitch,yaw") == printed("""
                           boxes                     poses    share
      reachable                1                         1  100.00%
      impossible               0                         0    0.00%
      uncertain                0                         0    0.00%
      total                    1                         1  100.00%

      ## reachable   . impossible   ?? uncertain   3+ leg 3 too long   3- leg 3 too short

      travel from x=0 y=0 z=0 roll=0 pitch=0 yaw=0
      x (mm)          -959.3 1+     +851.9 2+
      y (mm)          -833.2 3+     +833.2 4+
      z (mm)          -597.0 2-     +582.2 1+
      roll (deg)       -25.5 5+      +25.5 2+
      pitch (deg)      -24.8 3-      +25.2 3+
      yaw (deg)        -35.6 2+      +35.6 1+

      """)
  })
}

test "tables follow the slices, in the order asked" with scenarios {
  with_tool(() => {
    arguments = [
      "trainer.json --x -800:800:100 --y 0:50:50 --z -300:300:100 --roll -20:20:5",
      "--pitch -20:20:5 --travel x,yaw,roll=-10:10,pitch=-10:10",
      "--slice x,z,y=50:50,roll=-10:10,pitch=-5:10",
      "--travel pitch,z,x=-200:300,y=50,z=-100,pitch=5",
    ]

    expect run_command(arguments.join(" ")) == printed("""
                           boxes                     poses    share
      reachable            1,522                     5,968   30.96%
      impossible           2,057                    13,310   69.04%
      uncertain                0                         0    0.00%
      total                3,579                    19,278  100.00%

      ## reachable   . impossible   ?? uncertain   3+ leg 3 too long   3- leg 3 too short

      x (mm) across, z (mm) up, at y=50 roll=-10:10 pitch=-5:10 yaw=0
       300 | . . . . . .1+1+4+5+5+ . . . . . .
       200 | . . . .1+1+##########5+ . . . . .
       100 | . . .1+################5+5+ . . .
         0 | . . .2-####################5+ . .
      -100 | . . . .2-2-##########6-6-6- . . .
      -200 | . . . . . .2-2-##6-6- . . . . . .
      -300 | . . . . . . . .2- . . . . . . . .
           +----------------------------------
            -800                           800

      travel from x=0 y=0 z=0 roll=-10:10 pitch=-10:10 yaw=0
      x (mm)          -455.6 2-     +520.0 2+
      yaw (deg)        -17.0 6+      +17.0 1+

      travel from x=-200:300 y=50 z=-100 roll=0 pitch=5 yaw=0
      pitch (deg)      -23.4 3-      +18.8 6-
      z (mm)          -244.7 6-     +512.8 4+

      """)
  })
}

test "a coarse map has uncertain cells, but the same travel" with scenarios {
  with_tool(() => {
    arguments = [
      "trainer.json --x -1200:1200:100 --y 50 --pitch -10:10:5 --resolution 3",
      "--slice x,z,pitch=0:10 --travel x,pitch=0:10",
    ]

    expect run_command(arguments.join(" ")) == printed("""
                           boxes                     poses    share
      reachable                4                        70   56.00%
      impossible               3                        25   20.00%
      uncertain                4                        30   24.00%
      total                   11                       125  100.00%

      ## reachable   . impossible   ?? uncertain   3+ leg 3 too long   3- leg 3 too short

      x (mm) across, z (mm) up, at y=50 roll=0 pitch=0:10 yaw=0
      0 | .1+??????????########################??????5+ . .
        +--------------------------------------------------
         -1200                                         1200

      travel from x=0 y=50 z=0 roll=0 pitch=0:10 yaw=0
      x (mm)          -937.4 1+     +841.4 5+

      """)
  })
}

test "a start that's past a limit is out of reach" with scenarios {
  with_tool(() => {
    arguments = [
      "trainer.json --z -4000:0:2000 --slice x,y,z=-4000:0 --travel z,z=0",
      "--travel x,z=-4000:0",
    ]

    expect run_command(arguments.join(" ")) == printed("""
                           boxes                     poses    share
      reachable                2                         2   66.67%
      impossible               1                         1   33.33%
      uncertain                0                         0    0.00%
      total                    3                         3  100.00%

      ## reachable   . impossible   ?? uncertain   3+ leg 3 too long   3- leg 3 too short

      x (mm) across, y (mm) up, at z=-4000:0 roll=0 pitch=0 yaw=0
      0 | .
        +--
         0

      travel from x=0 y=0 z=0 roll=0 pitch=0 yaw=0
      z (mm)          -597.0 2-     +582.2 1+

      travel from x=0 y=0 z=-4000:0 roll=0 pitch=0 yaw=0
      out of reach: 1-

      """)
  })
}

// Saves a platform whose legs all stand under the cabin's origin, and differ only in their limits.
fn write_post() {
  limits = [
    (1400, "2600"),
    (1400, "2500.05"),
    (1500, "2600"),
    (1400, "2500"),
    (1500, "2600"),
    (1400, "2600"),
  ]
  legs = limits.map(((shortest, longest)) => {
    `{"base": [0, 0, -2000], "cabin": [0, 0, 0], "shortest": S, "longest": L}`
      .replace("S", "{shortest}")
      .replace("L", longest)
  })

  write_file("post.json", `{"legs": [` + legs.join(", ") + "]}")
}

test "limits that allow the same printed distance tie, and an axis may have no limit"
    with scenarios {
  with_tool(() => {
    write_post()
    expect run_command("post.json --yaw 30 --travel z,x,yaw") == printed("""
                           boxes                     poses    share
      reachable                1                         1  100.00%
      impossible               0                         0    0.00%
      uncertain                0                         0    0.00%
      total                    1                         1  100.00%

      ## reachable   . impossible   ?? uncertain   3+ leg 3 too long   3- leg 3 too short

      travel from x=0 y=0 z=0 roll=0 pitch=0 yaw=30
      z (mm)          -500.0 3-     +500.0 2+
      x (mm)         -1500.0 2+    +1500.0 2+
      yaw (deg)       -210.0 --     +150.0 --

      """)
  })
}

test "a moving axis is measured beyond its range, and held over it in the other rows"
    with scenarios {
  with_tool(() => {
    arguments = [
      "trainer.json --z -600:600:100",
      "--travel z,z=-100:200 --travel z,z=200:200 --travel z,x,z=100:300",
    ]

    expect run_command(arguments.join(" ")) == printed("""
                           boxes                     poses    share
      reachable                5                        11   84.62%
      impossible               2                         2   15.38%
      uncertain                0                         0    0.00%
      total                    7                        13  100.00%

      ## reachable   . impossible   ?? uncertain   3+ leg 3 too long   3- leg 3 too short

      travel from x=0 y=0 z=-100:200 roll=0 pitch=0 yaw=0
      z (mm)          -497.0 2-     +382.2 1+

      travel from x=0 y=0 z=200 roll=0 pitch=0 yaw=0
      z (mm)          -797.0 2-     +382.2 1+

      travel from x=0 y=0 z=100:300 roll=0 pitch=0 yaw=0
      z (mm)          -697.0 2-     +282.2 1+
      x (mm)          -574.9 1+     +496.4 2+

      """)

    expect run_command("trainer.json --roll -10:10:5 --travel x,roll,roll=-10:10") == printed("""
                           boxes                     poses    share
      reachable                1                         5  100.00%
      impossible               0                         0    0.00%
      uncertain                0                         0    0.00%
      total                    1                         5  100.00%

      ## reachable   . impossible   ?? uncertain   3+ leg 3 too long   3- leg 3 too short

      travel from x=0 y=0 z=0 roll=-10:10 pitch=0 yaw=0
      x (mm)          -738.6 1+     +591.8 2+
      roll (deg)       -15.5 5+      +15.5 2+

      """)
  })
}

test "all six axes can move from ranges" with scenarios {
  with_tool(() => {
    arguments = [
      "trainer.json --x -100:100:100 --y -100:100:100 --z -100:100:100",
      "--roll -5:5:5 --pitch -5:5:5 --yaw -5:5:5",
      "--travel x,y,z,roll,pitch,yaw,x=-100:100,y=-100:100,z=-100:100,roll=-5:5,pitch=-5:5,yaw=-5:5",
    ]

    expect run_command(arguments.join(" ")) == printed("""
                           boxes                     poses    share
      reachable                1                       729  100.00%
      impossible               0                         0    0.00%
      uncertain                0                         0    0.00%
      total                    1                       729  100.00%

      ## reachable   . impossible   ?? uncertain   3+ leg 3 too long   3- leg 3 too short

      travel from x=-100:100 y=-100:100 z=-100:100 roll=-5:5 pitch=-5:5 yaw=-5:5
      x (mm)          -310.6 1+     +310.9 2+
      y (mm)          -327.1 3+     +327.1 4+
      z (mm)          -141.6 1-     +168.4 1+
      roll (deg)        -6.7 2-       +6.7 5-
      pitch (deg)       -7.8 3-       +9.5 3+
      yaw (deg)        -10.4 6+      +10.4 1+

      """)
  })
}

test "moving ranges mix with single starts, held ranges and slices" with scenarios {
  with_tool(() => {
    arguments = [
      "trainer.json --x -600:600:200 --y 50 --z -200:200:100 --roll -10:10:2.5 --pitch -10:10:5",
      "--travel pitch,x,z,x=-200:0,z=-100,roll=-2.5:5,pitch=0:10 --slice x,z,roll=-2.5:5",
    ]

    expect run_command(arguments.join(" ")) == printed("""
                           boxes                     poses    share
      reachable              240                     1,302   82.67%
      impossible             142                       273   17.33%
      uncertain                0                         0    0.00%
      total                  382                     1,575  100.00%

      ## reachable   . impossible   ?? uncertain   3+ leg 3 too long   3- leg 3 too short

      x (mm) across, z (mm) up, at y=50 roll=-2.5:5 pitch=0 yaw=0
       200 |1+##########2+
       100 |##############
         0 |##############
      -100 |##############
      -200 |5-############
           +--------------
            -600       600

      travel from x=-200:0 y=50 z=-100 roll=-2.5:5 pitch=0:10 yaw=0
      pitch (deg)      -18.4 3-      +14.1 5-
      x (mm)          -329.2 5-     +567.6 6-
      z (mm)          -151.8 5-     +387.3 4+

      """)
  })
}

test "a range is within reach or out of it, whatever a coarse map leaves uncertain" with scenarios {
  with_tool(() => {
    arguments = [
      "trainer.json --x -1000:1000:100 --resolution 4",
      "--travel x,x=-900:800 --travel y,x,x=0:900",
    ]

    expect run_command(arguments.join(" ")) == printed("""
                           boxes                     poses    share
      reachable                4                        16   76.19%
      impossible               1                         2    9.52%
      uncertain                1                         3   14.29%
      total                    6                        21  100.00%

      ## reachable   . impossible   ?? uncertain   3+ leg 3 too long   3- leg 3 too short

      travel from x=-900:800 y=0 z=0 roll=0 pitch=0 yaw=0
      x (mm)           -59.3 1+      +51.9 2+

      travel from x=0:900 y=0 z=0 roll=0 pitch=0 yaw=0
      out of reach: 2+

      """)
  })
}

test "a range's travel has the same ties, and may have no limit" with scenarios {
  with_tool(() => {
    write_post()
    arguments = ["post.json --z -100:100:50 --yaw -90:90:30", "--travel yaw,z,z=-50:100,yaw=-30:90"]

    expect run_command(arguments.join(" ")) == printed("""
                           boxes                     poses    share
      reachable                1                        35  100.00%
      impossible               0                         0    0.00%
      uncertain                0                         0    0.00%
      total                    1                        35  100.00%

      ## reachable   . impossible   ?? uncertain   3+ leg 3 too long   3- leg 3 too short

      travel from x=0 y=0 z=-50:100 roll=0 pitch=0 yaw=-30:90
      yaw (deg)       -150.0 --      +90.0 --
      z (mm)          -450.0 3-     +400.0 2+

      """)
  })
}

// Both ends of each range are within reach, and the grid has no value between them.
test "a stop between a moving axis's steps puts the table out of reach" with scenarios {
  with_tool(() => {
    arguments = [
      "trainer.json --x -500:500:1000 --z -250 --pitch -15 --travel x,x=-500:500",
      "--travel z,x=-500:500 --travel z,x,x=-500:500 --travel x,x=500",
    ]

    expect run_command(arguments.join(" ")) == printed("""
                           boxes                     poses    share
      reachable                2                         2  100.00%
      impossible               0                         0    0.00%
      uncertain                0                         0    0.00%
      total                    2                         2  100.00%

      ## reachable   . impossible   ?? uncertain   3+ leg 3 too long   3- leg 3 too short

      travel from x=-500:500 y=0 z=-250 roll=0 pitch=-15 yaw=0
      out of reach: 3-

      travel from x=-500:500 y=0 z=-250 roll=0 pitch=-15 yaw=0
      z (mm)            -5.7 3-     +355.7 1+

      travel from x=-500:500 y=0 z=-250 roll=0 pitch=-15 yaw=0
      out of reach: 3-

      travel from x=500 y=0 z=-250 roll=0 pitch=-15 yaw=0
      x (mm)           -26.2 3-     +478.3 2+

      """)

    result = run_command("trainer.json --z -3500:-500:3000 --travel z,z=-3500:-500")
    expect result.stdout.ends_with("z=-3500:-500 roll=0 pitch=0 yaw=0\nout of reach: 1-\n")
  })
}

test "inside a moving range, a leg may be at its limit but not a thousandth past it"
    with scenarios {
  with_tool(() => {
    write_post()
    arguments = [
      "post.json --x -100:200:300 --z -500.001:-500:0.001",
      "--travel x,x=-100:200,z=-500 --travel x,x=-100:200,z=-500.001",
    ]

    expect run_command(arguments.join(" ")) == printed("""
                           boxes                     poses    share
      reachable                2                         4  100.00%
      impossible               0                         0    0.00%
      uncertain                0                         0    0.00%
      total                    2                         4  100.00%

      ## reachable   . impossible   ?? uncertain   3+ leg 3 too long   3- leg 3 too short

      travel from x=-100:200 y=0 z=-500 roll=0 pitch=0 yaw=0
      x (mm)         -1900.0 2+    +1800.0 2+

      travel from x=-100:200 y=0 z=-500.001 roll=0 pitch=0 yaw=0
      out of reach: 3-

      """)
  })
}

// Leg 2 is too short around a yaw of 0, and leg 5 is too long around 180.
test "the lowest limit anywhere in a moving range is named, even if the grid meets another"
    with scenarios {
  idle = Leg { base: [0, 0, -2000], cabin: [0, 0, 0], shortest: 1400, longest: 2600 }
  crank = Leg { ..idle, base: [500, 0, -2000], cabin: [500, 0, 0] }
  legs = [idle, Leg { ..crank, shortest: 2010 }, idle, idle, Leg { ..crank, longest: 2200 }, idle]
  with_tool(() => {
    write_file("crank.json", json.encode(Platform { legs }))
    arguments = [
      "crank.json --yaw -60:180:120 --resolution 3 --travel yaw,yaw=-60:60",
      "--travel yaw,yaw=-60:180 --travel yaw,yaw=60:180 --travel yaw,yaw=60",
    ]

    expect run_command(arguments.join(" ")) == printed("""
                           boxes                     poses    share
      reachable                0                         0    0.00%
      impossible               0                         0    0.00%
      uncertain                1                         3  100.00%
      total                    1                         3  100.00%

      ## reachable   . impossible   ?? uncertain   3+ leg 3 too long   3- leg 3 too short

      travel from x=0 y=0 z=0 roll=0 pitch=0 yaw=-60:60
      out of reach: 2-

      travel from x=0 y=0 z=0 roll=0 pitch=0 yaw=-60:180
      out of reach: 2-

      travel from x=0 y=0 z=0 roll=0 pitch=0 yaw=60:180
      out of reach: 5+

      travel from x=0 y=0 z=0 roll=0 pitch=0 yaw=60
      yaw (deg)        -36.8 2-      +72.8 5+

      """)
  })
}

test "a moving range needs two grid values, in order" with scenarios {
  with_tool(() => {
    arguments = "trainer.json --x -200:200:100 --travel"
    expect run_command("{arguments} x,x=-200:150")
      == refused("--travel x,x=-200:150 is off the grid, which has --x -200:200:100")
    result = run_command("{arguments} x,x=100:-100")
    expect result.exit_code == 2 and result.stdout == "" and result.stderr.contains("--travel")
    expect result.stderr.contains("give any axis one value or a rising FROM:TO")
  })
}

test "it takes millions of held combinations" with scenarios {
  with_tool(() => {
    arguments = [
      "trainer.json --x -600:600:200 --y 50 --z -200:200:100 --roll -8:8:0.1",
      "--pitch -8:8:0.1 --yaw -8:8:0.1 --slice x,z,roll=-8:8,pitch=-8:8,yaw=-8:8",
      "--travel x,y,z,roll=-8:8,pitch=-8:8,yaw=-8:8",
    ]

    expect run_command(arguments.join(" ")) == printed("""
                           boxes                     poses    share
      reachable          381,793               128,305,994   87.84%
      impossible         372,288                17,758,126   12.16%
      uncertain              715                       715   <0.01%
      total              754,796               146,064,835  100.00%

      ## reachable   . impossible   ?? uncertain   3+ leg 3 too long   3- leg 3 too short

      x (mm) across, z (mm) up, at y=50 roll=-8:8 pitch=-8:8 yaw=-8:8
       200 | . . .1+5+ . .
       100 | . .1+####5+ .
         0 | .1+######5+ .
      -100 | . .2-##6- . .
      -200 | . . .6- . . .
           +--------------
            -600       600

      travel from x=0 y=50 z=0 roll=-8:8 pitch=-8:8 yaw=-8:8
      x (mm)          -343.6 1+     +378.3 5+
      y (mm)          -444.7 3+     +344.7 4+
      z (mm)          -171.1 6-     +184.9 1+

      """)
  })
}

// The trainer with its cabin's origin at the pilot's head, and a taller platform that's like that.
const head_json: [u8] = embed "../examples/head.json"
const tall_json: [u8] = embed "../examples/tall.json"

// In each, some leg is at its worst well inside the held angles, where its length hardly changes.
test "a row is quick even if a leg is about as long across millions of held angles" with scenarios {
  (options, expected) = each(
    (
      [
        "head.json --y -200 --pitch -10:10:0.001 --yaw -10:10:0.001",
        "--travel roll,pitch=-10:10,yaw=-10:10",
      ],
      "roll (deg)        -1.5 3+       +9.1 2+",
    ),
    (
      [
        "head.json --y -200 --roll -5:5:0.001 --pitch -5:5:0.001 --yaw -5:5:0.001",
        "--travel roll,roll=-5:5,pitch=-5:5,yaw=-5:5",
      ],
      "roll (deg)        -7.6 6+      +12.3 2+",
    ),
    (
      [
        "tall.json --y -100:100:100 --z -50:50:50 --roll -15:15:0.001 --pitch -5:5:0.001 --yaw -15:15:0.001",
        "--resolution 1000000 --travel z,y=-100:100,z=-50:50,roll=-15:15,pitch=-5:5,yaw=-15:15",
      ],
      "z (mm)          -247.5 3-     +128.3 3+",
    ),
  )
  with_tool(() => {
    write_file("head.json", head_json)
    write_file("tall.json", tall_json)
    result = run_command(options.join(" "))
    expect result.exit_code == 0 and result.stdout.lines()[9..] == [expected]
  })
}

test "a bad request is refused before anything is printed or saved" with scenarios {
  option = each(
    "--slice x,z,roll=10:-10",
    "--slice x,z,roll=-10:7",
    "--travel x,roll,roll=10:-10",
    "--travel x,roll,roll=-10:7",
    "--travel roll,roll=7",
  )
  with_tool(() => {
    result = run_command("trainer.json --roll -10:10:5 --boxes boxes.csv {option}")
    expect result.exit_code == 2 and result.stderr.contains(option.cut(' ').0)
    expect result.stdout == "" and read_file("boxes.csv") is none
  })
}

test "an option that's given twice is refused before anything is printed or saved" with scenarios {
  (option, first, second) = each(
    ("--x", "-500:500:100", "0"),
    ("--y", "0", "0"),
    ("--z", "0", "100"),
    ("--roll", "0", "0"),
    ("--pitch", "0", "5"),
    ("--yaw", "0:10:5", "0:10:5"),
    ("--resolution", "1", "1"),
    ("--threads", "1", "2"),
    ("--boxes", "a.csv", "b.csv"),
  )
  repeat = each("{option} {second}", "{option}={second}")
  saving = if option == "--boxes" { "" } else { " --boxes a.csv" }
  with_tool(() => {
    names = file_names()
    result = run_command("trainer.json {option} {first}{saving} {repeat}")
    expect result.exit_code == 2 and result.stdout == "" and file_names() == names
    expect result.stderr.contains("{option} was given twice")
  })
}

test "held ranges and travel change neither the counts nor the saved boxes" with scenarios {
  with_tool(() => {
    arguments = "trainer.json --x -900:900:100 --roll -10:10:5"
    plain = run_command("{arguments} --boxes plain.csv")
    held = run_command("{arguments} --boxes held.csv --slice x,z,roll=-10:10 --travel x,roll=0:10")
    expect held.stdout.lines()[..7] == plain.stdout.lines()[..7]
    expect read_file("held.csv") == read_file("plain.csv")
  })
}

test "a reader that goes away ends the tool with 141" with scenarios {
  options = each("", " --boxes boxes.csv")
  with_tool(() => {
    process = start_command("trainer.json{options}")
    process.close_output()
    expect process.wait_for_exit(1m) == 141
  })
}
