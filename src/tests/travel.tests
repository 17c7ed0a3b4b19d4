// The tables of travel that the command prints.
import json
import server/scenarios { run_command, write_file }
import ../geometry/platform { Leg, Platform }
import ./command { Counts, printed, with_tool }

test "it shows the travel on every axis, and then draws no slice" with scenarios {
  with_tool(() => {
    counts = Counts { reachable: (1, 1) }
    expect run_command("trainer.json --travel x,y,z,roll,pitch,yaw") == printed(counts, """
      travel from x=0 y=0 z=0 roll=0 pitch=0 yaw=0
      x (mm)          -959.3 1+     +851.9 2+
      y (mm)          -833.2 3+     +833.2 4+
      z (mm)          -597.0 2-     +582.2 1+
      roll (deg)       -25.5 5+      +25.5 2+
      pitch (deg)      -24.8 3-      +25.2 3+
      yaw (deg)        -35.6 2+      +35.6 1+

      """)
  })
}

test "a start that's past a limit is out of reach" with scenarios {
  with_tool(() => {
    arguments = [
      "trainer.json --z -4000:0:2000 --slice x,y,z=-4000:0 --travel z,z=0",
      "--travel x,z=-4000:0",
    ]
    counts = Counts { reachable: (2, 2), impossible: (1, 1) }
    expect run_command(arguments.join(" ")) == printed(counts, """
      x (mm) across, y (mm) up, at z=-4000:0 roll=0 pitch=0 yaw=0
      0 | .
        +--
         0

      travel from x=0 y=0 z=0 roll=0 pitch=0 yaw=0
      z (mm)          -597.0 2-     +582.2 1+

      travel from x=0 y=0 z=-4000:0 roll=0 pitch=0 yaw=0
      out of reach: 1-

      """)
  })
}

// Saves a platform whose legs all stand under the cabin's origin, and differ only in their limits.
fn write_post() {
  limits = [
    (1400, "2600"),
    (1400, "2500.05"),
    (1500, "2600"),
    (1400, "2500"),
    (1500, "2600"),
    (1400, "2600"),
  ]
  legs = limits.map(((shortest, longest)) => {
    `{"base": [0, 0, -2000], "cabin": [0, 0, 0], "shortest": S, "longest": L}`
      .replace("S", "{shortest}")
      .replace("L", longest)
  })

  write_file("post.json", `{"legs": [` + legs.join(", ") + "]}")
}

test "limits that allow the same printed distance tie, and an axis may have no limit"
    with scenarios {
  with_tool(() => {
    write_post()
    counts = Counts { reachable: (1, 1) }
    expect run_command("post.json --yaw 30 --travel z,x,yaw") == printed(counts, """
      travel from x=0 y=0 z=0 roll=0 pitch=0 yaw=30
      z (mm)          -500.0 3-     +500.0 2+
      x (mm)         -1500.0 2+    +1500.0 2+
      yaw (deg)       -210.0 --     +150.0 --

      """)
  })
}

test "a moving axis is measured beyond its range, and held over it in the other rows"
    with scenarios {
  with_tool(() => {
    arguments = [
      "trainer.json --z -600:600:100",
      "--travel z,z=-100:200 --travel z,z=200:200 --travel z,x,z=100:300",
    ]
    counts = Counts { reachable: (5, 11), impossible: (2, 2) }
    expect run_command(arguments.join(" ")) == printed(counts, """
      travel from x=0 y=0 z=-100:200 roll=0 pitch=0 yaw=0
      z (mm)          -497.0 2-     +382.2 1+

      travel from x=0 y=0 z=200 roll=0 pitch=0 yaw=0
      z (mm)          -797.0 2-     +382.2 1+

      travel from x=0 y=0 z=100:300 roll=0 pitch=0 yaw=0
      z (mm)          -697.0 2-     +282.2 1+
      x (mm)          -574.9 1+     +496.4 2+

      """)
  })
}

test "a moving angle is measured and held in the same way" with scenarios {
  with_tool(() => {
    arguments = "trainer.json --roll -10:10:5 --travel x,roll,roll=-10:10"
    counts = Counts { reachable: (1, 5) }
    expect run_command(arguments) == printed(counts, """
      travel from x=0 y=0 z=0 roll=-10:10 pitch=0 yaw=0
      x (mm)          -738.6 1+     +591.8 2+
      roll (deg)       -15.5 5+      +15.5 2+

      """)
  })
}

test "all six axes can move from ranges" with scenarios {
  with_tool(() => {
    arguments = [
      "trainer.json --x -100:100:100 --y -100:100:100 --z -100:100:100",
      "--roll -5:5:5 --pitch -5:5:5 --yaw -5:5:5",
      "--travel x,y,z,roll,pitch,yaw,x=-100:100,y=-100:100,z=-100:100,roll=-5:5,pitch=-5:5,yaw=-5:5",
    ]
    counts = Counts { reachable: (1, 729) }
    expect run_command(arguments.join(" ")) == printed(counts, """
      travel from x=-100:100 y=-100:100 z=-100:100 roll=-5:5 pitch=-5:5 yaw=-5:5
      x (mm)          -310.6 1+     +310.9 2+
      y (mm)          -327.1 3+     +327.1 4+
      z (mm)          -141.6 1-     +168.4 1+
      roll (deg)        -6.7 2-       +6.7 5-
      pitch (deg)       -7.8 3-       +9.5 3+
      yaw (deg)        -10.4 6+      +10.4 1+

      """)
  })
}

test "a range is within reach or out of it, whatever a coarse map leaves uncertain" with scenarios {
  with_tool(() => {
    arguments = [
      "trainer.json --x -1000:1000:100 --resolution 4",
      "--travel x,x=-900:800 --travel y,x,x=0:900",
    ]
    counts = Counts { reachable: (4, 16), impossible: (1, 2), uncertain: (1, 3) }
    expect run_command(arguments.join(" ")) == printed(counts, """
      travel from x=-900:800 y=0 z=0 roll=0 pitch=0 yaw=0
      x (mm)           -59.3 1+      +51.9 2+

      travel from x=0:900 y=0 z=0 roll=0 pitch=0 yaw=0
      out of reach: 2+

      """)
  })
}

test "a range's travel has the same ties, and may have no limit" with scenarios {
  with_tool(() => {
    write_post()
    arguments = ["post.json --z -100:100:50 --yaw -90:90:30", "--travel yaw,z,z=-50:100,yaw=-30:90"]
    counts = Counts { reachable: (1, 35) }
    expect run_command(arguments.join(" ")) == printed(counts, """
      travel from x=0 y=0 z=-50:100 roll=0 pitch=0 yaw=-30:90
      yaw (deg)       -150.0 --      +90.0 --
      z (mm)          -450.0 3-     +400.0 2+

      """)
  })
}

// Both ends of each range are within reach, and the grid has no value between them.
test "a stop between a moving axis's steps puts the table out of reach" with scenarios {
  with_tool(() => {
    arguments = [
      "trainer.json --x -500:500:1000 --z -250 --pitch -15 --travel x,x=-500:500",
      "--travel z,x=-500:500 --travel z,x,x=-500:500 --travel x,x=500",
    ]
    counts = Counts { reachable: (2, 2) }
    expect run_command(arguments.join(" ")) == printed(counts, """
      travel from x=-500:500 y=0 z=-250 roll=0 pitch=-15 yaw=0
      out of reach: 3-

      travel from x=-500:500 y=0 z=-250 roll=0 pitch=-15 yaw=0
      z (mm)            -5.7 3-     +355.7 1+

      travel from x=-500:500 y=0 z=-250 roll=0 pitch=-15 yaw=0
      out of reach: 3-

      travel from x=500 y=0 z=-250 roll=0 pitch=-15 yaw=0
      x (mm)           -26.2 3-     +478.3 2+

      """)

    result = run_command("trainer.json --z -3500:-500:3000 --travel z,z=-3500:-500")
    expect result.stdout.ends_with("z=-3500:-500 roll=0 pitch=0 yaw=0\nout of reach: 1-\n")
  })
}

// Leg 3 is exactly at its shortest at z=0, where the yaw's rounding leaves it in doubt.
test "doubt between a moving axis's steps stops only its own row" with scenarios {
  with_tool(() => {
    idle = Leg { base: [0, 0, -4000], cabin: [3000, 0, 0], shortest: 0, longest: 9000 }
    legs = [idle, idle, Leg { ..idle, base: [0, 0, 0], shortest: 3000 }, idle, idle, idle]
    write_file("graze.json", json.encode(Platform { legs }))
    arguments = "graze.json --z -2000:4000:6000 --yaw 30 --travel x,z,z=-2000:4000"
    counts = Counts { reachable: (2, 2) }
    expect run_command(arguments) == printed(counts, """
      travel from x=0 y=0 z=-2000:4000 roll=0 pitch=0 yaw=30
      x (mm)          -939.7 3-    +1242.4 1+
      z (mm)            -0.0 3-       +0.0 3-

      """)
  })
}

test "inside a moving range, a leg may be at its limit but not a thousandth past it"
    with scenarios {
  with_tool(() => {
    write_post()
    arguments = [
      "post.json --x -100:200:300 --z -500.001:-500:0.001",
      "--travel x,x=-100:200,z=-500 --travel x,x=-100:200,z=-500.001",
    ]
    counts = Counts { reachable: (2, 4) }
    expect run_command(arguments.join(" ")) == printed(counts, """
      travel from x=-100:200 y=0 z=-500 roll=0 pitch=0 yaw=0
      x (mm)         -1900.0 2+    +1800.0 2+

      travel from x=-100:200 y=0 z=-500.001 roll=0 pitch=0 yaw=0
      out of reach: 3-

      """)
  })
}

// Leg 2 is too short around a yaw of 0, and leg 5 is too long around 180.
test "the lowest limit anywhere in a moving range is named, even if the grid meets another"
    with scenarios {
  idle = Leg { base: [0, 0, -2000], cabin: [0, 0, 0], shortest: 1400, longest: 2600 }
  crank = Leg { ..idle, base: [500, 0, -2000], cabin: [500, 0, 0] }
  legs = [idle, Leg { ..crank, shortest: 2010 }, idle, idle, Leg { ..crank, longest: 2200 }, idle]
  with_tool(() => {
    write_file("crank.json", json.encode(Platform { legs }))
    arguments = [
      "crank.json --yaw -60:180:120 --resolution 3 --travel yaw,yaw=-60:60",
      "--travel yaw,yaw=-60:180 --travel yaw,yaw=60:180 --travel yaw,yaw=60",
    ]
    counts = Counts { uncertain: (1, 3) }
    expect run_command(arguments.join(" ")) == printed(counts, """
      travel from x=0 y=0 z=0 roll=0 pitch=0 yaw=-60:60
      out of reach: 2-

      travel from x=0 y=0 z=0 roll=0 pitch=0 yaw=-60:180
      out of reach: 2-

      travel from x=0 y=0 z=0 roll=0 pitch=0 yaw=60:180
      out of reach: 5+

      travel from x=0 y=0 z=0 roll=0 pitch=0 yaw=60
      yaw (deg)        -36.8 2-      +72.8 5+

      """)
  })
}

// The trainer with its cabin's origin at the pilot's head, and a taller platform that's like that.
const head_json: [u8] = embed "../../examples/head.json"
const tall_json: [u8] = embed "../../examples/tall.json"

// In each, some leg is at its worst well inside the held angles, where its length hardly changes.
test "a row is quick even if a leg is about as long across millions of held angles" with scenarios {
  (options, expected) = each(
    (
      [
        "head.json --y -200 --pitch -10:10:0.001 --yaw -10:10:0.001",
        "--travel roll,pitch=-10:10,yaw=-10:10",
      ],
      "roll (deg)        -1.5 3+       +9.1 2+",
    ),
    (
      [
        "head.json --y -200 --roll -5:5:0.001 --pitch -5:5:0.001 --yaw -5:5:0.001",
        "--travel roll,roll=-5:5,pitch=-5:5,yaw=-5:5",
      ],
      "roll (deg)        -7.6 6+      +12.3 2+",
    ),
    (
      [
        "tall.json --y -100:100:100 --z -50:50:50 --roll -15:15:0.001 --pitch -5:5:0.001 --yaw -15:15:0.001",
        "--resolution 1000000 --travel z,y=-100:100,z=-50:50,roll=-15:15,pitch=-5:5,yaw=-15:15",
      ],
      "z (mm)          -247.5 3-     +128.3 3+",
    ),
  )
  with_tool(() => {
    write_file("head.json", head_json)
    write_file("tall.json", tall_json)
    result = run_command(options.join(" "))
    expect result.exit_code == 0 and result.stdout.lines()[9..] == [expected]
  })
}
