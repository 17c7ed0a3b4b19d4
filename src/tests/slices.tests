// The slices that the command draws, alone and beside tables of travel.
import server/scenarios { run_command }
import ./command { Counts, printed, refused, with_tool }

test "it draws the slices that are asked for, and otherwise the usual ones" with scenarios {
  with_tool(() => {
    ranges = "trainer.json --x -9:9:9 --y -9:9:9 --z -600:600:600"
    usual = run_command(ranges).stdout
    expect usual == run_command("{ranges} --slice x,y --slice x,z").stdout
    counts = Counts { reachable: (1, 9), impossible: (3, 18) }
    expect run_command("{ranges} --slice y,z,x=9") == printed(counts, """
      y (mm) across, z (mm) up, at x=9 roll=0 pitch=0 yaw=0
       600 |2+2+5+
         0 |######
      -600 |1-1-6-
           +------
            -9   9

      """)
  })
}

test "the usual slices are x,y and x,z and roll,pitch" with scenarios {
  with_tool(() => {
    arguments = [
      "trainer.json --x -900:900:300 --y -900:900:450 --z -600:600:300",
      "--roll -30:30:10 --pitch -30:30:15",
    ]
    counts = Counts { reachable: (74, 104), impossible: (561, 6021) }
    expect run_command(arguments.join(" ")) == printed(counts, """
      x (mm) across, y (mm) up, at z=0 roll=0 pitch=0 yaw=0
       900 | .1+4+4+4+5+ .
       450 |1+##########5+
         0 |############2+
      -450 |6+##########2+
      -900 | .6+3+3+3+2+ .
           +--------------
            -900       900

      x (mm) across, z (mm) up, at y=0 roll=0 pitch=0 yaw=0
       600 | . .1+3+2+ . .
       300 |1+1+######2+ .
         0 |############2+
      -300 |2-2-##########
      -600 | . .2-2-1-1-1-
           +--------------
            -900       900

      roll (deg) across, pitch (deg) up, at x=0 y=0 z=0 yaw=0
       30 | . .4+3+3+ . .
       15 | .2-######5- .
        0 |5+##########2+
      -15 | .6+######1+ .
      -30 | . .3-3-4- . .
          +--------------
           -30         30

      """)
  })
}

test "a long range is sampled, and a share is never rounded to none or all" with scenarios {
  with_tool(() => {
    arguments = "trainer.json --z -597.1:582:0.001"
    counts = Counts { reachable: (17, 1_179_070), impossible: (4, 31) }
    expect run_command(arguments) == printed(counts, """
      z (mm, 41 of 1,179,101 values) across, x (mm) up, at y=0 roll=0 pitch=0 yaw=0
      0 |2-################################################################################
        +----------------------------------------------------------------------------------
         -597.1                                                                         582

      """)
  })
}

test "a coarse edge may be beside uncertain cells" with scenarios {
  with_tool(() => {
    arguments = "trainer.json --x -100 --roll 0:60:2 --resolution 4 --slice roll,x"
    counts = Counts { reachable: (2, 12), impossible: (1, 15), uncertain: (1, 4) }
    expect run_command(arguments) == printed(counts, """
      roll (deg) across, x (mm) up, at y=0 z=0 pitch=0 yaw=0
      -100 |########################????????5- . . . . . . . . . . . . . .
           +--------------------------------------------------------------
            0                                                           60

      """)
  })
}

test "a slice can hold its other axes over ranges" with scenarios {
  with_tool(() => {
    ranges = "--x -600:600:200 --z -200:200:100 --roll -10:10:5 --pitch -10:10:5"
    expect run_command("trainer.json {ranges} --slice x,z,roll=-10:7")
      == refused("--slice x,z,roll=-10:7 is off the grid, which has --roll -10:10:5")
    expect run_command("trainer.json {ranges} --slice x,z,roll=5:5")
      == run_command("trainer.json {ranges} --slice x,z,roll=5")

    // The cabin fits at both ends of this range, but not at its middle.
    expect run_command("trainer.json --z -4000:0:2000 --slice x,y,z=-4000:0").stdout.ends_with("""
      x (mm) across, y (mm) up, at z=-4000:0 roll=0 pitch=0 yaw=0
      0 | .
        +--
         0

      """)
  })
}

test "tables follow the slices, in the order asked" with scenarios {
  with_tool(() => {
    arguments = [
      "trainer.json --x -800:800:100 --y 0:50:50 --z -300:300:100 --roll -20:20:5",
      "--pitch -20:20:5 --travel x,yaw,roll=-10:10,pitch=-10:10",
      "--slice x,z,y=50:50,roll=-10:10,pitch=-5:10",
      "--travel pitch,z,x=-200:300,y=50,z=-100,pitch=5",
    ]
    counts = Counts { reachable: (1522, 5968), impossible: (2057, 13_310) }
    expect run_command(arguments.join(" ")) == printed(counts, """
      x (mm) across, z (mm) up, at y=50 roll=-10:10 pitch=-5:10 yaw=0
       300 | . . . . . .1+1+4+5+5+ . . . . . .
       200 | . . . .1+1+##########5+ . . . . .
       100 | . . .1+################5+5+ . . .
         0 | . . .2-####################5+ . .
      -100 | . . . .2-2-##########6-6-6- . . .
      -200 | . . . . . .2-2-##6-6- . . . . . .
      -300 | . . . . . . . .2- . . . . . . . .
           +----------------------------------
            -800                           800

      travel from x=0 y=0 z=0 roll=-10:10 pitch=-10:10 yaw=0
      x (mm)          -455.6 2-     +520.0 2+
      yaw (deg)        -17.0 6+      +17.0 1+

      travel from x=-200:300 y=50 z=-100 roll=0 pitch=5 yaw=0
      pitch (deg)      -23.4 3-      +18.8 6-
      z (mm)          -244.7 6-     +512.8 4+

      """)
  })
}

test "a coarse map has uncertain cells, but the same travel" with scenarios {
  with_tool(() => {
    arguments = [
      "trainer.json --x -1200:1200:100 --y 50 --pitch -10:10:5 --resolution 3",
      "--slice x,z,pitch=0:10 --travel x,pitch=0:10",
    ]
    counts = Counts { reachable: (4, 70), impossible: (3, 25), uncertain: (4, 30) }
    expect run_command(arguments.join(" ")) == printed(counts, """
      x (mm) across, z (mm) up, at y=50 roll=0 pitch=0:10 yaw=0
      0 | .1+??????????########################??????5+ . .
        +--------------------------------------------------
         -1200                                         1200

      travel from x=0 y=50 z=0 roll=0 pitch=0:10 yaw=0
      x (mm)          -937.4 1+     +841.4 5+

      """)
  })
}

test "moving ranges mix with single starts, held ranges and slices" with scenarios {
  with_tool(() => {
    arguments = [
      "trainer.json --x -600:600:200 --y 50 --z -200:200:100 --roll -10:10:2.5 --pitch -10:10:5",
      "--travel pitch,x,z,x=-200:0,z=-100,roll=-2.5:5,pitch=0:10 --slice x,z,roll=-2.5:5",
    ]
    counts = Counts { reachable: (240, 1302), impossible: (142, 273) }
    expect run_command(arguments.join(" ")) == printed(counts, """
      x (mm) across, z (mm) up, at y=50 roll=-2.5:5 pitch=0 yaw=0
       200 |1+##########2+
       100 |##############
         0 |##############
      -100 |##############
      -200 |5-############
           +--------------
            -600       600

      travel from x=-200:0 y=50 z=-100 roll=-2.5:5 pitch=0:10 yaw=0
      pitch (deg)      -18.4 3-      +14.1 5-
      x (mm)          -329.2 5-     +567.6 6-
      z (mm)          -151.8 5-     +387.3 4+

      """)
  })
}

test "it takes millions of held combinations" with scenarios {
  with_tool(() => {
    arguments = [
      "trainer.json --x -600:600:200 --y 50 --z -200:200:100 --roll -8:8:0.1",
      "--pitch -8:8:0.1 --yaw -8:8:0.1 --slice x,z,roll=-8:8,pitch=-8:8,yaw=-8:8",
      "--travel x,y,z,roll=-8:8,pitch=-8:8,yaw=-8:8",
    ]
    counts = Counts {
      reachable: (381_793, 128_305_994),
      impossible: (372_288, 17_758_126),
      uncertain: (715, 715),
    }

    expect run_command(arguments.join(" ")) == printed(counts, """
      x (mm) across, z (mm) up, at y=50 roll=-8:8 pitch=-8:8 yaw=-8:8
       200 | . . .1+5+ . .
       100 | . .1+####5+ .
         0 | .1+######5+ .
      -100 | . .2-##6- . .
      -200 | . . .6- . . .
           +--------------
            -600       600

      travel from x=0 y=50 z=0 roll=-8:8 pitch=-8:8 yaw=-8:8
      x (mm)          -343.6 1+     +378.3 5+
      y (mm)          -444.7 3+     +344.7 4+
      z (mm)          -171.1 6-     +184.9 1+

      """)
  })
}
