// The counts that the command prints.
import server/scenarios { read_file, run_command }
import ./command { Counts, printed, with_tool }

// The trainer's legs span 1,206 mm across the floor, so it sinks 597 mm and rises 582 mm.
test "it counts the boxes and poses of each verdict" with scenarios {
  with_tool(() => {
    expect run_command("trainer.json --z -1000:1000:1").stdout.starts_with("""
                           boxes                     poses    share
      reachable               10                     1,180   58.97%
      impossible              12                       821   41.03%
      uncertain                0                         0    0.00%
      total                   22                     2,001  100.00%
      """)
  })
}

test "a coarse map leaves its unresolved boxes uncertain" with scenarios {
  with_tool(() => {
    expect run_command("trainer.json --z -1000:999:1 --resolution 250").stdout.starts_with("""
                           boxes                     poses    share
      reachable                2                     1,000   50.00%
      impossible               2                       500   25.00%
      uncertain                2                       500   25.00%
      total                    6                     2,000  100.00%
      """)
  })
}

test "it counts a grid with all six axes varying" with scenarios {
  with_tool(() => {
    arguments = [
      "trainer.json --x -600:600:100 --y -600:600:100 --z -400:400:100",
      "--roll -15:15:5 --pitch -15:15:5 --yaw -15:15:5 --threads 2",
      "--slice yaw,z,x=200,y=100,roll=5",
    ]
    counts = Counts {
      reachable: (47_547, 106_220),
      impossible: (73_268, 415_479),
      uncertain: (4, 4),
    }

    expect run_command(arguments.join(" ")) == printed(counts, """
      yaw (deg) across, z (mm) up, at x=200 y=100 roll=5 pitch=0
       400 | . .2+2+####1+
       300 | .2+##########
       200 |2+############
       100 |##############
         0 |##############
      -100 |##############
      -200 |############6-
      -300 |########6-6- .
      -400 |3-3-##6- . . .
           +--------------
            -15         15

      """)
  })
}

test "held ranges and travel change neither the counts nor the saved boxes" with scenarios {
  with_tool(() => {
    arguments = "trainer.json --x -900:900:100 --roll -10:10:5"
    plain = run_command("{arguments} --boxes plain.csv")
    held = run_command("{arguments} --boxes held.csv --slice x,z,roll=-10:10 --travel x,roll=0:10")
    expect held.stdout.lines()[..7] == plain.stdout.lines()[..7]
    expect read_file("held.csv") == read_file("plain.csv")
  })
}
