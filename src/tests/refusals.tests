// The input that the command refuses.
import server/scenarios { read_file, run_command, write_file }
import ./command { file_names, refused, with_tool }
import ./samples

test "bad input is refused" with scenarios {
  with_tool(() => {
    expect run_command("none.json") == refused(`"none.json": no such file or folder`)
    expect run_command("empty.json") == refused(`empty.json: "legs": is needed`)
    expect run_command("trainer.json --yaw 0:181:1")
      == refused("--yaw must stay within 180 degrees of 0")
    expect run_command("trainer.json --x 0:9999:0.001 --y 0:9999:0.001 --z 0:9999:0.001")
      == refused("the grid has more than 10^18 poses, so use larger steps")
    expect run_command("trainer.json --z 0:10:5 --slice x,y,z=3")
      == refused("--slice x,y,z=3 is off the grid, which has --z 0:10:5")
    expect run_command("trainer.json --slice x,y,z=-9223372036854775.808")
      == refused("--slice x,y,z=-9223372036854775.808 is off the grid, which has --z 0")
    for option in ["--x 0:10:3", "--slice x", "--travel x,x", "--threads 0", "--resolution 0"] {
      result = run_command("trainer.json {option}")
      expect result.exit_code == 2 and result.stderr.contains(option.cut(' ').0)
    }
  })
}

test "a leg whose limits are swapped is refused" with scenarios {
  with_tool(() => {
    write_file("swapped.json", samples.trainer_json.replace("1850", "2851"))
    expect run_command("swapped.json")
      == refused(`swapped.json: "legs[0]": shortest is more than longest`)
  })
}

test "a tiny coordinate is refused for its digits" with scenarios {
  number = each("1.1e-13", "1e-4", "0.0001")
  with_tool(() => {
    write_file("tiny.json", samples.trainer_json.replace("1103.2, 0", "1103.2, {number}"))
    expect run_command("tiny.json")
      == refused(`tiny.json: "legs[0].cabin[2]": must have at most 3 digits after the point`)
  })
}

test "a moving range needs two grid values, in order" with scenarios {
  with_tool(() => {
    arguments = "trainer.json --x -200:200:100 --travel"
    expect run_command("{arguments} x,x=-200:150")
      == refused("--travel x,x=-200:150 is off the grid, which has --x -200:200:100")
    result = run_command("{arguments} x,x=100:-100")
    expect result.exit_code == 2 and result.stdout == "" and result.stderr.contains("--travel")
    expect result.stderr.contains("give any axis one value or a rising FROM:TO")
  })
}

test "a bad request is refused before anything is printed or saved" with scenarios {
  option = each(
    "--slice x,z,roll=10:-10",
    "--slice x,z,roll=-10:7",
    "--travel x,roll,roll=10:-10",
    "--travel x,roll,roll=-10:7",
    "--travel roll,roll=7",
  )
  with_tool(() => {
    result = run_command("trainer.json --roll -10:10:5 --boxes boxes.csv {option}")
    expect result.exit_code == 2 and result.stderr.contains(option.cut(' ').0)
    expect result.stdout == "" and read_file("boxes.csv") is none
  })
}

test "an option that's given twice is refused before anything is printed or saved" with scenarios {
  (option, first, second) = each(
    ("--x", "-500:500:100", "0"),
    ("--y", "0", "0"),
    ("--z", "0", "100"),
    ("--roll", "0", "0"),
    ("--pitch", "0", "5"),
    ("--yaw", "0:10:5", "0:10:5"),
    ("--resolution", "1", "1"),
    ("--threads", "1", "2"),
    ("--boxes", "a.csv", "b.csv"),
  )
  repeat = each("{option} {second}", "{option}={second}")
  saving = if option == "--boxes" { "" } else { " --boxes a.csv" }
  with_tool(() => {
    names = file_names()
    result = run_command("trainer.json {option} {first}{saving} {repeat}")
    expect result.exit_code == 2 and result.stdout == "" and file_names() == names
    expect result.stderr.contains("{option} was given twice")
  })
}
