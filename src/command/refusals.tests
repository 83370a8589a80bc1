// Bad input is refused with its reason.
import server/scenarios { read_file, run_command, write_file }
import ../main { with_tool }

test "bad input is explained, and nothing is written" with scenarios {
  (arguments, message) = each(
    ("--seas missing", "no such file or folder"),
    ("--seas ragged", "--seas: line 2 isn't the same length as line 1"),
    ("--eccentricity 1", "must be at least 0 and below 1"),
    ("--band 0 -6", "--band needs the lower height first"),
    ("--band -91 0", "must be from -90 to 90"),
    ("--day 0", "must be above 0"),
    ("--every 0", "--every: must be above 0"),
    ("--every -7", "--every: must be above 0"),
    ("--every 9e-101", "--every: must be above 0"),
    ("--every 2e100", "--every: must be above 0"),
    ("--every nan", "--every"),
    ("--every week", "--every"),
    ("--speed nan", "--speed"),
    ("--width 71", "must be even"),
    ("--seas belt --width 72 --start 40 95", "--start is at sea"),
    ("--sea-percent 0 --start 0 -90", "goes by the center of the start's pixel"),
  )
  with_tool(() => {
    run = run_command(arguments)
    expect run.exit_code == 2 and run.stdout == ""
    expect run.stderr.contains(message)
    expect read_file("twilight-maps/route.csv") is none
  })
}

test "a bad list of calls is explained, and nothing is written" with scenarios {
  (file, message) = each(
    ("backward", "--calls: line 3: from is after by"),
    ("blank", "--calls: the file has no calls"),
    ("latin", "UTF-8"),
    ("missing", "no such file or folder"),
  )
  with_tool(() => {
    write_file("backward", "Salt Gate, 2, -132\n\nFar Wells, 3, 172, from 20, by 10\n")
    write_file("blank", "\n \n")
    write_file("latin", concat([[0xe9], ", 0, 0"]))
    run = run_command("--width 72 --calls {file}")
    expect run.exit_code == 2 and run.stdout == ""
    expect run.stderr.contains(message)
    expect read_file("twilight-maps/route.csv") is none
  })
}

test "a start on the wrong side is explained when the sun is going backward" with scenarios {
  with_tool(() => {
    run = run_command("--seas belt --width 72 --tilt 0 --day 1e9 --side dusk --start 1 95")
    expect run.exit_code == 2
    expect run.stderr.contains("the sun is rising") and not run.stderr.contains("sunset at 90°E")
  })
}
