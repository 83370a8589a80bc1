// These tests run the real main on a simulated machine. So do those in command/, which has a file
// for each topic and shares the helpers below.
import random
import server/scenarios { check_concurrent, main_host, read_file, run_command, write_file }
import ./worlds { belt }

const inland_seas: Str = embed "../examples/inland-seas.txt"

pub fn with_tool(scene: fn()) {
  (sea, ocean) = ("............\n".repeat(4), ".\n".repeat(89))
  scenarios.run(
    main,
    autostart: false,
    files: [
      ("belt", belt("#")),
      ("thin-belt", "{ocean}#\n#\n{ocean}"),
      ("strait", "{sea}###########.\n{sea}"),
      ("ring", "{".\n".repeat(17)}#\n{".\n".repeat(18)}"),
      ("inland-seas", inland_seas),
      ("ragged", "##\n#\n"),
    ],
    scene,
  )
}

pub const on_the_belt =
  "--seas belt --width 72 --tilt 0 --eccentricity 0 --day 72 --step 1 --band -5 0"

pub const on_the_ring = "--seas ring --tilt 0 --eccentricity 0 --width 72 --band -20 0"
pub const round_the_ring = "{on_the_ring} --day 72 --step 1"

pub const standing_still = "--tilt 0 --eccentricity 0 --step 1 --speed 0 --duration 1"
pub const csv_header = "day,latitude,longitude,sun_height,side,km_per_hour\n"

pub fn summary_with_calls(arguments: Str, calls: Str) -> Text {
  write_file("story", calls)
  run = run_command("{arguments} --calls story")
  expect run.exit_code == 0
  run.stdout
}

pub fn saved_files() -> (Text?, Text?) { (read_file("out/route.csv"), read_file("out/maps.svg")) }

test "a city that keeps pace has its route saved" with scenarios {
  with_tool(() => {
    expect run_command("{on_the_belt} --start -1 91 --speed 24 --duration 2 -o a/b").stdout == """
      The city survives to day 2 (year 1, northern spring).
      One route goes 1,111 km from 2.5°S 92.5°E to 2.5°S 82.5°E, at up to 23.14 km/h.
      In each step of 24 hours, the city can go 576 km. A pixel is 556 km tall.
      Saved maps.svg and route.csv in a/b.

      """
    expect read_file("a/b/route.csv") == """
      {csv_header}0,-2.5,92.5,-2.498,dusk,0
      1,-2.5,87.5,-2.498,dusk,23.144
      2,-2.5,82.5,-2.498,dusk,23.144

      """
  })
}

test "a city that's too slow is told the date" with scenarios {
  with_tool(() => {
    run = run_command("{on_the_belt} --speed 23")
    expect run.exit_code == 0
    expect run.stdout.starts_with("All routes end on day 1 (year 1, northern spring).\n")
  })
}

test "a water world has no route" with scenarios {
  with_tool(() => {
    expect run_command("--width 36 --sea-percent 100").stdout.lines()[0]
      == "All routes end on day 0 (year 1, northern spring): no land is in the chosen twilight."
    expect read_file("twilight-maps/route.csv") == csv_header
    expect read_file("twilight-maps/maps.svg") is some(svg) and svg.contains("nowhere to stand")
  })
}

test "a slow city on a small world isn't said to beat its top speed, or to stand still"
    with scenarios {
  (world, speed) =
    each(("--radius 4.3 --speed 0.016", "0.016"), ("--radius 0.1 --speed 0.0004", "0.00036"))
  with_tool(() => {
    run = run_command("{on_the_belt} {world} --duration 2 -o out")
    expect run.stdout.contains("at up to {speed} km/h")
    expect read_file("out/route.csv") is some(csv) and csv.ends_with(",{speed}\n")
  })
}

test "the help gives the true least number of maps" with scenarios {
  with_tool(() => {
    expect run_command("--maps 0").exit_code == 2
    expect run_command("--help").stdout.contains("how many dates to draw (at least 1)")
  })
}

test "at the edges of every option, a run is refused or gives numbers" (seed: Int) with scenarios {
  var rng = random.new(seed)
  sizes = "1e-100,1e-9,7.7,360,1e9,1e100"
  edges = [
    ("tilt", "0,5e-324,90,90.0000001,180"),
    ("day", sizes),
    ("year", sizes),
    ("eccentricity", "0,5e-324,0.5,0.9999999999999999"),
    ("perihelion", "0,90,180,360"),
    ("radius", sizes),
    ("speed", "0,5e-324,16,1e100"),
    ("band", "-90 90,-40 0,0 5e-324,89.9999999 90,-90 -89.9999999"),
    ("side", "dusk,dawn,either"),
    ("duration", "1e-100 --step 1e100,1e-9 --step 2e-10,360 --step 90,1e100 --step 3e99"),
    ("width", "4,6,10"),
    ("maps", "1,9223372036854775807"),
  ]
  var arguments = each("--seas land -o out", "--seas land -o out --calls story")
  for (name, values) in edges {
    choices = values.split(',').list()
    arguments.add(" --{name} {choices[rng.below(choices.size)]}")
  }

  intervals = sizes.split(',').list()
  arguments.add(each("", " --every {intervals[rng.below(intervals.size)]}"))

  with_tool(() => {
    write_file("land", "###.")
    write_file(
      "story",
      "A, 90, 0\nB, -90, -180, rest 5e-324\nC, 0, 0, from 1e-9, by 1e308\nD, 0, 0, rest 1e308",
    )
    run = run_command(arguments)
    if run.exit_code == 2 {
      expect run.stderr.contains("turns too many times")
      return
    }

    expect run.exit_code == 0
    (some(csv), some(svg)) = saved_files() else panic("both files are saved")
    for text in [run.stdout, csv, svg] {
      expect not text.contains("NaN") and not text.lower_ascii().contains("inf")
    }
  })
}

test "a port and a start on a drawn coast are on land at any width" with scenarios {
  arguments = "--seas coast --duration 2 --band -20 0 --maps 1 --width {each(72, 720)}"
  with_tool(() => {
    write_file("coast", "###################.....")
    summary = summary_with_calls("{arguments}{each("", " --start 10 105")}", "Port, 10, 105")
    expect summary.contains("Calls at Port on day 0 ")
  })
}

test "a start and a call at two corners of one pixel of land both go to it" with scenarios {
  sea = "{".".repeat(144)}\n"
  arguments = "{standing_still} --seas cape --width 72 --band -20 0 --day 72 --start 5 105"
  with_tool(() => {
    write_file("cape", "{sea.repeat(17)}.{"#".repeat(113)}{".".repeat(30)}\n{sea.repeat(18)}")
    expect summary_with_calls(arguments, "Port, 0, 105\n") == """
      The city survives to day 1 (year 1, northern spring).
      One route goes 0 km from 2.5°N 102.5°E to 2.5°N 102.5°E, at up to 0 km/h.
      Calls at Port on day 0 (year 1, northern spring).
      In each step of 24 hours, the city can go 0 km. A pixel is 556 km tall.
      Saved maps.svg and route.csv in twilight-maps.

      """
  })
}

test "a start at a corner of four pixels of land goes to the southeastern" with scenarios {
  with_tool(() => {
    write_file("land", "#\n")
    expect run_command("{standing_still} --seas land --band -40 0 --start 10 120").stdout == """
      The city survives to day 1 (year 1, northern spring).
      One route goes 0 km from 9.75°N 120.25°E to 9.75°N 120.25°E, at up to 0 km/h.
      In each step of 24 hours, the city can go 0 km. A pixel is 55.6 km tall.
      Saved maps.svg and route.csv in twilight-maps.

      """
  })
}

test "a planet with a very long day still has a dawn" with scenarios {
  upright = "--sea-percent 0 --tilt 0 --eccentricity 0"
  with_tool(() => {
    expect run_command(
      "{on_the_ring} --day 1e19 --step 30 --speed 0 --side dawn --start 2 -97"
    ).stdout == """
      The city survives to day 360 (year 2, northern spring).
      One route goes 0 km from 2.5°N 97.5°W to 2.5°N 97.5°W, at up to 0 km/h.
      In each step of 720 hours, the city can go 0 km. A pixel is 556 km tall.
      Saved maps.svg and route.csv in twilight-maps.

      """
    expect run_command("{upright} --day 1e19 --side dawn --speed 5").stdout
      .starts_with("The city survives")
    run = run_command("{upright} --day 1e30 --side dusk --start 0 -95")
    expect run.exit_code == 2 and run.stderr.contains("the sun is rising")
  })
}

test "--every says how many rows it saved" with scenarios {
  (days, rows) = each(("7", 5), ("0.4", 25), ("100", 2), ("1e-100", 25), ("1e100", 2))
  with_tool(() => {
    expect run_command("{round_the_ring} --speed 25 --duration 24 --every {days}").stdout == """
      The city survives to day 24 (year 1, northern spring).
      One route goes 12,775 km from 2.5°N 97.5°E to 2.5°N 17.5°W, at up to 23.14 km/h.
      In each step of 24 hours, the city can go 600 km. A pixel is 556 km tall.
      Saved maps.svg and route.csv ({rows} of 25 rows) in twilight-maps.

      """
  })
}

// The first column of route.csv, with its heading.
fn saved_days() -> Text {
  csv = read_file("twilight-maps/route.csv") else panic("the route is saved")
  csv.lines().map(line => line.cut(',').0).join(" ")
}

test "a day that falls between two steps gets the later one's row" with scenarios {
  with_tool(() => {
    expect run_command("{round_the_ring} --speed 25 --duration 20 --every 2.5").stdout == """
      The city survives to day 20 (year 1, northern spring).
      One route goes 10,553 km from 2.5°N 97.5°E to 2.5°N 2.5°E, at up to 23.14 km/h.
      In each step of 24 hours, the city can go 600 km. A pixel is 556 km tall.
      Saved maps.svg and route.csv (9 of 21 rows) in twilight-maps.

      """
    expect saved_days() == "day 0 3 5 8 10 13 15 18 20"
  })
}

test "a doomed city's last row is saved" with scenarios {
  with_tool(() => {
    expect run_command("{round_the_ring} --speed 5 --duration 24 --every 2").stdout == """
      All routes end on day 4 (year 1, northern spring).
      One of the last routes goes 0 km from 2.5°N 92.5°E to 2.5°N 92.5°E, at up to 0 km/h.
      In each step of 24 hours, the city can go 120 km. A pixel is 556 km tall.
      Caution: whole pixels may cost the city up to 100% of its speed. Try a larger --width.
      Saved maps.svg and route.csv (3 of 4 rows) in twilight-maps.

      """
    expect saved_days() == "day 0 2 3"
  })
}

test "a day that ties with a step as typed gets that step's row" with scenarios {
  standing = "{on_the_ring} --day 72 --speed 0 --start 2 92"
  with_tool(() => {
    expect run_command("{standing} --step 0.1 --duration 0.7 --every 0.2").stdout == """
      The city survives to day 0.7 (year 1, northern spring).
      One route goes 0 km from 2.5°N 92.5°E to 2.5°N 92.5°E, at up to 0 km/h.
      In each step of 2.4 hours, the city can go 0 km. A pixel is 556 km tall.
      Saved maps.svg and route.csv (5 of 8 rows) in twilight-maps.

      """
    expect saved_days() == "day 0 0.2 0.4 0.6 0.7"
  })
}

test "a city with nowhere to start has 0 of 0 rows" with scenarios {
  with_tool(() => {
    write_file("sea", ".\n")
    expect run_command("--seas sea --width 72 --step 1 --every 7").stdout == """
      All routes end on day 0 (year 1, northern spring): no land is in the chosen twilight.
      In each step of 24 hours, the city can go 384 km. A pixel is 556 km tall.
      Saved maps.svg and route.csv (0 of 0 rows) in twilight-maps.

      """
    expect read_file("twilight-maps/route.csv") == csv_header
  })
}

test "the help describes --every" with scenarios {
  with_tool(() => {
    help = run_command("--help").stdout
    expect help.lines().any(line => line.contains("--every DAYS") and line.contains("route.csv"))
  })
}

test "a thinned route has each call's rows, and the speeds of single moves" with scenarios {
  with_tool(() => {
    summary = summary_with_calls(
      "{round_the_ring} --speed 25 --start 1 101 --duration 9 --every 7 -o out",
      "Reef, 40, 0\nMill, 1, 86, rest 1",
    )
    expect summary.contains(
      "Calls at Mill on day 3 (year 1, northern spring), and stays until day 4."
    )
    expect summary.ends_with("\nSaved maps.svg and route.csv (5 of 10 rows) in out.\n")
    expect read_file("out/route.csv") == """
      day,latitude,longitude,sun_height,side,km_per_hour,call
      0,2.5,102.5,-12.488,dusk,0,
      3,2.5,87.5,-12.488,dusk,23.144,Mill
      4,2.5,87.5,-17.483,dusk,0,Mill
      7,2.5,72.5,-17.483,dusk,23.144,
      9,2.5,62.5,-17.483,dusk,23.144,

      """
  })
}

test "--every only drops rows, never a call's, and changes nothing else" (seed: Int)
    with scenarios {
  set_time_limit(120s)
  var rng = random.new(seed)
  world = "--seed {rng.below(1000)} --width 12 --band -50 10 --speed {rng.below(60)} --maps 2"
  arguments = "{world} --step 5 --duration {rng.between(1, 90)} -o out{each("", " --calls story")}"
  with_tool(() => {
    write_file("story", "Gate, 45, 105, from 3, rest {rng.below(12)}\nMine, -15, 45")
    summary = run_command(arguments).stdout
    (some(whole), picture) = saved_files() else panic("the route is saved")
    thinned_summary = run_command("{arguments} --every {rng.between(1, 400)}e-1").stdout
    (some(thinned), thinned_picture) = saved_files() else panic("the route is saved")

    (lines, kept) = (whole.lines(), thinned.lines())
    expect kept
      == lines.filter(line => kept.has(line) or line.ends_with("Gate") or line.ends_with("Mine"))
    expect kept.first_items(2) == lines.first_items(2) and kept.last() == lines.last()
    expect thinned_picture == picture
    expect thinned_summary
      == summary.replace("route.csv", "route.csv ({kept.size - 1} of {lines.size - 1} rows)")
  })
}
