// These tests run the real main on a simulated machine. So do those in command/, which has a file
// for each topic and shares the helpers below.
import random
import server/scenarios { read_file, run_command, write_file }
import ./worlds { belt }

const inland_seas: Str = embed "../examples/inland-seas.txt"

pub fn with_tool(scene: fn()) {
  (sea, ocean) = ("............\n".repeat(4), ".\n".repeat(89))
  scenarios.run(
    main,
    autostart: false,
    files: [
      ("belt", belt("#")),
      ("thin-belt", "{ocean}#\n#\n{ocean}"),
      ("strait", "{sea}###########.\n{sea}"),
      ("ring", "{".\n".repeat(17)}#\n{".\n".repeat(18)}"),
      ("inland-seas", inland_seas),
      ("ragged", "##\n#\n"),
    ],
    scene,
  )
}

const on_the_belt = "--seas belt --width 72 --tilt 0 --eccentricity 0 --day 72 --step 1 --band -5 0"

pub const on_the_ring = "--seas ring --tilt 0 --eccentricity 0 --width 72 --band -20 0"
pub const round_the_ring = "{on_the_ring} --day 72 --step 1"

pub const csv_header = "day,latitude,longitude,sun_height,side,km_per_hour\n"

pub fn summary_with_calls(arguments: Str, calls: Str) -> Text {
  write_file("story", calls)
  run = run_command("{arguments} --calls story")
  expect run.exit_code == 0
  run.stdout
}

pub fn saved_files() -> (Text?, Text?) { (read_file("out/route.csv"), read_file("out/maps.svg")) }

test "a city that keeps pace has its route saved" with scenarios {
  with_tool(() => {
    expect run_command("{on_the_belt} --start -1 91 --speed 24 --duration 2 -o a/b").stdout == """
      The city survives to day 2 (year 1, northern spring).
      One route goes 1,111 km from 2.5°S 92.5°E to 2.5°S 82.5°E, at up to 23.14 km/h.
      In each step of 24 hours, the city can go 576 km. A pixel is 556 km tall.
      Saved maps.svg and route.csv in a/b.

      """
    expect read_file("a/b/route.csv") == """
      {csv_header}0,-2.5,92.5,-2.498,dusk,0
      1,-2.5,87.5,-2.498,dusk,23.144
      2,-2.5,82.5,-2.498,dusk,23.144

      """
  })
}

test "a city that's too slow is told the date" with scenarios {
  with_tool(() => {
    run = run_command("{on_the_belt} --speed 23")
    expect run.exit_code == 0
    expect run.stdout.starts_with("All routes end on day 1 (year 1, northern spring).\n")
  })
}

test "a tipped planet with a day longer than its year leaves a still city behind" with scenarios {
  planet = "--tilt 150 --day 400 --year 40 --eccentricity 0.3 --perihelion 70 --radius 3000"
  city = "--band -35 5 --speed 0 --start 45 -125"
  with_tool(() => {
    write_file("land", "#\n")
    run = run_command("--seas land {planet} {city} --width 36 --step 2 -o book/maps")
    expect run.exit_code == 0
    expect run.stdout == """
      All routes end on day 4 (year 1, northern spring).
      One of the last routes goes 0 km from 45°N 125°W to 45°N 125°W, at up to 0 km/h.
      In each step of 48 hours, the city can go 0 km. A pixel is 523.6 km tall.
      Saved maps.svg and route.csv in book/maps.

      """
  })
}

test "a water world has no route" with scenarios {
  with_tool(() => {
    expect run_command("--width 36 --sea-percent 100").stdout.lines()[0]
      == "All routes end on day 0 (year 1, northern spring): no land is in the chosen twilight."
    expect read_file("twilight-maps/route.csv") == csv_header
    expect read_file("twilight-maps/maps.svg") is some(svg) and svg.contains("nowhere to stand")
  })
}

test "a slow city on a small world isn't said to beat its top speed, or to stand still"
    with scenarios {
  (world, speed) =
    each(("--radius 4.3 --speed 0.016", "0.016"), ("--radius 0.1 --speed 0.0004", "0.00036"))
  with_tool(() => {
    run = run_command("{on_the_belt} {world} --duration 2 -o out")
    expect run.stdout.contains("at up to {speed} km/h")
    expect read_file("out/route.csv") is some(csv) and csv.ends_with(",{speed}\n")
  })
}

test "a planet with a very long day still has a dawn" with scenarios {
  upright = "--sea-percent 0 --tilt 0 --eccentricity 0"
  with_tool(() => {
    expect run_command(
      "{on_the_ring} --day 1e19 --step 30 --speed 0 --side dawn --start 2 -97"
    ).stdout == """
      The city survives to day 360 (year 2, northern spring).
      One route goes 0 km from 2.5°N 97.5°W to 2.5°N 97.5°W, at up to 0 km/h.
      In each step of 720 hours, the city can go 0 km. A pixel is 556 km tall.
      Saved maps.svg and route.csv in twilight-maps.

      """
    expect run_command("{upright} --day 1e19 --side dawn --speed 5").stdout
      .starts_with("The city survives")
    run = run_command("{upright} --day 1e30 --side dusk --start 0 -95")
    expect run.exit_code == 2 and run.stderr.contains("the sun is rising")
  })
}

test "the help gives the true least number of maps" with scenarios {
  with_tool(() => {
    expect run_command("--maps 0").exit_code == 2
    expect run_command("--help").stdout.contains("how many dates to draw (at least 1)")
  })
}

test "at the edges of every option, a run is refused or gives numbers" (seed: Int) with scenarios {
  var rng = random.new(seed)
  sizes = "1e-100,1e-9,7.7,360,1e9,1e100"
  edges = [
    ("tilt", "0,5e-324,90,90.0000001,180"),
    ("day", sizes),
    ("year", sizes),
    ("eccentricity", "0,5e-324,0.5,0.9999999999999999"),
    ("perihelion", "0,90,180,360"),
    ("radius", sizes),
    ("speed", "0,5e-324,16,1e100"),
    ("band", "-90 90,-40 0,0 5e-324,89.9999999 90,-90 -89.9999999"),
    ("side", "dusk,dawn,either"),
    ("duration", "1e-100 --step 1e100,1e-9 --step 2e-10,360 --step 90,1e100 --step 3e99"),
    ("width", "4,6,10"),
    ("maps", "1,9223372036854775807"),
  ]
  var arguments = each("--seas land -o out", "--seas land -o out --calls story")
  for (name, values) in edges {
    choices = values.split(',').list()
    arguments.add(" --{name} {choices[rng.below(choices.size)]}")
  }

  intervals = sizes.split(',').list()
  arguments.add(each("", " --every {intervals[rng.below(intervals.size)]}"))

  with_tool(() => {
    write_file("land", "###.")
    write_file(
      "story",
      "A, 90, 0\nB, -90, -180, rest 5e-324\nC, 0, 0, from 1e-9, by 1e308\nD, 0, 0, rest 1e308",
    )
    run = run_command(arguments)
    if run.exit_code == 2 {
      expect run.stderr.contains("turns too many times")
      return
    }

    expect run.exit_code == 0
    (some(csv), some(svg)) = saved_files() else panic("both files are saved")
    for text in [run.stdout, csv, svg] {
      expect not text.contains("NaN") and not text.lower_ascii().contains("inf")
    }
  })
}
