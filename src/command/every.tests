// Which rows --every saves, and that it changes nothing else.
import random
import server/scenarios { read_file, run_command, write_file }
import ../main {
  csv_header, on_the_ring, round_the_ring, saved_files, summary_with_calls, with_tool,
}

// The first column of route.csv, with its heading.
fn saved_days() -> Text {
  csv = read_file("twilight-maps/route.csv") else panic("the route is saved")
  csv.lines().map(line => line.cut(',').0).join(" ")
}

test "--every says how many rows it saved" with scenarios {
  (days, rows) = each(("7", 5), ("0.4", 25), ("100", 2), ("1e-100", 25), ("1e100", 2))
  with_tool(() => {
    expect run_command("{round_the_ring} --speed 25 --duration 24 --every {days}").stdout == """
      The city survives to day 24 (year 1, northern spring).
      One route goes 12,775 km from 2.5°N 97.5°E to 2.5°N 17.5°W, at up to 23.14 km/h.
      In each step of 24 hours, the city can go 600 km. A pixel is 556 km tall.
      Saved maps.svg and route.csv ({rows} of 25 rows) in twilight-maps.

      """
  })
}

test "a day that falls between two steps gets the later one's row" with scenarios {
  with_tool(() => {
    expect run_command("{round_the_ring} --speed 25 --duration 20 --every 2.5").stdout == """
      The city survives to day 20 (year 1, northern spring).
      One route goes 10,553 km from 2.5°N 97.5°E to 2.5°N 2.5°E, at up to 23.14 km/h.
      In each step of 24 hours, the city can go 600 km. A pixel is 556 km tall.
      Saved maps.svg and route.csv (9 of 21 rows) in twilight-maps.

      """
    expect saved_days() == "day 0 3 5 8 10 13 15 18 20"
  })
}

test "a doomed city's last row is saved" with scenarios {
  with_tool(() => {
    expect run_command("{round_the_ring} --speed 5 --duration 24 --every 2").stdout == """
      All routes end on day 4 (year 1, northern spring).
      One of the last routes goes 0 km from 2.5°N 92.5°E to 2.5°N 92.5°E, at up to 0 km/h.
      In each step of 24 hours, the city can go 120 km. A pixel is 556 km tall.
      Caution: whole pixels may cost the city up to 100% of its speed. Try a larger --width.
      Saved maps.svg and route.csv (3 of 4 rows) in twilight-maps.

      """
    expect saved_days() == "day 0 2 3"
  })
}

test "a day that ties with a step as typed gets that step's row" with scenarios {
  standing = "{on_the_ring} --day 72 --speed 0 --start 2 92"
  with_tool(() => {
    expect run_command("{standing} --step 0.1 --duration 0.7 --every 0.2").stdout == """
      The city survives to day 0.7 (year 1, northern spring).
      One route goes 0 km from 2.5°N 92.5°E to 2.5°N 92.5°E, at up to 0 km/h.
      In each step of 2.4 hours, the city can go 0 km. A pixel is 556 km tall.
      Saved maps.svg and route.csv (5 of 8 rows) in twilight-maps.

      """
    expect saved_days() == "day 0 0.2 0.4 0.6 0.7"
  })
}

test "a city with nowhere to start has 0 of 0 rows" with scenarios {
  with_tool(() => {
    write_file("sea", ".\n")
    expect run_command("--seas sea --width 72 --step 1 --every 7").stdout == """
      All routes end on day 0 (year 1, northern spring): no land is in the chosen twilight.
      In each step of 24 hours, the city can go 384 km. A pixel is 556 km tall.
      Saved maps.svg and route.csv (0 of 0 rows) in twilight-maps.

      """
    expect read_file("twilight-maps/route.csv") == csv_header
  })
}

test "the help describes --every" with scenarios {
  with_tool(() => {
    help = run_command("--help").stdout
    expect help.lines().any(line => line.contains("--every DAYS") and line.contains("route.csv"))
  })
}

test "a thinned route has each call's rows, and the speeds of single moves" with scenarios {
  with_tool(() => {
    summary = summary_with_calls(
      "{round_the_ring} --speed 25 --start 1 101 --duration 9 --every 7 -o out",
      "Reef, 40, 0\nMill, 1, 86, rest 1",
    )
    expect summary.contains(
      "Calls at Mill on day 3 (year 1, northern spring), and stays until day 4."
    )
    expect summary.ends_with("\nSaved maps.svg and route.csv (5 of 10 rows) in out.\n")
    expect read_file("out/route.csv") == """
      day,latitude,longitude,sun_height,side,km_per_hour,call
      0,2.5,102.5,-12.488,dusk,0,
      3,2.5,87.5,-12.488,dusk,23.144,Mill
      4,2.5,87.5,-17.483,dusk,0,Mill
      7,2.5,72.5,-17.483,dusk,23.144,
      9,2.5,62.5,-17.483,dusk,23.144,

      """
  })
}

test "the rows of two calls are kept among those that are due" with scenarios {
  arguments = "{round_the_ring} --speed 25 --start 2 92 --duration 8 --every 5"
  with_tool(() => {
    expect summary_with_calls(arguments, "Old Mill, 2, 82, rest 0.5\nLast Inn, 2, 57\n") == """
      The city survives to day 8 (year 1, northern spring).
      One route goes 3,888 km from 2.5°N 92.5°E to 2.5°N 57.5°E, at up to 23.14 km/h.
      Calls at Old Mill on day 2 (year 1, northern spring), and stays until day 3.
      Calls at Last Inn on day 8 (year 1, northern spring).
      In each step of 24 hours, the city can go 600 km. A pixel is 556 km tall.
      Saved maps.svg and route.csv (5 of 9 rows) in twilight-maps.

      """
    expect saved_days() == "day 0 2 3 5 8"
  })
}

test "--every only drops rows, never a call's, and changes nothing else" (seed: Int)
    with scenarios {
  set_time_limit(120s)
  var rng = random.new(seed)
  world = "--seed {rng.below(1000)} --width 12 --band -50 10 --speed {rng.below(60)} --maps 2"
  arguments = "{world} --step 5 --duration {rng.between(1, 90)} -o out{each("", " --calls story")}"
  with_tool(() => {
    write_file("story", "Gate, 45, 105, from 3, rest {rng.below(12)}\nMine, -15, 45")
    summary = run_command(arguments).stdout
    (some(whole), picture) = saved_files() else panic("the route is saved")
    thinned_summary = run_command("{arguments} --every {rng.between(1, 400)}e-1").stdout
    (some(thinned), thinned_picture) = saved_files() else panic("the route is saved")

    (lines, kept) = (whole.lines(), thinned.lines())
    expect kept
      == lines.filter(line => kept.has(line) or line.ends_with("Gate") or line.ends_with("Mine"))
    expect kept.first_items(2) == lines.first_items(2) and kept.last() == lines.last()
    expect thinned_picture == picture
    expect thinned_summary
      == summary.replace("route.csv", "route.csv ({kept.size - 1} of {lines.size - 1} rows)")
  })
}
