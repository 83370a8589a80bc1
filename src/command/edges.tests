// Where a start or a call goes when it's on a pixel's edge.
import server/scenarios { run_command, write_file }
import ../main { summary_with_calls, with_tool }

const standing_still = "--tilt 0 --eccentricity 0 --step 1 --speed 0 --duration 1"

test "a port and a start on a drawn coast are on land at any width" with scenarios {
  arguments = "--seas coast --duration 2 --band -20 0 --maps 1 --width {each(72, 720)}"
  with_tool(() => {
    write_file("coast", "###################.....")
    summary = summary_with_calls("{arguments}{each("", " --start 10 105")}", "Port, 10, 105")
    expect summary.contains("Calls at Port on day 0 ")
  })
}

test "a start and a call at two corners of one pixel of land both go to it" with scenarios {
  sea = "{".".repeat(144)}\n"
  arguments = "{standing_still} --seas cape --width 72 --band -20 0 --day 72 --start 5 105"
  with_tool(() => {
    write_file("cape", "{sea.repeat(17)}.{"#".repeat(113)}{".".repeat(30)}\n{sea.repeat(18)}")
    expect summary_with_calls(arguments, "Port, 0, 105\n") == """
      The city survives to day 1 (year 1, northern spring).
      One route goes 0 km from 2.5°N 102.5°E to 2.5°N 102.5°E, at up to 0 km/h.
      Calls at Port on day 0 (year 1, northern spring).
      In each step of 24 hours, the city can go 0 km. A pixel is 556 km tall.
      Saved maps.svg and route.csv in twilight-maps.

      """
  })
}

test "a start at a corner of four pixels of land goes to the southeastern" with scenarios {
  with_tool(() => {
    write_file("land", "#\n")
    expect run_command("{standing_still} --seas land --band -40 0 --start 10 120").stdout == """
      The city survives to day 1 (year 1, northern spring).
      One route goes 0 km from 9.75°N 120.25°E to 9.75°N 120.25°E, at up to 0 km/h.
      In each step of 24 hours, the city can go 0 km. A pixel is 55.6 km tall.
      Saved maps.svg and route.csv in twilight-maps.

      """
  })
}

test "a start on the map's left edge goes to land on its right edge" with scenarios {
  with_tool(() => {
    write_file("cape", "~###\r\n")
    run = run_command("{standing_still} --seas cape --width 72 --band -90 -60 --start 0 -180")
    expect run.exit_code == 0
    expect run.stdout == """
      The city survives to day 1 (year 1, northern spring).
      One route goes 0 km from 2.5°S 177.5°E to 2.5°S 177.5°E, at up to 0 km/h.
      In each step of 24 hours, the city can go 0 km. A pixel is 556 km tall.
      Saved maps.svg and route.csv in twilight-maps.

      """
  })
}
