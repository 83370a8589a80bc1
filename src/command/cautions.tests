// Which runs get each caution, and in what order.
import server/scenarios { read_file, run_command, write_file }
import ../main { round_the_ring, summary_with_calls, with_tool }

const on_the_thin_belt = "--seas thin-belt --tilt 0 --eccentricity 0"
const by_the_strait = "--seas strait --tilt 0 --eccentricity 0"

test "the picture says that the sun can cross the band, as the summary does" with scenarios {
  with_tool(() => {
    expect run_command("--day 1 --step 1 --maps 1 -o out").exit_code == 0
    expect read_file("out/maps.svg") is some(svg) and svg.contains("Caution: the sun can cross")
  })
}

test "the caution about the sun goes by its top rate, and not its average" with scenarios {
  set_time_limit(120s)
  with_tool(() => {
    expect run_command("--step 3.75").stdout == """
      The city survives to day 360 (year 2, northern spring).
      One route goes 75,985 km from 67.75°S 108.25°W to 42.25°S 98.25°E, at up to 15.93 km/h.
      In each step of 90 hours, the city can go 1440 km. A pixel is 55.6 km tall.
      Caution: the sun can cross the whole band between two steps. Try a shorter --step.
      Saved maps.svg and route.csv in twilight-maps.

      """
  })
}

test "a sun that moves just the band's width in a step isn't cautioned" with scenarios {
  with_tool(() => {
    run = run_command("--tilt 0 --eccentricity 0 --step 4 --width 36")
    expect run.exit_code == 0 and not run.stdout.contains("the sun can cross")
  })
}

test "a city that survives by driving through noon is cautioned" with scenarios {
  with_tool(() => {
    expect run_command("{by_the_strait} --speed 500 --step 2 --width 180").stdout == """
      The city survives to day 360 (year 2, northern spring).
      One route goes 222,429 km from 3°S 95°E to 1°N 97°E, at up to 412.35 km/h.
      In each step of 48 hours, the city can go 24000 km. A pixel is 222.4 km tall.
      Caution: halfway through a move, this route is 89° outside the band. Try a shorter --step.
      Saved maps.svg and route.csv in twilight-maps.

      """
  })
}

test "a city that the sun laps in each step is told how far it's out of the band" with scenarios {
  with_tool(() => {
    expect run_command("--day 1 --step 1").stdout == """
      The city survives to day 360 (year 2, northern spring).
      One route goes 10,652 km from 63.25°S 103.25°E to 42.25°S 98.25°E, at up to 3.15 km/h.
      In each step of 24 hours, the city can go 384 km. A pixel is 55.6 km tall.
      Caution: the sun can cross the whole band between two steps. Try a shorter --step.
      Caution: halfway through a move, this route is 40° outside the band. Try a shorter --step.
      Saved maps.svg and route.csv in twilight-maps.

      """
  })
}

test "a fast city that cuts a corner of the twilight is cautioned" with scenarios {
  with_tool(() => {
    expect run_command("--speed 300 --step 2 --width 180").stdout == """
      The city survives to day 360 (year 2, northern spring).
      One route goes 123,381 km from 49°S 97°E to 43°S 99°E, at up to 291.51 km/h.
      In each step of 48 hours, the city can go 14400 km. A pixel is 222.4 km tall.
      Caution: halfway through a move, this route is 10° outside the band. Try a shorter --step.
      Saved maps.svg and route.csv in twilight-maps.

      """
  })
}

test "a route that keeps near the band between long steps isn't said to leave it" with scenarios {
  with_tool(() => {
    expect run_command("--step 9 --width 360").stdout == """
      The city survives to day 360 (year 2, northern spring).
      One route goes 74,869 km from 73.5°S 116.5°W to 42.5°S 98.5°E, at up to 15.95 km/h.
      In each step of 216 hours, the city can go 3456 km. A pixel is 111.2 km tall.
      Caution: the sun can cross the whole band between two steps. Try a shorter --step.
      Saved maps.svg and route.csv in twilight-maps.

      """
  })
}

test "a band that falls between the pixels is cautioned" with scenarios {
  with_tool(() => {
    expect run_command("{on_the_thin_belt} --band -0.2 0").stdout == """
      All routes end on day 0 (year 1, northern spring): no land is in the chosen twilight.
      In each step of 0.8 hours, the city can go 12.8 km. A pixel is 55.6 km tall.
      Caution: the band is narrower than a pixel, and can fall between pixels. Try a larger --width.
      Saved maps.svg and route.csv in twilight-maps.

      """
  })
}

test "a band that's just one pixel wide as typed isn't called narrower" with scenarios {
  with_tool(() => {
    expect run_command("{on_the_thin_belt} --band -0.7 -0.2").stdout == """
      All routes end on day 0.17 (year 1, northern spring).
      One of the last routes goes 0 km from 0.25°S 90.25°E to 0.25°S 90.25°E, at up to 0 km/h.
      In each step of 2 hours, the city can go 32 km. A pixel is 55.6 km tall.
      Caution: whole pixels may cost the city up to 100% of its speed. Try a larger --width.
      Saved maps.svg and route.csv in twilight-maps.

      """
  })
}

test "calls that no speed would help leave the route as it was, and aren't put down to pixels"
    with scenarios {
  set_time_limit(120s)
  with_tool(() => {
    calls = """
      Pearl Bank, 0.2, 30.2
      Midyear Fair, 0.2, -60.2, from 100, by 100.2
      Long Halt, 0.2, -60.2, rest 10
      """
    expect summary_with_calls("", calls) == """
      The city survives to day 360 (year 2, northern spring).
      One route goes 78,468 km from 68.75°S 107.75°W to 42.25°S 98.25°E, at up to 15.99 km/h.
      Misses Pearl Bank: it's at sea.
      Misses Midyear Fair: no time step is within its dates.
      Misses Long Halt: it isn't in the chosen twilight for long enough within its dates.
      In each step of 41.54 hours, the city can go 664.6 km. A pixel is 55.6 km tall.
      Caution: whole time steps may cost the city a call. Try a shorter --step.
      Saved maps.svg and route.csv in twilight-maps.

      """
  })
}

test "a rest that fits only with shorter steps is cautioned" with scenarios {
  set_time_limit(120s)
  with_tool(() => {
    expect summary_with_calls("--sea-percent 0", "Camp, 0.2, 96, rest 3.5\n") == """
      The city survives to day 360 (year 2, northern spring).
      One route goes 71,778 km from 76.75°S 117.75°W to 0.25°S 96.25°E, at up to 14.78 km/h.
      Misses Camp: it isn't in the chosen twilight for long enough within its dates.
      In each step of 41.54 hours, the city can go 664.6 km. A pixel is 55.6 km tall.
      Caution: whole time steps may cost the city a call. Try a shorter --step.
      Saved maps.svg and route.csv in twilight-maps.

      """
  })
}

test "a call that's out of reach gets no caution about steps, though its rest is rounded up"
    with scenarios {
  arguments = "{round_the_ring} --speed 25 --start 2 107 --duration 10"
  with_tool(() => {
    expect summary_with_calls(arguments, "Camp, 2, 82, rest 0.1\n") == """
      The city survives to day 10 (year 1, northern spring).
      One route goes 5,554 km from 2.5°N 107.5°E to 2.5°N 57.5°E, at up to 23.14 km/h.
      Misses Camp: no route gets there in time.
      In each step of 24 hours, the city can go 600 km. A pixel is 556 km tall.
      Caution: whole pixels may cost the city up to 100% of its speed. Try a larger --width.
      Saved maps.svg and route.csv in twilight-maps.

      """
  })
}

test "a causeway that the map loses is cautioned" with scenarios {
  with_tool(() => {
    write_file("causeway", "{".\n".repeat(123)}#\n{".\n".repeat(126)}")
    expect run_command("--seas causeway").stdout == """
      All routes end on day 0 (year 1, northern spring): no land is in the chosen twilight.
      In each step of 41.54 hours, the city can go 664.6 km. A pixel is 55.6 km tall.
      Caution: drawn land that shares a pixel with sea counts as sea. Try a larger --width.
      Saved maps.svg and route.csv in twilight-maps.

      """
  })
}

test "the four cautions that need no calls or lost land come in order" with scenarios {
  with_tool(() => {
    expect run_command("{by_the_strait} --speed 500 --step 2.1 --width 180 --band -1.5 0").stdout
      == """
        All routes end on day 20.93 (year 1, northern spring).
        One of the last routes goes 24,628 km from 9°N 91°W to 9°S 35°E, at up to 385.33 km/h.
        In each step of 50.23 hours, the city can go 25116.3 km. A pixel is 222.4 km tall.
        Caution: the sun can cross the whole band between two steps. Try a shorter --step.
        Caution: halfway through a move, this route is 90° outside the band. Try a shorter --step.
        Caution: the band is narrower than a pixel, and can fall between pixels. Try a larger --width.
        Caution: whole pixels may cost the city up to 2% of its speed. Try a larger --width.
        Saved maps.svg and route.csv in twilight-maps.

        """
  })
}

test "the cautions about calls come in order" with scenarios {
  with_tool(() => {
    write_file("ring", "{".......\n".repeat(17)}.######\n{".......\n".repeat(18)}")
    calls = """
      Old Quay, 2, -127
      Fair, 2, 92, from 0.2, by 0.8
      Last Cape, 2, -180
      """
    expect summary_with_calls("{round_the_ring} --speed 25 --duration 16 --start 2 92", calls)
      == """
        The city survives to day 16 (year 1, northern spring).
        One route goes 7,776 km from 2.5°N 92.5°E to 2.5°N 22.5°E, at up to 23.14 km/h.
        Misses Old Quay: it's at sea.
        Misses Fair: no time step is within its dates.
        Misses Last Cape: no route gets there in time.
        In each step of 24 hours, the city can go 600 km. A pixel is 556 km tall.
        Caution: whole time steps may cost the city a call. Try a shorter --step.
        Caution: drawn land that shares a pixel with sea counts as sea. Try a larger --width.
        Caution: whole pixels may cost the city up to 100% of its speed. Try a larger --width.
        Saved maps.svg and route.csv in twilight-maps.

        """
  })
}
