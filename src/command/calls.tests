// What --calls adds to the summary and to route.csv.
import server/scenarios { read_file }
import ../main { on_the_ring, round_the_ring, summary_with_calls, with_tool }

const by_inland_seas = "--seas inland-seas --width 48 --day 48 --step 1 --duration 6 --band -18 0"

test "the city makes its calls, and rests for whole steps" with scenarios {
  with_tool(() => {
    calls = """
      Salt Gate, 2, -132, rest 1.5

        Smith & "Sons" ,3,172 , rest 1
      """
    expect summary_with_calls("{round_the_ring} --speed 25 --duration 24", calls) == """
      The city survives to day 24 (year 1, northern spring).
      One route goes 11,664 km from 2.5°N 107.5°W to 2.5°N 147.5°E, at up to 23.14 km/h.
      Calls at Salt Gate on day 5 (year 1, northern spring), and stays until day 7.
      Calls at Smith & "Sons" on day 18 (year 1, northern spring), and stays until day 19.
      In each step of 24 hours, the city can go 600 km. A pixel is 556 km tall.
      Saved maps.svg and route.csv in twilight-maps.

      """
  })
}

test "a call that doesn't fit is missed, and the list goes on" with scenarios {
  with_tool(() => {
    calls = """
      Far Wells, 3, 172, rest 3
      Salt Gate, 2, -132
      Last Inn, 2, 167
      """
    expect summary_with_calls("{round_the_ring} --speed 25 --duration 24", calls) == """
      The city survives to day 24 (year 1, northern spring).
      One route goes 11,664 km from 2.5°N 107.5°W to 2.5°N 147.5°E, at up to 23.14 km/h.
      Calls at Far Wells on day 16 (year 1, northern spring), and stays until day 19.
      Misses Salt Gate: it doesn't fit after the calls before it.
      Calls at Last Inn on day 20 (year 1, northern spring).
      In each step of 24 hours, the city can go 600 km. A pixel is 556 km tall.
      Caution: whole pixels may cost the city up to 100% of its speed. Try a larger --width.
      Saved maps.svg and route.csv in twilight-maps.

      """
  })
}

test "a call is put off so that a later one can be made" with scenarios {
  with_tool(() => {
    calls = """
      Old Mill, 2, -112
      Salt Gate, 2, -132, from 30, rest 3
      """
    expect summary_with_calls("{round_the_ring} --speed 25 --duration 52", calls) == """
      The city survives to day 52 (year 1, northern spring).
      One route goes 27,217 km from 2.5°N 92.5°E to 2.5°N 152.5°W, at up to 23.14 km/h.
      Calls at Old Mill on day 41 (year 1, northern spring).
      Calls at Salt Gate on day 45 (year 1, northern spring), and stays until day 48.
      In each step of 24 hours, the city can go 600 km. A pixel is 556 km tall.
      Saved maps.svg and route.csv in twilight-maps.

      """
  })
}

test "a call that would doom the city is missed" with scenarios {
  with_tool(() => {
    calls = """
      Salt Gate, 34, 101
      Old Mine, 26, 86, rest 1
      Far Wells, 41, 71
      """
    expect summary_with_calls("{by_inland_seas} --speed 40 --start 25 100", calls) == """
      The city survives to day 6 (year 1, northern spring).
      One route goes 4,441 km from 26.25°N 101.25°E to 41.25°N 71.25°E, at up to 34.75 km/h.
      Calls at Salt Gate on day 1 (year 1, northern spring).
      Misses Old Mine: after calling there, all routes end on day 5 (year 1, northern spring).
      Calls at Far Wells on day 6 (year 1, northern spring).
      In each step of 24 hours, the city can go 960 km. A pixel is 834 km tall.
      Caution: whole pixels may cost the city up to 100% of its speed. Try a larger --width.
      Saved maps.svg and route.csv in twilight-maps.

      """
  })
}

test "a doomed city makes the calls that it can" with scenarios {
  with_tool(() => {
    calls = """
      Salt Gate, -19, 79
      Old Mine, -19, 71
      Far Wells, -26, 71, rest 1
      """
    expect summary_with_calls("{by_inland_seas} --speed 36 --start -20 100", calls) == """
      All routes end on day 6 (year 1, northern spring).
      One of the last routes goes 3,993 km from 18.75°S 101.25°E to 26.25°S 71.25°E, at up to 34.75 km/h.
      Calls at Salt Gate on day 3 (year 1, northern spring).
      Calls at Old Mine on day 4 (year 1, northern spring).
      Misses Far Wells: no route gets there in time.
      In each step of 24 hours, the city can go 864 km. A pixel is 834 km tall.
      Caution: whole pixels may cost the city up to 100% of its speed. Try a larger --width.
      Saved maps.svg and route.csv in twilight-maps.

      """
  })
}

test "dates and rests that tie with a step as typed are equal to it" with scenarios {
  with_tool(() => {
    calls = """
      Old Mill, 2, 77, by 0.3, rest 0.3, from 0.3
      Stone Ford, 2, 57, from 1.1
      Last Inn, 2, 52, from 1.1, by 1.1
      """
    expect summary_with_calls(
      "{on_the_ring} --day 7.2 --step 0.1 --speed 250 --duration 1.2 --side dusk",
      calls,
    ) == """
      The city survives to day 1.2 (year 1, northern spring).
      One route goes 4,999 km from 2.5°N 92.5°E to 2.5°N 47.5°E, at up to 231.44 km/h.
      Calls at Old Mill on day 0.3 (year 1, northern spring), and stays until day 0.6.
      Misses Stone Ford: it isn't in the chosen twilight for long enough within its dates.
      Calls at Last Inn on day 1.1 (year 1, northern spring).
      In each step of 2.4 hours, the city can go 600 km. A pixel is 556 km tall.
      Caution: whole time steps may cost the city a call. Try a shorter --step.
      Saved maps.svg and route.csv in twilight-maps.

      """
  })
}

test "route.csv names a call from its arrival to the end of its rest" with scenarios {
  with_tool(() => {
    calls = "Gate, 1, 101\nReef, 40, 0\n\"Old\" Mill, 1, 86, rest 1"
    _ = summary_with_calls("{round_the_ring} --speed 25 --start 1 101 --duration 4 -o out", calls)
    expect read_file("out/route.csv") == """
      day,latitude,longitude,sun_height,side,km_per_hour,call
      0,2.5,102.5,-12.488,dusk,0,Gate
      1,2.5,97.5,-12.488,dusk,23.144,
      2,2.5,92.5,-12.488,dusk,23.144,
      3,2.5,87.5,-12.488,dusk,23.144,"\""Old"" Mill"
      4,2.5,87.5,-17.483,dusk,0,"\""Old"" Mill"

      """
  })
}
