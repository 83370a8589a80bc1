import random
import ./grid { Grid, Pixel }
import ./worlds { lake_country, place_by_an_edge, upright_world }

// Each step is a day.
fn sixty_days() -> Journey { Journey { ..upright_world("#", 1.0), steps: 60 } }

test "a call has a place, and may have a rest and dates in any order" {
  terms = each("rest 2.5, from 10.5, by 20.5", "by 20, rest 3, from 11", "from\t11,by  20,rest 3")
  list = "\u{feff}Salt Gate, 22, 92\r\n\n \t\n  Old \"Mine\" ,-35.5,141 , {terms} "
  expect parse(sixty_days(), list) == [
    Call {
      name: "Salt Gate",
      pixel: Pixel { row: 13, column: 54 },
      earliest: 0,
      latest: 60,
      rest: 0,
    },
    Call {
      name: "Old \"Mine\"",
      pixel: Pixel { row: 25, column: 64 },
      earliest: 11,
      latest: 20,
      rest: 3,
    },
  ]
}

test "any other line is refused, by its number" {
  (line, mistake): (Str, Mistake) = each(
    ("Gate", :no_place),
    ("Gate, 1", :no_place),
    (" , 1, 2", :no_place),
    ("Gate, Salt, 1, 2", :bad_north),
    ("Gate, 90.1, 2", :bad_north),
    ("Gate, nan, 2", :bad_north),
    ("Gate, 1, -180.1", :bad_east),
    ("Gate, 1, 2 rest 3", :bad_east),
    ("Gate, 1, 2,", :bad_term),
    ("Gate, 1, 2, 3", :bad_term),
    ("Gate, 1, 2, rest", :bad_term),
    ("Gate, 1, 2, rest 3 days", :bad_term),
    ("Gate, 1, 2, stay 3", :bad_term),
    ("Gate, 1, 2, rest -1", :bad_term),
    ("Gate, 1, 2, by inf", :bad_term),
    ("Gate, 1, 2, by 1e999", :bad_term),
    ("Gate, 1, 2, rest 1, by 5, rest 1", :repeated_term),
    ("Gate, 1, 2, by 10.1, from 10.2", :from_after_by),
  )
  expect parse(sixty_days(), "Inn, 90, 180\n\n{line}\n") fails :bad_line(3, found)
    and found == mistake
}

test "a list with no calls is refused" {
  expect parse(sixty_days(), each("", "\n \n", "\u{feff}")) fails :empty
}

test "figures far outside the journey keep their meaning" {
  calls = parse(sixty_days(), "A, 0, 0, rest 5e-324, by 1e308\nB, 0, 0, rest 1e308, from 1e308")
  expect (calls[0].rest, calls[0].latest) == (1, 60)
  expect calls[1].rest > 60 and calls[1].earliest > calls[1].latest
}

test "days become steps as in exact arithmetic, even at a tie" (seed: Int) {
  var rng = random.new(seed)

  // These are in millionths of a day, so that they're exact.
  (step, steps) = (1000 * rng.between(1, 5000), rng.between(2, 3000))
  days = step * rng.between(1, steps - 1) + each(-1, 0, 1)
  journey = Journey { ..sixty_days(), duration: F64(step * steps) / 1e6, steps: u32(steps) }
  call = parse(journey, "A, 0, 0, rest {days}e-6, from {days}e-6, by {days}e-6")[0]
  expect call.rest == days.ceil_div(step)
  expect (call.earliest, call.latest) == (days.ceil_div(step), days / step)
  expect parse(journey, "A, 0, 0")[0].latest == steps
}

test "a call goes to the pixel that exact arithmetic gives, even on an edge" (seed: Int) {
  var rng = random.new(seed)
  land = lake_country(edit rng, Grid(each(4, 14, 50, 64, 72)), 0.6)
  (north, east, pixel) = place_by_an_edge(edit rng, land)
  expect parse(Journey { ..sixty_days(), land }, "Port, {north}, {east}")[0].pixel == pixel
}
