// Reads the writer's list of calls, and turns its places and days into pixels and steps.
import unicode
import ./calls { Call }
import ./journey { Journey }
import ./typed { Days, Latitude, Longitude, last_step_by, steps_to_cover }

pub table Mistake | message: Str {
  no_place        | "a call needs a name, north and east, with commas between them"
  bad_north       | "north needs a latitude from -90 to 90"
  bad_east        | "east needs a longitude from -180 to 180"
  bad_term        | "after the place, use rest, from or by, with a number of days that's 0 or more"
  repeated_term   | "rest, from and by may each come only once"
  from_after_by   | "from is after by"
}

// Lines are counted from 1.
pub type CallsError = empty | bad_line(line: Int, Mistake)

pub fn CallsError.message(self) -> Text {
  match self {
    :empty => "the file has no calls"
    :bad_line(line, mistake) => "line {line}: {mistake.message}"
  }
}

type Term = rest | from | by

fn parse_term(field: Str) -> (Term, Days)? {
  [word, figure] = unicode.words(field) else return none
  (try Term.from_name(word), try Days.of(try figure.to_float()))
}

fn parse_call(journey: Journey, line: Str) -> Call {
  fields = line.split(',').map(field => unicode.trim(field))
  if fields.size < 3 or fields[0].is_empty() { fail Mistake.no_place }
  north = Latitude.of(fields[1].to_float() else fail Mistake.bad_north) else fail Mistake.bad_north
  east = Longitude.of(fields[2].to_float() else fail Mistake.bad_east) else fail Mistake.bad_east

  var terms = Map<Term, Days>()
  for field in fields[3..] {
    (term, days) = parse_term(field) else fail Mistake.bad_term
    if terms.has(term) { fail Mistake.repeated_term }
    terms[term] = days
  }

  from = terms.get(:from) else 0.0
  if terms.get(:by) is some(by) and from > by { fail Mistake.from_after_by }
  Call {
    name: fields[0],
    pixel: journey.land.pixel_at(north, east),
    earliest: steps_to_cover(journey, from),
    latest: last_step_by(journey, terms.get(:by) else journey.duration),
    rest: steps_to_cover(journey, terms.get(:rest) else 0.0),
  }
}

// Some editors begin a file with a byte-order mark, which is no part of the first name.
pub fn parse(journey: Journey, list: Str) -> List<Call> {
  var calls = List<Call>()
  for index, line in list.trim_prefix("\u{feff}").lines() {
    if unicode.trim(line).is_empty() { continue }
    calls.push(parse_call(journey, line) catch e { fail CallsError.bad_line(index + 1, e) })
  }

  if calls.is_empty() { fail CallsError.empty }
  calls
}
