// Reads the options, the drawing and the calls, and saves what the other modules make of them.
import cli
import io
import system
import ./atlas { MapCount }
import ./call_list { CallsError }
import ./calls { Call }
import ./journey { Journey }
import ./land { DrawingError }
import ./options { Options, Refusal }
import ./report
import ./route { Outcome }
import ./spreadsheet
import ./thinning

const default_folder = "twilight-maps"

fn read_journey(options: Options) -> Journey {
  drawing = options.seas.map(file => io.read_text(file.path()))
  options.journey(drawing)
}

fn read_calls(options: Options, journey: Journey) -> List<Call> {
  file = options.calls else return []
  call_list.parse(journey, io.read_text(file.path()))
}

fn would_replace(input: cli.File?, folder: Path) -> Bool {
  file = input else return false
  io.is_same_file(file.path(), "{folder}/route.csv")
    or io.is_same_file(file.path(), "{folder}/maps.svg")
}

fn save(outcome: Outcome, steps: [Int], maps: MapCount, folder: Path) {
  (csv, svg) = (spreadsheet.route_csv(outcome, steps), atlas.draw(outcome, maps))
  io.make_folders(folder)
  _lock = io.lock("{folder}/")

  // The old route goes first, so a run that stops partway leaves no route beside the wrong picture.
  io.save("{folder}/route.csv", "")
  io.save("{folder}/maps.svg", svg)
  io.save("{folder}/route.csv", csv)
}

fn report_error(exit_code: u8, message: Str) -> u8 {
  io.report(exit_code, "twilight: {system.unquoted_line(message)}")
}

fn main() -> u8 {
  // However few rows are saved, the picture and the summary are of the whole route that was
  // planned.
  claim before atlas.draw(drawn, _) {
    last route.plan returned planned and identical(drawn, planned)
  }

  claim before report.summary(told) {
    last route.plan returned planned and identical(told, planned)
  }

  claim before spreadsheet.route_csv(listed, _) {
    last route.plan returned planned and identical(listed, planned)
  }

  options = cli.read<Options>("twilight") catch e { return cli.report(e) }
  journey = read_journey(options) catch e {
    return match e {
      io.Error(error) => report_error(2, "{error}")
      DrawingError(mistake) => report_error(2, "--seas: {mistake.message()}")
      Refusal(refusal) => report_error(2, refusal.message)
    }
  }

  calls = read_calls(options, journey) catch e {
    return match e {
      io.Error(error) => report_error(2, "{error}")
      CallsError(mistake) => report_error(2, "--calls: {mistake.message()}")
    }
  }

  folder: Path = options.out?.path() else default_folder
  for (name, input) in [("--seas", options.seas), ("--calls", options.calls)] {
    is_in_the_way = would_replace(input, folder) catch e { return report_error(3, "{e}") }
    if is_in_the_way {
      return report_error(2, "{name} would be saved over; use another --out")
    }
  }

  outcome = route.plan(journey, calls)
  steps = thinning.kept_steps(outcome, options.interval)
  save(outcome, steps, options.maps, folder) catch e { return report_error(3, "{e}") }

  Console.print(report.summary(outcome))
  count = if options.interval is none { "" } else { " ({steps.size} of {outcome.route.size} rows)" }
  Console.print("Saved maps.svg and route.csv{count} in {options.out?.text() else default_folder}.")
  0
}
