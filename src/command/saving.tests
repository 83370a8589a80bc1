// The two files are saved together, and never over the writer's own.
import server/scenarios { check_concurrent, main_host, read_file, run_command, write_file }
import ../main { saved_files, with_tool }

const tiny = "--width 8 --sea-percent 0 --band -40 0 --step 10 --maps 1 -o out"
const surviving = "{tiny} --duration 30 --speed 99"
const doomed = "{tiny} --duration 90 --speed 0"

fn files_saved_by(arguments: Str) -> (Text?, Text?) {
  expect run_command(arguments).exit_code == 0
  saved_files()
}

test "output that can't be saved is reported" with scenarios {
  with_tool(() => {
    run = run_command("--width 8 -o belt/maps")
    expect run.exit_code == 3 and run.stdout == "" and run.stderr.contains("belt")
  })
}

test "a picture that can't be replaced isn't left beside the new route" with scenarios {
  with_tool(() => {
    expect run_command(doomed).exit_code == 0
    main_host().edit_disk(disk => { disk.denied = ["out/maps.svg"] })
    expect run_command(surviving).exit_code == 3
    expect read_file("out/maps.svg") is some(svg) and svg.contains("All routes end")
    expect read_file("out/route.csv") == ""
  })
}

test "whatever fails, a saved route belongs to the picture beside it" with scenarios {
  with_tool(() => {
    after = files_saved_by(surviving)
    before = files_saved_by(doomed)
    run = simulate(() => run_command(surviving))
    files = saved_files()
    expect files == before or files == after or files.0 == ""
    if run.exit_code == 0 or run.stdout != "" { expect files == after }
    expect files_saved_by(surviving) == after
  })
}

test "two runs that share a folder leave both files of one of them" with scenarios {
  with_tool(() => check_concurrent(surviving, doomed))
}

test "the drawing is never saved over" with scenarios {
  drawing = each("out/route.csv", "out/maps.svg")
  with_tool(() => {
    write_file(drawing, "#")
    run = run_command("--width 8 --step 90 --seas {drawing} -o {each("out", "./out/")}")
    expect read_file(drawing) == "#"
    expect run.exit_code == 2 and run.stderr.contains("--seas would be saved over")
  })
}

test "a drawing in the default folder isn't saved over either" with scenarios {
  with_tool(() => {
    write_file("twilight-maps/route.csv", "#\n")
    run = run_command("--seas twilight-maps/route.csv --width 8")
    expect read_file("twilight-maps/route.csv") == "#\n"
    expect run.exit_code == 2 and run.stdout == "" and run.stderr.contains("saved over")
  })
}

test "the list of calls is never saved over" with scenarios {
  list = each("out/route.csv", "out/maps.svg")
  with_tool(() => {
    write_file(list, "Gate, 0, 0")
    run = run_command("--width 8 --step 90 --calls {list} -o {each("out", "./out/")}")
    expect read_file(list) == "Gate, 0, 0"
    expect run.exit_code == 2 and run.stderr.contains("--calls would be saved over")
  })
}
