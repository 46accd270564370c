// sock-heel [FILE] [-o OUT] [--from LINE] [--loops]
import cli
import io
import system
import ./film
import ./lesson
import ./listing
import ./messages
import ./notation

// Plays knitting directions stitch by stitch, as an animated SVG.
data Options {
  file: cli.File?,  // the directions, or standard input if there's no file
  out: cli.File?,   // save to this file instead of printing
  from: Line = 1,   // start the picture at this line, with the earlier steps already done
  loops: Bool,      // list what became of each loop, in place of the picture
}

type Line = Int where it >= 1

Options is cli.Cli { file as "FILE", out as "-o --out", from as "--from LINE" }

// The ways that a run can fail. Each one holds the message for the user.
type Failure = stopped(Text) | bad_input(Text) | write_failed(Text)

// The file that holds the directions, which may be one that standard input is redirected from.
fn directions_file(options: Options) -> io.Stat? {
  if options.file is some(file) { return io.stat(file.path()) }
  if Stdin.stat_file() is :ok(redirected) { redirected } else { none }
}

fn check_out_is_apart(options: Options) {
  out = options.out else return
  directions = directions_file(options) catch e { fail Failure.bad_input("{e}") }
  replaced = io.stat(out.path()) catch e { fail unwritable(e) }
  if (directions, replaced) is (some(one), some(other)) and one.is_same_file(other) {
    fail Failure.bad_input("--out would overwrite the directions")
  }
}

fn unwritable(e: io.Error) -> Failure { :write_failed("couldn't write the lesson: {e}") }

fn read_directions(options: Options) -> Text {
  bytes = io.reader_or_stdin(options.file?.path()).read_all()
  bytes.into_text() else fail Failure.bad_input("the directions aren't UTF-8 text")
}

fn run(options: Options) {
  check_out_is_apart(options)
  source = read_directions(options) catch io.Error(e) { fail Failure.bad_input("{e}") }
  pattern = notation.parse(source) catch mistake {
    fail Failure.bad_input("line {mistake.line}, column {mistake.column}: {mistake.message}")
  }

  last_line = pattern.rows[pattern.rows.size - 1].line
  if options.from > last_line {
    fail Failure.bad_input("--from can't be past line {last_line}, the last with an instruction")
  }

  // A lesson that stops is still written, as far as it got.
  played = lesson.play(pattern) catch refusal {
    line = pattern.rows[refusal.cue.row].line
    fail Failure.bad_input("line {line}: {messages.of_refusal(refusal, pattern)}")
  }

  output = if options.loops {
    listing.describe(pattern, played)
  } else {
    film.draw(pattern, played, options.from)
  }

  io.save_or_print(options.out?.path(), add => add(output)) catch e { fail unwritable(e) }

  if played.stop is some(stop) {
    line = pattern.rows[stop.cue.row].line
    fail Failure.stopped("the lesson stops at line {line}: {messages.of_stop(stop, pattern)}")
  }
}

// Prints the message on standard error, with any control characters escaped, and returns the code.
fn report_error(exit_code: u8, message: Str) -> u8 {
  io.report(exit_code, "sock-heel: {system.unquoted_line(message)}")
}

fn main() -> u8 {
  options = cli.read<Options>("sock-heel") catch e { return cli.report(e) }
  run(options) catch failure {
    return match failure {
      :stopped(message) => report_error(1, message)
      :bad_input(message) => report_error(2, message)
      :write_failed(message) => report_error(3, message)
    }
  }

  0
}
