// Checks the limits on steps and needles. test/limits.sh runs the largest lessons for real.
import server/scenarios { CommandResult, read_file, run_command, write_file }
import ./command { refusal, with_tool }
import ./model
import ./notation
import ./steps { Cue }
import ./teacher

fn too_large(line: Int, written: Str, limit: Str) -> CommandResult {
  refusal(2, "line {line}: `{written}` would take the lesson past its limit of {limit}")
}

test "a lesson that goes past a limit is refused, and --out is left as it was" with scenarios {
  options = each("", "--loops", "-o out")
  with_tool(() => {
    write_file("out", "an earlier lesson")
    expect run_command(options, input: "(co 1, spare) x25\n") == too_large(1, "spare", "26 needles")
    for (input, line, written) in [
      ("co 1\nturn x50000\n", 2, "turn x50000"),
      ("co 99999999999", 1, "co 99999999999"),
      ("co 1, co 9223372036854775807", 1, "co 9223372036854775807"),
      ("co 2, (k to end) x99999999999\n", 1, "k to end"),
      ("repeat 99999999999\n(k1, p1) to end\nend", 2, "(k1, p1) to end"),
    ] {
      expect run_command(options, input) == too_large(line, written, "50,000 steps")
    }

    expect read_file("out") == "an earlier lesson"
  })
}

test "a lesson may go right up to the limits" with scenarios {
  with_tool(() => {
    expect run_command("--loops", input: "co 1, turn x49999\n")
      == CommandResult { stdout: "loop 1: cast_on (line 1), on needle B\nneedle B: 1\n" }

    // Taking a spare needle again and again only uses the same one.
    most = run_command("--loops", input: "(co 1, spare) x24, spare x99, co 1")
    expect most.exit_code == 0 and most.stdout.ends_with("needle Z: 25\n")
  })
}

test "what can't be followed stops the lesson, however large its number" with scenarios {
  listed = """
    loop 1: cast_on (line 1), worked into 4
    loop 2: cast_on (line 1), worked into 3
    loop 3: knit through 2 (line 2), on needle A
    loop 4: knit through 1 (line 2), on needle A
    needle A: 3 4

    """
  with_tool(() => {
    expect run_command("--loops", input: "co 2, turn\n(k1) x99999999999\n") == CommandResult {
      exit_code: 1,
      stdout: listed,
      stderr: "sock-heel: the lesson stops at line 2: `k1` needs 1 stitch, but none remain\n",
    }

    // These come when the lesson has no steps to spare.
    for last in ["k99999999999", "pu 99999999999", "gather x99999999999", "k to gap"] {
      input = "co 1, (k to end) x49999, {last}, co 99999999999"
      expect run_command("--loops", input).exit_code == 1
    }
  })
}

test "the steps that `--from` skips count toward the limits" with scenarios {
  with_tool(() => {
    expect run_command("--from 2", input: "co 50000\nturn") == too_large(2, "turn", "50,000 steps")
    expect run_command("--from 2", input: "(co 1, spare) x25\nco 1")
      == too_large(1, "spare", "26 needles")
  })
}

// Directions that go past no limit end as the model does.
fn expect_refusal_at(past: Cue?, input: Str, limit: Str) {
  pattern = notation.parse(input)
  with_tool(() => {
    ran = run_command("--loops", input)
    if past is some(cue) {
      row = pattern.rows[cue.row]
      expect ran == too_large(row.line, row.text[cue.span.from..cue.span.to], limit)
    } else {
      expect ran.exit_code == if model.of(pattern).stop is none { 0 } else { 1 }
    }
  })
}

// The model has no limits, so it shows what would be played. The first line uses up all but `room`
// of the steps, and otherwise changes nothing.
test "any lesson is refused just if its steps go past the limit, at the first that does" (seed: u64)
    with scenarios {
  set_time_limit(120s)
  rows = teacher.directions(seed, 30)
  size = model.of(notation.parse(rows)).counted.size
  room = each(size, size - 1, Int(seed % u64(size)))
  source = "(k to end) x{50_000 - room}\n{rows}"
  expect_refusal_at(model.of(notation.parse(source)).counted.get(50_000), source, "50,000 steps")
}

// The needles that the first line fills are at rest, so the directions find them in their way.
test "any lesson is refused just if it needs a 27th needle, where it does" (seed: u64)
    with scenarios {
  set_time_limit(120s)
  source = "(co 1, spare) x{each(22..=24)}\n{teacher.directions(seed, 30)}"
  moments = model.of(notation.parse(source)).moments
  past = moments.first_where(moment => moment.needles.any(needle => needle.id >= 26))
  expect_refusal_at(past?.cue, source, "26 needles")
}
