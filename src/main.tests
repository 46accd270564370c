// These tests run the real main on a simulated machine.
import server/scenarios { CommandResult, check_all_or_nothing, read_file, run_command, write_file }
import ./model
import ./steps { Cue }
import ./teacher
import ./viewer { film_of, long_after, words }

const directions = "co 3, turn\nRow 1: sl1, p2tog, turn\nbo\n"

const loops = """
  loop 1: cast_on (line 1), worked into 4
  loop 2: cast_on (line 1), worked into 4
  loop 3: cast_on (line 1), on needle A
  loop 4: p2tog through 1 2 (line 2), worked into 5
  loop 5: bind_off through 4 (line 3), bound off
  needle A: 3

  """

fn with_tool(scene: fn()) {
  scenarios.run(main, autostart: false, files: [("in", directions)], scene)
}

fn refusal(exit_code: u8, message: Str) -> CommandResult {
  CommandResult { exit_code, stderr: "sock-heel: {message}\n" }
}

test "the loops are listed from a file or standard input, to a file or standard output"
    with scenarios {
  with_tool(() => {
    expect run_command("in --loops") == CommandResult { stdout: loops }
    expect run_command("--loops -o out", input: directions) == CommandResult {}
    expect read_file("out") == loops
  })
}

test "the picture is what's written by default, even if the lesson stops" with scenarios {
  with_tool(() => {
    expect run_command("in") == CommandResult { stdout: film_of(directions) }
    expect run_command("-o out", input: "co 1, k1").exit_code == 1
    expect read_file("out") == film_of("co 1, k1")
  })
}

test "a lesson that stops is written as far as it got" with scenarios {
  with_tool(() => {
    expect run_command("--loops", input: "co 1, turn\nk2, turn") == CommandResult {
      exit_code: 1,
      stdout: "loop 1: cast_on (line 1), on needle B\nneedle B: 1\n",
      stderr: "sock-heel: the lesson stops at line 2: `k2` needs 2 stitches, but only 1 remains\n",
    }
  })
}

test "a stop inside a repeat says which pass it was" with scenarios {
  input = """
    co 3, turn
    repeat 5
      Decrease: ssk, k to end, turn
    end
    """
  listed = """
    loop 1: cast_on (line 1), worked into 5
    loop 2: cast_on (line 1), worked into 4
    loop 3: cast_on (line 1), worked into 4
    loop 4: ssk through 2 3 (line 3), worked into 6
    loop 5: knit through 1 (line 3), worked into 6
    loop 6: ssk through 4 5 (line 3), on needle B
    needle B: 6

    """
  expect_listing(
    input,
    listed,
    "line 3: `ssk` needs 2 stitches, but only 1 remains (repeat 3 of 5)",
  )
}

test "`gather` stops the lesson if the left needle still has stitches" with scenarios {
  input = """
    co 2, spare, co 2, next
    k1, gather
    """
  listed = """
    loop 1: cast_on (line 1), worked into 5
    loop 2: cast_on (line 1), on needle B
    loop 3: cast_on (line 1), on needle C
    loop 4: cast_on (line 1), on needle C
    loop 5: knit through 1 (line 2), on needle A
    needle A: 5
    needle B: 2
    needle C: 4 3

    """
  expect_listing(
    input,
    listed,
    "line 2: `gather` needs an empty left needle, but it still has 1 stitch",
  )
}

test "directions that can't be read write nothing" with scenarios {
  with_tool(() => {
    expect run_command("x -o out") == refusal(2, "\"x\": no such file or folder")
    expect run_command("-o out", input: "co 2\nyo")
      == refusal(2, "line 2, column 1: `yo` isn't an instruction")
    write_file("binary", [u8(255)])
    expect run_command("binary -o out") == refusal(2, "the directions aren't UTF-8 text")
    expect read_file("out") is none
  })
}

test "a mistake's column counts the indent and the label" with scenarios {
  with_tool(() => {
    expect run_command("--loops", input: "co 2\nrepeat 2\n  Row 1: turn, k1, yo\nend\n")
      == refusal(2, "line 3, column 20: `yo` isn't an instruction")
  })
}

test "directions that would be taken as a label are refused, and write nothing" with scenarios {
  with_tool(() => {
    expect run_command("--loops", input: "co 4, turn\nrepeat 3: k4, turn\n") == refusal(
      2,
      "line 2, column 1: this repeat would be taken as a label. Put `repeat` and its number on a "
        + "line of their own, with no colon, and `end` on a line after the rows",
    )

    expect run_command("", input: "co 4, turn\nk4, turn, Row 2: p4\n") == refusal(
      2,
      "line 2, column 1: the instructions before the colon would be taken as a label. Start a new "
        + "line where the label begins, or reword the label if they're part of it",
    )
  })
}

test "a label may have an instruction's word in it" with scenarios {
  labeled = """
    Cast on: co 2
    Turn: turn
    Turn 1: p2, turn
    Repeat row: k2, turn
    Heel turn, row 1: p2tog
    """
  listed = """
    loop 1: cast_on (line 1), worked into 4
    loop 2: cast_on (line 1), worked into 3
    loop 3: purl through 2 (line 3), worked into 6
    loop 4: purl through 1 (line 3), worked into 5
    loop 5: knit through 4 (line 4), worked into 7
    loop 6: knit through 3 (line 4), worked into 7
    loop 7: p2tog through 5 6 (line 5), on needle A
    needle A: 7

    """
  with_tool(() => {
    expect run_command("--loops", input: labeled) == CommandResult { stdout: listed }
  })
}

fn too_large(line: Int, written: Str, limit: Str) -> CommandResult {
  refusal(2, "line {line}: `{written}` would take the lesson past its limit of {limit}")
}

test "a lesson that goes past a limit is refused, and --out is left as it was" with scenarios {
  options = each("", "--loops", "-o out")
  with_tool(() => {
    write_file("out", "an earlier lesson")
    expect run_command(options, input: "(co 1, spare) x25\n") == too_large(1, "spare", "26 needles")
    for (input, line, written) in [
      ("co 1\nturn x50000\n", 2, "turn x50000"),
      ("co 99999999999", 1, "co 99999999999"),
      ("co 1, co 9223372036854775807", 1, "co 9223372036854775807"),
      ("co 2, (k to end) x99999999999\n", 1, "k to end"),
      ("repeat 99999999999\n(k1, p1) to end\nend", 2, "(k1, p1) to end"),
    ] {
      expect run_command(options, input) == too_large(line, written, "50,000 steps")
    }

    expect read_file("out") == "an earlier lesson"
  })
}

test "a lesson may go right up to the limits" with scenarios {
  with_tool(() => {
    expect run_command("--loops", input: "co 1, turn x49999\n")
      == CommandResult { stdout: "loop 1: cast_on (line 1), on needle B\nneedle B: 1\n" }

    // Taking a spare needle again and again only uses the same one.
    most = run_command("--loops", input: "(co 1, spare) x24, spare x99, co 1")
    expect most.exit_code == 0 and most.stdout.ends_with("needle Z: 25\n")
  })
}

test "what can't be followed stops the lesson, however large its number" with scenarios {
  listed = """
    loop 1: cast_on (line 1), worked into 4
    loop 2: cast_on (line 1), worked into 3
    loop 3: knit through 2 (line 2), on needle A
    loop 4: knit through 1 (line 2), on needle A
    needle A: 3 4

    """
  with_tool(() => {
    expect run_command("--loops", input: "co 2, turn\n(k1) x99999999999\n") == CommandResult {
      exit_code: 1,
      stdout: listed,
      stderr: "sock-heel: the lesson stops at line 2: `k1` needs 1 stitch, but none remain\n",
    }

    // These come when the lesson has no steps to spare.
    for last in ["k99999999999", "pu 99999999999", "gather x99999999999", "k to gap"] {
      input = "co 1, (k to end) x49999, {last}, co 99999999999"
      expect run_command("--loops", input).exit_code == 1
    }
  })
}

// Directions that go past no limit end as the model does.
fn expect_refusal_at(past: Cue?, input: Str, limit: Str) {
  pattern = notation.parse(input)
  with_tool(() => {
    ran = run_command("--loops", input)
    if past is some(cue) {
      row = pattern.rows[cue.row]
      expect ran == too_large(row.line, row.text[cue.span.from..cue.span.to], limit)
    } else {
      expect ran.exit_code == if model.of(pattern).stop is none { 0 } else { 1 }
    }
  })
}

// The model has no limits, so it shows what would be played. The first line uses up all but `room`
// of the steps, and otherwise changes nothing.
test "any lesson is refused just if its steps go past the limit, at the first that does" (seed: u64)
    with scenarios {
  set_time_limit(120s)
  rows = teacher.directions(seed, 30)
  size = model.of(notation.parse(rows)).counted.size
  room = each(size, size - 1, Int(seed % u64(size)))
  source = "(k to end) x{50_000 - room}\n{rows}"
  expect_refusal_at(model.of(notation.parse(source)).counted.get(50_000), source, "50,000 steps")
}

// The needles that the first line fills are at rest, so the directions find them in their way.
test "any lesson is refused just if it needs a 27th needle, where it does" (seed: u64)
    with scenarios {
  set_time_limit(120s)
  source = "(co 1, spare) x{each(22..=24)}\n{teacher.directions(seed, 30)}"
  moments = model.of(notation.parse(source)).moments
  past = moments.first_where(moment => moment.needles.any(needle => needle.id >= 26))
  expect_refusal_at(past?.cue, source, "26 needles")
}

test "the directions are never overwritten" with scenarios {
  with_tool(() => {
    expect run_command("in -o ./in") == refusal(2, "--out would overwrite the directions")
    expect read_file("in") == directions

    write_file("heel.knit", "co 2, turn\nk2\n")
    expect run_command("heel.knit -o ./heel.knit")
      == refusal(2, "--out would overwrite the directions")
    expect read_file("heel.knit") == "co 2, turn\nk2\n"
  })
}

test "output that can't be written is reported" with scenarios {
  with_tool(() => {
    expect run_command("in -o missing/out").exit_code == 3
    expect run_command("-o missing/heel.svg", input: "co 2, turn\nk2\n")
      == refusal(3, "couldn't write the lesson: \"missing/heel.svg\": no such file or folder")
  })
}

test "whatever fails, a lesson is saved whole or not at all" with scenarios {
  with_tool(() => check_all_or_nothing("in -o out"))
}

// `stop` is where and why the lesson stops, if it does.
fn expect_listing(input: Str, listed: Str, stop: Str?) {
  ending = stop.map(why => refusal(1, "the lesson stops at {why}")) else CommandResult {}
  with_tool(() => {
    expect run_command("--loops", input) == CommandResult { ..ending, stdout: listed }
  })
}

test "a third wrap stops the lesson" with scenarios {
  input = """
    co 2, turn
    k1, w&t
    w&t x3
    w&t
    """
  listed = """
    loop 1: cast_on (line 1), on needle B
    loop 2: cast_on (line 1), worked into 3
    loop 3: knit through 2 (line 2), on needle A
    wrap 1: around 1 (line 2), waiting
    wrap 2: around 3 (line 3), waiting
    wrap 3: around 1 (line 3), waiting
    wrap 4: around 3 (line 3), waiting
    needle A: 3
    needle B: 1

    """
  expect_listing(
    input,
    listed,
    "line 4: `w&t` can't wrap the next stitch, which already has two wraps",
  )
}

test "`w&t` runs short at the end of a row" with scenarios {
  input = """
    co 2, turn
    k to end, w&t
    """
  listed = """
    loop 1: cast_on (line 1), worked into 4
    loop 2: cast_on (line 1), worked into 3
    loop 3: knit through 2 (line 2), on needle A
    loop 4: knit through 1 (line 2), on needle A
    needle A: 3 4

    """
  expect_listing(input, listed, "line 2: `w&t` needs 1 stitch, but none remain")
}

test "`to` can't repeat `w&t`" with scenarios {
  with_tool(() => {
    expect run_command("--loops", input: "co 4, turn\n(k1, w&t) to end\n") == refusal(
      2,
      "line 2, column 1: only stitches from the left needle can be repeated with `to`",
    )
  })
}

test "a heel's wraps are found and lifted, one or two at a time" with scenarios {
  input = """
    co 6, turn
    k to last 1, w&t
    p to last 1, w&t
    k to 1 before wrap, w&t
    p to 1 before wrap, w&t
    k to wrap, kw, w&t
    p to wrap, pw, W&T
    k to wrap, kw, turn
    p to wrap, pw
    """
  listed = """
    loop 1: cast_on (line 1), worked into 32
    loop 2: cast_on (line 1), worked into 11
    loop 3: cast_on (line 1), worked into 10
    loop 4: cast_on (line 1), worked into 9
    loop 5: cast_on (line 1), worked into 8
    loop 6: cast_on (line 1), worked into 7
    loop 7: knit through 6 (line 2), worked into 38
    loop 8: knit through 5 (line 2), worked into 15
    loop 9: knit through 4 (line 2), worked into 14
    loop 10: knit through 3 (line 2), worked into 13
    loop 11: knit through 2 (line 2), worked into 12
    loop 12: purl through 11 (line 3), worked into 23
    loop 13: purl through 10 (line 3), worked into 18
    loop 14: purl through 9 (line 3), worked into 17
    loop 15: purl through 8 (line 3), worked into 16
    loop 16: knit through 15 (line 4), worked into 27
    loop 17: knit through 14 (line 4), worked into 20
    loop 18: knit through 13 (line 4), worked into 19
    loop 19: purl through 18 (line 5), worked into 22
    loop 20: purl through 17 (line 5), worked into 21
    loop 21: knit through 20 (line 6), worked into 26
    loop 22: knit through 19 (line 6), worked into 25
    loop 23: knit_wrap through 12 (line 6), worked into 24
    loop 24: purl through 23 (line 7), worked into 31
    loop 25: purl through 22 (line 7), worked into 30
    loop 26: purl through 21 (line 7), worked into 29
    loop 27: purl_wrap through 16 (line 7), worked into 28
    loop 28: knit through 27 (line 8), worked into 37
    loop 29: knit through 26 (line 8), worked into 36
    loop 30: knit through 25 (line 8), worked into 35
    loop 31: knit through 24 (line 8), worked into 34
    loop 32: knit_wrap through 1 (line 8), worked into 33
    loop 33: purl through 32 (line 9), on needle B
    loop 34: purl through 31 (line 9), on needle B
    loop 35: purl through 30 (line 9), on needle B
    loop 36: purl through 29 (line 9), on needle B
    loop 37: purl through 28 (line 9), on needle B
    loop 38: purl_wrap through 7 (line 9), on needle B
    wrap 1: around 1 (line 2), lifted into 32
    wrap 2: around 7 (line 3), lifted into 38
    wrap 3: around 12 (line 4), lifted into 23
    wrap 4: around 16 (line 5), lifted into 27
    wrap 5: around 1 (line 6), lifted into 32
    wrap 6: around 7 (line 7), lifted into 38
    needle B: 33 34 35 36 37 38

    """
  expect_listing(input, listed, none)
}

test "a wrap can be made on the next needle, and waits through needle changes" with scenarios {
  input = """
    co 3, spare, co 3, next
    k3, next, w&t
    next, p3, next, w&t
    next, k to end, next
    kw, k to wrap, kw
    """
  listed = """
    loop 1: cast_on (line 1), worked into 7
    loop 2: cast_on (line 1), worked into 8
    loop 3: cast_on (line 1), worked into 9
    loop 4: cast_on (line 1), worked into 16
    loop 5: cast_on (line 1), worked into 17
    loop 6: cast_on (line 1), worked into 18
    loop 7: knit through 1 (line 2), worked into 12
    loop 8: knit through 2 (line 2), worked into 11
    loop 9: knit through 3 (line 2), worked into 10
    loop 10: purl through 9 (line 3), worked into 15
    loop 11: purl through 8 (line 3), worked into 14
    loop 12: purl through 7 (line 3), worked into 13
    loop 13: knit through 12 (line 4), on needle A
    loop 14: knit through 11 (line 4), on needle A
    loop 15: knit through 10 (line 4), on needle A
    loop 16: knit_wrap through 4 (line 5), on needle B
    loop 17: knit through 5 (line 5), on needle B
    loop 18: knit_wrap through 6 (line 5), on needle B
    wrap 1: around 4 (line 2), lifted into 16
    wrap 2: around 6 (line 3), lifted into 18
    needle A: 15 14 13
    needle B: 16 17 18

    """
  expect_listing(input, listed, none)
}

test "a wrap waits through a slip, and a decrease leaves it" with scenarios {
  input = """
    co 5, turn
    k4, w&t
    p3, w&t
    k2, w&t
    sl to wrap, sl1, turn
    k2tog, bo1
    """
  listed = """
    loop 1: cast_on (line 1), on needle B
    loop 2: cast_on (line 1), worked into 9
    loop 3: cast_on (line 1), worked into 8
    loop 4: cast_on (line 1), worked into 7
    loop 5: cast_on (line 1), worked into 6
    loop 6: knit through 5 (line 2), worked into 15
    loop 7: knit through 4 (line 2), worked into 12
    loop 8: knit through 3 (line 2), worked into 11
    loop 9: knit through 2 (line 2), worked into 10
    loop 10: purl through 9 (line 3), on needle B
    loop 11: purl through 8 (line 3), worked into 14
    loop 12: purl through 7 (line 3), worked into 13
    loop 13: knit through 12 (line 4), worked into 15
    loop 14: knit through 11 (line 4), worked into 16
    loop 15: k2tog through 6 13 (line 6), on needle A
    loop 16: bind_off through 14 (line 6), bound off
    wrap 1: around 1 (line 2), waiting
    wrap 2: around 6 (line 3), left under 15
    wrap 3: around 10 (line 4), waiting
    needle A: 15
    needle B: 1 10

    """
  expect_listing(input, listed, none)
}

test "`kw2` works neither stitch if one has no wrap" with scenarios {
  input = """
    co 4, turn
    k2, w&t
    p2, turn
    k to wrap, kw2
    """
  listed = """
    loop 1: cast_on (line 1), on needle B
    loop 2: cast_on (line 1), on needle B
    loop 3: cast_on (line 1), worked into 6
    loop 4: cast_on (line 1), worked into 5
    loop 5: knit through 4 (line 2), worked into 8
    loop 6: knit through 3 (line 2), worked into 7
    loop 7: purl through 6 (line 3), worked into 10
    loop 8: purl through 5 (line 3), worked into 9
    loop 9: knit through 8 (line 4), on needle A
    loop 10: knit through 7 (line 4), on needle A
    wrap 1: around 2 (line 2), waiting
    needle A: 9 10
    needle B: 1 2

    """
  expect_listing(
    input,
    listed,
    "line 4: `kw2` needs wrapped stitches, but there's no wrap after the first 1",
  )
}

test "`to gap` ignores a wrap, and leaves none for `to wrap` to find" with scenarios {
  input = """
    co 4, turn
    k3, turn
    p3, turn
    k1, w&t
    p1, turn
    k to gap
    k to wrap
    """
  listed = """
    loop 1: cast_on (line 1), on needle B
    loop 2: cast_on (line 1), worked into 7
    loop 3: cast_on (line 1), worked into 6
    loop 4: cast_on (line 1), worked into 5
    loop 5: knit through 4 (line 2), worked into 10
    loop 6: knit through 3 (line 2), worked into 9
    loop 7: knit through 2 (line 2), worked into 8
    loop 8: purl through 7 (line 3), worked into 15
    loop 9: purl through 6 (line 3), worked into 14
    loop 10: purl through 5 (line 3), worked into 11
    loop 11: knit through 10 (line 4), worked into 12
    loop 12: purl through 11 (line 5), worked into 13
    loop 13: knit through 12 (line 6), on needle A
    loop 14: knit through 9 (line 6), on needle A
    loop 15: knit through 8 (line 6), on needle A
    wrap 1: around 9 (line 4), left under 14
    needle A: 13 14 15
    needle B: 1

    """
  expect_listing(
    input,
    listed,
    "line 7: `k to wrap` needs a wrapped stitch, but there's no wrap on the left needle",
  )
}

test "`--from` opens the picture at that line, which needn't hold an instruction" with scenarios {
  (wrapped, flap) = (
    "co 4, turn\nk2, w&t\n",
    "title: A flap\nco 4, turn\n# The first row\nrepeat 2\n  sl1, p1\nend\n",
  )
  with_tool(() => {
    expect run_command("--from 2 -o heel.svg", input: wrapped) == CommandResult {}
    expect read_file("heel.svg") == film_of(wrapped, 2)
    expect words(film_of(wrapped, 2), "rack", 0) == "A|0 right hand|B|4 left hand"

    write_file("flap.knit", flap)
    expect run_command("flap.knit --from 3 -o heel.svg") == CommandResult {}
    expect read_file("heel.svg") == film_of(flap, 5)
    expect words(film_of(flap, 5), "directions", 0) == "sl1|, p1|line 5, repeat 1 of 2"

    // Nothing is skipped before the first instruction.
    for line in [1, 2] {
      expect run_command("--from {line} flap.knit") == run_command("flap.knit")
    }
  })
}

test "`--from` lists the whole lesson" with scenarios {
  listed = """
    loop 1: cast_on (line 1), on needle B
    loop 2: cast_on (line 1), on needle B
    loop 3: cast_on (line 1), worked into 6
    loop 4: cast_on (line 1), worked into 5
    loop 5: knit through 4 (line 2), worked into 8
    loop 6: knit through 3 (line 2), worked into 7
    loop 7: purl through 6 (line 3), on needle B
    loop 8: purl through 5 (line 3), on needle B
    wrap 1: around 2 (line 2), waiting
    needle B: 1 2 7 8

    """
  with_tool(() => {
    expect run_command("--from 3 --loops", input: "co 4, turn\nk2, w&t\np2\n")
      == CommandResult { stdout: listed }
  })
}

test "a lesson stops as usual, whether that's after `--from` or before it" with scenarios {
  (input, line, stop) = each(
    ("co 3, turn\nk2\nk2tog\n", 2, "line 3: `k2tog` needs 2 stitches, but only 1 remains"),
    ("co 3, turn\nk5\np3\n", 3, "line 2: `k5` needs 5 stitches, but only 3 remain"),
  )

  with_tool(() => {
    expect run_command("--from {line} -o heel.svg", input)
      == refusal(1, "the lesson stops at {stop}")
    expect read_file("heel.svg") == film_of(input, line)
  })
}

test "`--from` changes no lesson's listing, ending, message or exit code" (seed: u64)
    with scenarios {
  set_time_limit(120s)
  input = teacher.directions(seed, 20)
  rows = notation.parse(input).rows
  from = "--from {1 + Int(seed % u64(rows[rows.size - 1].line))}"
  with_tool(() => {
    expect run_command("{from} --loops", input) == run_command("--loops", input)

    (later, whole) = (run_command(from, input), run_command("", input))
    expect (later.exit_code, later.stderr) == (whole.exit_code, whole.stderr)
    expect words(later.stdout, "commentary", long_after)
      == words(whole.stdout, "commentary", long_after)
  })
}

test "the steps that `--from` skips count toward the limits" with scenarios {
  with_tool(() => {
    expect run_command("--from 2", input: "co 50000\nturn") == too_large(2, "turn", "50,000 steps")
    expect run_command("--from 2", input: "(co 1, spare) x25\nco 1")
      == too_large(1, "spare", "26 needles")
  })
}

test "`--from` is refused unless it's a line up to the last instruction's" with scenarios {
  (input, options) = ("co 4, turn\nrepeat 2\n  k2\nend\n# Done\n", each("", "--loops", "-o out"))
  with_tool(() => {
    for line in [4, 5, 6, Int.max_value()] {
      expect run_command("{options} --from {line}", input)
        == refusal(2, "--from can't be past line 3, the last with an instruction")
    }

    for line in ["0", "-1", "2.5", "2.0", "heel", "9".repeat(30), ""] {
      ran = run_command("{options} --from {line}", input: "co 4, turn\nk4\n")
      expect ran.exit_code == 2 and ran.stdout == "" and ran.stderr.contains("--from")
    }

    expect read_file("out") is none
    expect run_command("{options} --from 3", input).exit_code == 0
  })
}

test "a label that begins with `w&t` or `pw` and a comma is refused" with scenarios {
  input = "co 4, turn\n{each("W&T", "PW", "Turn")}, row 1: k2\n"
  with_tool(() => {
    expect run_command("--loops", input) == refusal(
      2,
      "line 2, column 1: the instructions before the colon would be taken as a label. Start a new "
        + "line where the label begins, or reword the label if they're part of it",
    )
  })
}

test "a row that ends with `spare, turn` has its loop in the flap's edge" with scenarios {
  input = """
    co 2, turn
    p2, turn
    k2, spare, turn
    next, p2, turn
    k2, pu 4
    """
  listed = """
    loop 1: cast_on (line 1), worked into 4
    loop 2: cast_on (line 1), worked into 3
    loop 3: purl through 2 (line 2), worked into 6
    loop 4: purl through 1 (line 2), worked into 5
    loop 5: knit through 4 (line 3), worked into 8
    loop 6: knit through 3 (line 3), worked into 7
    loop 7: purl through 6 (line 4), worked into 10
    loop 8: purl through 5 (line 4), worked into 9
    loop 9: knit through 8 (line 5), on needle B
    loop 10: knit through 7 (line 5), on needle B
    loop 11: pick_up through 7 (line 5), on needle B
    loop 12: pick_up through 6 (line 5), on needle B
    loop 13: pick_up through 3 (line 5), on needle B
    loop 14: pick_up through 2 (line 5), on needle B
    needle B: 9 10 11 12 13 14

    """
  expect_listing(input, listed, none)
}

test "a row that's bound off has just one loop in the flap's edge" with scenarios {
  flap = "co 2, turn\np2, turn\nbo 2"
  bound_off = """
    loop 1: cast_on (line 1), worked into 4
    loop 2: cast_on (line 1), worked into 3
    loop 3: purl through 2 (line 2), worked into 6
    loop 4: purl through 1 (line 2), worked into 5
    loop 5: bind_off through 4 (line 3), bound off
    loop 6: bind_off through 3 (line 3), bound off

    """
  picked_up = """
    loop 7: pick_up through 6 (line 3), on needle B
    loop 8: pick_up through 3 (line 3), on needle B
    loop 9: pick_up through 2 (line 3), on needle B
    needle B: 7 8 9

    """
  if each(true, false) {
    expect_listing("{flap}, pu 3\n", bound_off + picked_up, none)
  } else {
    stop = "line 3: `pu 4` needs 4 loops along a flap's edge, but only 3 remain"
    expect_listing("{flap}, pu 4\n", bound_off, stop)
  }
}

test "a heel is turned with `ssk` and `ssp`, and both of its gussets are picked up" with scenarios {
  input = """
    co 6, spare, co 2, next
    repeat 2
      sl1, k to end, turn
      sl1, p to end, turn
    end
    sl1, k2, ssk, turn
    sl1, p1, ssp, turn
    sl1, k to 1 before gap, k2tog, pu 2, next
    k to end, spare, pu 2, gather, k1
    """
  listed = """
    loop 1: cast_on (line 1), worked into 18
    loop 2: cast_on (line 1), worked into 9
    loop 3: cast_on (line 1), worked into 10
    loop 4: cast_on (line 1), worked into 11
    loop 5: cast_on (line 1), worked into 12
    loop 6: cast_on (line 1), worked into 13
    loop 7: cast_on (line 1), worked into 38
    loop 8: cast_on (line 1), worked into 39
    loop 9: knit through 2 (line 3), worked into 17
    loop 10: knit through 3 (line 3), worked into 16
    loop 11: knit through 4 (line 3), worked into 15
    loop 12: knit through 5 (line 3), worked into 14
    loop 13: knit through 6 (line 3), worked into 23
    loop 14: purl through 12 (line 4), worked into 22
    loop 15: purl through 11 (line 4), worked into 21
    loop 16: purl through 10 (line 4), worked into 20
    loop 17: purl through 9 (line 4), worked into 19
    loop 18: purl through 1 (line 4), worked into 28
    loop 19: knit through 17 (line 3), worked into 27
    loop 20: knit through 16 (line 3), worked into 26
    loop 21: knit through 15 (line 3), worked into 25
    loop 22: knit through 14 (line 3), worked into 24
    loop 23: knit through 13 (line 3), worked into 35
    loop 24: purl through 22 (line 4), worked into 31
    loop 25: purl through 21 (line 4), worked into 31
    loop 26: purl through 20 (line 4), worked into 30
    loop 27: purl through 19 (line 4), worked into 29
    loop 28: purl through 18 (line 4), worked into 33
    loop 29: knit through 27 (line 6), worked into 33
    loop 30: knit through 26 (line 6), worked into 32
    loop 31: ssk through 24 25 (line 6), worked into 35
    loop 32: purl through 30 (line 7), worked into 34
    loop 33: ssp through 28 29 (line 7), worked into 42
    loop 34: knit through 32 (line 8), on needle A
    loop 35: k2tog through 23 31 (line 8), on needle A
    loop 36: pick_up through 23 (line 8), on needle A
    loop 37: pick_up through 13 (line 8), on needle A
    loop 38: knit through 7 (line 9), on needle B
    loop 39: knit through 8 (line 9), on needle B
    loop 40: pick_up through 1 (line 9), on needle D
    loop 41: pick_up through 28 (line 9), on needle D
    loop 42: knit through 33 (line 9), on needle D
    needle A: 37 36 35 34
    needle B: 39 38
    needle D: 40 41 42

    """
  expect_listing(input, listed, none)
}

test "on a flat piece, a second `pu` goes on to the far edge" with scenarios {
  input = """
    co 2, turn
    (k2, turn) x5
    k2, pu 2
    pu 3
    """
  listed = """
    loop 1: cast_on (line 1), worked into 4
    loop 2: cast_on (line 1), worked into 3
    loop 3: knit through 2 (line 2), worked into 6
    loop 4: knit through 1 (line 2), worked into 5
    loop 5: knit through 4 (line 2), worked into 8
    loop 6: knit through 3 (line 2), worked into 7
    loop 7: knit through 6 (line 2), worked into 10
    loop 8: knit through 5 (line 2), worked into 9
    loop 9: knit through 8 (line 2), worked into 12
    loop 10: knit through 7 (line 2), worked into 11
    loop 11: knit through 10 (line 2), worked into 14
    loop 12: knit through 9 (line 2), worked into 13
    loop 13: knit through 12 (line 3), on needle B
    loop 14: knit through 11 (line 3), on needle B
    loop 15: pick_up through 10 (line 3), on needle B
    loop 16: pick_up through 3 (line 3), on needle B
    loop 17: pick_up through 4 (line 4), on needle B
    loop 18: pick_up through 8 (line 4), on needle B
    loop 19: pick_up through 12 (line 4), on needle B
    needle B: 13 14 15 16 17 18 19

    """
  expect_listing(input, listed, none)
}

test "a row that ends with `next, turn` has passed the edge, and loses it" with scenarios {
  input = """
    co 2, turn
    p2, turn
    k2, next, turn
    next, p2, turn
    k2, pu 2
    """
  listed = """
    loop 1: cast_on (line 1), worked into 4
    loop 2: cast_on (line 1), worked into 3
    loop 3: purl through 2 (line 2), worked into 6
    loop 4: purl through 1 (line 2), worked into 5
    loop 5: knit through 4 (line 3), worked into 8
    loop 6: knit through 3 (line 3), worked into 7
    loop 7: purl through 6 (line 4), worked into 10
    loop 8: purl through 5 (line 4), worked into 9
    loop 9: knit through 8 (line 5), on needle B
    loop 10: knit through 7 (line 5), on needle B
    needle B: 9 10

    """
  expect_listing(
    input,
    listed,
    "line 5: `pu 2` needs 2 loops along a flap's edge, but only 1 remains",
  )
}

test "a row is played if its label has a number after a #" with scenarios {
  input = "co 2, turn\nTurn #1: p2, turn # Back again\nRow #2 (right side): k2tog\n"
  listed = """
    loop 1: cast_on (line 1), worked into 4
    loop 2: cast_on (line 1), worked into 3
    loop 3: purl through 2 (line 2), worked into 5
    loop 4: purl through 1 (line 2), worked into 5
    loop 5: k2tog through 3 4 (line 3), on needle B
    needle B: 5

    """
  expect_listing(input, listed, none)
}

test "any other # starts a comment" with scenarios {
  input = "co 3, turn\n#1: k3\nk1 # Then: k2\nRow 2: k1 #2: turn\nk1 #3\n"
  listed = """
    loop 1: cast_on (line 1), worked into 6
    loop 2: cast_on (line 1), worked into 5
    loop 3: cast_on (line 1), worked into 4
    loop 4: knit through 3 (line 3), on needle A
    loop 5: knit through 2 (line 4), on needle A
    loop 6: knit through 1 (line 5), on needle A
    needle A: 4 5 6

    """
  expect_listing(input, listed, none)
}

test "a frilled tube and a sheet that widens are both drawn" with scenarios {
  set_time_limit(120s)
  input = each(
    "co 64, next\n(k to end, next) x3\nk2tog to end, next\n(k to end, next) x24\n",
    "co 4, turn, p4, turn\n(k1, co 1, k to last 1, co 1, k1, turn, p to end, turn) x10\n",
  )

  with_tool(() => {
    expect run_command("-o shape.svg", input) == CommandResult {}
    expect read_file("shape.svg") == film_of(input)
  })
}

test "a numbered label is refused if it begins with directions" with scenarios {
  with_tool(() => {
    expect run_command("--loops", input: "co 2, turn\nk2, turn #2: p2\n") == refusal(
      2,
      "line 2, column 1: the instructions before the colon would be taken as a label. Start a new "
        + "line where the label begins, or reword the label if they're part of it",
    )
  })
}
