// Checks where `--from` starts, and what the command does with it. Each panel's tests check how it
// opens.
import server/scenarios { CommandResult, read_file, run_command, write_file }
import ./command { refusal, with_tool }
import ./notation
import ./teacher
import ./viewer { film_of, long_after, words }

// How many steps are before each line of the directions.
fn starts(source: Str) -> List<Int> {
  pattern = notation.parse(source)
  played = lesson.play(pattern)
  List.filled_by(source.lines().size, at => steps_before(played, pattern, at + 1))
}

test "a line with no instruction starts where the next one does" {
  expect starts("title: A flap\nco 2, turn\n# A row\n\nrepeat 2\nk2, turn\nend\nbo")
    == [0, 0, 3, 3, 3, 3, 9, 9]
}

test "a line inside repeats starts on the first pass of each" {
  expect starts("co 1\nrepeat 2\nturn\nrepeat 3\nco 1\nco 2\nend\nturn\nend\nturn")
    == [0, 1, 1, 2, 2, 3, 11, 11, 23, 23]
}

test "a line starts on its first pass even if it works nothing until a later one, or ever" {
  expect starts("co 2, turn\nrepeat 2\nco 1, k to end, turn\nk to last 3\nend") == [0, 3, 3, 7, 13]
  expect starts("co 2\nrepeat 3\nco 1\nk to end\nend\nturn") == [0, 2, 2, 3, 5, 5]
}

test "every step is before a line that the lesson stops at or doesn't reach" {
  expect starts("co 3, turn\nk5\np3") == [0, 4, 4]
  expect starts("co 3, turn\nk1, k5\np3") == [0, 4, 5]
  expect starts("k1\nco 1") == [0, 0]
}

test "`--from` opens the picture at that line, which needn't hold an instruction" with scenarios {
  (wrapped, flap) = (
    "co 4, turn\nk2, w&t\n",
    "title: A flap\nco 4, turn\n# The first row\nrepeat 2\n  sl1, p1\nend\n",
  )
  with_tool(() => {
    expect run_command("--from 2 -o heel.svg", input: wrapped) == CommandResult {}
    expect read_file("heel.svg") == film_of(wrapped, 2)
    expect words(film_of(wrapped, 2), "rack", 0) == "A|0 right hand|B|4 left hand"

    write_file("flap.knit", flap)
    expect run_command("flap.knit --from 3 -o heel.svg") == CommandResult {}
    expect read_file("heel.svg") == film_of(flap, 5)
    expect words(film_of(flap, 5), "directions", 0) == "sl1|, p1|line 5, repeat 1 of 2"

    // Nothing is skipped before the first instruction.
    for line in [1, 2] {
      expect run_command("--from {line} flap.knit") == run_command("flap.knit")
    }
  })
}

test "`--from` lists the whole lesson" with scenarios {
  listed = """
    loop 1: cast_on (line 1), on needle B
    loop 2: cast_on (line 1), on needle B
    loop 3: cast_on (line 1), worked into 6
    loop 4: cast_on (line 1), worked into 5
    loop 5: knit through 4 (line 2), worked into 8
    loop 6: knit through 3 (line 2), worked into 7
    loop 7: purl through 6 (line 3), on needle B
    loop 8: purl through 5 (line 3), on needle B
    wrap 1: around 2 (line 2), waiting
    needle B: 1 2 7 8

    """
  with_tool(() => {
    expect run_command("--from 3 --loops", input: "co 4, turn\nk2, w&t\np2\n")
      == CommandResult { stdout: listed }
  })
}

test "a lesson stops as usual, whether that's after `--from` or before it" with scenarios {
  (input, line, stop) = each(
    ("co 3, turn\nk2\nk2tog\n", 2, "line 3: `k2tog` needs 2 stitches, but only 1 remains"),
    ("co 3, turn\nk5\np3\n", 3, "line 2: `k5` needs 5 stitches, but only 3 remain"),
  )

  with_tool(() => {
    expect run_command("--from {line} -o heel.svg", input)
      == refusal(1, "the lesson stops at {stop}")
    expect read_file("heel.svg") == film_of(input, line)
  })
}

test "`--from` changes no lesson's listing, ending, message or exit code" (seed: u64)
    with scenarios {
  set_time_limit(120s)
  input = teacher.directions(seed, 20)
  rows = notation.parse(input).rows
  from = "--from {1 + Int(seed % u64(rows[rows.size - 1].line))}"
  with_tool(() => {
    expect run_command("{from} --loops", input) == run_command("--loops", input)

    (later, whole) = (run_command(from, input), run_command("", input))
    expect (later.exit_code, later.stderr) == (whole.exit_code, whole.stderr)
    expect words(later.stdout, "commentary", long_after)
      == words(whole.stdout, "commentary", long_after)
  })
}

test "`--from` is refused unless it's a line up to the last instruction's" with scenarios {
  (input, options) = ("co 4, turn\nrepeat 2\n  k2\nend\n# Done\n", each("", "--loops", "-o out"))
  with_tool(() => {
    for line in [4, 5, 6, Int.max_value()] {
      expect run_command("{options} --from {line}", input)
        == refusal(2, "--from can't be past line 3, the last with an instruction")
    }

    for line in ["0", "-1", "2.5", "2.0", "heel", "9".repeat(30), ""] {
      ran = run_command("{options} --from {line}", input: "co 4, turn\nk4\n")
      expect ran.exit_code == 2 and ran.stdout == "" and ran.stderr.contains("--from")
    }

    expect read_file("out") is none
    expect run_command("{options} --from 3", input).exit_code == 0
  })
}
