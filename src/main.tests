// Checks the command's input, output and exit codes. Labels, limits, edges, wraps and `--from` each
// have a file of their own.
import server/scenarios { CommandResult, check_all_or_nothing, read_file, run_command, write_file }
import ./command { directions, expect_listing, refusal, with_tool }
import ./viewer { film_of }

const loops = """
  loop 1: cast_on (line 1), worked into 4
  loop 2: cast_on (line 1), worked into 4
  loop 3: cast_on (line 1), on needle A
  loop 4: p2tog through 1 2 (line 2), worked into 5
  loop 5: bind_off through 4 (line 3), bound off
  needle A: 3

  """

test "the loops are listed from a file or standard input, to a file or standard output"
    with scenarios {
  with_tool(() => {
    expect run_command("in --loops") == CommandResult { stdout: loops }
    expect run_command("--loops -o out", input: directions) == CommandResult {}
    expect read_file("out") == loops
  })
}

test "the picture is what's written by default, even if the lesson stops" with scenarios {
  with_tool(() => {
    expect run_command("in") == CommandResult { stdout: film_of(directions) }
    expect run_command("-o out", input: "co 1, k1").exit_code == 1
    expect read_file("out") == film_of("co 1, k1")
  })
}

test "a lesson that stops is written as far as it got" with scenarios {
  with_tool(() => {
    expect run_command("--loops", input: "co 1, turn\nk2, turn") == CommandResult {
      exit_code: 1,
      stdout: "loop 1: cast_on (line 1), on needle B\nneedle B: 1\n",
      stderr: "sock-heel: the lesson stops at line 2: `k2` needs 2 stitches, but only 1 remains\n",
    }
  })
}

test "a stop inside a repeat says which pass it was" with scenarios {
  input = """
    co 3, turn
    repeat 5
      Decrease: ssk, k to end, turn
    end
    """
  listed = """
    loop 1: cast_on (line 1), worked into 5
    loop 2: cast_on (line 1), worked into 4
    loop 3: cast_on (line 1), worked into 4
    loop 4: ssk through 2 3 (line 3), worked into 6
    loop 5: knit through 1 (line 3), worked into 6
    loop 6: ssk through 4 5 (line 3), on needle B
    needle B: 6

    """
  expect_listing(
    input,
    listed,
    "line 3: `ssk` needs 2 stitches, but only 1 remains (repeat 3 of 5)",
  )
}

test "`gather` stops the lesson if the left needle still has stitches" with scenarios {
  input = """
    co 2, spare, co 2, next
    k1, gather
    """
  listed = """
    loop 1: cast_on (line 1), worked into 5
    loop 2: cast_on (line 1), on needle B
    loop 3: cast_on (line 1), on needle C
    loop 4: cast_on (line 1), on needle C
    loop 5: knit through 1 (line 2), on needle A
    needle A: 5
    needle B: 2
    needle C: 4 3

    """
  expect_listing(
    input,
    listed,
    "line 2: `gather` needs an empty left needle, but it still has 1 stitch",
  )
}

test "directions that can't be read write nothing" with scenarios {
  with_tool(() => {
    expect run_command("x -o out") == refusal(2, "\"x\": no such file or folder")
    expect run_command("-o out", input: "co 2\nyo")
      == refusal(2, "line 2, column 1: `yo` isn't an instruction")
    write_file("binary", [u8(255)])
    expect run_command("binary -o out") == refusal(2, "the directions aren't UTF-8 text")
    expect read_file("out") is none
  })
}

test "a mistake's column counts the indent and the label" with scenarios {
  with_tool(() => {
    expect run_command("--loops", input: "co 2\nrepeat 2\n  Row 1: turn, k1, yo\nend\n")
      == refusal(2, "line 3, column 20: `yo` isn't an instruction")
  })
}

test "the directions are never overwritten" with scenarios {
  with_tool(() => {
    expect run_command("in -o ./in") == refusal(2, "--out would overwrite the directions")
    expect read_file("in") == directions

    write_file("heel.knit", "co 2, turn\nk2\n")
    expect run_command("heel.knit -o ./heel.knit")
      == refusal(2, "--out would overwrite the directions")
    expect read_file("heel.knit") == "co 2, turn\nk2\n"
  })
}

test "output that can't be written is reported" with scenarios {
  with_tool(() => {
    expect run_command("in -o missing/out").exit_code == 3
    expect run_command("-o missing/heel.svg", input: "co 2, turn\nk2\n")
      == refusal(3, "couldn't write the lesson: \"missing/heel.svg\": no such file or folder")
  })
}

test "whatever fails, a lesson is saved whole or not at all" with scenarios {
  with_tool(() => check_all_or_nothing("in -o out"))
}
