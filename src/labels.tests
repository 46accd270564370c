// Checks which part of a line is its label or its comment, and which labels are refused.
import random { Rng }
import server/scenarios { CommandResult, run_command }
import ./command { expect_listing, refusal, with_tool }
import ./notation { mistake, outline, parse, written_lines }
import ./teacher { one_of }

test "a label may have an instruction's word in it" with scenarios {
  labeled = """
    Cast on: co 2
    Turn: turn
    Turn 1: p2, turn
    Repeat row: k2, turn
    Heel turn, row 1: p2tog
    """
  listed = """
    loop 1: cast_on (line 1), worked into 4
    loop 2: cast_on (line 1), worked into 3
    loop 3: purl through 2 (line 3), worked into 6
    loop 4: purl through 1 (line 3), worked into 5
    loop 5: knit through 4 (line 4), worked into 7
    loop 6: knit through 3 (line 4), worked into 7
    loop 7: p2tog through 5 6 (line 5), on needle A
    needle A: 7

    """
  with_tool(() => {
    expect run_command("--loops", input: labeled) == CommandResult { stdout: listed }
  })
}

test "every other label is still a label" {
  label = each(
    "",
    "Turn",
    "Turn 1",
    "Turn the heel, row 1",
    "Next row, right side",
    "k4",
    "(k1, p1) to end",
    "(RS), row 1",
    "Knit, then turn",
    "Repeat",
    "Repeat row",
    "Repeat row 3",
    "Repeats 3",
    "Repeat x2",
    "Repeat rows 1-2",
    "Repeat #2",
    "Rows 1-4",
    "Heel turn, row 1",
    "End",
    "(".repeat(5000),
  )

  expect outline("{label}: p4, turn") == "purl*4 turn*1"
}

const repeat_as_label = "this repeat would be taken as a label. Put `repeat` and its number on a "
  + "line of their own, with no colon, and `end` on a line after the rows"

const row_as_label = "the instructions before the colon would be taken as a label. Start a new "
  + "line where the label begins, or reword the label if they're part of it"

// The input's second line is refused, and nothing is written.
fn expect_refusal(options: Str, input: Str, message: Str) {
  with_tool(() => {
    expect run_command(options, input) == refusal(2, "line 2, column 1: {message}")
  })
}

test "directions that would be taken as a label are refused, and write nothing" with scenarios {
  expect_refusal("--loops", "co 4, turn\nrepeat 3: k4, turn\n", repeat_as_label)
  expect_refusal("", "co 4, turn\nk4, turn, Row 2: p4\n", row_as_label)
}

test "a label that begins with `w&t` or `pw` and a comma is refused" with scenarios {
  expect_refusal("--loops", "co 4, turn\n{each("W&T", "PW", "Turn")}, row 1: k2\n", row_as_label)
}

test "a numbered label is refused if it begins with directions" with scenarios {
  expect_refusal("--loops", "co 2, turn\nk2, turn #2: p2\n", row_as_label)
}

// The line that's refused because it has directions in its label, if any is.
fn swallowing_line(source: Str) -> Int? {
  _ = parse(source) catch e {
    if e.message.contains("taken as a label") { return e.line }
  }

  none
}

// A `repeat` line is joined to the next by a colon, and a row to a labeled one by a comma.
test "no line of any directions is lost by running it into the next" (seed: u64) {
  set_time_limit(120s)
  source = teacher.directions(seed, 20)
  lines =
    (if each(false, true) { source.upper_ascii() } else { source }).lines().map(line => "{line}")
  for at, line in lines {
    if line.equals_no_case_ascii("end") { continue }
    joints = if line.lower_ascii().starts_with("repeat") {
      [": ", " times: ", " #1: "]
    } else {
      [", Row 2: ", " ,: ", ", Row #2: "]
    }

    for joint in joints {
      run_on = lines[..at] + ["  {line}{joint}k1"] + lines[at + 1..]
      expect swallowing_line(run_on.join("\n")) == at + 1
    }
  }
}

test "a repeat's number needn't be one that could be played" {
  expect swallowing_line(
    "{each("repeat3", "Repeat 0", "repeat 2x", "repeat " + "9".repeat(30))}: k"
  ) == 1
}

test "a row is played if its label has a number after a #" with scenarios {
  input = "co 2, turn\nTurn #1: p2, turn # Back again\nRow #2 (right side): k2tog\n"
  listed = """
    loop 1: cast_on (line 1), worked into 4
    loop 2: cast_on (line 1), worked into 3
    loop 3: purl through 2 (line 2), worked into 5
    loop 4: purl through 1 (line 2), worked into 5
    loop 5: k2tog through 3 4 (line 3), on needle B
    needle B: 5

    """
  expect_listing(input, listed, none)
}

test "any other # starts a comment" with scenarios {
  input = "co 3, turn\n#1: k3\nk1 # Then: k2\nRow 2: k1 #2: turn\nk1 #3\n"
  listed = """
    loop 1: cast_on (line 1), worked into 6
    loop 2: cast_on (line 1), worked into 5
    loop 3: cast_on (line 1), worked into 4
    loop 4: knit through 3 (line 3), on needle A
    loop 5: knit through 2 (line 4), on needle A
    loop 6: knit through 1 (line 5), on needle A
    needle A: 4 5 6

    """
  expect_listing(input, listed, none)
}

expect outline("k4, turn  # Row 2: p4") == "knit*4 turn*1"
expect mistake("Turn #1 # Row 2: p4") == "1:6: expected a comma"
expect mistake("- #1: k2") == "1:1: expected an instruction"
expect parse("Title: k4, turn: repeat 3\nk").title == "k4, turn: repeat 3"

// Some of these would be instructions, or a `repeat` or its `end`, if they were cut short.
fn made_up_label(edit rng: Rng) -> Text {
  var label =
    one_of(edit rng, ["Row", "Turn", "Next", "k2", "Repeat", "End", "Title A", "Ряд", "3."])
  for _ in 0..rng.below(4) {
    label.add(one_of(edit rng, [" #1", "#20", " (#3)", " #4b", " row", " #5, right side"]))
  }

  label
}

// A comment may begin with a number, unless that would make it part of a label.
fn made_up_comment(edit rng: Rng, may_be_numbered: Bool) -> Text {
  if may_be_numbered and rng.chance(0.5) { return one_of(edit rng, ["#1: k2", " #2 #3: turn"]) }
  one_of(edit rng, ["", "#", " #3", " # Then: k2", " #a1: k2", " # 1: k2", " # Row #1: k2", "##1:"])
}

test "no label or comment changes what's read from any directions" (seed: u64) {
  set_time_limit(120s)
  source = teacher.directions(seed, 20)
  var rng = random.new(seed), lines = List<Text>(), texts = List<Text>()
  for line in source.lines() {
    is_row = line != "end" and not line.starts_with("repeat")
    has_label = is_row and rng.chance(0.7)
    text = if has_label { "{made_up_label(edit rng)}: {line}" } else { "{line}" }
    if is_row { texts.push(text) }
    lines.push(text + made_up_comment(edit rng, has_label))
    lines.push(one_of(edit rng, ["", "  ", "\t"]) + made_up_comment(edit rng, true))
  }

  pattern = parse(lines.join("\n"))
  expect written_lines(pattern, pattern.blocks) == source
  expect pattern.rows.map(row => row.text) == texts
}
