import random { Rng }
import ./teacher { one_of }

// Writes the first row's instructions out in full, as in "knit*2 (slip*1)-0".
fn outline(source: Str) -> Text { outline_of(parse(source).rows[0].instructions) }

fn outline_of(instructions: [Instruction]) -> Text {
  instructions
    .map(instruction => {
      action = match instruction.action {
        :one(maneuver) => "{maneuver.name}"
        :group(parts) => "({outline_of(parts)})"
      }

      match instruction.extent {
        :times(count) => "{action}*{count}"
        :until(:end, count) => "{action}-{count}"
        :until(:gap, count) => "{action}|{count}"
        :until(:wrap, count) => "{action}@{count}"
      }
    })
    .join(" ")
}

fn mistake(source: Str) -> Text {
  _ = parse(source) catch e { return "{e.line}:{e.column}: {e.message}" }
  "no mistake"
}

expect outline("co 24, K5, p, sl1, bo 2") == "cast_on*24 knit*5 purl*1 slip*1 bind_off*2"
expect outline("k2, k2tog, SSK x2, p2tog, ssp") == "knit*2 k2tog*1 ssk*2 p2tog*1 ssp*1"
expect outline("k to gap, p to 1 before gap") == "knit|0 purl|1"
expect outline("k to wrap, p to 2 before WRAP") == "knit@0 purl@2"
expect outline("turn, next, gather, spare") == "turn*1 next_needle*1 gather*1 spare*1"
expect outline("w&t, W&T x3, (k1,w&t)") == "wrap_turn*1 wrap_turn*3 (knit*1 wrap_turn*1)*1"
expect outline("kw, PW2, kw x3, pw to end") == "knit_wrap*1 purl_wrap*2 knit_wrap*3 purl_wrap-0"
expect outline("Row 1: k to last 3, p to end  # why: because") == "knit-3 purl-0"
expect outline("[(k1, p1) to end, next] x 3") == "((knit*1 purl*1)-0 next_needle*1)*3"

test "a span covers its instruction and no more" {
  row = parse("  Row ½: k to end , (k1, p1) x2 , turn # back").rows[0]
  expect row.instructions.map(part => "{row.text[part.span.from..part.span.to]}")
    == ["k to end", "(k1, p1) x2", "turn"]
}

test "repeats of rows nest" {
  pattern = parse("Title: Sock #2\r\nco 2\nrepeat 3\n turn\n\n Repeat 2\n k\n end\nend\nbo")
  expect pattern.title == "Sock #2"
  expect pattern.rows.map(row => row.line) == [2, 4, 7, 10]
  expect pattern.blocks == [:row(0), :repeat(3, [:row(1), :repeat(2, [:row(2)])]), :row(3)]
}

expect mistake("co 2\nRow: k1, k3tog") == "2:10: `k3tog` isn't an instruction"
expect mistake("k1 p1") == "1:4: expected a comma"
expect mistake("k1&p1") == "1:3: expected a comma"
expect mistake("w&t2") == "1:1: `w` isn't an instruction"
expect mistake("k1,") == "1:4: expected an instruction"
expect mistake("(k1, p1]") == "1:8: expected a comma or `)`"
expect mistake("k0") == "1:2: a count has to be at least 1"
expect mistake("k99999999999999999999") == "1:2: this number is too large"
expect mistake("ssk x") == "1:6: expected a number"
expect mistake("k to toe") == "1:6: expected `end`, `last`, `gap`, `wrap` or a number"
expect mistake("k to 1 before end") == "1:15: expected `before gap` or `before wrap`"
expect mistake("repeat 2\nk") == "1:1: this repeat has no `end`"
expect mistake("repeat 2\nend") == "2:1: this repeat has no rows"
expect mistake("k\nend") == "2:1: this `end` has no repeat"
expect mistake("# nothing") == "1:1: there are no instructions"
expect mistake("(".repeat(100_000)) == "1:1: the brackets are nested too deeply"
expect mistake("repeat 1\n".repeat(100_000)) == "1001:1: the repeats are nested too deeply"

test "a repeat that might never reach the end of the needle is refused" {
  expect mistake("{each("co", "turn", "(k1, turn)", "w&t", "(k1, w&t)", "(k to last 2)")} to end")
    == "1:1: only stitches from the left needle can be repeated with `to`"
}

table spelling(maneuver: Maneuver) -> Str {
  :cast_on             => "co"
  :knit                => "k"
  :purl                => "p"
  :knit_wrap           => "kw"
  :purl_wrap           => "pw"
  :slip                => "sl"
  :k2tog               => "k2tog"
  :ssk                 => "ssk"
  :p2tog               => "p2tog"
  :ssp                 => "ssp"
  :pick_up             => "pu"
  :bind_off            => "bo"
  :turn or :short_turn => "turn"
  :wrap_turn           => "w&t"
  :next_needle         => "next"
  :gather              => "gather"
  :spare               => "spare"
}

// Writes an instruction as the made-up teacher does, and checks that its span has just those words.
fn written(instruction: Instruction, row: Row) -> Text {
  action = match instruction.action {
    :one(maneuver) => "{spelling(maneuver)}"
    :group(parts) => "({parts.map(part => written(part, row)).join(", ")})"
  }

  text = match instruction.extent {
    :times(1) if action is "turn" | "w&t" | "next" | "gather" | "spare" => action
    :times(count) => if action.size <= 2 { "{action} {count}" } else { "{action} x{count}" }
    :until(:end, 0) => "{action} to end"
    :until(:end, count) => "{action} to last {count}"
    :until(:gap, 0) => "{action} to gap"
    :until(:gap, count) => "{action} to {count} before gap"
    :until(:wrap, 0) => "{action} to wrap"
    :until(:wrap, count) => "{action} to {count} before wrap"
  }

  expect row.text[instruction.span.from..instruction.span.to] == text
  text
}

fn Pattern.written_lines(self, blocks: [Block]) -> Text {
  blocks
    .map(block => match block {
      :row(at) => @rows[at].instructions.map(part => written(part, @rows[at])).join(", ") + "\n"
      :repeat(count, inner) => "repeat {count}\n{@written_lines(inner)}end\n"
    })
    .join("")
}

// The model is given what the parser read, so this is what ties the two to the teacher's words.
test "what's read from any directions can be written back as the same words" (seed: u64) {
  set_time_limit(120s)
  source = teacher.directions(seed, 40)
  pattern = parse(source)
  expect pattern.written_lines(pattern.blocks) == source
  expect pattern.rows.all(row => source.lines()[row.line - 1] == row.text)
}

// The line that's refused because it has directions in its label, if any is.
fn swallowing_line(source: Str) -> Int? {
  _ = parse(source) catch e {
    if e.message.contains("taken as a label") { return e.line }
  }

  none
}

// A `repeat` line is joined to the next by a colon, and a row to a labeled one by a comma.
test "no line of any directions is lost by running it into the next" (seed: u64) {
  set_time_limit(120s)
  source = teacher.directions(seed, 20)
  lines =
    (if each(false, true) { source.upper_ascii() } else { source }).lines().map(line => "{line}")
  for at, line in lines {
    if line.equals_no_case_ascii("end") { continue }
    joints = if line.lower_ascii().starts_with("repeat") {
      [": ", " times: ", " #1: "]
    } else {
      [", Row 2: ", " ,: ", ", Row #2: "]
    }

    for joint in joints {
      run_on = lines[..at] + ["  {line}{joint}k1"] + lines[at + 1..]
      expect swallowing_line(run_on.join("\n")) == at + 1
    }
  }
}

test "a repeat's number needn't be one that could be played" {
  expect swallowing_line(
    "{each("repeat3", "Repeat 0", "repeat 2x", "repeat " + "9".repeat(30))}: k"
  ) == 1
}

test "every other label is still a label" {
  label = each(
    "",
    "Turn",
    "Turn 1",
    "Turn the heel, row 1",
    "Next row, right side",
    "k4",
    "(k1, p1) to end",
    "(RS), row 1",
    "Knit, then turn",
    "Repeat",
    "Repeat row",
    "Repeat row 3",
    "Repeats 3",
    "Repeat x2",
    "Repeat rows 1-2",
    "Repeat #2",
    "Rows 1-4",
    "Heel turn, row 1",
    "End",
    "(".repeat(5000),
  )

  expect outline("{label}: p4, turn") == "purl*4 turn*1"
}

expect outline("k4, turn  # Row 2: p4") == "knit*4 turn*1"
expect mistake("Turn #1 # Row 2: p4") == "1:6: expected a comma"
expect mistake("- #1: k2") == "1:1: expected an instruction"
expect parse("Title: k4, turn: repeat 3\nk").title == "k4, turn: repeat 3"

// Some of these would be instructions, or a `repeat` or its `end`, if they were cut short.
fn made_up_label(edit rng: Rng) -> Text {
  var label =
    one_of(edit rng, ["Row", "Turn", "Next", "k2", "Repeat", "End", "Title A", "Ряд", "3."])
  for _ in 0..rng.below(4) {
    label.add(one_of(edit rng, [" #1", "#20", " (#3)", " #4b", " row", " #5, right side"]))
  }

  label
}

// A comment may begin with a number, unless that would make it part of a label.
fn made_up_comment(edit rng: Rng, may_be_numbered: Bool) -> Text {
  if may_be_numbered and rng.chance(0.5) { return one_of(edit rng, ["#1: k2", " #2 #3: turn"]) }
  one_of(edit rng, ["", "#", " #3", " # Then: k2", " #a1: k2", " # 1: k2", " # Row #1: k2", "##1:"])
}

test "no label or comment changes what's read from any directions" (seed: u64) {
  set_time_limit(120s)
  source = teacher.directions(seed, 20)
  var rng = random.new(seed), lines = List<Text>(), texts = List<Text>()
  for line in source.lines() {
    is_row = line != "end" and not line.starts_with("repeat")
    has_label = is_row and rng.chance(0.7)
    text = if has_label { "{made_up_label(edit rng)}: {line}" } else { "{line}" }
    if is_row { texts.push(text) }
    lines.push(text + made_up_comment(edit rng, has_label))
    lines.push(one_of(edit rng, ["", "  ", "\t"]) + made_up_comment(edit rng, true))
  }

  pattern = parse(lines.join("\n"))
  expect pattern.written_lines(pattern.blocks) == source
  expect pattern.rows.map(row => row.text) == texts
}
