import ./teacher

// Writes the first row's instructions out in full, as in "knit*2 (slip*1)-0".
pub fn outline(source: Str) -> Text { outline_of(parse(source).rows[0].instructions) }

fn outline_of(instructions: [Instruction]) -> Text {
  instructions
    .map(instruction => {
      action = match instruction.action {
        :one(maneuver) => "{maneuver.name}"
        :group(parts) => "({outline_of(parts)})"
      }

      match instruction.extent {
        :times(count) => "{action}*{count}"
        :until(:end, count) => "{action}-{count}"
        :until(:gap, count) => "{action}|{count}"
        :until(:wrap, count) => "{action}@{count}"
      }
    })
    .join(" ")
}

pub fn mistake(source: Str) -> Text {
  _ = parse(source) catch e { return "{e.line}:{e.column}: {e.message}" }
  "no mistake"
}

expect outline("co 24, K5, p, sl1, bo 2") == "cast_on*24 knit*5 purl*1 slip*1 bind_off*2"
expect outline("k2, k2tog, SSK x2, p2tog, ssp") == "knit*2 k2tog*1 ssk*2 p2tog*1 ssp*1"
expect outline("k to gap, p to 1 before gap") == "knit|0 purl|1"
expect outline("k to wrap, p to 2 before WRAP") == "knit@0 purl@2"
expect outline("turn, next, gather, spare") == "turn*1 next_needle*1 gather*1 spare*1"
expect outline("w&t, W&T x3, (k1,w&t)") == "wrap_turn*1 wrap_turn*3 (knit*1 wrap_turn*1)*1"
expect outline("kw, PW2, kw x3, pw to end") == "knit_wrap*1 purl_wrap*2 knit_wrap*3 purl_wrap-0"
expect outline("Row 1: k to last 3, p to end  # why: because") == "knit-3 purl-0"
expect outline("[(k1, p1) to end, next] x 3") == "((knit*1 purl*1)-0 next_needle*1)*3"

test "a span covers its instruction and no more" {
  row = parse("  Row ½: k to end , (k1, p1) x2 , turn # back").rows[0]
  expect row.instructions.map(part => "{row.text[part.span.from..part.span.to]}")
    == ["k to end", "(k1, p1) x2", "turn"]
}

test "repeats of rows nest" {
  pattern = parse("Title: Sock #2\r\nco 2\nrepeat 3\n turn\n\n Repeat 2\n k\n end\nend\nbo")
  expect pattern.title == "Sock #2"
  expect pattern.rows.map(row => row.line) == [2, 4, 7, 10]
  expect pattern.blocks == [:row(0), :repeat(3, [:row(1), :repeat(2, [:row(2)])]), :row(3)]
}

expect mistake("co 2\nRow: k1, k3tog") == "2:10: `k3tog` isn't an instruction"
expect mistake("k1 p1") == "1:4: expected a comma"
expect mistake("k1&p1") == "1:3: expected a comma"
expect mistake("w&t2") == "1:1: `w` isn't an instruction"
expect mistake("k1,") == "1:4: expected an instruction"
expect mistake("(k1, p1]") == "1:8: expected a comma or `)`"
expect mistake("k0") == "1:2: a count has to be at least 1"
expect mistake("k99999999999999999999") == "1:2: this number is too large"
expect mistake("ssk x") == "1:6: expected a number"
expect mistake("k to toe") == "1:6: expected `end`, `last`, `gap`, `wrap` or a number"
expect mistake("k to 1 before end") == "1:15: expected `before gap` or `before wrap`"
expect mistake("repeat 2\nk") == "1:1: this repeat has no `end`"
expect mistake("repeat 2\nend") == "2:1: this repeat has no rows"
expect mistake("k\nend") == "2:1: this `end` has no repeat"
expect mistake("# nothing") == "1:1: there are no instructions"
expect mistake("(".repeat(100_000)) == "1:1: the brackets are nested too deeply"
expect mistake("repeat 1\n".repeat(100_000)) == "1001:1: the repeats are nested too deeply"

test "a repeat that might never reach the end of the needle is refused" {
  expect mistake("{each("co", "turn", "(k1, turn)", "w&t", "(k1, w&t)", "(k to last 2)")} to end")
    == "1:1: only stitches from the left needle can be repeated with `to`"
}

table spelling(maneuver: Maneuver) -> Str {
  :cast_on             => "co"
  :knit                => "k"
  :purl                => "p"
  :knit_wrap           => "kw"
  :purl_wrap           => "pw"
  :slip                => "sl"
  :k2tog               => "k2tog"
  :ssk                 => "ssk"
  :p2tog               => "p2tog"
  :ssp                 => "ssp"
  :pick_up             => "pu"
  :bind_off            => "bo"
  :turn or :short_turn => "turn"
  :wrap_turn           => "w&t"
  :next_needle         => "next"
  :gather              => "gather"
  :spare               => "spare"
}

// Writes an instruction as the made-up teacher does, and checks that its span has just those words.
fn written(instruction: Instruction, row: Row) -> Text {
  action = match instruction.action {
    :one(maneuver) => "{spelling(maneuver)}"
    :group(parts) => "({parts.map(part => written(part, row)).join(", ")})"
  }

  text = match instruction.extent {
    :times(1) if action is "turn" | "w&t" | "next" | "gather" | "spare" => action
    :times(count) => if action.size <= 2 { "{action} {count}" } else { "{action} x{count}" }
    :until(:end, 0) => "{action} to end"
    :until(:end, count) => "{action} to last {count}"
    :until(:gap, 0) => "{action} to gap"
    :until(:gap, count) => "{action} to {count} before gap"
    :until(:wrap, 0) => "{action} to wrap"
    :until(:wrap, count) => "{action} to {count} before wrap"
  }

  expect row.text[instruction.span.from..instruction.span.to] == text
  text
}

pub fn written_lines(pattern: Pattern, blocks: [Block]) -> Text {
  blocks
    .map(block => match block {
      :row(at) => {
        row = pattern.rows[at]
        row.instructions.map(part => written(part, row)).join(", ") + "\n"
      }
      :repeat(count, inner) => "repeat {count}\n{written_lines(pattern, inner)}end\n"
    })
    .join("")
}

// The model is given what the parser read, so this is what ties the two to the teacher's words.
test "what's read from any directions can be written back as the same words" (seed: u64) {
  set_time_limit(120s)
  source = teacher.directions(seed, 40)
  pattern = parse(source)
  expect written_lines(pattern, pattern.blocks) == source
  expect pattern.rows.all(row => source.lines()[row.line - 1] == row.text)
}
