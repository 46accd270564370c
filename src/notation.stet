// Reads a teacher's directions. README.md describes the notation.
import scan
import unicode
import ./maneuvers { Maneuver }

pub type Count = Int where it >= 1

// A stretch of a row's text, in bytes.
pub data Span { from: Size, to: Size }

// What `to` works toward: the end of the left needle, or a gap or a wrap that a short row left
// there.
pub type Landmark = end | gap | wrap

// How far to carry on. `to last 3` stops three stitches short of the end.
pub type Extent = times(Count) | until(Landmark, short_by: Int)

pub type Action = one(Maneuver) | group(List<Instruction>)
pub data Instruction { action: Action, extent: Extent, span: Span }

// One line of instructions. `text` is the whole line, with its label but without its comment.
pub data Row { line: Int, text: Text, instructions: List<Instruction> }

// A row is named by its position in `Pattern.rows`.
pub type Block = row(Size) | repeat(count: Count, blocks: List<Block>)

pub data Pattern { title: Text, rows: List<Row>, blocks: List<Block> }

pub data Mistake { line: Int, column: Int, message: Text }

const letters = ascii_set_where(c => c.is_letter())
const digits = ascii_set("0123456789")
const word_bytes = ascii_set_where(c => c.is_letter() or c.is_digit())
const joined_bytes = ascii_set_where(c => c.is_letter() or c.is_digit() or c == '&')

// These words take a number, as in `k5` or `co 24`.
table counted_word(word: Str) -> Maneuver? {
  "co" => :cast_on
  "k"  => :knit
  "p"  => :purl
  "kw" => :knit_wrap
  "pw" => :purl_wrap
  "sl" => :slip
  "pu" => :pick_up
  "bo" => :bind_off
  else => none
}

table plain_word(word: Str) -> Maneuver? {
  "k2tog"  => :k2tog
  "ssk"    => :ssk
  "p2tog"  => :p2tog
  "ssp"    => :ssp
  "turn"   => :turn
  "next"   => :next_needle
  "gather" => :gather
  "spare"  => :spare
  else     => none
}

// Deeper repeats are refused, so that playing them can't overflow the stack.
const deepest_repeat = 1000

// A `repeat` whose `end` hasn't been read yet, and the blocks that came before it.
data OpenRepeat { line: Int, count: Count, before: List<Block> }

pub fn parse(source: Str) -> Pattern {
  var pattern = Pattern { title: "A knitting lesson", rows: [], blocks: [] }
  var open = List<OpenRepeat>()
  for index, whole_line in source.trim_prefix("\u{feff}").lines() {
    line = index + 1
    parse_line(edit pattern, edit open, line, whole_line) catch e {
      fail match e {
        scan.ParseError(error) => Mistake { line, column: error.column, message: error.message }
        TooDeep(_) => Mistake { line, column: 1, message: "the brackets are nested too deeply" }
      }
    }
  }

  if open.last() is some(repeat) {
    fail Mistake { line: repeat.line, column: 1, message: "this repeat has no `end`" }
  }

  if pattern.rows.is_empty() {
    fail Mistake { line: 1, column: 1, message: "there are no instructions" }
  }

  pattern
}

fn parse_line(edit pattern: Pattern, edit open: List<OpenRepeat>, line: Int, whole_line: Str) {
  // A title is taken whole, since it may have a # in it.
  if whole_line.cut(':') is (label, some(title)) and label.trim().equals_no_case_ascii("title") {
    pattern.title = title.trim()
    return
  }

  text = without_comment(whole_line).trim_end()
  if text.is_empty() { return }

  var input = scan.new(text)
  if text.has(':') {
    check_label(input.eat_until(':'))
    input.expect_token(":")
  } else if eat_keyword(edit input, "repeat") {
    count = parse_count(edit input)
    input.expect_end()
    if open.size == deepest_repeat { fail input.error_at(0, "the repeats are nested too deeply") }
    open.push(OpenRepeat { line, count, before: replace(edit pattern.blocks, []) })
    return
  } else if eat_keyword(edit input, "end") {
    input.expect_end()
    repeat = open.pop() else fail input.error_at(0, "this `end` has no repeat")
    if pattern.blocks.is_empty() { fail input.error_at(0, "this repeat has no rows") }
    blocks = replace(edit pattern.blocks, repeat.before)
    pattern.blocks.push(:repeat(repeat.count, blocks))
    return
  }

  instructions = parse_instructions(edit input)
  if input.skip_to_token() is not none { fail input.error("expected a comma") }
  pattern.blocks.push(:row(pattern.rows.size))
  pattern.rows.push(Row { line, text, instructions })
}

// A # starts a comment, unless it numbers a label, as in `Row #2: k4`.
fn without_comment(line: Str) -> Str {
  label_size = line.find(':') else 0
  var has_words = false
  for (at, c) in unicode.char_indices(line) {
    if c == '#' and not (has_words and at < label_size and line[at + 1].is_digit()) {
      return line[..at]
    }

    has_words = has_words or unicode.is_letter(c) or c.is_digit()
  }

  line
}

// A label isn't played, so one that begins like directions is refused.
fn check_label(label: Str) {
  var input = scan.new(label)
  _ = input.skip_to_token()
  from = input.offset()
  if eat_keyword(edit input, "repeat") and not input.eat_word(digits).is_empty() {
    fail input.error_at(
      from,
      "this repeat would be taken as a label. Put `repeat` and its number on a line of their own, "
        + "with no colon, and `end` on a line after the rows",
    )
  }

  input = scan.new(label)
  _ = parse_instruction(edit input) catch _ { return }
  if input.eat_token(",") {
    fail input.error_at(
      from,
      "the instructions before the colon would be taken as a label. Start a new line where the "
        + "label begins, or reword the label if they're part of it",
    )
  }
}

fn parse_instructions(edit input: scan.Scanner) -> List<Instruction> {
  max_depth 1000  // Deeper brackets are refused, so that they can't overflow the stack.

  var instructions = [parse_instruction(edit input)] + List<Instruction>()
  while input.eat_token(",") { instructions.push(parse_instruction(edit input)) }
  instructions
}

fn parse_instruction(edit input: scan.Scanner) -> Instruction {
  claim if succeeds { result.extent is :times(_) or is_fixed(result.action) }

  _ = input.skip_to_token()
  from = input.offset()
  (action, count) = parse_action(edit input)
  extent: Extent = if count is some(times) { :times(times) } else { parse_extent(edit input) }
  if extent is not :times(_) and not uses_fixed_stitches(action) {
    fail input.error_at(from, "only stitches from the left needle can be repeated with `to`")
  }

  Instruction {
    action,
    extent,
    span: Span { from, to: from + input.text_since(from).trim_end().size },
  }
}

// Returns the action, and the number that's part of it, as in `k5`.
fn parse_action(edit input: scan.Scanner) -> (Action, Count?) {
  for (opener, closer) in [("(", ")"), ("[", "]")] {
    if input.eat_token(opener) {
      instructions = parse_instructions(edit input)
      if not input.eat_token(closer) { fail input.error("expected a comma or `{closer}`") }
      return (:group(instructions), none)
    }
  }

  start = input
  if input.eat_word(joined_bytes).equals_no_case_ascii("w&t") { return (:one(:wrap_turn), none) }

  input = start
  word = input.eat_word(word_bytes)
  if plain_word(word.lower_ascii()) is some(maneuver) { return (:one(maneuver), none) }
  if word.is_empty() { fail input.error("expected an instruction") }

  input = start
  stem = input.eat_word(letters)
  if counted_word(stem.lower_ascii()) is some(maneuver)
      and word[stem.size..].bytes.all(c => c.is_digit()) {
    has_count = input.skip_to_token() is some(next) and next.is_digit()
    return (:one(maneuver), if has_count { parse_count(edit input) } else { none })
  }

  fail start.error("`{word}` isn't an instruction")
}

fn parse_extent(edit input: scan.Scanner) -> Extent {
  if eat_keyword(edit input, "x") { return :times(parse_count(edit input)) }
  if not eat_keyword(edit input, "to") { return :times(1) }
  if eat_keyword(edit input, "end") { return :until(:end, 0) }
  if eat_mark(edit input) is some(mark) { return :until(mark, 0) }
  if eat_keyword(edit input, "last") { return :until(:end, parse_count(edit input)) }
  if input.peek_byte() is some(next) and next.is_digit() {
    count = parse_count(edit input)
    if eat_keyword(edit input, "before") and eat_mark(edit input) is some(mark) {
      return :until(mark, count)
    }

    fail input.error("expected `before gap` or `before wrap`")
  }

  fail input.error("expected `end`, `last`, `gap`, `wrap` or a number")
}

// Reads the name of what a short row leaves behind.
fn eat_mark(edit input: scan.Scanner) -> Landmark? {
  if eat_keyword(edit input, "gap") { return :gap }
  if eat_keyword(edit input, "wrap") { :wrap } else { none }
}

fn parse_count(edit input: scan.Scanner) -> Count {
  _ = input.skip_to_token()
  at = input.offset()
  written = input.eat_word(digits)
  if written.is_empty() { fail input.error("expected a number") }
  number = written.to_int() else fail input.error_at(at, "this number is too large")
  Count.of(number) else fail input.error_at(at, "a count has to be at least 1")
}

// Ignores case, and lets a number follow directly, as in `x3`.
fn eat_keyword(edit input: scan.Scanner, keyword: Str) -> Bool {
  _ = input.skip_to_token()
  var ahead = input
  if not ahead.eat_word(letters).equals_no_case_ascii(keyword) { return false }
  input = ahead
  true
}

// Whether it only works set numbers of stitches from the left needle, as all that `to` repeats
// does.
pub spec fn is_fixed(action: Action) -> Bool {
  match action {
    :one(maneuver) => maneuver.takes > 0
    :group(parts) => every part in parts { part.extent is :times(_) and is_fixed(part.action) }
  }
}

// How many loops a fixed action uses each time.
pub spec fn width(action: Action) -> Int {
  claim result >= 0

  match action {
    :one(maneuver) => maneuver.takes
    :group(parts) => total_width(parts)
  }
}

pub spec fn total_width(parts: [Instruction]) -> Int {
  claim result >= 0

  parts.sum(part => if part.extent is :times(count) { count * width(part.action) } else { 0 })
}

// Such an action brings the end of the needle closer each time, so repeating it has to finish.
fn uses_fixed_stitches(action: Action) -> Bool {
  claim result == is_fixed(action)

  match action {
    :one(maneuver) => maneuver.takes > 0
    :group(parts) =>
      parts.all(part => part.extent is :times(_) and uses_fixed_stitches(part.action))
  }
}
