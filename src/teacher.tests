// Makes up directions that use the whole notation, and that can be followed for a good while.
import random { Rng }
import ./model { Model }
import ./notation

// Returns directions of about this many steps. Half of the time, they end with something that can't
// be followed, and then a row that mustn't be played.
pub fn directions(seed: u64, steps: Int) -> Text {
  var teacher = Teacher { rng: random.new(seed) }
  var source = "co {teacher.count(8)}\n", model = Model {}
  _ = model.can_follow(source)
  while model.moments.size < steps {
    rows = teacher.block(2)
    var further = copy model
    if further.can_follow(rows) and further.moments.size <= 2 * steps {
      source.add(rows)
      model = further
    }
  }

  if teacher.rng.chance(0.5) { return source }

  // Each kind of stop that turns up gets an equal chance, so that the rare ones are tried too.
  var endings = Map<Text, Text>(), tries = 0
  while tries < 20 or endings.is_empty() {
    rows = teacher.block(2)
    var further = copy model
    if not further.can_follow(rows) and further.stop is some(stop) {
      endings["{stop.trouble}".cut('(').0] = rows
    }

    tries += 1
  }

  "{source}{endings.values()[teacher.rng.below(endings.size)]}co 1\n"
}

fn Model.can_follow(edit self, rows: Str) -> Bool {
  @play(notation.parse(rows))
  @stop is none
}

pub fn one_of(edit rng: Rng, choices: [Str]) -> Text { choices[rng.below(choices.size)] }

type Teacher { rng: Rng }

fn Teacher.count(edit self, most: Int) -> Int { 1 + @rng.below(most) }

// A row, or a `repeat` with up to `depth` levels.
fn Teacher.block(edit self, depth: Int) -> Text {
  if depth == 0 or @rng.chance(0.85) { return "{@instructions(2)}\n" }
  blocks = List.filled_by(@count(2), _ => @block(depth - 1))
  "repeat {@count(3)}\n{blocks.join("")}end\n"
}

fn Teacher.instructions(edit self, depth: Int) -> Text {
  List.filled_by(@count(2), _ => @instruction(depth)).join(", ")
}

fn Teacher.instruction(edit self, depth: Int) -> Text {
  match @rng.below(23) {
    0 | 1 => @stitches(depth)
    2 => "co {@count(3)}"
    3 | 4 => "{@repeatable(depth)} to {@goal()}"
    5 | 6 => @move()
    7 => "{@move()} x2"
    8 if depth > 0 => "({@instructions(depth - 1)}) x{@count(3)}"
    9 | 10 => "{@stitches(0)}, turn"
    11 => "pu {@count(2)}"
    12 => "{one_of(edit @rng, ["k", "k", "bo"])} to end, pu {@count(4)}"
    13 => "({one_of(edit @rng, ["sl 1", "k 1", "bo 1"])}, {@rest_of_row()}) x{@count(4)}"
    14 => "{@stitches(0)}, w&t"
    15 => one_of(edit @rng, [
      "w&t",
      "w&t x2",
      "w&t x3",
      "co 2, turn, k 1, w&t x5",
      "sl to end, next, w&t",
    ])
    16 =>
      "{one_of(edit @rng, ["w&t, turn", "w&t x4", "w&t, turn, sl 1, w&t, sl 1, turn"])}, {@lift()}"
    17 => "co {@count(2)}, turn, w&t, {one_of(edit @rng, ["turn", "w&t"])}, {@lift()}"
    18 => "{one_of(edit @rng, ["", "w&t, turn, "])}{one_of(edit @rng, ["k2tog", "ssk", "p2tog", "ssp"])} x1"
    19 => "k {@count(3)}, w&t, sl to end, turn, {@repeatable(depth)} to {one_of(edit @rng, ["wrap", "1 before wrap"])}"
    else => "{one_of(edit @rng, ["k", "p", "sl"])} to end, {@move()}"
  }
}

fn Teacher.move(edit self) -> Text {
  one_of(edit @rng, ["turn", "turn", "turn", "next", "gather", "spare"])
}

fn Teacher.rest_of_row(edit self) -> Text {
  stitches = one_of(edit @rng, ["k to end", "k to end", "k to last 1, bo 1"])
  "{stitches}, {one_of(edit @rng, ["turn", "turn", "spare, turn, next"])}"
}

fn Teacher.lift(edit self) -> Text {
  stitch = one_of(edit @rng, ["kw", "pw"])
  one_of(edit @rng, [
    "{stitch} 1",
    "{stitch} 1",
    "{stitch} 2",
    "{stitch} to end",
    "({stitch} 1, k 1) to end",
  ])
}

fn Teacher.goal(edit self) -> Text {
  count = @count(3)
  one_of(edit @rng, [
    "end",
    "last {count}",
    "gap",
    "{count} before gap",
    "wrap",
    "{count} before wrap",
  ])
}

// A fixed number of stitches from the left needle.
fn Teacher.stitches(edit self, depth: Int) -> Text {
  action = @repeatable(depth)
  count = @count(3)
  if action.size <= 2 { "{action} {count}" } else { "{action} x{count}" }
}

fn Teacher.repeatable(edit self, depth: Int) -> Text {
  if depth == 0 or @rng.chance(0.6) {
    return one_of(edit @rng, [
      "k", "k", "k", "p", "p", "p", "sl", "sl", "bo", "k2tog", "ssk", "p2tog", "ssp",
    ])
  }

  "({List.filled_by(@count(3), _ => @stitches(depth - 1)).join(", ")})"
}
