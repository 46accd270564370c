// Checks lessons against a plain model, which keeps all the live loops in one ring.
import ./fabric { Fate }
import ./lesson
import ./notation
import ./pacing
import ./viewer { film_of, shapes, words }

type Few = Int where 1 <= it <= 4

table Stitch | written: Str | uses: Int {
  cast_on    | "co"         | 0
  knit       | "k"          | 1
  purl       | "p"          | 1
  slip       | "sl"         | 1
  k2tog      | "k2tog"      | 2
  ssk        | "ssk"        | 2
  p2tog      | "p2tog"      | 2
  ssp        | "ssp"        | 2
  bind_off   | "bo"         | 1
}

type Order = work(Stitch, Few) | finish_row | turn | next | gather | spare

fn Order.written(self) -> Text {
  match self {
    :work(stitch, count) => "{stitch.written} x{count}"
    :finish_row => "k to end"
    :turn => "turn"
    :next => "next"
    :gather => "gather"
    :spare => "spare"
  }
}

// The ring starts at the yarn, so the left needle comes first and the right needle last.
data Model {
  ring: List<List<Int>> = [[], []],
  through: List<List<Int>> = [],
  bound_off: List<Int> = [],
}

// Returns false, and changes nothing, if the order can't be followed.
fn Model.follow(edit self, order: Order) -> Bool {
  last = @ring.size - 1
  match order {
    :work(stitch, count) => return @work(stitch, count)
    :finish_row => return @work(:knit, @ring[0].size)
    :turn => @ring = @ring.reversed().map(needle => needle.reversed())
    :spare => if not @ring[last].is_empty() { @ring.push([]) }
    :next => {
      if not @ring[0].is_empty() or @ring.all(needle => needle.is_empty()) { return false }
      @ring.retain(needle => not needle.is_empty())
      @ring.push([])
    }
    :gather => {
      if not @ring[0].is_empty() or last == 1 { return false }
      _ = @ring.remove(0)
    }
  }

  true
}

fn Model.work(edit self, stitch: Stitch, count: Int) -> Bool {
  if stitch.uses * count > @ring[0].size { return false }
  last = @ring.size - 1
  for _ in 0..count {
    var used = List<Int>()
    for _ in 0..stitch.uses { used.push(@ring[0].remove(0)) }
    match stitch {
      :slip => @ring[last].append(used)
      :bind_off => @bound_off.push(@through.size)
      else => @ring[last].push(@through.size)
    }

    if stitch != :slip { @through.push(used.sorted()) }
  }

  true
}

// Orders that can't be followed are left out, so that lessons get long, except for the final one.
test "a lesson matches the model, and stops only where the model does" (
  orders: List<Order>,
  final: Order,
) {
  var model = Model {}, rows = List<Text>()
  for order in [Order.work(:cast_on, 4)] + orders {
    if model.follow(order) { rows.push(order.written()) }
  }

  is_possible = model.follow(final)
  source = (rows + [final.written()]).join("\n")
  played = lesson.play(notation.parse(if is_possible { source } else { "{source}\nco 1" }))
  expect played.stop.map(stop => stop.cue.row) == if is_possible { none } else { rows.size }

  knitter = played.knitter
  needles = knitter.fabric.needles
  ring = ([knitter.left] + knitter.resting).map(needle => needles[needle].reversed())
    + [needles[knitter.right]]
  expect "{ring}" == "{model.ring}"
  expect "{knitter.fabric.loops.map(made => made.through.sorted())}" == "{model.through}"
  for id, made in knitter.fabric.loops {
    expect (made.fate == :bound_off) == model.bound_off.has(id)
    if model.through.find_where(used => used.has(id)) is some(later) {
      expect made.fate == Fate.worked_into(later)
    }
  }
}

// The time that the film of these rows takes.
fn length_of(rows: [Text]) -> Int {
  beats = pacing.schedule(lesson.play(notation.parse(rows.join("\n"))).steps)
  beats[beats.size - 1].end()
}

type Orders = List<Order> where it.size <= 12

test "after any row, the picture has the model's loops on the model's needles" (
  orders: Orders,
  pause: u8,
) {
  set_time_limit(120s)
  var model = Model {}, rows = List<Text>(), rings = List<List<List<Int>>>()
  for order in [Order.work(:cast_on, 4)] + orders {
    if not model.follow(order) { continue }
    rows.push(order.written())
    rings.push(model.ring)
  }

  // The extra move keeps the next stitch from starting at the very moment that's looked at.
  done = Int(pause) % rows.size
  ring = rings[done]
  film = film_of((rows[..done + 1] + ["turn, turn"] + rows[done + 1..]).join("\n"))
  time = length_of(rows[..done + 1])

  var expected: List<Text> = ["{ring[0].size} left hand", "{ring[ring.size - 1].size} right hand"]
  for needle in ring[1..ring.size - 1] { expected.push("{needle.size} resting") }
  labels =
    words(film, "rack", time).split('|').filter(label => label.has(' ') and label != "0 spare")
  expect labels.map(label => "{label}").sorted() == expected.sorted()

  live = ring.sum(needle => needle.size)
  expect shapes(film, "fabric", time).count(shape => shape.starts_with("path.rod")) == 2 * live
}
