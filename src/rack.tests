import ./samples { small_sock, small_wrapped_heel }
import ./screening
import ./teacher
import ./viewer { Seen, film_of, long_after, panel, rounded, words }

test "the rack counts each needle's loops as they move" {
  film = film_of("co 2, spare, co 3, next, k1")
  expect words(film, "rack", 0) == "A|0 left hand|B|0 right hand"
  expect words(film, "rack", 6000) == "A|0 left hand|B|2 right hand"
  expect words(film, "rack", 12240) == "A|0 left hand|B|2 resting|C|1 right hand"
  expect words(film, "rack", long_after) == "A|1 right hand|B|1 left hand|C|3 resting"
}

test "a needle that's put aside empty is spare" {
  film = film_of("co 2, spare, co 3, gather, k2tog")
  expect words(film, "rack", long_after) == "A|0 spare|B|0 left hand|C|4 right hand"
}

// How many ticks can be told apart over each stroke of a needle's dashed line.
fn ticks_over(frame: [Seen], strokes: Seen) -> List<Int> {
  [start, _, length, dash, space] = strokes.outline[..] else panic("it's one dashed line")
  ticks = frame.filter(seen => seen.name == "tick").map(seen => {
    (x, y) = seen.place.seen_from(strokes.place)
    (rounded((x - start) / (dash + space)), rounded(y))
  })

  List.filled_by(rounded(length / (dash + space)), at => [0, -6].count(y => ticks.has((at, y))))
}

fn expect_the_models_needles(source: Str, from_line: Int = 1) {
  shown = screening.of(source, from_line)
  rack = panel(shown.film, "rack")
  for (at, time) in shown.pauses() {
    ring = shown.model.moments[at].needles
    var needles_used = 2
    for moment in shown.model.moments[..at + 1] {
      for needle in moment.needles { needles_used = max(needles_used, needle.id + 1) }
    }

    frame = rack.at(time)
    labels = frame.filter(seen => seen.name == "words")
    strokes = frame.filter(seen => seen.class == "strokes")
    expect labels.size == 2 * needles_used and strokes.size == needles_used

    expect frame.count(seen => seen.name == "tick") == shown.model.moments[at].waiting.size

    for id in 0..needles_used {
      place = ring.find_where(needle => needle.id == id)
      count = place.map(index => ring[index].loops.size) else 0
      holder = match place {
        none => "spare"
        some(0) => "left hand"
        some(index) => if index == ring.size - 1 { "right hand" } else { "resting" }
      }

      (letter, label) = (labels[2 * id], labels[2 * id + 1])
      expect (letter.words, letter.color) == (needle_name(id), "needle{id % 6}")
      expect label.words == "{count} {holder}"

      // A dashed line makes a stroke for each loop.
      [_, _, length, dash, space] = strokes[id].outline[..] else panic("it's one dashed line")
      expect rounded(length / (dash + space)) == count

      // From the right side, the yarn reaches a needle's loops from right to left.
      loops = place.map(index => ring[index].loops) else []
      moment = shown.model.moments[at]
      in_order = if moment.is_right_side { loops.reversed() } else { loops }
      expect ticks_over(frame, strokes[id])
        == in_order.map(held => moment.waiting.count(wrapped => wrapped == held))
    }
  }
}

test "after every step of a sock, each lettered needle has the model's count and holder" {
  expect_the_models_needles(small_sock)
}

test "after every step of a wrapped heel, the model's wraps are marked on their own stitches" {
  expect_the_models_needles(small_wrapped_heel)
}

test "after every step of any lesson, each lettered needle has the model's count and holder" (
  seed: u64,
) {
  set_time_limit(120s)
  expect_the_models_needles(teacher.directions(seed, 30))
}

test "from any line of a heel, the needles open with the model's counts and wraps" {
  set_time_limit(120s)
  source = each(small_sock, small_wrapped_heel)
  expect_the_models_needles(source, each(2..=source.lines().size))
}

test "from a later line of any lesson, the needles open with the model's counts and wraps" (
  seed: u64,
) {
  set_time_limit(120s)
  source = teacher.directions(seed, 30)
  expect_the_models_needles(source, screening.later_line(source, seed))
}
