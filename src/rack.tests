import ./screening { small_sock }
import ./teacher
import ./viewer { film_of, long_after, panel, rounded, words }

test "the rack counts each needle's loops as they move" {
  film = film_of("co 2, spare, co 3, next, k1")
  expect words(film, "rack", 0) == "A|0 left hand|B|0 right hand"
  expect words(film, "rack", 6000) == "A|0 left hand|B|2 right hand"
  expect words(film, "rack", 12240) == "A|0 left hand|B|2 resting|C|1 right hand"
  expect words(film, "rack", long_after) == "A|1 right hand|B|1 left hand|C|3 resting"
}

test "a needle that's put aside empty is spare" {
  film = film_of("co 2, spare, co 3, gather, k2tog")
  expect words(film, "rack", long_after) == "A|0 spare|B|0 left hand|C|4 right hand"
}

fn expect_the_models_needles(source: Str) {
  shown = screening.of(source)
  rack = panel(shown.film, "rack")
  var needles_used = 2
  for (at, time) in shown.pauses() {
    ring = shown.model.moments[at].needles
    for needle in ring { needles_used = max(needles_used, needle.id + 1) }
    frame = rack.at(time)
    labels = frame.filter(seen => seen.name == "words")
    strokes = frame.filter(seen => seen.class == "strokes")
    expect labels.size == 2 * needles_used and strokes.size == needles_used

    for id in 0..needles_used {
      place = ring.find_where(needle => needle.id == id)
      count = place.map(index => ring[index].loops.size) else 0
      holder = match place {
        none => "spare"
        some(0) => "left hand"
        some(index) => if index == ring.size - 1 { "right hand" } else { "resting" }
      }

      (letter, label) = (labels[2 * id], labels[2 * id + 1])
      expect (letter.words, letter.color) == (needle_name(id), "needle{id % 6}")
      expect label.words == "{count} {holder}"

      // A dashed line makes a stroke for each loop.
      [_, _, length, dash, space] = strokes[id].outline[..] else panic("it's one dashed line")
      expect rounded(length / (dash + space)) == count
    }
  }
}

test "after every step of a sock, each lettered needle has the model's count and holder" {
  expect_the_models_needles(small_sock)
}

test "after every step of any lesson, each lettered needle has the model's count and holder" (
  seed: u64,
) {
  set_time_limit(120s)
  expect_the_models_needles(teacher.directions(seed, 30))
}
