import ./viewer { film_of, long_after, words }

test "the rack counts each needle's loops as they move" {
  film = film_of("co 2, spare, co 3, next, k1")
  expect words(film, "rack", 0) == "A|0 left hand|B|0 right hand"
  expect words(film, "rack", 6000) == "A|0 left hand|B|2 right hand"
  expect words(film, "rack", 12240) == "A|0 left hand|B|2 resting|C|1 right hand"
  expect words(film, "rack", long_after) == "A|1 right hand|B|1 left hand|C|3 resting"
}

test "a needle that's put aside empty is spare" {
  film = film_of("co 2, spare, co 3, gather, k2tog")
  expect words(film, "rack", long_after) == "A|0 spare|B|0 left hand|C|4 right hand"
}
