import ./viewer { film_of }

test "the timeline is as long as the lesson, and marks each new maneuver" {
  film = film_of("co 1, turn, k1, turn")
  expect film.contains("data-seconds='18.9'") and film.contains("dur='18900ms'")
  expect film.split_text("<circle class='new-mark' cx='")
      .list()[1..]
      .map(rest => "{rest.cut('\'').0}")
    == ["24", "415", "806"]
}
