import ./samples { lesson_of }

test "what a lesson keeps grows with its steps, and not with how full its needles are" {
  again = each("turn", "k1, turn", "spare", "k2, turn, p1, turn")
  played = lesson_of("co 500, turn, ({again}) x400")
  expect played.stop is none
  expect played.scenes.sum(scene => scene.left.loops.size + scene.right.loops.size)
    < 20 * played.steps.size
}
