// The panel that shows every needle, with a stroke for each live loop on it, and a tick over that
// for each of its wraps.
import ./fabric { NeedleId, needle_name }
import ./lesson { Lesson }
import ./pacing { Beat, change_time }
import ./svg { Slides, label, number }
import ./ticks

const width = 636
const height = 124

// A needle's holder and its number of loops, from a moment on.
data State { time: Int, needle: NeedleId, holder: Holder, count: Int }

table Holder | words: Str {
  left_hand  | "left hand"
  right_hand | "right hand"
  work       | "resting"
  nobody     | "spare"
}

// The class that gives a needle its color, here and in the other panels.
pub fn needle_class(needle: NeedleId) -> Text { "needle{needle % 6}" }

pub fn draw(lesson: Lesson, beats: [Beat]) -> Text {
  history = states(lesson, beats)
  most = history.map(state => state.count).max() else panic("the knitter starts with two needles")
  pitch = min(8.0, 150.0 / F64(max(most, 1)))
  var needles = lesson.knitter.fabric.needles.map(_ => Slides())
  for state in history { needles[state.needle].show(state.time, loops(state, pitch)) }

  wraps = ticks.draw(lesson, beats)

  // The needles stand in two columns, which shrink if there are more than three rows.
  rows = max(needles.size.ceil_div(2), 3)
  var text = "<g transform='scale({3.0 / F64(rows)})'>"
  for needle, slides in needles {
    text.add(
      "<g class='{needle_class(needle)}' transform='translate({needle % 2 * width / 2} {26 + needle / 2 * (height - 16) / 3})'>"
    )
    text.add(slides.finish())
    if not wraps[needle].is_empty() {
      text.add("<g transform='translate(50) scale({pitch} 1)'>{wraps[needle]}</g>")
    }

    text.add("</g>")
  }

  text + "</g>"
}

fn states(lesson: Lesson, beats: [Beat]) -> List<State> {
  var history = List<State>(), before = List<NeedleId>()
  for scene in lesson.scenes {
    time = pacing.scene_start(scene, beats)
    var left = State {
      time,
      needle: scene.left.needle,
      holder: :left_hand,
      count: scene.left.count,
    }

    var right = State {
      time,
      needle: scene.right.needle,
      holder: :right_hand,
      count: scene.right.count,
    }

    // A needle that was in a hand is spare, unless one of the states after this says otherwise.
    for needle in before {
      history.push(State { time, needle, holder: :nobody, count: 0 })
    }

    for (needle, count) in scene.resting {
      history.push(State { time, needle, holder: :work, count })
    }

    history.extend([left, right])
    before = [left.needle, right.needle]

    for at in scene.first_step..scene.end_of_stitches {
      maneuver = lesson.steps[at].maneuver
      moment = change_time(maneuver, beats[at])
      left = State { ..left, time: moment, count: left.count - maneuver.takes }
      right = State { ..right, time: moment, count: right.count + Int(maneuver != :bind_off) }
      history.extend([left, right])
    }
  }

  history
}

fn loops(state: State, pitch: F64) -> Text {
  length = number(F64(state.count) * pitch)
  dashes = "{(pitch * 0.6).to_fixed(3)} {(pitch * 0.4).to_fixed(3)}"
  "<use href='#small-needle'/><path class='strokes' d='M50 0h{length}' stroke-dasharray='{dashes}'/>"
    + label("letter", 14, 6, needle_name(state.needle))
    + label("small", 218, 5, "{state.count} {state.holder.words}")
}
