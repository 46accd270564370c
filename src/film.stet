// Lays the panels out in one animated SVG.
import ./captions
import ./closeup
import ./lesson { Lesson }
import ./looks
import ./notation { Pattern }
import ./overview
import ./pacing { Beat }
import ./rack
import ./start
import ./svg { escape, label }

const style: Str = embed "film.css"
const shapes: Str = embed "shapes.svg"
const controls: Str = embed "controls.js"

// The picture opens at `from_line` of the directions, with the steps before that already done.
pub fn draw(pattern: Pattern, lesson: Lesson, from_line: Int = 1) -> Text {
  beats = pacing.schedule(lesson.steps, start.steps_before(lesson, pattern, from_line))
  loop_looks = looks.of_loops(lesson)
  end = if beats.last() is some(beat) { beat.end() } else { 0 }
  [
    "<svg xmlns='http://www.w3.org/2000/svg' viewBox='0 0 1280 800'>",
    "<title>{escape(pattern.title)}</title>",
    "<style>\n{style}</style>",
    "<defs>\n{shapes}</defs>",
    "<rect class='page' width='1280' height='800'/>",
    heading(pattern.title),
    panel("directions", 24, 68, 1232, 56, captions.directions(pattern, lesson, beats, end)),
    panel("hands", 24, 136, 580, 384, closeup.draw(lesson, beats, loop_looks)),
    panel("commentary", 24, 532, 580, 228, captions.commentary(pattern, lesson, beats, end)),
    panel("fabric", 620, 136, 636, 488, overview.draw(lesson, beats, loop_looks)),
    panel("rack", 620, 636, 636, 124, rack.draw(lesson, beats)),
    timeline(beats, end),
    "<script><![CDATA[\n{controls}]]></script>",
    "</svg>\n",
  ].join("\n")
}

// A long title is set smaller, to keep clear of the hint on its right.
fn heading(title: Str) -> Text {
  size = min(30, 1400.ceil_div(max(title.char_count(), 1)))
  "<text class='title' x='24' y='48' font-size='{size}'>{escape(title)}</text>"
}

// A progress bar, with a mark where each new maneuver begins.
fn timeline(beats: [Beat], end: Int) -> Text {
  if end == 0 { return "<g id='seek' data-seconds='0'/><g id='hint'/>" }

  var text = "<rect class='track' x='24' y='777' width='1232' height='6' rx='3'/>"
    + "<rect class='progress' x='24' y='777' width='1232' height='6' rx='3'>"
    + "<animate attributeName='width' from='0' to='1232' dur='{end}ms'/></rect>\n"
  for beat in beats {
    if beat.pace == :slow {
      text.add("<circle class='new-mark' cx='{24 + 1232 * beat.start / end}' cy='780' r='5'/>")
    }
  }

  text
    + "<rect id='seek' x='24' y='766' width='1232' height='28' data-seconds='{F64(end) / 1000.0}'/>"
    + "<g id='hint'>{label("note end", 1256, 46, "Click or press space to pause. The bar and ← → skip.")}</g>"
}

// A panel has its own coordinates, and clips whatever falls outside it. It isn't a nested <svg>,
// since browsers give one of those its own clock, which the controls wouldn't reach.
fn panel(id: Str, x: Int, y: Int, width: Int, height: Int, content: Str) -> Text {
  "<clipPath id='{id}-clip'><rect width='{width}' height='{height}' rx='10'/></clipPath>"
    + "<g id='{id}' transform='translate({x} {y})' clip-path='url(#{id}-clip)'>"
    + "<rect class='panel' x='0.5' y='0.5' width='{width - 1}' height='{height - 1}' rx='10'/>\n"
    + "{content}</g>"
}
