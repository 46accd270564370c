// Small pieces of animated SVG. Html refuses data in an animation's timing, so these are plain
// Text, and anything that a teacher wrote has to go through `escape`.
import markup

pub fn escape(text: Str) -> Text {
  escaped: Html = "{text}"
  escaped.xml()
}

// One decimal place is finer than a pixel.
pub fn number(value: F64) -> Text {
  text = value.to_fixed(1)
  text.trim_suffix(".0")
}

pub fn label(class: Str, x: Int, y: Int, text: Str) -> Text {
  "<text class='{class}' x='{x}' y='{y}'>{escape(text)}</text>"
}

// Shows `content` between two times in milliseconds, or from the first onward. What's left at the
// end is visible by default, so a viewer that can't animate shows the last frame.
pub fn shown(from: Int, until: Int?, content: Str) -> Text {
  if until is some(end) {
    if end <= from { return "" }
    return "<g display='none'><set attributeName='display' to='inline' begin='{from}ms' end='{end}ms'/>{content}</g>\n"
  }

  if from == 0 { return "{content}\n" }
  "<g><set attributeName='display' to='none' begin='0ms' end='{from}ms'/>{content}</g>\n"
}

// Shows one thing at a time, each until the next one replaces it.
pub type Slides { finished: Text = "", since: Int = 0, current: Text = "" }

pub fn Slides.new() -> Slides { Slides {} }

pub fn Slides.show(edit self, time: Int, content: Str) {
  if content == @current { return }
  if not @current.is_empty() { @finished.add(shown(@since, time, @current)) }
  @since = time
  @current = content
}

pub fn Slides.finish(take self) -> Text { @finished + shown(@since, none, @current) }

expect escape("<k1> & \u{1}") == "&lt;k1&gt; &amp; \u{fffd}"
expect [2.0, 2.26, 20.0].map(value => number(value)) == ["2", "2.3", "20"]

test "a slide that's shown again isn't written again" {
  var slides = Slides()
  for (time, content) in [(0, "a"), (5, "a"), (7, "b"), (7, "c")] { slides.show(time, content) }
  expect slides.finish() == shown(0, 7, "a") + shown(7, none, "c")
}
