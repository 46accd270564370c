// Small pieces of animated SVG. Html refuses data in an animation's timing, so these are plain
// Text, and anything that a teacher wrote has to go through `escape`.
import markup

pub fn escape(text: Str) -> Text {
  escaped: Html = "{text}"
  escaped.xml()
}

// One decimal place is finer than a pixel.
pub fn number(value: F64) -> Text {
  text = value.to_fixed(1)
  text.trim_suffix(".0")
}

pub fn label(class: Str, x: Int, y: Int, text: Str) -> Text {
  "<text class='{class}' x='{x}' y='{y}'>{escape(text)}</text>"
}

// Shows `content` between two times in milliseconds, or from the first onward. What's left at the
// end is visible by default, so a viewer that can't animate shows the last frame.
pub fn shown(from: Int, until: Int?, content: Str) -> Text {
  if until is some(end) {
    return if end <= from { "" } else { shown_during([(from, end)], content) }
  }

  if from == 0 { return "{content}\n" }
  "<g><set attributeName='display' to='none' begin='0ms' end='{from}ms'/>{content}</g>\n"
}

fn shown_during(spans: [(Int, Int)], content: Str) -> Text {
  begin = spans.map(span => "{span.0}ms").join(";")
  end = spans.map(span => "{span.1}ms").join(";")
  "<g display='none'><set attributeName='display' to='inline' begin='{begin}' end='{end}'/>{content}</g>\n"
}

// Shows one thing at a time, each until the next one replaces it. A slide that comes back is only
// written once, with all of its times.
pub type Slides { past: Map<Text, List<(Int, Int)>> = Map(), since: Int = 0, current: Text = "" }

pub fn Slides.new() -> Slides { Slides {} }

pub fn Slides.show(edit self, time: Int, content: Str) {
  if content == @current { return }
  if time > @since and not @current.is_empty() {
    @past.get_or_insert(@current, []).push((@since, time))
  }

  @since = time
  @current = content
}

pub fn Slides.finish(self) -> Text {
  @past.map((content, spans) => shown_during(spans, content)).join("")
    + shown(@since, none, @current)
}

// A value that changes over time. It holds still except during its glides.
pub type Track { keys: List<(Int, Text)> }

pub fn Track.new(time: Int, value: Str) -> Track { Track { keys: [(time, value)] } }

// Glides have to be added in order. One that's over by time 0 just sets the value to open with.
pub fn Track.glide(edit self, from: Int, until: Int, value: Str) {
  (last_time, last_value) = @keys[@keys.size - 1]
  if from < last_time or until < from { panic("a track's glides are in order") }
  if from > last_time { @keys.push((from, last_value)) }
  if until == 0 { @keys.clear() }
  @keys.push((until, value))
}

// Puts `content` in a group whose transform of this kind, such as "scale", follows the track.
pub fn Track.around(self, kind: Str, content: Str) -> Text {
  motion = @animation("animateTransform attributeName='transform' type='{kind}'")
  "<g transform='{kind}({@last()})'>{motion}{content}</g>"
}

pub fn Track.fading(self, content: Str) -> Text {
  "<g opacity='{@last()}'>{@animation("animate attributeName='opacity'")}{content}</g>"
}

// A path whose outline follows the track.
pub fn Track.path(self) -> Text {
  "<path d='{@last()}'>{@animation("animate attributeName='d'")}</path>"
}

fn Track.last(self) -> Str { @keys[@keys.size - 1].1 }

fn Track.animation(self, opening: Str) -> Text {
  begin = @keys[0].0
  length = @keys[@keys.size - 1].0 - begin
  if length == 0 { return "" }

  times = @keys.map(key => (F64(key.0 - begin) / F64(length)).to_fixed(6)).join(";")
  values = @keys.map(key => key.1).join(";")
  "<{opening} begin='{begin}ms' dur='{length}ms' keyTimes='{times}' values='{values}'/>"
}

expect escape("<k1> & \u{1}") == "&lt;k1&gt; &amp; \u{fffd}"
expect [2.0, 2.26, 20.0].map(value => number(value)) == ["2", "2.3", "20"]

test "a slide that's shown again isn't written again" {
  var slides = Slides()
  for (time, content) in [(0, "a"), (5, "a"), (7, "b"), (7, "c"), (8, "a"), (9, "d")] {
    slides.show(time, content)
  }

  expect slides.finish()
    == shown_during([(0, 7), (8, 9)], "a") + shown(7, 8, "c") + shown(9, none, "d")
}

test "a track holds still between its glides, and rests at its last value" {
  var track = Track(100, "0")
  track.glide(150, 300, "7")
  expect track.around("translate", "x")
    == "<g transform='translate(7)'><animateTransform attributeName='transform' type='translate' "
      + "begin='100ms' dur='200ms' keyTimes='0.000000;0.250000;1.000000' values='0;0;7'/>x</g>"
}

test "glides that are over when the picture opens aren't played" {
  var track = Track(0, "1")
  track.glide(0, 0, "2")
  track.glide(0, 0, "3")
  expect track.fading("x") == "<g opacity='3'>x</g>"
  track.glide(0, 100, "4")
  expect track.fading("x").contains("keyTimes='0.000000;1.000000' values='3;4'")
}
