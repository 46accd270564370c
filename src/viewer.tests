// Plays a film as a browser would, so that tests can ask what's on the screen.
import html
import ./film
import ./lesson
import ./notation

pub fn film_of(source: Str) -> Text {
  pattern = notation.parse(source)
  film.draw(pattern, lesson.play(pattern))
}

// The tags and words of one panel that are showing at a time in milliseconds.
pub fn showing(svg: Str, panel: Str, time: Int) -> List<html.Token> {
  inside = svg.cut_text("<g id='{panel}'").1 else panic("the film has no such panel")
  var visible = List<html.Token>(), groups = List<Bool>()
  for token in html.tokenizer("<g" + inside) {
    match token {
      :start(tag) if tag.name == "g" => groups.push(tag.get("display") != "none")
      :end(name) if name == "g" => _ = groups.pop()
      :start(tag) if tag.name == "set" => if is_active(tag, time) {
        groups[groups.size - 1] = tag.get("to") != "none"
      }
      else => if groups.all(is_shown => is_shown) { visible.push(token) }
    }

    if groups.is_empty() { break }
  }

  visible
}

fn is_active(set: html.Tag, time: Int) -> Bool {
  times(set, "begin").count(begin => begin <= time) > times(set, "end").count(end => end <= time)
}

fn times(tag: html.Tag, name: Str) -> List<Int> {
  list = tag.get(name) else panic("a set has both of its times")
  list.split(';').map(time => time.trim_suffix("ms").to_int() else panic("a time is in whole ms"))
}

// The words in a panel, with a bar between the pieces.
pub fn words(svg: Str, panel: Str, time: Int) -> Text {
  showing(svg, panel, time)
    .filter_map(token => if token is :text(text) and not text.is_blank() { text } else { none })
    .join("|")
}

pub const long_after = 1_000_000_000

// The shapes in a panel, each with its class, as in "loop.round".
pub fn shapes(svg: Str, panel: Str, time: Int) -> List<Text> {
  showing(svg, panel, time).filter_map(token => {
    :start(tag) = token else return none
    name = try (tag.get("href") else if tag.name == "path" { "path" } else { none })
    "{name.trim_prefix("#")}.{tag.get("class") else ""}"
  })
}
