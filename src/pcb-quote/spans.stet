// Finds where each value is in a JSON file, and how its name is spelled there. The json module
// gives neither: its errors cut a long name short, and it decodes the names that it reads.
// Everything here takes a file that the json module has found to be valid JSON.

import json

const order_mark = "\u{FEFF}"
const blanks = ascii_set(" \t\r\n")
const separators = ascii_set(" \t\r\n,:")

// What a number, true, false or null is made of.
const word_bytes = ascii_set_where(c => c is '0'..='9' | 'a'..='z' | 'E' | '+' | '-' | '.')

// A name is kept as it's written, escapes and all, but without its quotes.
pub type Step = name(Text) | index(Size)

// One value, with the step that leads to it from its parent, and its byte offsets in the file.
pub data Span { step: Step, start: Size, end: Size }

// Returns where the file's top value starts.
pub fn top_start(source: [u8]) -> Size {
  source.skip(if source.starts_with(order_mark) { order_mark.size } else { 0 }, blanks)
}

// Returns the values that hold an offset, outermost first, leaving out the file's top value. A name
// counts as part of its value.
pub fn trail_to(source: [u8], offset: Size) -> List<Span> {
  var trail = List<Span>()
  var start = top_start(source)
  while start < offset {
    inner = members(source, start).first_where(span => offset < span.end) else break
    start = inner.start
    trail.push(inner)
  }

  trail
}

// Returns the members of the object or the items of the list at `start`. Any other value has none.
pub fn members(source: [u8], start: Size) -> List<Span> {
  if source[start] is not '{' | '[' { return [] }

  var spans = List<Span>(), at = source.skip(start + 1, blanks)
  while source[at] is not '}' | ']' {
    var step: Step = :index(spans.size)
    if source[start] == '{' {
      name_end = string_end(source, at)
      step = :name(source[at + 1..name_end - 1].utf8_lossy())
      at = source.skip(name_end, separators)
    }

    end = value_end(source, at)
    spans.push(Span { step, start: at, end })
    at = source.skip(end, separators)
  }

  spans
}

// Returns the member of an object that has this name.
pub fn Span.get(self, name: Str, source: [u8]) -> Span? {
  members(source, @start).first_where(member => member.name() == name)
}

pub fn Span.written(self, source: [u8]) -> Text { source[@start..@end].utf8_lossy() }

// Returns the member's name with its escapes decoded, or none for an item of a list.
pub fn Span.name(self) -> Text? {
  :name(written) = @step else return none
  json.unquote("\"{written}\"")
}

fn string_end(source: [u8], start: Size) -> Size {
  var at = start + 1
  while source[at] != '"' {
    at += if source[at] == '\\' { 2 } else { 1 }
  }

  at + 1
}

fn value_end(source: [u8], start: Size) -> Size {
  if source[start] is not '"' | '{' | '[' { return source.skip(start, word_bytes) }

  var at = start, depth = 0
  loop {
    if source[at] is '{' | '[' { depth += 1 }
    if source[at] is '}' | ']' { depth -= 1 }
    at = if source[at] == '"' { string_end(source, at) } else { at + 1 }
    if depth == 0 { return at }
  }
}
