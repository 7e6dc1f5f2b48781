// Words a mistake in a job's or a factory's file. The json module's own message has a * in place of
// an entry's name, so the entry is found here, from the offset of the value that was refused.

import json
import ../fabrication { PanelPrice, find_second_price }
import ./spans { Span, members, top_start, trail_to }

// What a table's entries are called, by the table's path in either file.
table entry_kind(path: Str) -> Str? {
  "parts"               => "part"
  "have.parts"          => "have: part"
  "fabrication.panels"  => "panel"
  "fabrication.classes" => "class"
  "assembly.packages"   => "package"
  "assembly.packagings" => "packaging"
  "tests"               => "test"
  "rushes"              => "rush"
  else                  => none
}

// A field that's missing has no offset of its own, so the offset is then its object's.
data Mistake { offset: Size, reason: Text, missing_field: Text? = none }

// `error` has to come from decoding `source`.
pub fn describe(error: json.Error, source: [u8]) -> Text {
  mistake = mistake_of(error, source) else return "{error}"
  exact = if error.cause == :invalid { broken_rule(source, mistake.offset) } else { none }
  (exact else mistake).in_entry(source) else "{error}"
}

// Returns none if the file isn't JSON. After a stray quote or brace, there's no telling which entry
// an offset is in. The error's cause can't settle that, since half of a surrogate pair is reported
// ahead of a later syntax error.
fn mistake_of(error: json.Error, source: [u8]) -> Mistake? {
  if json.find_read_error<json.RawJson>(source) is not none { return none }
  missing_field = if error.cause == :missing { error.path.split('.').last() } else { none }
  Mistake { offset: try error.offset, reason: "{error.reason}", missing_field }
}

// A rule about prices or lots refuses a whole table or job, in fixed words. If the value at
// `offset` is one of those, this finds a price or a part that breaks the rule.
fn broken_rule(source: [u8], offset: Size) -> Mistake? {
  trail = trail_to(source, offset)
  match trail.map(span => span.name() else "") {
    [] => stray_part(source)
    ["fabrication"] => unlisted_panel(trail[0], source)
    ["fabrication", "classes", _, "prices"] => second_price(trail[3], source)
    else => none
  }
}

fn stray_part(source: [u8]) -> Mistake? {
  job = members(source, top_start(source))
  have = try job.first_where(field => field.name() == "have")
  parts = try job.first_where(field => field.name() == "parts")
  listed = Set.of(members(source, parts.start).map(part => part.name()))
  mine = members(source, (try have.get("parts", source)).start)
  stray = try mine.first_where(part => not listed.has(part.name()))
  Mistake { offset: stray.start, reason: "isn't on the parts list" }
}

fn second_price(list: Span, source: [u8]) -> Mistake? {
  prices = try json.try_decode<List<PanelPrice>>(list.written(source))
  at = try find_second_price(prices)
  row = members(source, list.start)[at]
  layers = prices[at].layers.with_noun("layer", "layers")
  panel = (try row.get("panel", source)).written(source)
  Mistake { offset: row.start, reason: "is a second price for {layers} on the panel {panel}" }
}

fn unlisted_panel(shop: Span, source: [u8]) -> Mistake? {
  panels = members(source, (try shop.get("panels", source)).start)
  listed = Set.of(panels.filter_map(panel => panel.name()))
  for class in members(source, (try shop.get("classes", source)).start) {
    for price in members(source, (try class.get("prices", source)).start) {
      panel = try price.get("panel", source)
      written = panel.written(source)
      if not listed.has(try json.unquote(written)) {
        return Mistake { offset: panel.start, reason: "{written} isn't in the list of panels" }
      }
    }
  }

  none
}

// Returns none if the mistake isn't inside an entry.
fn Mistake.in_entry(self, source: [u8]) -> Text? {
  trail = trail_to(source, @offset)
  for depth, span in trail {
    kind = entry_kind(trail[..depth].filter_map(outer => outer.name()).join(".")) else continue
    :name(name) = span.step else return none
    field = field_path(trail[depth + 1..], @missing_field)
    place = if field.is_empty() { "" } else { ", field \"{field}\"" }
    return "{kind} \"{name}\"{place}: {@reason_with_line(source)}"
  }

  none
}

fn field_path(trail: [Span], missing_field: Text?) -> Text {
  var path = ""
  for span in trail {
    match span.step {
      :name(name) => path.add(".{name}")
      :index(at) => path.add("[{at}]")
    }
  }

  if missing_field is some(name) { path.add(".{name}") }
  path.trim_prefix(".")
}

fn Mistake.reason_with_line(self, source: [u8]) -> Text {
  if @reason.starts_with("line ") { return @reason }  // An unknown field's reason has its own.
  "line {source[..@offset].count(byte => byte == '\n') + 1}: {@reason}"
}
