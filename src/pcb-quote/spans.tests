// The steps to the first @ in a text. It's read as a 1, or as part of a string.
fn steps_to_mark(text: Str) -> List<Step> {
  offset = text.find('@') else panic("the text has a mark")
  trail_to(text.replace("@", "1"), offset).map(span => span.step)
}

test steps_to_mark {
  `@`                                     => []
  `{"a": -1.5E+3, "b": [true, null, @]}`  => [:name("b"), :index(2)]
  `{"a": {"b": [[], {}]}, "c": {"d": @}}` => [:name("c"), :name("d")]
  `{"a": "}],\"\\", "b\"{\u00b5": "x@"}`  => [:name(`b\"{\u00b5`)]
  `{"a": {"b": 1}, "c@": {"d": 1}}`       => [:name("c1")]
  "\u{FEFF}\r\n\{\t\"\"\n:\n[\n@\n]\n}\n" => [:name(""), :index(0)]
}

test "an object's own offset leads to it, and not to its first member" {
  expect trail_to(`{"a": {"b": 1}}`, 6).map(span => span.step) == [:name("a")]
}

// Whether a span and all those inside it are the values that the json module finds.
fn agrees(span: Span, node: json.Node, source: [u8]) -> Bool {
  inner = members(source, span.start)
  expected: List<(Text?, json.Node)> = match node.value() {
    :object(entries) => entries.map(entry => (some(Text(entry.name)), entry.value))
    :list(items) => items.map(item => (none, item))
    else => []
  }

  json.normalize(source[span.start..span.end]) == json.normalize(node.json())
    and inner.size == expected.size
    and every at, member in inner {
      member.name() == expected[at].0 and agrees(member, expected[at].1, source)
    }
}

test "spans agree with the json module" (sample: json.Sample, is_pretty: Bool) {
  written = sample.tree().json()
  source = if is_pretty { json.pretty(written) } else { written }
  top = Span { step: :index(0), start: 0, end: source.size }
  expect agrees(top, json.parse(source).root(), source)
}
