import pcb_quote { Job }

const long_name = "Capacitor, ceramic, 100 nF, 50 V, X7R, ".repeat(4)

// Names as a file spells them. Some look like paths, tables or JSON, and two differ only at the
// end.
const names: List<Text> = [
  "R1",
  "R1.pins",
  "R1.offers[0]",
  "parts",
  "",
  `1/4\" jack }, \\`,
  `4.7 \u00b5F`,
  "10 µF",
  long_name + "0402",
  long_name + "0603",
]

// Each is a change to a good part, with the field and the words of the message that it should get.
table Fault | from: Str     | to: Str               | field: Str       | words: Str {
  range     | `"pins": 2`   | `"pins": 0`           | "pins"           | "must be at least 1"
  kind      | `"0402"`      | `[{"R1": "]"}]`       | "package"        | "must be a string"
  missing   | `, "each": 1` | ""                    | "offers[0].each" | "is needed"
  unknown   | `"each": 1`   | `"each": 1, "R1": {}` | "offers[0].R1"   | "isn't allowed here"
  repeated  | `"top": 1`    | `"top": 1, "top": 1`  | "top"            | "appears twice"
  unplaced  | `"top": 1`    | `"top": 0`            | ""               | "has to be placed"
}

const good_part =
  `{"package": "0402", "pins": 2, "top": 1, "offers": [{"packaging": "", "each": 1}]}`

fn job_with(parts: [Text]) -> Text {
  `{"board": {"size": {"width": 1, "height": 1}, "layers": 2, `
    + `"smallest": {"trace": 1, "spacing": 1, "drill": 1}}, "quantities": [1], "parts": {`
    + "\n{parts.join(",\n")}\n}}"
}

type Name = Int where 0 <= it < 10

test "the part that's named has the mistake that's reported" (drawn: List<(Name, Fault?)>) {
  parts = Map.of_pairs(drawn).map((at, fault) => (names[at], fault))
  source = job_with(parts.map(((name, fault)) => {
    body = if fault is some(change) { good_part.replace(change.from, change.to) } else { good_part }
    "\"{name}\": {body}"
  }))

  _ = json.decode_strict<Job>(source) catch e {
    message = describe(e, source)
    expect any at, part in parts {
      part.1 is some(fault) and is_about(message, part.0, fault, line: at + 2)
    }

    return
  }

  expect parts.all(((_, fault)) => fault is none)
}

fn is_about(message: Str, name: Str, fault: Fault, line: Int) -> Bool {
  field = if fault.field.is_empty() { "" } else { ", field \"{fault.field}\"" }
  message.strip_prefix("part \"{name}\"{field}: line {line}: ") is some(reason)
    and reason.contains(fault.words)
}
