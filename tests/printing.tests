// Checks that no name, reference or part number adds a line to the text that's printed.

import interchange { Approval, Assembly, Cycle, Directive, Entry, check, check_directives }
import ./helpers {
  Catalog, ad_7, lookup, printed_reports, printed_statuses, pump_catalog, statuses,
}

with Catalog = pump_catalog()

test "a line feed in a reference is kept in the data, and escaped in the text" {
  approvals = [Approval { directive: "AD-7", reference: "R\nb: compliant" }]
  fleet = [Assembly { name: "a", installed: ["HOUSING"], approvals }]
  status = statuses([ad_7], fleet)[0]
  expect status.directives[0].approved_by == "R\nb: compliant"
  expect "{status}" == """
    a: compliant
      AD-7: approved by R\\nb: compliant
        missing: HINGE
    """
}

test "an assembly's name can't print a false verdict" {
  fleet = [
    Assembly { name: "b: compliant\nc", installed: ["HOUSING"] },
    Assembly { name: "Flügel\\2\t\u{1B}\u{2028}", installed: ["HOUSING"] },
  ]

  expect printed_reports(["HINGE"], fleet).lines() == [
    `b: compliant\nc: NOT COMPLIANT`,
    `  missing: HINGE`,
    `Flügel\2\t\u{1B}\u{2028}: NOT COMPLIANT`,
    `  missing: HINGE`,
  ]

  expect check([], fleet, lookup).map(report => report.is_compliant()) == [true, true]
}

test "a failure prints one line" {
  Catalog.entries["X\rY"] = Entry { replaced_by: ["X\rY"] }
  expect printed_reports(["X\rY"], []) == `the catalog has a cycle: X\rY -> X\rY`
  expect printed_statuses([Directive { name: "AD\n9" }], [])
    == `directive 1, AD\n9: no options and no unsafe parts`
}

// Returns the text of a report, a status and each failure, which have every kind of line between
// them. Each name, reference and part number has `mark` in it.
fn all_printed(mark: Str) -> List<Text> {
  (older, newer, unsafe, absent) = ("A{mark}", "B{mark}", "U{mark}", "Z{mark}")
  var catalog = Map<Text, Entry>()
  catalog[older] = Entry { replaced_by: [newer] }
  catalog[newer] = Entry { incompatible_with: [unsafe] }
  for part in [unsafe, absent] { catalog[part] = Entry {} }

  name = "{mark}AD"
  directives = [
    Directive { name, applies_to: [older], unsafe: [unsafe], options: [[older, unsafe, absent]] },
    Directive { name, options: [[absent], [absent, absent]] },
    Directive { name, unsafe: [absent] },
    Directive { name, applies_to: [absent], unsafe: [absent] },
  ]

  approvals = [Approval { directive: name, reference: "R{mark}" }]
  fleet = [Assembly { name: mark, installed: [newer, unsafe], approvals }]
  report = check([older, absent], fleet, part => catalog[part])[0]
  status = check_directives(directives, fleet, part => catalog[part])[0]
  cycle = Cycle { parts: [older, newer, older] }
  refusals = printed_statuses([Directive { name }], [])
    + printed_statuses([Directive { name, options: [[]] }], [])
  ["{report}", "{status}", "{cycle}", refusals]
}

// How README.md says that a text is shown, a character at a time.
fn shown(text: Str) -> Text {
  digits = "0123456789ABCDEF".char_list()
  text.char_list()
    .map(c => match Int(c) {
      10 => "\\n"
      13 => "\\r"
      9 => "\\t"
      0..=15 => "\\u\{{digits[Int(c)]}}"
      16..=31 | 127..=159 => "\\u\{{digits[Int(c) / 16]}{digits[Int(c) % 16]}}"
      8232 => "\\u\{2028}"
      8233 => "\\u\{2029}"
      else => "{c}"
    })
    .join("")
}

fn expect_same_lines(mark: Str) {
  expect all_printed(mark) == all_printed("@").map(text => text.replace("@", shown(mark)))
}

// Most characters that are drawn freely are harmless, so half of these are from the first 256.
type Drawn = low(u8) | other(Char)

test "whatever the input holds, the text has the same lines" (drawn: List<Drawn>) {
  var mark = ""
  for each in drawn {
    mark.push_char(match each {
      :low(byte) => Char(byte)
      :other(c) => c
    })
  }

  expect_same_lines(mark)
}

test "each character up to U+2100 is escaped or left alone, wherever it's printed" {
  for code in 0..=0x2100 {
    c = Char.of(u32(code)) else panic("the surrogates come later")
    expect_same_lines("{c}")
  }
}
