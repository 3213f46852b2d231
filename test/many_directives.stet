// Checking 2,000 assemblies of 200 parts against 100 directives of a few parts each should take a
// few seconds at most. Each case here runs under a limit on time and memory.

import interchange { Approval, Assembly, Directive, Entry, check_directives }
import tasks
import ./limited { passes }

const line_count = 200

// The parts come in lines, and each is replaced by the next in its line.
fn part(line: Int, age: Int) -> Text { "L{line % line_count}-{age}" }

fn entry(number: Str, line_length: Int) -> Entry {
  (line, rest) = number.cut('-')
  age = rest?.to_int() else panic("each part has an age")
  Entry { replaced_by: if age + 1 < line_length { ["{line}-{age + 1}"] } else { [] } }
}

// Each directive applies to every assembly, and only its last option can be met.
fn directives() -> List<Directive> {
  List.filled_by(100, i => Directive {
    name: "AD-{i}",
    applies_to: [part(i, 0), part(i + 1, 0), part(i + 2, 0)],
    unsafe: [part(i, 0), part(i, 1), part(i + 1, 0)],
    options: [
      [part(i, 1), part(i + 3, 1), part(i + 4, 3)],
      [part(i, 1), part(i + 5, 3), part(i + 6, 1)],
      [part(i, 1), part(i + 7, 0), part(i + 8, 1)],
    ],
  })
}

// Each assembly has a part from every line. In every second assembly, one of them is unsafe.
fn large_fleet(line_length: Int) -> Bool {
  fleet = List.filled_by(2_000, i => Assembly {
    name: "a{i}",
    installed: List.filled_by(
      200,
      line => part(line, if i % 2 == 1 and line == i % 100 { 1 } else { 2 }),
    ),
  })

  statuses = check_directives(directives(), fleet, number => entry(number, line_length))
  statuses.count(status => status.is_compliant()) == 1_000
    and statuses.all(status => status.directives.all(each => each.assessment is not none))
}

// No directive names the rivets, so they should cost no more for a hundred directives than for one.
fn many_copies() -> Bool {
  installed = List.filled(400_000, part(150, 0)) + List.filled_by(200, line => part(line, 2))
  fleet = [Assembly { name: "panel", installed }]
  check_directives(directives(), fleet, number => entry(number, 4))[0].is_compliant()
}

// No assembly meets any directive, and each carries approvals for all of them, after many that name
// no directive in the call.
fn many_approvals() -> Bool {
  approvals =
    List.filled_by(500, i => Approval { directive: "AD-{499 - i}", reference: "AMOC-{i}" })
  installed = List.filled_by(200, line => part(line, 2))
  fleet = List.filled_by(2_000, i => Assembly { name: "a{i}", installed, approvals })
  unmet = directives().map(each => Directive { ..each, options: each.options[..2] })
  check_directives(unmet, fleet, number => entry(number, 4))
    .all(status => status.directives.all(each => each.verdict() == :approved))
}

fn main() -> u8 {
  limits = tasks.Limits { cpu: :total(10s), memory: 1 << 30 }
  results = [
    passes("short lines of replacements", limits, () => large_fleet(4)),
    passes("long lines of replacements", limits, () => large_fleet(500)),
    passes("many copies", limits, many_copies),
    passes("many approvals", limits, many_approvals),
  ]

  if results.has(false) { 1 } else { 0 }
}
