// An assembly may have thousands of copies of one part, such as a rivet. A check's time and memory
// have to grow in step with their number, so each case here runs under a limit on both.

import interchange { Assembly, Entry, Report, check }
import random
import tasks
import ./limited { passes }

type Catalog = Map<Text, Entry>

fn copies(count: Size, part: Str) -> List<Text> { List.filled(count, copy part) }

fn check_one(required: [Text], installed: [Text], catalog: Catalog) -> Report {
  fleet = [Assembly { name: "panel", installed }]
  check(required, fleet, part => catalog.get(part) else Entry {})[0]
}

// The R4s could go to either requirement, but only they will do for the R3s.
fn rivets_of_two_ages() -> Bool {
  var catalog = Catalog()
  for n in 1..4 { catalog["R{n}"] = Entry { replaced_by: ["R{n + 1}"] } }

  required = copies(2_000, "R1") + copies(2_000, "R3")
  check_one(required, copies(2_000, "R4") + copies(2_000, "R2"), catalog).is_compliant()
}

fn identical_rivets() -> Bool {
  check_one(copies(20_000, "R1"), copies(20_000, "R1"), Catalog()).is_compliant()
}

fn rivets_with_many_restrictions() -> Bool {
  var catalog = Catalog()
  catalog["R1"] = Entry { incompatible_with: List.filled_by(50_000, i => "X{i}") }
  check_one([], copies(200_000, "R1") + ["X7"], catalog).forbidden_pairs.size == 1
}

const number_count = 12
const scale = 2_000

// A part is only replaced by some of the next few, so there are long chains and no cycles. Its
// restrictions are mostly about parts that aren't installed, as in a real catalog.
fn draw_catalog(edit rng: random.Rng) -> Catalog {
  var catalog = Catalog()
  for number in 0..number_count {
    var entry = Entry { incompatible_with: List.filled_by(rng.below(20_000), i => "X{i}") }
    entry.incompatible_with.push("P{rng.below(number_count)}")
    for newer in number + 1..min(number + 4, number_count) {
      if rng.below(2) == 0 { entry.replaced_by.push("P{newer}") }
    }

    catalog["P{number}"] = entry
  }

  catalog
}

fn draw_parts(edit rng: random.Rng) -> List<Text> {
  List.filled_by(10 + rng.below(20), _ => "P{rng.below(number_count)}")
}

// The copies of a part may be listed together, or scattered among the others.
fn scaled_up(edit rng: random.Rng, parts: [Text]) -> List<Text> {
  var all = parts.flat_map(part => copies(scale, part))
  if rng.below(3) == 0 { rng.shuffle(edit all) }
  all
}

// With many of everything, that many times as many parts are missing, and the same pairs are
// forbidden as with two of everything.
fn scales_up(seed: Int) -> Bool {
  var rng = random.new(seed)
  catalog = draw_catalog(edit rng)
  required = draw_parts(edit rng)
  installed = draw_parts(edit rng)
  small = check_one(required + required, installed + installed, catalog)
  large = check_one(scaled_up(edit rng, required), scaled_up(edit rng, installed), catalog)
  large.missing_parts().size * 2 == small.missing_parts().size * scale
    and Set.of(large.forbidden_pairs) == Set.of(small.forbidden_pairs)
}

fn main() -> u8 {
  limits = tasks.Limits { cpu: :total(5s), memory: 256 << 20 }
  var results: List<Bool> = [
    passes("rivets of two ages", limits, rivets_of_two_ages),
    passes("identical rivets", limits, identical_rivets),
    passes("rivets with many restrictions", limits, rivets_with_many_restrictions),
  ]

  for seed in 0..40 {
    results.push(passes("drawn case {seed}", limits, () => scales_up(seed)))
  }

  if results.has(false) { 1 } else { 0 }
}
