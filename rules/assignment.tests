// Each requirement and each part has a number of its own.
fn assigned(candidates: [List<Size>]) -> List<Size?> {
  required = Groups(List.filled_by(candidates.size, i => "R{i}"))
  installed = Groups(["A", "B", "C", "D"])
  assign(Puzzle { required, installed, candidates })
}

test "a part meets only one requirement, and the earlier one has it" {
  expect assigned([[0], [0]]) == [0, none]
}

test "a requirement gives up its part when it can use another" {
  expect assigned([[0, 1], [0]]) == [1, 0]
  expect assigned([[0, 1], [1, 2], [2, 3], [0]]) == [1, 2, 3, 0]
}

test "a requirement that can't be met doesn't stop a later one" {
  expect assigned([[0], [], [0], [0, 1]]) == [0, none, none, 1]
}

test "an exact part goes to its own requirement first" {
  required = Groups(["A", "B"])
  installed = Groups(["B"])
  expect assign(Puzzle { required, installed, candidates: [[0], [0]] }) == [none, 0]
}

test "only as many copies move as have to" {
  required = Groups(["A", "A", "B"])
  installed = Groups(["C", "D", "C", "D"])
  expect assign(Puzzle { required, installed, candidates: [[0, 1], [0]] }) == [1, 2, 0]
}

expect assigned([]).is_empty()

type Candidates = List<List<Part>> where it.size <= 7
type Part = Size where it < 6

fn most_met(candidates: [List<Size>], taken: [Size]) -> Int {
  parts = candidates.first() else return 0
  var best = most_met(candidates[1..], taken)
  for part in Set.of(parts) {
    if not taken.has(part) {
      best = max(best, 1 + most_met(candidates[1..], taken + [part]))
    }
  }

  best
}

test "as many requirements are met as by trying every choice" (drawn: Candidates) {
  candidates = drawn.map(parts => parts.map(part => Size(part)))
  required = Groups(List.filled_by(candidates.size, i => "P{i}"))
  installed = Groups(List.filled_by(6, i => "P{i}"))
  chosen = assign(Puzzle { required, installed, candidates })
  expect chosen.count(choice => choice is not none) == most_met(candidates, [])
}
