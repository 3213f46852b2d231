test "the work order asks for a replacement, and never for the unsafe part itself" {
  expect main() == 0
  lines = Console.print.calls.map(call => call.args.t)
  expect lines.filter(line => line.starts_with("Right wing, for ")) == [
    "Right wing, for AD-1: remove PUMP-100 (item 1)",
    "Right wing, for AD-1: install PUMP-200",
    "Right wing, for AD-3: remove SEAL-10 (item 2)",
    "Right wing, for AD-3: install a replacement for SEAL-10",
  ]
}
