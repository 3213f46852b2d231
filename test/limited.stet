// Runs one case of a script under limits on time and memory.

import tasks

// Prints how long the case took, or why it didn't pass.
pub fn passes<E: Copy>(
  name: Str,
  limits: tasks.Limits,
  is_right: concurrent fn() -> Bool fails E,
) -> Bool fails E {
  start = Clock.monotonic()
  was_right = tasks.isolated(limits: limits, is_right) catch tasks.StopReport(stop) {
    Console.print("{name}: {stop}")
    return false
  }

  Console.print(
    if was_right { "{name}: {Clock.monotonic() - start}" } else { "{name}: wrong answer" }
  )
  was_right
}
