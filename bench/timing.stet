// How the benchmark and the programs in load/ time their work.

// Calls `run` this many times, with the numbers from 1. Prints how long that took, and returns it.
pub fn time_runs<E>(caption: Str, count: Int, run: fn(Int) fails E) -> Duration {
  start = Clock.monotonic()
  for number in 1..=count { run(number) }
  time = Clock.monotonic() - start
  each_run = if count > 1 { " for {count.with_commas()}, or {time / count} each" } else { "" }
  Console.print("{caption}: {time}{each_run}")
  time
}
