// Holds the scripts' cases to their time and memory.
import unix

// Most cases take a few seconds at most, so the time leaves room for a slow or busy machine. The
// memory is the whole script's peak, which never goes down, so put the lowest limits first.
pub data Budget { time: Duration = 20s, megabytes: Int? = none }

// The work returns whether its answer was right.
pub fn run_case<E>(title: Str, work: fn() -> Bool fails E, budget: Budget = Budget {}) fails E {
  start = Clock.monotonic()
  if not work() { panic("wrong answer for {title}") }
  elapsed = Clock.monotonic() - start
  peak = usage().peak_megabytes
  Console.print("{title}: {elapsed}, {peak} MB so far")
  if elapsed > budget.time { panic("that took too long") }
  if budget.megabytes is some(limit) and peak >= limit { panic("that took too much memory") }
}

pub data Usage { processor_time: Duration, peak_megabytes: Int }

// Returns what the script has used so far.
pub fn usage() -> Usage {
  :ok(user, system, peak) = Process.resource_usage() else panic("can't measure usage")
  Usage {
    processor_time: Duration.from_ms((user + system) / 1000),
    peak_megabytes: peak / 1_000_000,
  }
}
