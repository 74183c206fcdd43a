// Limits the CPU time of some work. Scripts run side by side, so the clock would say too much.

import packed_poly { Problem }
import unix { Process }

pub fn timed<T: Owned>(what: Str, limit: Duration, work: fn() -> T fails Problem) -> T {
  (start, cpu_before) = (Clock.monotonic(), cpu_time())
  answer = work()
  (elapsed, cpu) = (Clock.monotonic() - start, cpu_time() - cpu_before)
  Console.print("  the {what} took {elapsed.ms()} ms, and {cpu.ms()} of its {limit.ms()} ms of CPU")
  if cpu > limit { panic("that's too slow") }
  answer
}

pub fn cpu_time() -> Duration {
  :ok(user, system, _) = Process.resource_usage() else panic("can't read the CPU time")
  1us * (user + system)
}
