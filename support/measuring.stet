// Measures time and memory, for the programs in bench/ and checks/.
import unix

// Returns the answer of `work`, and the least time that it took in these rounds.
pub fn best_time<R: Owned>(rounds: Size, work: fn() -> R) -> (R, Duration) {
  var answer: R? = none, times = List<Duration>()
  for _ in 0..rounds {
    answer = none  // The last round's memory is free again before the next begins.
    start = Clock.monotonic()
    answer = work()
    times.push(Clock.monotonic() - start)
  }

  time = times.min() else panic("there is at least one round")
  (answer else panic("there is at least one round"), time)
}

pub fn milliseconds(time: Duration) -> Text { (time.float_seconds() * 1000.0).to_fixed(1) }

// Returns the most bytes that this process has held so far.
pub fn peak_memory() -> Int {
  :ok(_, _, peak) = Process.resource_usage() else panic("the system reports its peak memory")
  peak
}
