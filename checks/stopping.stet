// Stops a pass over 256 MB of keys as its first keys end. It fails if an entry is wrong, or if that
// takes a tenth of the time of a pass that never stops.
import loom { Plan }
import random
import ../support/fnv { lanes, one_by_one, until_step }
import ../support/measuring { best_time }

const rounds = 3
const count = 64_000
const length = 4000

data WrongEntry { key: Size }
data TooSlow { stopped: Duration, whole: Duration }

fn main() {
  var rng = random.new(1)
  bytes = List.filled_by(count * length, _ => u8(rng.below(256)))
  keys = bytes.chunks(length).list()
  plan = Plan<lanes>.new(keys)
  (early, stopped) = best_time(rounds, () => until_step(plan, keys, length - 1))
  (all, whole) = best_time(rounds, () => until_step(plan, keys, plan.steps))
  Console.print("{stopped.micros()} us with a stop, {whole.micros()} us without")

  for key, hash in one_by_one(keys) {
    expected = if key < lanes { some(hash) } else { none }
    if early[key] != expected or all[key] != hash { fail WrongEntry { key } }
  }

  if stopped * 10 >= whole { fail TooSlow { stopped, whole } }
}
