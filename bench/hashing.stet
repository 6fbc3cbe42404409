// Hashes one set of keys in one way, as in `hashing usual pass`, so that the process's peak memory
// is that way's. It prints a digest of the hashes, the peak in MB, and the best time in ms.
import loom { Plan }
import random
import ../support/cutting { cut }
import ../support/fnv { lanes }
import ../support/measuring { best_time, peak_memory }

const rounds = 3

// None of the keys has this hash, so a search for it goes through them all.
const absent_hash: u32 = 1

// One key of `giant` bytes, and `count` whose lengths are drawn evenly from 0 to `longest`.
table Keys | giant: Int | count: Int | longest: Int {
  usual    | 0          | 1_706_667  | 300
  short    | 0          | 4_000_000  | 16
  lopsided | 20_000_000 | 100_000    | 300
}

type Way = plain | plan_only | by_hand | walk | pass | pass_until | search

// Returns a digest of the hashes, and the time that they took after planning.
fn timed(way: Way, keys: [[u8]]) -> (u32, Duration) {
  match way {
    :plain => digested(() => fnv.one_by_one(keys), hash => hash)
    // It hashes nothing, and shows the memory that the keys and their plan take by themselves.
    :plan_only => planned(keys, plan => List.filled(1, u32(plan.steps)), hash => hash)
    :by_hand => planned(keys, plan => fnv.by_hand(plan, keys), hash => hash)
    :walk => planned(keys, plan => fnv.hashes_of_lanes(plan, keys), hash => hash)
    :pass => planned(keys, plan => fnv.by_pass(plan, keys), hash => hash)
    :pass_until => planned(keys, plan => fnv.until_step(plan, keys, plan.steps), finished)
    :search => planned(keys, plan => fnv.until_found(plan, keys, absent_hash), finished)
  }
}

fn finished(entry: u32?) -> u32 { entry else panic("the pass never stops") }

fn planned<Entry: Plain>(
  keys: [[u8]],
  work: fn(Plan<lanes>) -> List<Entry>,
  hash_of: fn(Entry) -> u32,
) -> (u32, Duration) {
  plan = Plan<lanes>.new(keys)
  digested(() => work(plan), hash_of)
}

fn digested<Entry: Plain>(work: fn() -> List<Entry>, hash_of: fn(Entry) -> u32) -> (u32, Duration) {
  (entries, time) = best_time(rounds, work)
  var digest = fnv.basis
  for entry in entries { digest = (digest ^ hash_of(entry)) *% fnv.prime }
  (digest, time)
}

data Usage { keys: List<Keys> = Keys.all, ways: List<Way> = Way.all }

fn main() {
  [keys_name, way_name] = Env.args() else fail Usage {}
  shape = Keys.from_name(keys_name) else fail Usage {}
  way = Way.from_name(way_name) else fail Usage {}

  // The lengths are drawn twice, since a list of them would add to the peak.
  var rng = random.new(1), size = shape.giant
  for _ in 0..shape.count { size += rng.below(shape.longest + 1) }
  bytes = List.filled_by(size, _ => u8(rng.below(256)))

  rng = random.new(1)
  keys = cut(bytes, shape.count + 1, index => {
    if index < shape.count { rng.below(shape.longest + 1) } else { shape.giant }
  })

  (digest, time) = timed(way, keys)
  Console.print("{digest.hex(8)} {peak_memory() / 1_000_000} {time.ms()}")
}
