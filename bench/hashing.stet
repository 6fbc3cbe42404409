// Hashes one set of keys in one way, as in `hashing usual pass`, so that the process's peak memory
// is that way's. It prints a digest of the hashes, the peak in MB, and the best time in ms.
import loom { Plan, has_lane }
import masks
import random
import unix

pub const lanes = 32
const rounds = 3

// The constants of the 32-bit FNV-1a hash.
const basis: u32 = 0x811c_9dc5
const prime: u32 = 0x0100_0193

// None of the keys has this hash, so a search for it goes through them all.
const absent_hash: u32 = 1

// One key of `giant` bytes, and `count` whose lengths are drawn evenly from 0 to `longest`.
table Keys | giant: Int | count: Int | longest: Int {
  usual    | 0          | 1_706_667  | 300
  short    | 0          | 4_000_000  | 16
  lopsided | 20_000_000 | 100_000    | 300
}

type Way = plain | plan_only | by_hand | walk | pass | pass_until | search

inline fn mixed(hash: u32, byte: u8) -> u32 { (hash ^ byte) *% prime }

pub fn one_by_one(keys: [[u8]]) -> List<u32> {
  keys.map(key => {
    var hash = basis
    for byte in key { hash = mixed(hash, byte) }
    hash
  })
}

fn by_pass(plan: Plan<lanes>, keys: [[u8]]) -> List<u32> {
  plan.pass(keys, basis, (step, edit hashes) => {
    for lane in 0..lanes { hashes[lane] = mixed(hashes[lane], step.batch[lane]) }
  })
}

pub fn until_step(plan: Plan<lanes>, keys: [[u8]], last: Size) -> List<u32?> {
  plan.pass_until(keys, basis, (step, edit hashes) => {
    for lane in 0..lanes { hashes[lane] = mixed(hashes[lane], step.batch[lane]) }
    if step.number == last { :stop } else { :go_on }
  })
}

fn until_found(plan: Plan<lanes>, keys: [[u8]], wanted: u32) -> List<u32?> {
  plan.pass_until(keys, basis, (step, edit hashes) => {
    for lane in 0..lanes { hashes[lane] = mixed(hashes[lane], step.batch[lane]) }
    matching = masks.bitmask_x32(lane => hashes[lane] == wanted)
    if (matching & step.ends) != 0 { :stop } else { :go_on }
  })
}

fn by_hand(plan: Plan<lanes>, keys: [[u8]]) -> List<u32> {
  plan.last_results(running_hashes(plan, plan.weave(keys)), if_empty: basis)
}

simd fn running_hashes(plan: Plan<lanes>, batches: [[u8; lanes]]) -> List<[u32; lanes]> {
  var hashes = [basis; lanes], results = List<[u32; lanes]>()
  results.reserve_exact(batches.size)
  for step, batch in batches {
    starts = plan.starts(step)
    for lane in 0..lanes {
      hashes[lane] = mixed(if has_lane(starts, lane) { basis } else { hashes[lane] }, batch[lane])
    }

    results.push(hashes)
  }

  results
}

// Hashes each whole lane, and not each key.
simd fn hashes_of_lanes(plan: Plan<lanes>, keys: [[u8]]) -> List<u32> {
  var hashes = [basis; lanes]
  for step in plan.walk(keys) {
    for lane in 0..lanes { hashes[lane] = mixed(hashes[lane], step.batch[lane]) }
  }

  hashes[..].list()
}

// Returns a digest of the hashes, and the time that they took after planning.
fn timed(way: Way, keys: [[u8]]) -> (u32, Duration) {
  if way is :plain { return digested(() => one_by_one(keys), hash => hash) }
  plan = Plan<lanes>.new(keys)
  match way {
    :by_hand => digested(() => by_hand(plan, keys), hash => hash)
    :walk => digested(() => hashes_of_lanes(plan, keys), hash => hash)
    :pass => digested(() => by_pass(plan, keys), hash => hash)
    :pass_until => digested(() => until_step(plan, keys, plan.steps), finished)
    :search => digested(() => until_found(plan, keys, absent_hash), finished)
    else => digested(() => List.filled(1, u32(plan.steps)), hash => hash)
  }
}

fn finished(entry: u32?) -> u32 { entry else panic("the pass never stops") }

fn digested<Entry: Plain>(work: fn() -> List<Entry>, hash_of: fn(Entry) -> u32) -> (u32, Duration) {
  (entries, time) = best_of_rounds(work)
  var digest = basis
  for entry in entries { digest = (digest ^ hash_of(entry)) *% prime }
  (digest, time)
}

pub fn best_of_rounds<Entry: Plain>(work: fn() -> List<Entry>) -> (List<Entry>, Duration) {
  var hashes = List<Entry>(), times = List<Duration>()
  for _ in 0..rounds {
    hashes = []  // The last round's memory is free again before the next begins.
    start = Clock.monotonic()
    hashes = work()
    times.push(Clock.monotonic() - start)
  }

  (hashes, times.min() else panic("there is at least one round"))
}

data Usage { keys: List<Keys> = Keys.all, ways: List<Way> = Way.all }

fn main() {
  [keys_name, way_name] = Env.args() else fail Usage {}
  shape = Keys.from_name(keys_name) else fail Usage {}
  way = Way.from_name(way_name) else fail Usage {}

  // The lengths are drawn twice, since a list of them would add to the peak.
  var rng = random.new(1), size = shape.giant
  for _ in 0..shape.count { size += rng.below(shape.longest + 1) }
  bytes = List.filled_by(size, _ => u8(rng.below(256)))

  rng = random.new(1)
  var keys = List<[u8]>(), at = 0
  keys.reserve_exact(shape.count + 1)
  for _ in 0..shape.count {
    length = rng.below(shape.longest + 1)
    keys.push(bytes[at..at + length])
    at += length
  }

  keys.push(bytes[at..])

  (digest, time) = timed(way, keys)
  :ok(_, _, peak) = Process.resource_usage() else panic("the system reports its peak memory")
  Console.print("{digest.hex(8)} {peak / 1_000_000} {time.ms()}")
}
