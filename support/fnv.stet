// Finds the 32-bit FNV-1a hash of many keys, in each of the ways that the package offers.
import loom { Plan, has_lane }
import masks

pub const lanes = 32
pub const basis: u32 = 0x811c_9dc5
pub const prime: u32 = 0x0100_0193

inline fn mixed(hash: u32, byte: u8) -> u32 { (hash ^ byte) *% prime }

pub fn one_by_one(keys: [[u8]]) -> List<u32> {
  keys.map(key => {
    var hash = basis
    for byte in key { hash = mixed(hash, byte) }
    hash
  })
}

pub fn by_pass(plan: Plan<lanes>, keys: [[u8]]) -> List<u32> {
  plan.pass(keys, basis, (step, edit hashes) => {
    for lane in 0..lanes { hashes[lane] = mixed(hashes[lane], step.batch[lane]) }
  })
}

pub fn until_step(plan: Plan<lanes>, keys: [[u8]], last: Size) -> List<u32?> {
  plan.pass_until(keys, basis, (step, edit hashes) => {
    for lane in 0..lanes { hashes[lane] = mixed(hashes[lane], step.batch[lane]) }
    if step.number == last { :stop } else { :go_on }
  })
}

pub fn until_found(plan: Plan<lanes>, keys: [[u8]], wanted: u32) -> List<u32?> {
  plan.pass_until(keys, basis, (step, edit hashes) => {
    for lane in 0..lanes { hashes[lane] = mixed(hashes[lane], step.batch[lane]) }
    matching = masks.bitmask_x32(lane => hashes[lane] == wanted)
    if (matching & step.ends) != 0 { :stop } else { :go_on }
  })
}

pub fn by_hand(plan: Plan<lanes>, keys: [[u8]]) -> List<u32> {
  plan.last_results(running_hashes(plan, plan.weave(keys)), if_empty: basis)
}

simd fn running_hashes(plan: Plan<lanes>, batches: [[u8; lanes]]) -> List<[u32; lanes]> {
  var hashes = [basis; lanes], results = List<[u32; lanes]>()
  results.reserve_exact(batches.size)
  for step, batch in batches {
    starts = plan.starts(step)
    for lane in 0..lanes {
      hashes[lane] = mixed(if has_lane(starts, lane) { basis } else { hashes[lane] }, batch[lane])
    }

    results.push(hashes)
  }

  results
}

// Hashes each whole lane, and not each key.
pub simd fn hashes_of_lanes(plan: Plan<lanes>, keys: [[u8]]) -> List<u32> {
  var hashes = [basis; lanes]
  for step in plan.walk(keys) {
    for lane in 0..lanes { hashes[lane] = mixed(hashes[lane], step.batch[lane]) }
  }

  hashes[..].list()
}
