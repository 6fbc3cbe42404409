// Hashes words side by side, and draws the lanes that they were woven into.
import loom { Plan, has_lane }

const lanes = 4

// The constants of the 32-bit FNV-1a hash.
const basis: u32 = 0x811c_9dc5
const prime: u32 = 0x0100_0193

// Returns each lane's hash so far, at each step. It hashes padding too, since nothing reads those
// results.
simd fn running_hashes(plan: Plan<lanes>, batches: [[u8; lanes]]) -> List<[u32; lanes]> {
  var hashes = [basis; lanes], results = List<[u32; lanes]>()
  for step, batch in batches {
    starts = plan.starts(step)
    for lane in 0..lanes {
      so_far = if has_lane(starts, lane) { basis } else { hashes[lane] }
      hashes[lane] = (so_far ^ batch[lane]) *% prime
    }

    results.push(hashes)
  }

  results
}

// Draws a lane from left to right, with a capital at each start and a dot for padding.
fn drawing(plan: Plan<lanes>, batches: [[u8; lanes]], lane: Int) -> Text {
  bytes = List.filled_by(plan.steps, step => {
    if not has_lane(plan.valid(step), lane) { return u8('.') }
    byte = batches[step][lane]
    if has_lane(plan.starts(step), lane) { byte.upper_ascii() } else { byte }
  })

  bytes.into_text_lossy()
}

fn main() {
  words: List<Str> = ["warp", "a", "", "herringbone", "weft", "shuttle", "twill", "foobar", "yarn"]
  sequences = words.map(word => word.bytes)
  plan = Plan<lanes>.new(sequences)
  batches = plan.weave(sequences)

  for lane in 0..lanes { Console.print("lane {lane}  {drawing(plan, batches, lane)}") }
  Console.print("{plan.fullness()}\n")

  hashes = plan.last_results(running_hashes(plan, batches), if_empty: basis)
  for i, word in words { Console.print("{hashes[i].hex(8)}  \"{word}\"") }
}
