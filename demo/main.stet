// Hashes words side by side, and draws the lanes that they were woven into.
import loom { Plan, has_lane }

const lanes = 4

// The constants of the 32-bit FNV-1a hash.
const basis: u32 = 0x811c_9dc5
const prime: u32 = 0x0100_0193

// Draws a lane from left to right, with a capital at each start and a dot for padding.
fn drawing(plan: Plan<lanes>, batches: [[u8; lanes]], lane: Int) -> Text {
  bytes = List.filled_by(plan.steps, step => {
    if not has_lane(plan.valid(step), lane) { return u8('.') }
    byte = batches[step][lane]
    if has_lane(plan.starts(step), lane) { byte.upper_ascii() } else { byte }
  })

  bytes.into_text_lossy()
}

fn main() {
  words: List<Str> = ["warp", "a", "", "herringbone", "weft", "shuttle", "twill", "foobar", "yarn"]
  sequences = words.map(word => word.bytes)
  plan = Plan<lanes>.new(sequences)
  batches = plan.weave(sequences)

  for lane in 0..lanes { Console.print("lane {lane}  {drawing(plan, batches, lane)}") }
  Console.print("{plan.fullness()}\n")

  // This hashes padding too, which never reaches a result.
  hashes = plan.pass(sequences, basis, (step, edit running) => {
    for lane in 0..lanes { running[lane] = (running[lane] ^ step.batch[lane]) *% prime }
  })

  for i, word in words { Console.print("{hashes[i].hex(8)}  \"{word}\"") }
}
