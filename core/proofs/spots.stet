// Why each start's spot is written at its own turn.

part of spots

// The first spots are this mask's lanes, each added to `first`.
spec fn are_step_spots(spots: [Spot], mask: u64, first: Int, lanes: Int) -> Bool {
  every lane in 0..lanes {
    if has_bit(mask, lane) {
      spots.get(ones_below(mask, lane)) is some(spot) and spot == first + lane
    }
  }
}

proof fn starts_add_up(starts: [u64], step: Int, later: Int) {
  require 0 <= step <= later <= starts.size
  decreases later - step
  claim starts_before(starts, step) <= starts_before(starts, later)

  if step < later { starts_add_up(starts, step, later - 1) }
}

proof fn starts_of_part(starts: [u64], from: Int, to: Int, step: Int) {
  require 0 <= from <= step <= to <= starts.size
  decreases step - from
  claim starts_before(starts, step)
    == starts_before(starts, from) + starts_before(starts[from..to], step - from)

  if from < step { starts_of_part(starts, from, to, step - 1) }
}

// The spots of the steps before `end` are all before those of later steps.
proof fn earlier_spots_stay(before: [Spot], spots: [Spot], starts: [u64], end: Int) {
  require 0 <= end <= starts.size, are_spots(before, starts, end), spots.size == before.size
  require every k in 0..min(starts_before(starts, end), spots.size) { spots[k] == before[k] }
  claim are_spots(spots, starts, end)

  prove every step in 0..end {
    every lane in 0..max_lanes {
      if has_bit(starts[step], lane) { turn_of(starts, step, lane) < starts_before(starts, end) }
    }
  } by {
    starts_add_up(starts, step + 1, end)
    bits.ones_rise(starts[step], lane + 1, max_lanes)
    bits.all_ones_are_counted(starts[step])
  }
}

proof fn one_more_step(before: [Spot], spots: [Spot], starts: [u64], step: Int, lane_count: Int) {
  spec next = starts_before(starts, step)

  require 0 <= step < starts.size, are_spots(before, starts, step), are_within(starts, lane_count)
  require next <= spots.size,
    spots.size == before.size,
    every k in 0..next { spots[k] == before[k] }
  require are_step_spots(spots[next..], starts[step], spot_of(step, 0), lane_count)

  claim are_spots(spots, starts, step + 1)

  earlier_spots_stay(before, spots, starts, step)
}

proof fn empty_steps_are_skipped(spots: [Spot], starts: [u64], from: Int, to: Int) {
  require 0 <= from <= to <= starts.size
  require every step in from..to { starts[step] == 0 }
  decreases to - from
  claim if are_spots(spots, starts, from) { are_spots(spots, starts, to) }
  claim starts_before(starts, to) == starts_before(starts, from)

  if from < to { empty_steps_are_skipped(spots, starts, from, to - 1) }
}

proof fn one_more_part(spots: [Spot], starts: [u64], from: Int, to: Int) {
  require 0 <= from <= to <= starts.size, from % block_steps == 0, are_spots(spots, starts, from)
  require is_part(spots, starts, from, to)
  claim are_spots(spots, starts, to)

  prove every step in from..to {
    every lane in 0..max_lanes {
      if has_bit(starts[step], lane) {
        spots.get(turn_of(starts, step, lane)) is some(spot) and spot == spot_of(step, lane)
      }
    }
  } by {
    starts_of_part(starts, from, to, step)
  }
}

spec fn is_part(spots: [Spot], starts: [u64], from: Int, to: Int) -> Bool {
  0 <= from <= to <= starts.size
    and starts_before(starts, from) <= starts_before(starts, to) <= spots.size
    and are_spots(
      spots[starts_before(starts, from)..starts_before(starts, to)],
      starts[from..to],
      to - from,
    )
}

proof fn parts_join(spots: [Spot], starts: [u64], count: Int) {
  require count >= 0
  require every part in 0..count {
    is_part(spots, starts, part * part_steps, min((part + 1) * part_steps, starts.size))
  }

  decreases count
  claim are_spots(spots, starts, min(count * part_steps, starts.size))

  if count > 0 {
    parts_join(spots, starts, count - 1)
    one_more_part(spots, starts, (count - 1) * part_steps, min(count * part_steps, starts.size))
  }
}

// The build works this out, since a proof can't follow the loop that makes the table.
const is_table_right: Bool = every byte in 0..256 {
  every bit in 0..8 {
    ((byte >> bit) & 1) == 0 or bits_of[byte][u64(byte % (1 << bit)).count_ones()] == bit
  }
}

proof fn table_has_lane(mask: u64, byte: Int, lane: Int) {
  spec k = ones_below(mask, lane) - ones_below(mask, 8 * byte)

  require 0 <= byte < 8, 8 * byte <= lane < 8 * byte + 8, has_bit(mask, lane)

  claim 0 <= k < 8 and bits_of[u8.wrap(mask >> (8 * byte))][k] == lane - 8 * byte

  value = u8.wrap(mask >> (8 * byte))
  prove every bit in 0..8 { has_bit(value, bit) == has_bit(mask, 8 * byte + bit) }
  prove every bit in 0..9 {
    ones_below(value, bit) == ones_below(mask, 8 * byte + bit) - ones_below(mask, 8 * byte)
  }

  table_has_bit(value, lane - 8 * byte)
}

proof fn table_has_bit(byte: u8, bit: Int) {
  require 0 <= bit < 8, has_bit(byte, bit)
  claim bits_of[byte][ones_below(byte, bit)] == bit

  prove is_table_right
  prove ones_below(byte, bit) == u64(Int(byte) % (1 << bit)).count_ones()
}

proof fn fields_add_up(first: Spot, lane: Lane) {
  require first % max_lanes == 0
  claim (first | Spot(lane)) == first + lane
  claim (Spot(lane % 8) | first | Spot(8 * (lane / 8))) == first + lane
}
