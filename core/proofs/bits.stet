// Facts about the bits of a mask.

// The number of a mask's lanes that are below this one.
pub spec fn ones_below(mask: u64, lane: Int) -> Int {
  claim 0 <= result <= max(lane, 0)

  if lane <= 0 { 0 } else { ones_below(mask, lane - 1) + Int(has_bit(mask, lane - 1)) }
}

pub proof fn all_ones_are_counted(mask: u64) { claim mask.count_ones() == ones_below(mask, 64) }

pub proof fn lowest_bit(mask: u64) {
  require mask != 0
  claim has_bit(mask, mask.trailing_zeros())
  claim every k in 0..64 {
    if has_bit(mask, k) { mask.trailing_zeros() <= k }
  }

  claim every k in 0..64 {
    has_bit(mask & (mask - 1), k) == (has_bit(mask, k) and k != mask.trailing_zeros())
  }

  claim (mask & (mask - 1)).count_ones() == mask.count_ones() - 1
}

pub proof fn ones_of_parts(mask: u64, part: u64, lane: Int) {
  require every k in 0..64 {
    if has_bit(part, k) { has_bit(mask, k) }
  }

  claim ones_below(mask, lane) == ones_below(part, lane) + ones_below(mask ^ part, lane)

  if lane > 0 { ones_of_parts(mask, part, lane - 1) }
}

pub proof fn ones_rise(mask: u64, lane: Int, higher: Int) {
  require lane <= higher
  decreases higher - lane
  claim ones_below(mask, lane) <= ones_below(mask, higher)

  if lane < higher { ones_rise(mask, lane, higher - 1) }
}

pub proof fn low_ones_are_counted(mask: u64, lane: Int) {
  require 0 <= lane < 64
  claim (mask & ~(u64.max_value() <<% lane)).count_ones() == ones_below(mask, lane)

  // A plain induction takes a long search, which an importer's proof may not finish.
  low = mask & ~(u64.max_value() <<% lane)
  all_ones_are_counted(low)
  ones_of_low_part(mask, low, lane, 64)
}

proof fn ones_of_low_part(mask: u64, low: u64, lane: Int, end: Int) {
  require every k in 0..end { has_bit(low, k) == (k < lane and has_bit(mask, k)) }
  decreases end
  claim ones_below(low, end) == ones_below(mask, min(lane, end))

  if end > 0 { ones_of_low_part(mask, low, lane, end - 1) }
}

pub proof fn zeros_add_no_ones(mask: u64, lane: Int, higher: Int) {
  require lane <= higher, every k in lane..higher { not has_bit(mask, k) }
  decreases higher - lane
  claim ones_below(mask, lane) == ones_below(mask, higher)

  if lane < higher { zeros_add_no_ones(mask, lane, higher - 1) }
}
