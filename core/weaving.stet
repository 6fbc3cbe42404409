// Moves items between sequences and batches, a block of steps at a time. A block is staged with
// each lane's items in a row, so that a sequence moves by plain copies, and the transposes stay in
// the cache.

import ./loading { Lane }
import ./placing { Placement, Placements, Schedule }
import ./tiles

const block_steps = 512

// Rows that are a power of two apart would compete for the same cache sets.
const row_size = block_steps + 16

// Sorting scatters the sequences, so each would cost two cache misses: one to learn where its items
// are, and one for the items. The first is prefetched far ahead, and the second nearer.
const far_ahead = 48
const near_ahead = 24

// Returns batches that hold each sequence at its placement, and padding after each lane's load.
pub fn weave<T: Plain, n>(
  sequences: [[T]],
  schedule: Schedule<n>,
  steps: Size,
  padding: T,
) -> List<[T; n]> {
  var batches = List<[T; n]>(), rows = List.filled(n, [padding; row_size])
  var sweep = Sweep { upcoming: schedule.placements() }
  batches.reserve_exact(steps)
  for first in 0..steps by block_steps {
    end = min(first + block_steps, steps)
    sweep.each_piece(first, end, (piece, upcoming) => {
      if upcoming.sequence_ahead(far_ahead) is some(far) { sequences.prefetch(far) }
      if upcoming.sequence_ahead(near_ahead) is some(near) {
        sequences[near].prefetch(0)
        sequences[near].prefetch(sequences[near].size - 1)
      }

      items = sequences[piece.sequence][piece.offset..piece.offset + piece.length]
      rows[piece.lane][piece.column..piece.column + piece.length].copy_from(items)
    })

    for lane, load in schedule.lanes.loads {
      if load < end { rows[lane][max(load - first, 0)..end - first].fill(padding) }
    }

    batches.grow_to(end, [padding; n])
    tiles.transpose(rows, edit batches[first..end])
  }

  batches
}

// Undoes `weave`, into one list in which sequence i is at `offsets[i]..offsets[i + 1]`.
pub fn separate<T: Plain, n>(batches: [[T; n]], schedule: Schedule<n>, offsets: [Size]) -> List<T> {
  require n > 0, offsets.size > 0

  if batches.is_empty() { return [] }
  filler = batches[0][0]  // Any T would do, since each one is overwritten.
  var items = List.filled(offsets[offsets.size - 1], filler)
  var rows = List.filled(n, [filler; row_size])
  var sweep = Sweep { upcoming: schedule.placements() }
  for first in 0..batches.size by block_steps {
    end = min(first + block_steps, batches.size)
    tiles.transpose(batches[first..end], edit rows)
    sweep.each_piece(first, end, (piece, upcoming) => {
      if upcoming.sequence_ahead(far_ahead) is some(far) { offsets.prefetch(far) }
      if upcoming.sequence_ahead(near_ahead) is some(near) {
        items.prefetch(offsets[near])
        items.prefetch(offsets[near + 1] - 1)
      }

      at = offsets[piece.sequence] + piece.offset
      items[at..at + piece.length].copy_from(
        rows[piece.lane][piece.column..piece.column + piece.length]
      )
    })
  }

  items
}

// The part of a sequence that's in one block. It begins at `offset` in the sequence, and at
// `column` in its lane's row.
data Piece { sequence: Size, offset: Size, length: Size, lane: Lane, column: Size }

// Cuts placements into pieces, block after block. They're in order of their start, so a block has
// those that the last one left unfinished, and then some that were upcoming.
type Sweep { upcoming: Placements, unfinished: List<Placement> = [] }

// Visits the pieces in the steps `first..end`, and shows what's upcoming so that it can be
// prefetched. Each call has to begin where the last one ended.
inline fn Sweep.each_piece(edit self, first: Size, end: Size, visit: fn(Piece, Placements)) {
  for placement in @unfinished { visit(piece_of(placement, first, end), @upcoming) }
  @unfinished.retain(placement => placement.end() > end)

  while @upcoming.next_before(end) is some(placement) {
    visit(piece_of(placement, first, end), @upcoming)
    if placement.end() > end { @unfinished.push(placement) }
  }
}

fn piece_of(placement: Placement, first: Size, end: Size) -> Piece {
  start = max(placement.start, first)
  Piece {
    sequence: placement.sequence,
    offset: start - placement.start,
    length: min(placement.end(), end) - start,
    lane: placement.lane,
    column: start - first,
  }
}
