// Items pass between sequences and batches through a window, which has each lane's items in a row.
// So a sequence moves by plain copies, and the transposes stay in the cache.

import ./lists
import ./tiles { Stride, tile_steps }

// A number of steps that a `Stride` has room for, with tiles to spare.
pub type Reach = u16 where it < 1 << 15

// Holds any `stride` consecutive steps, with an item at `lane * stride + step - origin`. As the
// steps go on, each row slides over what the next row has finished with, so nothing has to wrap or
// move.
pub type Window<T: Plain> {
  pub readonly cells: List<T>,
  pub readonly stride: Stride,
  pub origin: Int,
}

// Makes a window that holds `reach` steps with a tile to spare at each end, and can slide `slide`
// steps from its origin. What it's filled with doesn't matter.
pub fn Window.new<T: Plain>(
  lanes: Size,
  reach: Reach,
  origin: Int,
  slide: Size,
  filler: T,
) -> Window<T> {
  claim result.stride >= reach + 2 * tile_steps and result.origin == origin
  claim result.cells.size == lanes * result.stride + slide

  // Rows that are a power of two apart would compete for the same cache sets.
  stride = ((Int(reach).ceil_div(tile_steps) + 2) | 1) * tile_steps
  Window { cells: lists.filled(lanes * stride + slide, filler), stride, origin }
}

// Returns the rows from this step on.
pub inline fn Window.rows(self, step: Int) -> edit [T] { @cells[step - @origin..] }
