// The village has three rows of four plots, which are numbered in reading order.

pub const columns = 4
pub const rows = 3
pub const count = columns * rows

pub type Plot = Int where 0 <= it < count

pub fn row(plot: Plot) -> Int { plot / columns }
pub fn column(plot: Plot) -> Int { plot % columns }

// Neighbors live side by side, or straight across a lane from each other.
pub fn are_neighbors(a: Plot, b: Plot) -> Bool {
  claim result == ((a - b).abs() == columns or ((a - b).abs() == 1 and max(a, b) % columns != 0))

  (row(a) - row(b)).abs() + (column(a) - column(b)).abs() == 1
}

expect are_neighbors(0, 1) and are_neighbors(6, 2)
expect not are_neighbors(3, 4) and not are_neighbors(0, 5) and not are_neighbors(7, 7)
