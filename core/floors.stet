// The size floors to choose from. A floor's *level* is its index among them, so the lowest has
// level 0.

// In bytes, lowest first.
pub type Floors = List<Int>
  where are_floors(it), "must be one or more sizes of 0 or more, each larger than the last"

fn are_floors(sizes: [Int]) -> Bool {
  sizes.size > 0 and sizes[0] >= 0 and every i in 1..sizes.size { sizes[i - 1] < sizes[i] }
}
