// A slow and obvious model of SPEC.md, which calls nothing of the program's.
import ./sizes { ShimSize }

// Sizes that keep the model quick, on both sides of the 64 thicknesses that a block holds.
type SmallSize = Int where 1 <= it <= 150
pub type SmallSizes = List<SmallSize> where 1 <= it.size <= 9

pub fn widened(sizes: SmallSizes) -> List<ShimSize> { sizes.map(size => ShimSize(size)) }

// Returns the fewest pieces for each thickness below `end`, or none where it's impossible.
pub fn fewest_pieces(sizes: [ShimSize], end: Size) -> List<Int?> {
  var fewest: List<Int?> = [0]
  for thickness in 1..end {
    var best: Int? = none
    for size in sizes {
      if size <= thickness and fewest[thickness - size] is some(below) {
        best = min(best else below + 1, below + 1)
      }
    }

    fewest.push(best)
  }

  fewest
}

// Whether one of the best stacks for this thickness has a shim of this size.
pub fn is_in_a_best_stack(fewest: [Int?], thickness: Size, size: Int) -> Bool {
  size <= thickness and fewest[thickness - size] is some(below) and fewest[thickness] == below + 1
}

// The thickness just past the last one that has no thickest plate in any best stack. The sizes come
// thickest first, and have no common divisor.
pub fn repeat_point(sizes: [ShimSize]) -> Int {
  thickest = sizes[0]
  fewest = fewest_pieces(sizes, thickest * (thickest + 2))
  var last = 0
  for thickness in 0..fewest.size {
    if not is_in_a_best_stack(fewest, thickness, thickest) { last = thickness }
  }

  last + 1
}

// Returns the best stack for each thickness below `end`, as a count of each size, or none where
// it's impossible. The sizes come thickest first. It compares whole stacks, and not just their top
// shims.
pub fn best_stacks(sizes: [ShimSize], end: Size) -> List<List<Size>?> {
  var stacks: List<List<Size>?> = [List.filled(sizes.size, Size(0))]
  for thickness in 1..end {
    var best: List<Size>? = none
    for position, size in sizes {
      if size <= thickness and stacks[thickness - size] is some(below) {
        var counts = copy below
        counts[position] += 1
        if best is some(other) and not beats(counts, other) { continue }
        best = counts
      }
    }

    stacks.push(best)
  }

  stacks
}

// Fewer pieces win, and then more of the thicker shims.
fn beats(counts: [Size], other: [Size]) -> Bool {
  if counts.sum() == other.sum() { counts > other } else { counts.sum() < other.sum() }
}

pub fn thickest_first(sizes: [ShimSize]) -> List<ShimSize> {
  Set.of(sizes).keys().sorted().reversed()
}

// Returns the thickness to make, by trying every one in the range. `best` is from `best_stacks`.
// The thickness and its tolerance count parts of a micron.
pub fn best_in_range(
  best: [List<Size>?],
  thickness: Size,
  under: Size,
  over: Size,
  parts: Size = 1,
) -> Size? {
  var ranks = List<(Int, Int, Size)>()
  for made in max(thickness - under, 0) / parts..=(thickness + over) / parts {
    if thickness - under <= made * parts <= thickness + over and best[made] is some(counts) {
      ranks.push((counts.sum(), (made * parts - thickness).abs(), made))
    }
  }

  (try ranks.min()).2
}

// Returns the possible microns on either side of an impossible thickness.
pub fn neighbors(best: [List<Size>?], thickness: Size, parts: Size) -> (Size, Size) {
  var below = thickness / parts, above = thickness / parts + 1
  while best[below] is none { below -= 1 }
  while best[above] is none { above += 1 }
  (below, above)
}
