// A slow and obvious model of SPEC.md, which calls nothing of the program's.
import ./sizes { ShimSize }

// Sizes that keep the model quick, on both sides of the 64 thicknesses that a block holds.
type SmallSize = Int where 1 <= it <= 150
pub type SmallSizes = List<SmallSize> where 1 <= it.size <= 9

pub fn widened(sizes: SmallSizes) -> List<ShimSize> { sizes.map(size => ShimSize(size)) }

// Returns the fewest pieces for each thickness below `end`, or none where it's impossible.
pub fn fewest_pieces(sizes: [ShimSize], end: Size) -> List<Int?> {
  var fewest: List<Int?> = [0]
  for thickness in 1..end {
    var best: Int? = none
    for size in sizes {
      if size <= thickness and fewest[thickness - size] is some(below) {
        best = min(best else below + 1, below + 1)
      }
    }

    fewest.push(best)
  }

  fewest
}

// Whether one of the best stacks for this thickness has a shim of this size.
pub fn is_in_a_best_stack(fewest: [Int?], thickness: Size, size: Int) -> Bool {
  size <= thickness and fewest[thickness - size] is some(below) and fewest[thickness] == below + 1
}

// The thickness just past the last one that has no thickest plate in any best stack. The sizes come
// thickest first, and have no common divisor.
pub fn repeat_point(sizes: [ShimSize]) -> Int {
  thickest = sizes[0]
  fewest = fewest_pieces(sizes, thickest * (thickest + 2))
  var last = 0
  for thickness in 0..fewest.size {
    if not is_in_a_best_stack(fewest, thickness, thickest) { last = thickness }
  }

  last + 1
}

// Returns the best stack for each thickness below `end`, as a count of each size, or none where
// it's impossible. The sizes come thickest first. It compares whole stacks, and not just their top
// shims.
fn best_stacks(sizes: [ShimSize], end: Size) -> List<List<Size>?> {
  var stacks: List<List<Size>?> = [List.filled(sizes.size, Size(0))]
  for thickness in 1..end {
    var best: List<Size>? = none
    for position, size in sizes {
      if size <= thickness and stacks[thickness - size] is some(below) {
        var counts = copy below
        counts[position] += 1
        if best is some(other) and not beats(counts, other) { continue }
        best = counts
      }
    }

    stacks.push(best)
  }

  stacks
}

// Fewer pieces win, and then more of the thicker shims.
fn beats(counts: [Size], other: [Size]) -> Bool {
  if counts.sum() == other.sum() { counts > other } else { counts.sum() < other.sum() }
}

fn thickest_first(sizes: [ShimSize]) -> List<ShimSize> { Set.of(sizes).keys().sorted().reversed() }

// Some sizes, thickest first, and what `best_stacks` gives for them.
pub type Toolroom { sizes: List<ShimSize>, best: List<List<Size>?> }

// A thickness and its tolerance, which count parts of a micron.
pub data Query { thickness: Size, under: Size = 0, over: Size = 0, parts: Size = 1 }

// A stack has a count and a size for each layer, thickest first.
pub type Outcome = stack(List<(Size, Int)>) | impossible(below: Size, above: Size)

// It only answers queries whose ranges and neighbors are below `end`.
pub fn Toolroom.new(given: [ShimSize], end: Size) -> Toolroom {
  sizes = thickest_first(given)
  Toolroom { best: best_stacks(sizes, end), sizes }
}

fn Query.whole_microns_in_range(self) -> List<Size> {
  var inside = List<Size>()
  for microns in max(@thickness - @under, 0) / @parts..=(@thickness + @over) / @parts {
    if @thickness - @under <= microns * @parts <= @thickness + @over { inside.push(microns) }
  }

  inside
}

// Tries every thickness in the range. The fewest pieces win, then the nearest, then the thinner.
pub fn Toolroom.answer(self, query: Query) -> Outcome {
  var ranks = List<(Int, Int, Size)>()
  for made in query.whole_microns_in_range() {
    if @best[made] is some(counts) {
      ranks.push((counts.sum(), (made * query.parts - query.thickness).abs(), made))
    }
  }

  (_, _, winner) = ranks.min() else return @neighbors(query)
  counts = @best[winner] else panic("only stacks are ranked")
  layers = List.filled_by(@sizes.size, i => (counts[i], Int(@sizes[i])))
  :stack(layers.filter(((count, _)) => count > 0))
}

fn Toolroom.neighbors(self, query: Query) -> Outcome {
  var below = query.thickness / query.parts, above = query.thickness / query.parts + 1
  while @best[below] is none { below -= 1 }
  while @best[above] is none { above += 1 }
  :impossible(below, above)
}

// The line that the query command prints, which begins with this heading.
pub fn Toolroom.line(self, heading: Str, query: Query) -> Text {
  match @answer(query) {
    :stack(layers) => "{heading}: {stack_text(layers)}{miss_text(layers, query)}\n"
    :impossible(below, above) =>
      "{heading}: impossible{range_text(query)}, nearest are {below} and {above}\n"
  }
}

fn stack_text(layers: [(Size, Int)]) -> Text {
  pieces = layers.sum(((count, _)) => Int(count))
  if pieces == 0 { return "0 pieces" }
  plural = if pieces > 1 { "s" } else { "" }
  "{pieces} piece{plural}, {layers.map(((count, size)) => "{count} x {size}").join(" + ")}"
}

fn miss_text(layers: [(Size, Int)], query: Query) -> Text {
  made = layers.sum(((count, size)) => count * size)
  miss = made * query.parts - query.thickness
  if miss == 0 { return "" }
  microns = (2 * miss.abs() + query.parts) / (2 * query.parts)  // A half goes up.
  ", makes {made}, {microns} {if miss < 0 { "under" } else { "over" }}"
}

fn range_text(query: Query) -> Text {
  inside = query.whole_microns_in_range()
  if query.under + query.over == 0 or inside.is_empty() { return "" }
  " from {inside[0]} to {inside[inside.size - 1]}"
}

// What compile and show print.
pub fn Toolroom.summary(self) -> Text {
  var step = @sizes[0]
  while @sizes.any(size => size % step != 0) { step -= 1 }

  point = repeat_point(@sizes.map(size => ShimSize(size / step)))
  bits = match @sizes.size {
    1 => "1 bit"
    2..=3 => "2 bits"
    4..=7 => "3 bits"
    else => "4 bits"
  }

  listed = @sizes.map(size => "{size}").join(" ")
  "sizes: {listed}\nstep: {step}\nrepeats from: {point * step}\nchoices: {point}, of {bits} each\n"
}
