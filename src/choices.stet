// A long list of small numbers, stored in a few bits each.
//
// They're kept in blocks of 64, as bit planes: a block's first word has the lowest bit of each of
// its choices, its second word has the next bit, and so on. Vector instructions can then pack a
// whole block at once, and a search for a choice that isn't 0 can pass over 64 at a time.
import bytes { Bytes }
import masks

pub const block_size = 64

pub type Block = [u32; block_size]
pub type Width = Int where 1 <= it <= 32

pub type Choices { pub readonly width: Width, planes: List<u64> }

pub Choices is Bytes

pub fn Choices.new(width: Width, capacity: Size) -> Choices {
  var planes = List<u64>()
  planes.reserve(capacity.ceil_div(block_size) * width)
  Choices { width, planes }
}

pub fn Choices.size(self) -> Int { @block_count() * block_size }

// Each of the block's choices has to fit in the width.
pub simd fn Choices.push(edit self, block: Block) {
  for bit in 0..@width {
    @planes.push(masks.bitmask_x64(lane => (block[lane] >> bit) & 1 == 1))
  }
}

pub fn Choices.at(self, index: Size) -> Int {
  var choice = 0
  for plane in reverse @planes_of(index / block_size) {
    choice = 2 * choice + Int((plane >> (index % block_size)) & 1)
  }

  choice
}

// Returns the first index from `start` on whose choice isn't 0.
pub fn Choices.first_nonzero_from(self, start: Size) -> Size? {
  var wanted = u64.max_value() <<% (start % block_size)
  for block in start / block_size..@block_count() {
    found = @nonzero_lanes(block) & wanted
    if found != 0 { return block * block_size + found.trailing_zeros() }
    wanted = u64.max_value()
  }

  none
}

// Returns the last index, up to and including `last`, whose choice isn't 0.
pub fn Choices.last_nonzero_through(self, last: Size) -> Size? {
  var wanted = u64.max_value() >> (block_size - 1 - last % block_size)
  for block in reverse 0..last / block_size + 1 {
    found = @nonzero_lanes(block) & wanted
    if found != 0 { return block * block_size + found.bit_width() - 1 }
    wanted = u64.max_value()
  }

  none
}

fn Choices.nonzero_lanes(self, block: Size) -> u64 {
  var lanes = u64(0)
  for plane in @planes_of(block) { lanes |= plane }
  lanes
}

fn Choices.planes_of(self, block: Size) -> [u64] { @planes[block * @width..(block + 1) * @width] }

fn Choices.block_count(self) -> Size { @planes.size / @width }
