// A long list of small numbers, stored in a few bits each.
//
// They're kept in blocks of 64, as bit planes: a block's first word has the lowest bit of each of
// its choices, its second word has the next bit, and so on. Vector instructions can then pack a
// whole block at once, and a search for a choice that isn't 0 can pass over 64 at a time.
part proofs/choices

import bytes { Bytes }
import masks

pub const block_size = 64

pub type Block = [u32; block_size]
pub type Width = Int where 1 <= it <= 32

pub type Choices { pub readonly width: Width, planes: List<u64> }
  claim @planes.size % @width == 0

pub Choices is Bytes

// The choice at an index, for claims.
pub spec fn Choices.item(self, index: Int) -> Int {
  lane_value(block_planes(@planes, @width, index / block_size), index % block_size)
}

pub fn Choices.new(width: Width, capacity: Size) -> Choices {
  claim result.width == width and result.size() == 0

  var planes = List<u64>()
  planes.reserve(capacity.ceil_div(block_size) * width)
  Choices { width, planes }
}

pub fn Choices.size(self) -> Int {
  // Every bit that's stored belongs to a choice.
  claim result * @width == @planes.size * 64

  @block_count() * block_size
}

pub simd fn Choices.push(edit self, block: Block) {
  proved require every choice in block { Int(choice) < 1 << @width }
  claim @width == old @width and @size() == old @size() + block_size
  claim every index in 0..old @size() { @item(index) == (old self).item(index) }
  claim every index in old @size()..@size() { @item(index) == block[index - old @size()] }

  spec before = @planes
  for bit in 0..@width {
    invariant @planes.size == before.size + bit and @planes[..before.size] == before

    @planes.push(masks.bitmask_x64(lane => (block[lane] >> bit) & 1 == 1))
  }

  prove every lane in 0..block_size { lane_value(@planes[before.size..], lane) == block[lane] } by {
    lane_reads_back(@planes[before.size..], lane, block[lane])
  }
}

pub fn Choices.at(self, index: Size) -> Int {
  claim result == @item(index)

  planes = @planes_of(index / block_size)
  var choice = 0
  for bit, plane in reverse planes {
    invariant choice == lane_value(planes[bit..], index % block_size)

    choice = 2 * choice + Int((plane >> (index % block_size)) & 1)
  }

  choice
}

// Returns the first index from `start` on whose choice isn't 0.
pub fn Choices.first_nonzero_from(self, start: Size) -> Size? {
  claim if result is some(index) { start <= index < @size() and @item(index) != 0 }
  claim every index in start..(result else @size()) { @item(index) == 0 }

  var wanted = u64.max_value() <<% (start % block_size)
  for block in start / block_size..@block_count() {
    invariant every index in start..block * block_size { @item(index) == 0 }
    invariant every lane in 0..block_size {
      has_bit(wanted, lane) == (block * block_size + lane >= start)
    }

    found = @nonzero_lanes(block, wanted)
    if found != 0 { return block * block_size + found.trailing_zeros() }
    wanted = u64.max_value()
  }

  none
}

// Returns the last index, up to and including `last`, whose choice isn't 0.
pub fn Choices.last_nonzero_through(self, last: Size) -> Size? {
  claim if result is some(index) { index <= last and @item(index) != 0 }
  claim every index in 0..=last {
    @item(index) == 0 or (result is some(nonzero) and index <= nonzero)
  }

  var wanted = u64.max_value() >> (block_size - 1 - last % block_size)
  proof edge_masks(last % block_size)
  for block in reverse 0..last / block_size + 1 {
    invariant every index in block * block_size..=last { @item(index) == 0 }
    invariant every lane in 0..block_size {
      has_bit(wanted, lane) == ((block - 1) * block_size + lane <= last)
    }

    found = @nonzero_lanes(block, wanted)
    proof outermost_bits(found)
    if found != 0 { return block * block_size + found.bit_width() - 1 }
    wanted = u64.max_value()
  }

  none
}

// Returns a mask of the wanted lanes whose choices aren't 0.
fn Choices.nonzero_lanes(self, block: Size, wanted: u64) -> u64 {
  claim every index in block * block_size..(block + 1) * block_size {
    has_bit(result, index - block * block_size)
      == (has_bit(wanted, index - block * block_size) and @item(index) != 0)
  }

  planes = @planes_of(block)
  var lanes = u64(0)
  for bit, plane in reverse planes {
    invariant every lane in 0..block_size {
      has_bit(lanes, lane) == (lane_value(planes[bit..], lane) != 0)
    }

    proof lanes_combine(lanes, plane)
    lanes |= plane
  }

  proof lanes_combine(lanes, wanted)
  lanes & wanted
}

fn Choices.planes_of(self, block: Size) -> [u64] { @planes[block * @width..(block + 1) * @width] }

fn Choices.block_count(self) -> Size { @planes.size / @width }
