// What the bit planes mean, and the facts about bits that the proofs of choices.stet need.
part of choices

spec fn block_planes(planes: [u64], width: Int, block: Int) -> [u64] {
  first = block * width
  if 0 <= first <= first + width <= planes.size { planes[first..first + width] } else { [] }
}

spec fn lane_value(planes: [u64], lane: Int) -> Int {
  claim result >= 0

  if planes.size == 0 { return 0 }
  Int(has_bit(planes[0], lane)) + 2 * lane_value(planes[1..], lane)
}

proof fn lane_reads_back(planes: [u64], lane: Int, choice: u32) {
  require planes.size <= 32, Int(choice) < 1 << planes.size
  require every bit in 0..planes.size { has_bit(planes[bit], lane) == has_bit32(choice, bit) }
  claim lane_value(planes, lane) == choice

  if planes.size > 0 { lane_reads_back(planes[1..], lane, choice >> 1) }
}

proof fn lanes_combine(a: u64, b: u64) {
  claim every lane in 0..64 {
    has_bit(a | b, lane) == (has_bit(a, lane) or has_bit(b, lane))
  } by bits

  claim every lane in 0..64 {
    has_bit(a & b, lane) == (has_bit(a, lane) and has_bit(b, lane))
  } by bits
}

proof fn edge_masks(edge: masks.Lane64) {
  claim every lane in 0..64 { has_bit(u64.max_value(), lane) } by bits
  claim every lane in 0..64 { has_bit(u64.max_value() <<% edge, lane) == (lane >= edge) } by bits
  claim every lane in 0..64 {
    has_bit(u64.max_value() >> (63 - edge), lane) == (lane <= edge)
  } by bits
}

proof fn outermost_bits(mask: u64) {
  claim if mask != 0 {
    has_bit(mask, mask.trailing_zeros()) and has_bit(mask, mask.bit_width() - 1)
  } by bits

  claim every lane in 0..64 {
    if has_bit(mask, lane) {
      mask != 0 and mask.trailing_zeros() <= lane < mask.bit_width()
    }
  } by bits
}
