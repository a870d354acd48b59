const sample_size = 4 * block_size

// A list that's 0 apart from these positions, so that some blocks are empty.
fn sparse(entries: [(u8, u32)], width: Width) -> List<u32> {
  var plain = List.filled(sample_size, u32(0))
  for (index, number) in entries { plain[index] = u32(Int(number) % (1 << width)) }
  plain
}

fn packed(plain: [u32], width: Width) -> Choices {
  require plain.all(choice => Int(choice) < 1 << width)

  var choices = Choices(width, plain.size), block = [u32(0); block_size]
  for chunk in plain.chunks(block_size) {
    block.copy_from(chunk)
    choices.push(block)
  }

  choices
}

test "the layout, worked by hand" {
  choices = packed(sparse([(0, 1), (1, 2), (2, 3), (127, 2)], 2), 2)
  expect choices.planes == [0b101, 0b110, 0, u64(1) << 63, 0, 0, 0, 0]
}

test "choices read back as they were pushed" (entries: List<(u8, u32)>, width: Width) {
  plain = sparse(entries, width)
  choices = packed(plain, width)
  expect choices.size() == sample_size
  for index, choice in plain { expect choices.at(index) == choice }
}

test "the searches find the nearest choice that isn't 0" (entries: List<(u8, u32)>, width: Width) {
  plain = sparse(entries, width)
  choices = packed(plain, width)
  for index in 0..sample_size {
    next = plain[index..].find_where(choice => choice != 0).map(offset => index + offset)
    expect choices.first_nonzero_from(index) == next
    expect choices.last_nonzero_through(index)
      == plain[..index + 1].find_last_where(choice => choice != 0)
  }

  expect choices.first_nonzero_from(sample_size) is none
}
