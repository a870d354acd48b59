import big { Nat }
import codec
import ./model { SmallSizes }
import ./requests { Request }
import ./sizes { Sizes }

fn sample() -> Table { stacks.compile(Sizes([30, 50])) }

test "a table reads back as it was written" (microns: SmallSizes) {
  compiled = stacks.compile(Sizes(model.widened(microns)))
  expect decode(encode(compiled)) == compiled
}

test "a file from the first release can still be read" {
  hex = "5348494d83a91fc8a132fe8243b298fbeb0220edffffffffff"
    + "ff48120000000000000282b6014bdd4205030a0de8694ec0"
  expect decode(try codec.from_hex(hex)) == sample()
}

test "another kind of file is refused" { expect decode(each("", "25 50 100\n")) fails :not_a_table }

test "any flipped bit is noticed" {
  for bit in 0..8 * encode(sample()).size {
    var file = encode(sample())
    file[bit / 8] ^= u8(1) << (bit % 8)
    if bit < 32 {
      expect decode(file) fails :not_a_table
    } else {
      expect decode(file) fails :damaged
    }
  }
}

test "a file that's cut short or added to is noticed" {
  file = encode(sample())
  for size in 4..file.size { expect decode(file[..size]) fails :damaged }
  expect decode(file + [0]) fails :damaged
}

// The checksum is no defense against someone who means to change the file. Returns the tables that
// still open when the byte at this position is changed.
fn forgeries(at: Size) -> List<Table> {
  genuine = encode(sample())
  var tables = List<Table>()
  for byte in [0, 1, 2, 23, 64, 255, genuine[at] ^ 1, genuine[at] ^ 8] {
    var file = copy genuine[..genuine.size - 4]
    file[at] = byte
    file.put_le32(crc.crc32(0, file))
    tables.push(decode(file) catch :damaged { continue })
  }

  tables
}

test "a forged table can't crash a query, or give a stack of the wrong thickness" {
  for forged in forgeries(each(4..encode(sample()).size - 4)) {
    for microns in 0..300 by 5 {
      answer = forged.answer(Nat.from_u64(u64(microns))) catch stacks.BadChoice(_) { continue }
      if answer is :stack(layers) {
        expect layers.sum(layer => Int(layer.count.limbs[0]) * layer.microns) == microns
      }
    }
  }
}

test "a forged table can't give a stack that's outside the range" {
  under = Nat.from_u64(7)
  over = Nat.from_u64(25)
  for forged in forgeries(each(4..encode(sample()).size - 4)) {
    for microns in 0..300 by 5 {
      request = Request { thickness: Nat.from_u64(u64(microns)), under, over, places: 0 }
      answer = forged.answer_within(request) catch stacks.BadChoice(_) { continue }
      if answer is :stack(layers) {
        expect -7 <= layers.sum(layer => Int(layer.count.limbs[0]) * layer.microns) - microns <= 25
      }
    }
  }
}
