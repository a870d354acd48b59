// A table as a file: the signature, the table in Stet's binary format, and a little-endian CRC-32
// of both.
import bytes
import crc
import ./stacks { Table }

const signature = "SHIM"
const checksum_size = 4

pub table Unreadable | message: Str {
  not_a_table        | "it isn't a shim table"
  damaged            | "it's damaged, so compile it again"
}

pub fn encode(compiled: Table) -> List<u8> {
  claim decode(result) == compiled
  claim never panics

  var file = copy signature.bytes
  bytes.encode_to(compiled, edit file)
  file.put_le32(crc.crc32(0, file))
  file
}

pub fn decode(file: [u8]) -> Table {
  // No file is accepted unless its checksum covers every byte before it.
  claim if succeeds {
    file.le32(file.size - 4) == crc.crc32(0, file[..file.size - 4])
  }

  claim never panics

  if not file.starts_with(signature) { fail Unreadable.not_a_table }
  end = file.size - checksum_size
  if end < signature.size or file.load_le32(end) != crc.crc32(0, file[..end]) {
    fail Unreadable.damaged
  }

  bytes.try_decode<Table>(file[signature.size..end]) else fail Unreadable.damaged
}
