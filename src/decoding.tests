// Plain decoders for tests, written from the RFCs and the PNG standard. They read just the parts of
// those formats that the program writes, and panic at anything else.
import crc
import cursor/low_bits { Reader }

const length_bases = [
  3, 4, 5, 6, 7, 8, 9, 10, 11, 13, 15, 17, 19, 23, 27, 31, 35, 43, 51, 59, 67, 83, 99, 115, 131,
  163, 195, 227, 258,
]

const length_extra_bits = [
  0, 0, 0, 0, 0, 0, 0, 0, 1, 1, 1, 1, 2, 2, 2, 2, 3, 3, 3, 3, 4, 4, 4, 4, 5, 5, 5, 5, 0,
]

fn ensure(holds: Bool, what: Str) {
  if not holds { panic("wrong {what}") }
}

fn read_code(edit bits: Reader, so_far: Int, more: Int) -> Int {
  var code = so_far
  for _ in 0..more { code = code * 2 + bits.unsigned(1) }
  code
}

fn read_symbol(edit bits: Reader) -> Int {
  seven = read_code(edit bits, 0, 7)
  if seven < 24 { return 256 + seven }
  eight = read_code(edit bits, seven, 1)
  if eight < 192 { return eight - 48 }
  if eight < 200 { return 280 + eight - 192 }
  144 + read_code(edit bits, eight, 1) - 400
}

fn read_fixed_block(edit bits: Reader, edit data: List<u8>) {
  loop {
    symbol = read_symbol(edit bits)
    if symbol == 256 { return }
    if symbol < 256 {
      data.push(u8(symbol))
      continue
    }

    length = length_bases[symbol - 257] + bits.unsigned(length_extra_bits[symbol - 257])
    distance = read_code(edit bits, 0, 5) + 1
    ensure(distance <= 4, "distance")
    for _ in 0..length { data.push(data[data.size - distance]) }
  }
}

pub fn inflate(stream: [u8]) -> List<u8> {
  ensure(stream.be16(0) == 0x7801, "header")
  var bits = low_bits.reader(stream[2..stream.size - 4]), data = List<u8>(), is_last = false
  while not is_last {
    is_last = bits.unsigned(1) == 1
    kind = bits.unsigned(2)
    if kind == 1 {
      read_fixed_block(edit bits, edit data)
    } else {
      _ = bits.align()
      ensure(kind == 0 and bits.unsigned(32) == 0xffff_0000, "block")
    }
  }

  var low = 1, high = 0
  for byte in data {
    low = (low + byte) % 65_521
    high = (high + low) % 65_521
  }

  ensure(bits.remaining() < 8, "end")
  ensure(stream.load_be32(stream.size - 4) == high * 65_536 + low, "checksum")
  data
}

// Returns a PNG file's rows of gray levels or palette indexes.
pub fn png_pixels(file: [u8]) -> List<List<Int>> {
  var stream = List<u8>(), at = 8
  while at < file.size {
    end = at + 8 + Int(file.load_be32(at))
    ensure(file.load_be32(end) == crc.crc32(0, file[at + 4..end]), "CRC")
    if file[at + 4..].starts_with("IDAT") { stream.extend(file[at + 8..end]) }
    at = end + 4
  }

  stride = Int(file[24]) / 8
  var row = List.filled(Int(file.load_be32(16)) * stride, u8(0)), rows = List<List<Int>>()
  for line in inflate(stream).chunks(row.size + 1) {
    ensure(line[0] == 2, "filter")
    for x in 0..row.size { row[x] +%= line[x + 1] }
    rows.push(row.chunks(stride)
      .map(p => if stride == 2 { Int(p[0]) * 256 + p[1] } else { Int(p[0]) }))
  }

  ensure(rows.size == file.load_be32(20), "height")
  rows
}
