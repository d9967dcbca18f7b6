// Writes zlib streams (RFC 1950 and 1951) for images that are mostly flat.
//
// It looks only for runs of one repeated pixel, and uses DEFLATE's fixed codes. A stream is made of
// pieces that don't refer to each other, so that they can be compressed on separate cores.
import cursor/low_bits { Writer }

pub type Piece { blocks: List<u8>, checksum: Adler, size: Size }

// A pixel's size in bytes, which is how far back a run refers.
pub type Stride = Int where 1 <= it <= 2

const min_run = 4
const max_run = 258

pub fn compress(data: [u8], stride: Stride) -> Piece {
  var out = Writer.new()
  out.put(0b010, 3)  // a block with the fixed codes, which isn't the last
  distance_code = reversed_bits(stride - 1, 5)
  var at = 0
  while at < data.size {
    run = run_length(data, at, stride)
    if run >= min_run {
      code = run_codes[run]
      out.put(code.bits | (distance_code << code.size), code.size + 5)
      at += run
    } else {
      code = literal_codes[data[at]]
      out.put(code.bits, code.size)
      at += 1
    }
  }

  // After the end of the block, an empty stored block brings the piece to a whole byte.
  out.put(0, 7)
  out.put(0b000, 3)
  out.align()
  out.put(0xffff_0000, 32)
  Piece { blocks: out.finish(), checksum: Adler.of(data), size: data.size }
}

// Returns the stream for the pieces' data, one after another.
pub fn join(pieces: [Piece]) -> List<u8> {
  var stream: List<u8> = [0x78, 0x01], checksum = Adler {}
  for piece in pieces {
    stream.extend(piece.blocks)
    checksum = checksum.followed_by(piece.checksum, piece.size)
  }

  stream.extend([0b011, 0])  // an empty last block
  stream.put_be32(u32((checksum.high << 16) | checksum.low))
  stream
}

// Counts the bytes from `at` that repeat those `stride` before them. It stops short of the data's
// last few bytes, so that it can compare eight at a time.
inline fn run_length(data: [u8], at: Size, stride: Stride) -> Int {
  if at < stride { return 0 }
  var run = 0
  while run < max_run and at + run + 8 <= data.size {
    difference = data.load_le64(at + run) ^ data.load_le64(at + run - stride)
    if difference != 0 { return min(run + difference.trailing_zeros() / 8, max_run) }
    run += 8
  }

  min(run, max_run)
}

// A code's bits, in the order that they're written.
data Code { bits: Int, size: Int where 0 <= it <= 13 }

const literal_codes: List<Code> = List.filled_by(256, symbol => fixed_code(symbol))
const run_codes: List<Code> = List.filled_by(max_run + 1, run => run_code(max(run, 3)))

// RFC 1951, section 3.2.6
fn fixed_code(symbol: Int) -> Code {
  (code, size) = match symbol {
    0..=143 => (0b0011_0000 + symbol, 8)
    144..=255 => (0b1_1001_0000 + symbol - 144, 9)
    256..=279 => (symbol - 256, 7)
    else => (0b1100_0000 + symbol - 280, 8)
  }

  Code { bits: reversed_bits(code, size), size }
}

// RFC 1951, section 3.2.5: after the first eight lengths, every four symbols have one more extra
// bit.
fn run_code(run: Int) -> Code {
  if run == max_run { return fixed_code(285) }
  excess = run - 3
  extra_bits = max(u64(excess).bit_width() - 3, 0)
  code = fixed_code(257 + 4 * extra_bits + (excess >> extra_bits))
  extra = excess % (1 << extra_bits)
  Code { bits: code.bits | (extra << code.size), size: code.size + extra_bits }
}

fn reversed_bits(value: Int, size: Int) -> Int {
  var reversed = 0
  for bit in 0..size { reversed = (reversed << 1) | ((value >> bit) & 1) }
  reversed
}

const adler_modulus = 65_521

data Adler { low: Int = 1, high: Int = 0 }

// This many bytes' weighted sum fits in 32 bits.
const adler_block = 4096

fn Adler.of(data: [u8]) -> Adler {
  var checksum = Adler {}
  for block in data.chunks(adler_block) {
    checksum = checksum.followed_by(Adler.of_block(block), block.size)
  }

  checksum
}

simd fn Adler.of_block(block: [u8]) -> Adler {
  require block.size <= adler_block

  // These can't wrap. The operators only spare the loop its guards.
  var sum: u32 = 0, weighted: u32 = 0
  for i, byte in block {
    sum +%= u32(byte)
    weighted +%= u32(byte) * u32(block.size - i)
  }

  Adler { low: (Int(sum) + 1) % adler_modulus, high: (Int(weighted) + block.size) % adler_modulus }
}

// Returns the checksum of this one's data and then `size` more bytes, whose own checksum is `next`.
fn Adler.followed_by(self, next: Adler, size: Size) -> Adler {
  Adler {
    low: (@low + next.low - 1).floor_mod(adler_modulus),
    high: (@high + next.high + (size % adler_modulus) * (@low - 1)).floor_mod(adler_modulus),
  }
}
