// Reads the pixels of a PNG file as a browser writes it, so that a test can look at a saved
// picture.
import test_tabs { TestColor }

// Each row starts with a byte that names its filter, and each pixel then takes four.
pub type Picture { pub readonly width: Int, pub readonly height: Int, rows: List<u8> }

pub fn Picture.read(file: [u8]) -> Picture {
  expect file[24] == 8 and file[25] == 6 and file[28] == 0  // It's 8-bit RGBA, and not interlaced.
  var packed = List<u8>(), at = 8
  while at < file.size {
    size = number_at(file, at)
    if file[at + 4..].starts_with("IDAT") { packed.extend(file[at + 8..at + 8 + size]) }
    at += size + 12
  }

  var picture = Picture {
    width: number_at(file, 16),
    height: number_at(file, 20),
    rows: inflate(packed[2..]),
  }

  picture.unfilter()
  picture
}

pub fn Picture.color_at(self, x: Int, y: Int) -> TestColor {
  at = y * (4 * @width + 1) + 1 + 4 * x
  TestColor { r: @rows[at], g: @rows[at + 1], b: @rows[at + 2], a: @rows[at + 3] }
}

fn number_at(file: [u8], at: Int) -> Int { file.be32(at) else panic("the file is cut short") }

// A filter stores each byte as its difference from a guess, which is made from its neighbors.
fn Picture.unfilter(edit self) {
  stride = 4 * @width + 1
  for start in 0..@rows.size by stride {
    filter = @rows[start]
    for at in start + 1..start + stride {
      left = if at > start + 4 { Int(@rows[at - 4]) } else { 0 }
      above = if start > 0 { Int(@rows[at - stride]) } else { 0 }
      guess = match filter {
        0 => 0
        1 => left
        2 => above
        3 => (left + above) / 2
        else => paeth(
          left,
          above,
          if start > 0 and at > start + 4 { Int(@rows[at - stride - 4]) } else { 0 },
        )
      }

      @rows[at] = u8.wrap(guess + @rows[at])
    }
  }
}

fn paeth(left: Int, above: Int, corner: Int) -> Int {
  (to_left, to_above, to_corner) =
    ((above - corner).abs(), (left - corner).abs(), (left + above - 2 * corner).abs())
  if to_left <= min(to_above, to_corner) { return left }
  if to_above <= to_corner { above } else { corner }
}

// The rest undoes DEFLATE, as RFC 1951 describes it.
type Bits { bytes: [u8], position: Int = 0 }

fn Bits.number(edit self, count: Int) -> Int {
  var number = 0
  for bit in 0..count {
    number += Int((@bytes[@position / 8] >> (@position % 8)) & 1) << bit
    @position += 1
  }

  number
}

// A Huffman code, which has `counts[n]` symbols of n bits.
data Code { counts: List<Int>, symbols: List<Int> }

fn Code.of(lengths: [Int]) -> Code {
  Code {
    counts: List.filled_by(16, bits => Int(lengths.count(length => length == bits))),
    symbols: List
      .filled_by(lengths.size, symbol => Int(symbol))
      .filter(symbol => lengths[symbol] > 0)
      .sorted_by(symbol => lengths[symbol]),
  }
}

fn Bits.symbol(edit self, code: Code) -> Int {
  var rank = 0, shorter = 0
  for length in 1..16 {
    rank = rank * 2 + @number(1)
    if rank < code.counts[length] { return code.symbols[shorter + rank] }
    rank -= code.counts[length]
    shorter += code.counts[length]
  }

  panic("that's no symbol")
}

fn inflate(packed: [u8]) -> List<u8> {
  var bits = Bits { bytes: packed }, out = List<u8>()
  loop {
    is_last = bits.number(1) == 1
    match bits.number(2) {
      0 => {
        bits.position = bits.position.round_up(8)
        size = bits.number(32) & 0xFFFF
        for _ in 0..size { out.push(u8(bits.number(8))) }
      }
      1 => {
        lengths = List.filled(144, 8) + List.filled(112, 9) + List.filled(24, 7) + List.filled(8, 8)
        bits.copy_block(Code.of(lengths), Code.of(List.filled(30, 5)), edit out)
      }
      else => {
        (literals, distances) = bits.codes()
        bits.copy_block(literals, distances, edit out)
      }
    }

    if is_last { return out }
  }
}

// The codes for a block's literals and for its distances, which are themselves written in a code.
fn Bits.codes(edit self) -> (Code, Code) {
  literal_count = @number(5) + 257
  total = literal_count + @number(5) + 1
  listed = @number(4) + 4
  var widths = List.filled(19, 0), lengths = List<Int>()
  for symbol in [16, 17, 18, 0, 8, 7, 9, 6, 10, 5, 11, 4, 12, 3, 13, 2, 14, 1, 15][..listed] {
    widths[symbol] = @number(3)
  }

  code = Code.of(widths)
  while lengths.size < total {
    symbol = @symbol(code)
    (length, times) = match symbol {
      16 => (lengths[lengths.size - 1], 3 + @number(2))
      17 => (0, 3 + @number(3))
      18 => (0, 11 + @number(7))
      else => (symbol, 1)
    }

    lengths.grow_by(times, length)
  }

  (Code.of(lengths[..literal_count]), Code.of(lengths[literal_count..]))
}

fn Bits.copy_block(edit self, literals: Code, distances: Code, edit out: List<u8>) {
  loop {
    symbol = @symbol(literals)
    if symbol == 256 { return }
    if symbol < 256 {
      out.push(u8(symbol))
      continue
    }

    length = if symbol == 285 { 258 } else { 3 + @spread(symbol - 257, 4) }
    distance_symbol = @symbol(distances)
    distance = 1 + @spread(distance_symbol, 2)
    for _ in 0..length { out.push(out[out.size - distance]) }
  }
}

// Each `group` of symbols after the first two stands for ranges that are twice as wide as the last.
fn Bits.spread(edit self, symbol: Int, group: Int) -> Int {
  if symbol < 2 * group { return symbol }
  extra = symbol / group - 1
  ((group + symbol % group) << extra) + @number(extra)
}
