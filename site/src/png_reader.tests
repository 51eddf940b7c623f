// Reads the PNG that a browser makes of a canvas, so that a test can look at the saved card.
import test_tabs { TestColor }
import cursor/low_bits { Reader }

pub type Picture { pub readonly width: Int, rows: List<u8> }

pub fn Picture.new(png: [u8]) -> Picture {
  require png[24] == 8 and png[25] == 6  // There's a byte each for red, green, blue and opacity.

  var packed = List<u8>(), at = 8
  while at < png.size {
    size = Int(png.be32(at) else panic("the file is cut short"))
    if png[at + 4..at + 8] == "IDAT".bytes { packed.extend(png[at + 8..at + 8 + size]) }
    at += size + 12
  }

  width = Int(png.be32(16) else panic("the file is cut short"))
  Picture { width, rows: unfiltered(inflated(packed[2..]), width * 4 + 1) }
}

pub fn Picture.height(self) -> Int { @rows.size / (@width * 4 + 1) }

pub fn Picture.color_at(self, x: Int, y: Int) -> TestColor {
  at = y * (@width * 4 + 1) + 1 + x * 4
  TestColor { r: @rows[at], g: @rows[at + 1], b: @rows[at + 2], a: @rows[at + 3] }
}

// A row's first byte says which neighbors its other bytes are differences from.
fn unfiltered(take rows: List<u8>, stride: Int) -> List<u8> {
  for y in 0..rows.size / stride {
    for x in 1..stride {
      at = y * stride + x
      left = if x > 4 { Int(rows[at - 4]) } else { 0 }
      up = if y > 0 { Int(rows[at - stride]) } else { 0 }
      guess = match rows[y * stride] {
        0 => 0
        1 => left
        2 => up
        3 => (left + up) / 2
        else => paeth(left, up, if x > 4 and y > 0 { Int(rows[at - stride - 4]) } else { 0 })
      }

      rows[at] = u8.wrap(guess + rows[at])
    }
  }

  rows
}

fn paeth(left: Int, up: Int, corner: Int) -> Int {
  [left, up, corner].min_by(it => (left + up - corner - it).abs()) else panic("there are three")
}

// Undoes DEFLATE, as in RFC 1951.
fn inflated(packed: [u8]) -> List<u8> {
  var bits = low_bits.reader(packed), out = List<u8>()
  loop {
    is_last = bits.unsigned(1) == 1
    inflate_block(edit bits, edit out)
    if is_last { return out }
  }
}

fn inflate_block(edit bits: Reader, edit out: List<u8>) {
  kind = bits.unsigned(2)
  if kind == 0 {
    _ = bits.align()
    for _ in 0..bits.unsigned(32) % 65536 { out.push(u8(bits.unsigned(8))) }
    return
  }

  (symbols, distances) = if kind == 1 { fixed_codes() } else { read_codes(edit bits) }
  loop {
    symbol = symbols.next(edit bits)
    if symbol == 256 { return }
    if symbol < 256 {
      out.push(u8(symbol))
    } else {
      length = if symbol == 285 { 258 } else { 3 + widened(edit bits, symbol - 257, 4) }
      distance = 1 + widened(edit bits, distances.next(edit bits), 2)
      for _ in 0..length { out.push(out[out.size - distance]) }
    }
  }
}

// After the first two, each group of symbols takes one more bit to say its number.
fn widened(edit bits: Reader, symbol: Int, group: Int) -> Int {
  extra = symbol / group - 1
  if extra <= 0 { symbol } else { ((group + symbol % group) << extra) + bits.unsigned(extra) }
}

fn fixed_codes() -> (Code, Code) {
  sizes = List.filled(144, 8) + List.filled(112, 9) + List.filled(24, 7) + List.filled(8, 8)
  (Code(sizes), Code([5; 30]))
}

fn read_codes(edit bits: Reader) -> (Code, Code) {
  (symbols, distances) = (bits.unsigned(5) + 257, bits.unsigned(5) + 1)
  order = [16, 17, 18, 0, 8, 7, 9, 6, 10, 5, 11, 4, 12, 3, 13, 2, 14, 1, 15]
  var header = [0; 19], sizes = List<Int>()
  for i in 0..bits.unsigned(4) + 4 { header[order[i]] = bits.unsigned(3) }
  code = Code(header)
  while sizes.size < symbols + distances {
    size = code.next(edit bits)
    sizes.append(match size {
      16 => List.filled(bits.unsigned(2) + 3, sizes[sizes.size - 1])
      17 => List.filled(bits.unsigned(3) + 3, 0)
      18 => List.filled(bits.unsigned(7) + 11, 0)
      else => List.filled(1, size)
    })
  }

  (Code(sizes[..symbols]), Code(sizes[symbols..]))
}

// A Huffman code, as the symbols that take one bit, then two, and so on.
type Code { by_size: List<List<Int>> }

fn Code.new(sizes: [Int]) -> Code {
  symbols = List.filled_by(sizes.size, i => i)
  Code { by_size: List.filled_by(15, i => symbols.filter(symbol => sizes[symbol] == i + 1)) }
}

fn Code.next(self, edit bits: Reader) -> Int {
  var rank = 0
  for symbols in @by_size {
    rank = rank * 2 + bits.unsigned(1)
    if rank < symbols.size { return symbols[rank] }
    rank -= symbols.size
  }

  panic("no symbol has this code")
}

// One picture, as zlib packs it in each kind of block. Each of its five rows has a different
// filter.
const stored: [u8] = embed "png_samples/stored.png"
const fixed: [u8] = embed "png_samples/fixed.png"
const dynamic: [u8] = embed "png_samples/dynamic.png"

test "every pixel is read back, whichever way it was filtered and packed" {
  picture = Picture(each(stored, fixed, dynamic))
  expect (picture.width, picture.height()) == (12, 5)
  for y in 0..5 {
    for x in 0..12 {
      expect picture.color_at(x, y)
        == TestColor { r: x * 20, g: y * 50, b: x * y * 37 % 256, a: 255 }
    }
  }
}
