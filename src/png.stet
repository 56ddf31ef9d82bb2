// Writes a PNG picture with a palette. It isn't compressed, since radar noise hardly would. So it
// can be made in pieces, on any core, and then written in order.
part proofs/png

import crc

const block_size = 65_535  // The most that one stored block of a zlib stream can hold.
const block_head = 13      // A block's chunk has this many bytes before its contents,
const block_frame = 17     // and this many besides them in all.
const adler_base = 65_521

// The picture's lines are its rows, each with a 0 before it to say that it has no filter.
pub data Layout { width: Size, height: Size, piece_blocks: Size = 8 }
  where width > 0, height > 0, piece_blocks > 0

fn Layout.lines_size(self) -> Size { (@width + 1) * @height }

pub fn Layout.piece_count(self) -> Size { @lines_size().ceil_div(@piece_blocks * block_size) }

// The first and end rows that the pieces from `first` up to `end` have some of.
pub fn Layout.rows_of(self, first: Size, end: Size) -> (Size, Size) {
  piece_size = @piece_blocks * block_size
  (first * piece_size / (@width + 1), min((end * piece_size).ceil_div(@width + 1), @height))
}

// `palette` has the red, green and blue of each color.
pub fn Layout.opening(self, palette: [u8]) -> List<u8> {
  size = concat([u32(@width).be_bytes(), u32(@height).be_bytes()])
  concat([
    [0x89, 'P', 'N', 'G', '\r', '\n', 0x1a, '\n'],
    chunk("IHDR", size + [8, 3, 0, 0, 0]),  // 8 bits for each pixel, as an index in the palette
    chunk("PLTE", palette),
    chunk("IDAT", [0x78, 0x01]),
  ])
}

// `sums` are those of all the lines.
pub fn closing(sums: Sums) -> List<u8> {
  chunk("IDAT", sums.adler32().be_bytes()) + chunk("IEND", [])
}

// The chunks that hold the lines' bytes from `start` up to `end`.
pub type Piece { layout: Layout, start: Size, end: Size, bytes: List<u8> }

// `paint` fills a slice with the pixels from an index on, counting row by row.
pub fn Piece.new<E>(layout: Layout, number: Size, paint: fn(Size, edit [u8]) fails E) -> Piece {
  start = number * layout.piece_blocks * block_size
  end = min(start + layout.piece_blocks * block_size, layout.lines_size())
  var bytes = List.filled(end - start + (end - start).ceil_div(block_size) * block_frame, u8(0))
  var at = start
  while at < end {
    row = at / (layout.width + 1)
    row_start = row * (layout.width + 1) + 1
    if at < row_start {
      at += 1
    } else {
      stop = min(row_start + layout.width, (at + 1).round_up(block_size))
      paint(at - row - 1, edit bytes[framed(at - start)..][..stop - at])
      at = stop
    }
  }

  Piece { layout, start, end, bytes }
}

// Where a byte of the lines is among a piece's chunks.
fn framed(at: Size) -> Size { at + at / block_size * block_frame + block_head }

// Colors a row from the column `left` up to `right`, apart from any pixels that are in another
// piece or off the picture.
pub inline fn Piece.stroke(edit self, left: Int, right: Int, row: Int, color: u8) {
  row_start = row * (@layout.width + 1) + 1 - @start
  var at = max(row_start + max(left, 0), 0)
  end = min(row_start + min(right, @layout.width), @end - @start)
  while at < end {
    stop = min(end, (at + 1).round_up(block_size))
    @bytes[framed(at)..][..stop - at].fill(color)
    at = stop
  }
}

// Returns the piece's part of the file, and the sums of its lines.
pub fn Piece.finish(take self) -> (List<u8>, Sums) {
  var sums = Sums {}
  for start in @start..@end by block_size {
    size = min(block_size, @end - start)
    edit whole = @bytes[framed(start - @start) - block_head..][..size + block_frame]
    whole.store_be32(0, u32(size + 5))
    whole[4..8].copy_from("IDAT".bytes)
    whole[8] = u8(start + size == @layout.lines_size())
    whole.store_le16(9, u16(size))
    whole.store_le16(11, ~u16(size))
    whole.store_be32(block_head + size, crc.crc32(0, whole[4..block_head + size]))
    sums = sums.followed_by(block_sums(whole[block_head..block_head + size]))
  }

  (take @bytes, sums)
}

fn chunk(kind: Str, contents: [u8]) -> List<u8> {
  checksum = crc.crc32(crc.crc32(0, kind), contents)
  concat([u32(contents.size).be_bytes(), kind, contents, checksum.be_bytes()])
}

// What zlib's checksum needs to know of some bytes: how many they are, their sum, and the sum of
// their running sums. Each is a remainder by `adler_base`.
pub data Sums { size: Int = 0, low: Int = 0, high: Int = 0 }

pub fn Sums.followed_by(self, next: Sums) -> Sums {
  Sums {
    size: (@size + next.size) % adler_base,
    low: (@low + next.low) % adler_base,
    high: (@high + @low * next.size + next.high) % adler_base,
  }
}

fn Sums.adler32(self) -> u32 {
  all = Sums { low: 1 }.followed_by(self)
  u32(all.high * 65_536 + all.low)
}

// The sum of the first bytes, and the sum of their running sums.
spec fn low_sum(bytes: [u8], count: Int) -> Int {
  claim result >= 0

  if count <= 0 { 0 } else { low_sum(bytes, count - 1) + (bytes.get(count - 1) else 0) }
}

spec fn high_sum(bytes: [u8], count: Int) -> Int {
  claim result >= 0

  if count <= 0 { 0 } else { high_sum(bytes, count - 1) + low_sum(bytes, count) }
}

// Each of 32 lanes adds up every 32nd byte. None wraps, since it has at most 2,047 of them.
simd fn block_sums(bytes: [u8]) -> Sums {
  require bytes.size <= block_size
  claim result.size == bytes.size % adler_base
  claim result.low == low_sum(bytes, bytes.size) % adler_base
  claim result.high == high_sum(bytes, bytes.size) % adler_base

  var lows = [u32(0); 32], highs = [u32(0); 32]
  for i in 0..bytes.size / 32 {
    invariant every k in 0..32 {
      lows[k] == lane_low(bytes, k, i) and highs[k] == lane_high(bytes, k, i)
    }

    row = bytes[32 * i..32 * i + 32]
    for k in 0..32 { lows[k] = lows[k] +% u32(row[k]) }
    for k in 0..32 { highs[k] = highs[k] +% lows[k] }
  }

  spec rows = bytes.size / 32
  var low = 0, high = 0
  for k in 0..32 {
    invariant low == lanes_low(bytes, k, rows) and high == lanes_high(bytes, k, rows)

    low += lows[k]
    high += 32 * Int(highs[k]) - k * Int(lows[k])
  }

  proof lanes_add_up(bytes, rows)
  for i, byte in bytes[bytes.size.round_down(32)..] {
    invariant low == low_sum(bytes, 32 * rows + i) and high == high_sum(bytes, 32 * rows + i)

    low += byte
    high += low
  }

  Sums {}.followed_by(Sums { size: bytes.size, low, high })
}

expect block_sums("Wikipedia").adler32() == 0x11e6_0398
expect chunk("IEND", []) == [0, 0, 0, 0, 'I', 'E', 'N', 'D', 0xae, 0x42, 0x60, 0x82]
