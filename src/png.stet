// Writes a PNG picture with a palette. It isn't compressed, since radar noise hardly would.
import crc

const block_size = 65_535  // The most that one stored block of a zlib stream can hold.

// `palette` has the red, green and blue of each color, and `pixels` runs row by row.
pub fn write<E>(width: Size, pixels: [u8], palette: [u8], add: fn([u8]) fails E) {
  require width > 0, pixels.size > 0, pixels.size % width == 0

  add([0x89, 'P', 'N', 'G', '\r', '\n', 0x1a, '\n'])
  size = concat([u32(width).be_bytes(), u32(pixels.size / width).be_bytes()])
  add(chunk("IHDR", size + [8, 3, 0, 0, 0]))  // 8 bits for each pixel, as an index in the palette
  add(chunk("PLTE", palette))

  var lines = List<u8>()
  for row in pixels.chunks(width) {
    lines.push(0)  // The row has no filter.
    lines.extend(row)
  }

  add(chunk("IDAT", [0x78, 0x01]))
  for start in 0..lines.size by block_size {
    end = min(start + block_size, lines.size)
    length = u16(end - start)
    is_last = [u8(end == lines.size)]
    add(chunk("IDAT", concat([
      is_last,
      length.le_bytes(),
      (~length).le_bytes(),
      lines[start..end],
    ])))
  }

  add(chunk("IDAT", adler32(lines).be_bytes()))
  add(chunk("IEND", []))
}

fn chunk(kind: Str, contents: [u8]) -> List<u8> {
  checksum = crc.crc32(crc.crc32(0, kind), contents)
  concat([u32(contents.size).be_bytes(), kind, contents, checksum.be_bytes()])
}

fn adler32(bytes: [u8]) -> u32 {
  var low = 1, high = 0
  for block in bytes.chunks(block_size) {
    for byte in block {
      low += byte
      high += low
    }

    (low, high) = (low % 65_521, high % 65_521)
  }

  u32(high * 65_536 + low)
}

expect adler32("Wikipedia") == 0x11e6_0398
expect chunk("IEND", []) == [0, 0, 0, 0, 'I', 'E', 'N', 'D', 0xae, 0x42, 0x60, 0x82]
