import random

fn write_plainly<E>(width: Size, pixels: [u8], palette: [u8], add: fn([u8]) fails E) {
  require width > 0, pixels.size > 0, pixels.size % width == 0

  add([0x89, 'P', 'N', 'G', '\r', '\n', 0x1a, '\n'])
  size = concat([u32(width).be_bytes(), u32(pixels.size / width).be_bytes()])
  add(chunk("IHDR", size + [8, 3, 0, 0, 0]))  // 8 bits for each pixel, as an index in the palette
  add(chunk("PLTE", palette))

  var lines = List<u8>()
  for row in pixels.chunks(width) {
    lines.push(0)  // The row has no filter.
    lines.extend(row)
  }

  add(chunk("IDAT", [0x78, 0x01]))
  for start in 0..lines.size by block_size {
    end = min(start + block_size, lines.size)
    length = u16(end - start)
    is_last = [u8(end == lines.size)]
    add(chunk("IDAT", concat([
      is_last,
      length.le_bytes(),
      (~length).le_bytes(),
      lines[start..end],
    ])))
  }

  add(chunk("IDAT", adler32(lines).be_bytes()))
  add(chunk("IEND", []))
}

fn adler32(bytes: [u8]) -> u32 {
  var low = 1, high = 0
  for block in bytes.chunks(block_size) {
    for byte in block {
      low += byte
      high += low
    }

    (low, high) = (low % 65_521, high % 65_521)
  }

  u32(high * 65_536 + low)
}

// The sizes put the end of a block inside a row, after a row, after a filter and at the very end.
test "pieces add up to a plainly written picture" {
  (width, height) = each((1, 1), (7, 5), (140_000, 1), (254, 258), (65_533, 2), (254, 257))
  layout = Layout { width, height, piece_blocks: each(1, 2) }
  var rng = random.new(1)
  var pixels = List.filled_by(width * height, _ => u8(255 - rng.below(9)))
  dots = [(0, 0), (width - 1, height - 1), (0, height - 1), (width / 2, height / 2)]
  var file = layout.opening([1, 2, 3]), sums = Sums {}
  for number in 0..layout.piece_count() {
    var piece = Piece(layout, number, (at, edit row) => row.copy_from(pixels[at..at + row.size]))
    (top, bottom) = layout.rows_of(number, number + 1)
    for (column, row) in dots {
      if top <= row < bottom { piece.stroke(column - 5000, column + 2, row, 7) }
    }

    for row in [-1, height] { piece.stroke(0, width, row, 8) }
    (bytes, piece_sums) = piece.finish()
    file.extend(bytes)
    sums = sums.followed_by(piece_sums)
  }

  for (column, row) in dots {
    pixels[row * width..][max(column - 5000, 0)..min(column + 2, width)].fill(7)
  }

  var expected = List<u8>()
  write_plainly(width, pixels, [1, 2, 3], bytes => expected.extend(bytes))
  expect file + closing(sums) == expected
}
