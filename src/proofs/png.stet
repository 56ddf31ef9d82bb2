// Why 32 lanes give the checksum's sums.
part of png

// The same two sums for one lane, over the first rows of 32 bytes.
spec fn lane_low(bytes: [u8], k: Int, rows: Int) -> Int {
  claim 0 <= result <= 255 * max(rows, 0)

  if rows <= 0 {
    0
  } else {
    lane_low(bytes, k, rows - 1) + (bytes.get(32 * (rows - 1) + k) else 0)
  }
}

spec fn lane_high(bytes: [u8], k: Int, rows: Int) -> Int {
  claim if rows <= 2047 { 0 <= result <= 255 * 2047 * max(rows, 0) }

  if rows <= 0 { 0 } else { lane_high(bytes, k, rows - 1) + lane_low(bytes, k, rows) }
}

// What the first lanes add to the two sums of all the bytes.
spec fn lanes_low(bytes: [u8], count: Int, rows: Int) -> Int {
  if count <= 0 {
    0
  } else {
    lanes_low(bytes, count - 1, rows) + lane_low(bytes, count - 1, rows)
  }
}

spec fn lanes_high(bytes: [u8], count: Int, rows: Int) -> Int {
  if count <= 0 { return 0 }
  k = count - 1
  lanes_high(bytes, k, rows) + 32 * lane_high(bytes, k, rows) - k * lane_low(bytes, k, rows)
}

proof fn lanes_add_up(bytes: [u8], rows: Int) {
  require rows >= 0
  claim lanes_low(bytes, 32, rows) == low_sum(bytes, 32 * rows)
  claim lanes_high(bytes, 32, rows) == high_sum(bytes, 32 * rows)

  if rows == 0 {} else {
    lanes_add_up(bytes, rows - 1)
    lanes_gain_a_row(bytes, 32, rows - 1)
  }
}

proof fn lanes_gain_a_row(bytes: [u8], count: Int, rows: Int) {
  require count >= 0, rows >= 0

  spec at = 32 * rows
  spec gained = low_sum(bytes, at + count) - low_sum(bytes, at)
  claim lanes_low(bytes, count, rows + 1) == lanes_low(bytes, count, rows) + gained
  claim lanes_high(bytes, count, rows + 1)
    == lanes_high(bytes, count, rows)
      + 32 * lanes_low(bytes, count, rows)
      + high_sum(bytes, at + count)
      - high_sum(bytes, at)
      - count * low_sum(bytes, at)
      + (32 - count) * gained

  if count > 0 { lanes_gain_a_row(bytes, count - 1, rows) }
}
