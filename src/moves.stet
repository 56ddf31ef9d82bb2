// The vector code for one step of a sweep, which is where most of the time goes.
part of bands

inline fn take_moves(pixels: [Sums], moves: [Move], edit lines: [Sums], edit best: BestTile) {
  spec start = Start { lines: old lines, pixels }
  claim if are_apart(moves, old lines.size) {
    start.has_moved(lines, moves, tile_rows) and start.has_judged(best, moves, tile_rows)
  }

  claim if moves.is_empty() { best == old best }

  judge<0>(pixels, moves, edit lines, edit best, proof_only(start))
  judge<4>(pixels, moves, edit lines, edit best, proof_only(start))
  judge<8>(pixels, moves, edit lines, edit best, proof_only(start))
  judge<12>(pixels, moves, edit lines, edit best, proof_only(start))
}

// Moves every tilt on by one column, for the block of rows from `first`, and keeps their best.
simd fn judge<first>(
  pixels: [Sums],
  moves: [Move],
  edit lines: [Sums],
  edit best: BestTile,
  start: ProofOnly<Start>,
) {
  proved require first is 0 | 4 | 8 | 12 and start.pixels == pixels
  spec is_ready = are_apart(moves, old lines.size)
    and start.has_moved(old lines, moves, first)
    and start.has_judged(old best, moves, first)
  claim if is_ready {
    start.has_moved(lines, moves, first + block_rows)
      and start.has_judged(best, moves, first + block_rows)
  }

  claim if moves.is_empty() { best == old best }

  flattest = moves.first() else return
  var block = [no_best; block_rows]
  slide<first>(pixels, flattest, true, edit lines, edit block, start)
  for m in 1..moves.size {
    invariant if is_ready {
      start.leaves_the_rest(lines, moves)
        and (every other, move in moves {
          start.is_at(lines, move, if other < m { first + block_rows } else { first })
        })
        and every i in 0..block_rows {
          every k in 0..lanes { block[i].trial(k) == start.best_of(moves, m, first + i, k) }
        }
    }

    slide<first>(pixels, moves[m], false, edit lines, edit block, start)
  }

  for i in 0..block_rows {
    store(edit best[first + i].sum, block[i].sum)
    store(edit best[first + i].tilt, block[i].tilt)
    store(edit best[first + i].surviving, block[i].surviving)
    store(edit best[first + i].total, block[i].total)
  }
}

// Moves one tilt's lines on, and keeps it in each row of the block where it's the best so far.
// A block has eight lines, and the block above has already moved the first four.
inline fn slide<first>(
  pixels: [Sums],
  move: Move,
  is_flattest: Bool,
  edit all_lines: [Sums],
  edit block: [Best; block_rows],
  start: ProofOnly<Start>,
) {
  proved require first is 0 | 4 | 8 | 12 and start.pixels == pixels
  spec is_ready = start.is_at(old all_lines, move, first)
  claim every at, line in all_lines {
    move.top <= at < move.top + line_slots or line == (old all_lines)[at]
  }

  claim if is_ready { start.is_at(all_lines, move, first + block_rows) }
  claim if is_ready {
    every i in 0..block_rows {
      every k in 0..lanes {
        tried = start.trial(move, first + i, k)
        block[i].trial(k)
          == if is_flattest { tried } else { (old block)[i].trial(k).or_better(tried) }
      }
    }
  }

  added = pixels[move.added..Int(move.added) + tile_lines]
  removed = pixels[move.removed..Int(move.removed) + tile_lines]
  edit lines = all_lines[move.top..Int(move.top) + line_slots]
  var sums = [[i16(0); lanes]; 2 * block_rows]
  for i in 0..block_rows {
    invariant if is_ready {
      every n in 0..i {
        start.is_sum(sums[n], move, first + n) and lines[first + n].contrast == sums[n]
      }
    }

    store(edit sums[i], lines[first + i].contrast)
    if first == 0 {
      store(edit sums[i], moved_sum(sums[i], added[i], removed[i]))
      store(edit lines[i].contrast, sums[i])
    }
  }

  // A row's five lines are the last few of the upper four, and the first few of the lower four.
  var upper_sizes = [[u16(0); lanes]; block_rows + 1], lower_sizes = [u16(0); lanes]
  for i in 0..block_rows {
    invariant every n in 0..i + 1 {
      every k in 0..lanes {
        upper_sizes[n][k] == sizes_between(sums, 4 - n, 4, k) % 65_536
      }
    }

    store(edit upper_sizes[i + 1], plus_sizes(upper_sizes[i], sizes_of(sums[block_rows - 1 - i])))
  }

  spec upper = sums
  for i in 0..block_rows {
    invariant if is_ready {
      start.is_partly_at(lines, move, first + 4 + i, first + i)
        and (every n in 0..4 + i { start.is_sum(sums[n], move, first + n) })
        and every k in 0..lanes {
          lower_sizes[k] == start.sizes(move, first + 4, first + 4 + i, k) % 65_536
        }
    }

    invariant if is_ready {
      every n in 0..i {
        every k in 0..lanes {
          tried = start.trial(move, first + n, k)
          block[n].trial(k)
            == if is_flattest { tried } else { (old block)[n].trial(k).or_better(tried) }
        }
      }
    }

    (row, last) = (first + i, first + i + block_rows)
    sum = moved_sum(lines[last].contrast, added[last], removed[last])
    total = moved_total(lines[row].total, added[row], removed[row])
    prove if is_ready {
      start.is_sum(sum, move, last) and start.is_total(total, move, row)
    }

    store(edit sums[block_rows + i], sum)
    lower_sizes = plus_sizes(lower_sizes, sizes_of(sum))
    surviving = plus_sizes(upper_sizes[block_rows - i], lower_sizes)
    prove every k in 0..lanes {
      if is_ready { surviving[k] == start.sizes(move, row, row + 5, k) % 65_536 }
    } by {
      prove lower_sizes[k] == start.sizes(move, first + 4, first + 5 + i, k) % 65_536
      sizes_join(start, move, upper, first, i, k)
    }

    store(edit lines[last].contrast, sum)
    store(edit lines[row].total, total)
    if row >= tile_rows - steepest_drop {
      store(edit lines[row + line_slots - tile_rows].contrast, sums[i])
      store(edit lines[row + line_slots - tile_rows].total, total)
    }

    keep_better(edit block[i], is_flattest, sums[i + side_lines], move.tilt, surviving, total)
  }
}

inline fn moved_sum(sum: Signed, added: Sums, removed: Sums) -> Signed {
  claim every k in 0..lanes {
    result[k] == i16.wrap(sum[k] + added.contrast[k] - removed.contrast[k])
  }

  minus(plus(sum, added.contrast), removed.contrast)
}

inline fn moved_total(total: Unsigned, added: Sums, removed: Sums) -> Unsigned {
  claim every k in 0..lanes {
    result[k] == u16.wrap(total[k] + added.total[k] - removed.total[k])
  }

  minus_sizes(plus_sizes(total, added.total), removed.total)
}

inline fn keep_better(
  edit best: Best,
  is_flattest: Bool,
  sum: Signed,
  tilt: i16,
  surviving: Unsigned,
  total: Unsigned,
) {
  claim every k in 0..lanes {
    tried = Trial { sum: sum[k], tilt, surviving: surviving[k], total: total[k] }
    best.trial(k) == if is_flattest { tried } else { (old best).trial(k).or_better(tried) }
  }

  for k in 0..lanes {
    is_better =
      is_flattest | is_greater_product(surviving[k], best.total[k], best.surviving[k], total[k])
    best.sum[k] = if is_better { sum[k] } else { best.sum[k] }
    best.tilt[k] = if is_better { tilt } else { best.tilt[k] }
    best.surviving[k] = if is_better { surviving[k] } else { best.surviving[k] }
    best.total[k] = if is_better { total[k] } else { best.total[k] }
  }
}

// Whether a * b > c * d. It compares the products by halves, to keep to 16-bit lanes.
inline fn is_greater_product(a: u16, b: u16, c: u16, d: u16) -> Bool {
  claim result == (a * b > c * d)

  high = u16.wrap((u32(a) * u32(b)) >> 16)
  other_high = u16.wrap((u32(c) * u32(d)) >> 16)
  high +% u16(a *% b > c *% d) > other_high
}
