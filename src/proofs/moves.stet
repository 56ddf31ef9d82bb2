// What one step of a sweep does to its running sums, whatever they stand for.
part of bands

// The running sums and the window's pixels, before the step.
spec data Start { lines: List<Sums>, pixels: List<Sums> }

spec fn sum_in(items: [Sums], at: Int, k: Int) -> Int {
  if 0 <= at < items.size and 0 <= k < lanes { items[at].contrast[k] } else { 0 }
}

spec fn total_in(items: [Sums], at: Int, k: Int) -> Int {
  if 0 <= at < items.size and 0 <= k < lanes { items[at].total[k] } else { 0 }
}

// The sum of a tilt's line number `n` in one lane, once it has moved.
spec fn Start.sum(self, move: Move, n: Int, k: Int) -> Int {
  opaque
  i16.wrap(
    sum_in(@lines, move.top + n, k)
      + sum_in(@pixels, move.added + n, k)
      - sum_in(@pixels, move.removed + n, k)
  )
}

spec fn Start.total(self, move: Move, n: Int, k: Int) -> Int {
  opaque
  u16.wrap(
    total_in(@lines, move.top + n, k)
      + total_in(@pixels, move.added + n, k)
      - total_in(@pixels, move.removed + n, k)
  )
}

spec fn Start.is_sum(self, vector: Signed, move: Move, n: Int) -> Bool {
  every k in 0..lanes { vector[k] == @sum(move, n, k) }
}

spec fn Start.is_total(self, vector: Unsigned, move: Move, n: Int) -> Bool {
  every k in 0..lanes { vector[k] == @total(move, n, k) }
}

spec fn Start.sizes(self, move: Move, first: Int, end: Int, k: Int) -> Int {
  decreases end - first

  if end <= first {
    0
  } else {
    @sizes(move, first, end - 1, k) + @sum(move, end - 1, k).abs()
  }
}

spec fn sizes_between(sums: [Signed; 8], first: Int, end: Int, k: Int) -> Int {
  decreases end - first

  if not (0 <= first < end <= 8 and 0 <= k < lanes) { return 0 }
  Int(sums[first][k]).abs() + sizes_between(sums, first + 1, end, k)
}

proof fn sizes_join(start: Start, move: Move, upper: [Signed; 8], first: Int, i: Int, k: Int) {
  require 0 <= i < 4,
    0 <= k < lanes,
    every n in 0..4 { upper[n][k] == start.sum(move, first + n, k) }
  claim sizes_between(upper, i, 4, k) + start.sizes(move, first + 4, first + 5 + i, k)
    == start.sizes(move, first + i, first + i + 5, k)
}

spec fn Start.trial(self, move: Move, row: Int, k: Int) -> Trial {
  Trial {
    sum: @sum(move, row + side_lines, k),
    tilt: move.tilt,
    surviving: @sizes(move, row, row + 5, k) % 65_536,
    total: @total(move, row, k),
  }
}

spec fn Best.trial(self, k: Int) -> Trial {
  if not 0 <= k < lanes { return Trial { sum: 0, tilt: 0, surviving: 0, total: 0 } }
  Trial { sum: @sum[k], tilt: @tilt[k], surviving: @surviving[k], total: @total[k] }
}

// The best of the first `count` moves, or the first of those that tie.
spec fn Start.best_of(self, moves: [Move], count: Int, row: Int, k: Int) -> Trial {
  move = moves.get(count - 1) else return no_best.trial(0)
  if count == 1 {
    @trial(move, row, k)
  } else {
    @best_of(moves, count - 1, row, k).or_better(@trial(move, row, k))
  }
}

// Whether a tilt's slots have this many sums and totals moved. The last two totals to move are
// copied for the next tile, along with their sums.
spec fn Start.is_partly_at(self, slots: [Sums], move: Move, sums: Int, totals: Int) -> Bool {
  slots.size == line_slots
    and move.top + line_slots <= @lines.size
    and (every n in 0..tile_lines {
      if n < sums {
        @is_sum(slots[n].contrast, move, n)
      } else {
        slots[n].contrast == @lines[move.top + n].contrast
      }
    })
    and (every n in 0..tile_rows {
      if n < totals {
        @is_total(slots[n].total, move, n)
      } else {
        slots[n].total == @lines[move.top + n].total
      }
    })
    and every n in tile_lines..line_slots {
      if n - 6 < totals {
        @is_sum(slots[n].contrast, move, n - 6) and @is_total(slots[n].total, move, n - 6)
      }
    }
}

spec fn Start.lines_are_at(self, slots: [Sums], move: Move, rows: Int) -> Bool {
  @is_partly_at(slots, move, if rows == 0 { 0 } else { rows + 4 }, rows)
}

// Whether a tilt has been moved for the tile's first rows.
spec fn Start.is_at(self, lines: [Sums], move: Move, rows: Int) -> Bool {
  move.top + line_slots <= lines.size
    and @lines_are_at(lines[move.top..move.top + line_slots], move, rows)
}

spec fn are_apart(moves: [Move], size: Int) -> Bool {
  every later, move in moves {
    move.top + line_slots <= size
      and every earlier in 0..later { moves[earlier].top + line_slots <= move.top }
  }
}

spec fn Start.leaves_the_rest(self, lines: [Sums], moves: [Move]) -> Bool {
  lines.size == @lines.size and every at, line in lines {
    line == @lines[at] or any move in moves { move.top <= at < move.top + line_slots }
  }
}

spec fn Start.has_moved(self, lines: [Sums], moves: [Move], rows: Int) -> Bool {
  @leaves_the_rest(lines, moves) and every move in moves { @is_at(lines, move, rows) }
}

spec fn Start.has_judged(self, best: BestTile, moves: [Move], rows: Int) -> Bool {
  moves.is_empty() or every row in 0..min(rows, tile_rows) {
    every k in 0..lanes { best[row].trial(k) == @best_of(moves, moves.size, row, k) }
  }
}
