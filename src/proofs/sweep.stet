// What a Sweep's running sums are, in terms of the scene.
part of bands

// A sweep has `count` tilts, which are numbered from the flattest.
spec data Plan { flattest: Int, count: Int, sign: Int, steps: Int }

spec fn Plan.tilt(self, t: Int) -> Int {
  if @sign > 0 { @flattest + t } else { -@flattest - t }
}

spec fn Plan.step(self, i: Int) -> Int {
  if @sign > 0 { i } else { @steps - 1 - i }
}

spec fn Plan.has_steps(self, steps: [Size]) -> Bool {
  @sign is 1 | -1 and steps.size == @steps >= 1 and every i, step in steps { step == @step(i) }
}

spec fn Plan.allows(self, tilt: Int) -> Bool {
  if @sign > 0 { 0 <= tilt <= 16 } else { -16 <= tilt <= 0 }
}

spec fn Plan.ahead(self, reach: Int) -> Int {
  if @sign > 0 { reach } else { -reach }
}

// Whether this is a tilt's move number `i`, given its first. A line keeps its slot as it sinks.
spec fn Plan.is_move(self, move: Move, first: Move, i: Int, tilt: Int, window: Window) -> Bool {
  step = @step(i)
  move.tilt == tilt
    and move.added == window.index_on_line(tilt, step, @ahead(window.reach))
    and move.removed
      == (if i == 0 {
        move.added
      } else {
        window.index_on_line(tilt, step, -@ahead(window.reach + 1))
      })
    and move.top + fall(tilt, window.strip.first + step)
      == first.top + fall(tilt, window.strip.first + @step(0))
}

proof fn lines_sink(plan: Plan, tilt: Int, first: Int, i: Int, later: Int) {
  require plan.allows(tilt), i <= later
  claim 0
    <= fall(tilt, first + plan.step(later)) - fall(tilt, first + plan.step(i))
    <= 2 * (later - i)
}

spec fn top_in(moves: [[Move]], i: Int, t: Int) -> Int {
  if moves.get(i) is some(listed) and listed.get(t) is some(move) { move.top } else { 0 }
}

// Whether the first `count` tilts have their moves, each in its own part of `size` slots.
spec fn Plan.is_listed(self, moves: [[Move]], count: Int, size: Int, window: Window) -> Bool {
  @has_moves(moves, count, window) and have_room(moves, count, size)
}

spec fn Plan.has_moves(self, moves: [[Move]], count: Int, window: Window) -> Bool {
  moves.size == @steps
    and (every listed in moves { listed.size == count })
    and every i in 0..moves.size {
      every t in 0..count { @is_move(moves[i][t], moves[0][t], i, @tilt(t), window) }
    }
}

spec fn have_room(moves: [[Move]], count: Int, size: Int) -> Bool {
  every t in 0..count {
    every i in 0..moves.size {
      top = top_in(moves, i, t)
      steepest_drop <= top
        and top + line_slots <= size
        and (i == 0 or top_in(moves, i - 1, t) <= top + steepest_drop)
        and (every earlier in 0..i { top <= top_in(moves, earlier, t) })
        and every flatter in 0..t {
          top_in(moves, 0, flatter) + line_slots + steepest_drop <= top
        }
    }
  }
}

proof fn tilt_is_listed(
  plan: Plan,
  window: Window,
  before: [[Move]],
  after: [[Move]],
  added: [Move],
  t: Int,
  size: Size,
) {
  require t >= 0,
    plan.steps >= 1,
    plan.is_listed(before, t, size, window),
    plan.allows(plan.tilt(t))
  require after.size == before.size, added.size == before.size
  require every i in 0..after.size { after[i] == before[i] + [added[i]] }
  require every i, move in added {
    plan.is_move(move, added[0], i, plan.tilt(t), window) and move.top >= size + steepest_drop
  }

  claim plan.is_listed(after, t + 1, added[0].top + line_slots, window)

  prove every i in 0..added.size {
    every earlier in 0..i { 0 <= added[earlier].top - added[i].top <= 2 * (i - earlier) }
  } by {
    lines_sink(plan, plan.tilt(t), window.strip.first, earlier, i)
  }

  prove every i in 0..after.size {
    every other in 0..t + 1 {
      top_in(after, i, other) == if other == t { added[i].top } else { top_in(before, i, other) }
    }
  }
}

spec fn Sweep.is_like(self, before: Sweep) -> Bool {
  @steps == before.steps
    and @moves == before.moves
    and @plan == before.plan
    and @lines.size == before.lines.size
}

spec fn Sweep.fits(self, window: Window) -> Bool {
  @plan.has_steps(@steps)
    and @plan.steps == window.strip.steps()
    and 0 <= @plan.flattest
    and 0 <= @plan.count <= window.scene.smoothing.max_tilt + 1 - @plan.flattest
    and @plan.is_listed(@moves, @plan.count, @lines.size, window)
    and @lines.has_shape(@lines.size, line_slots)
}

// The slot of a tilt's top line, at the sweep's step number `i`.
spec fn Sweep.top(self, i: Int, t: Int) -> Int { top_in(@moves, i, t) }

spec fn Sweep.changes_only(self, before: Sweep, first: Int, end: Int) -> Bool {
  @is_like(before) and every slot in 0..@lines.size {
    first <= slot < end or @lines.item(slot) == before.lines.item(slot)
  }
}

// Whether a tilt has the sums of the tile's first `count` lines, at the step number `i`.
spec fn Sweep.has_lines(self, window: Window, top: Int, t: Int, i: Int, count: Int) -> Bool {
  every n in 0..count {
    window.is_line(@lines.item(@top(i, t) + n), @plan.tilt(t), @plan.step(i), top, n)
  }
}

// Whether it has the lines that sink into the tile just after that step. `further` is 0 for this
// tile, and 1 for the next, whose slots are a slide further on.
spec fn Sweep.has_entering(self, window: Window, top: Int, t: Int, i: Int, further: Int) -> Bool {
  every slot in @top(i + 1, t)..@top(i, t) {
    window.is_line(
      @lines.item(slot + further * line_slots),
      @plan.tilt(t),
      @plan.step(i),
      top + further * tile_rows,
      slot - @top(i, t),
    )
  }
}

spec fn Sweep.has_coming(self, window: Window, top: Int, t: Int, from: Int) -> Bool {
  every i in from..@plan.steps - 1 { @has_entering(window, top, t, i, 0) }
}

// Whether it has kept the lines that the next tile will need, as far as the step number `last`.
spec fn Sweep.has_spilled(self, window: Window, top: Int, t: Int, last: Int) -> Bool {
  (every i in 0..last { @has_entering(window, top, t, i, 1) }) and every n in -steepest_drop..0 {
    window.is_line(
      @lines.item(@top(last, t) + line_slots + n),
      @plan.tilt(t),
      @plan.step(last),
      top + tile_rows,
      n,
    )
  }
}

spec fn Sweep.has_begun(self, window: Window, top: Int, count: Int) -> Bool {
  every t in 0..@plan.count {
    @has_coming(window, top, t, 0) and @has_lines(window, top, t, 0, count)
  }
}

spec fn Sweep.tilt_is_after(self, window: Window, top: Int, t: Int, taken: Int) -> Bool {
  last = max(taken - 1, 0)
  @has_lines(window, top, t, last, tile_lines)
    and @has_coming(window, top, t, last)
    and (taken == 0 or @has_spilled(window, top, t, last))
}

// Whether all the running sums are right, once this many of a tile's steps have been taken.
spec fn Sweep.is_after(self, window: Window, top: Int, taken: Int) -> Bool {
  every t in 0..@plan.count { @tilt_is_after(window, top, t, taken) }
}

proof fn spills_come_next(before: Sweep, after: Sweep, window: Window, top: Int, t: Int) {
  require before.fits(window), after.is_like(before), 0 <= t < before.plan.count
  require before.is_after(window, top - tile_rows, before.plan.steps)
  require every slot in 0..after.lines.size - line_slots {
    after.lines.item(slot) == before.lines.item(slot + line_slots)
  }

  claim after.has_coming(window, top, t, 0)
}

// The best of a sweep's first `count` tilts, or the flattest of those that tie.
spec fn Scene.best_in(self, plan: Plan, count: Int, column: Int, row: Int) -> Trial {
  tried = @trial(plan.tilt(count - 1), column, row)
  if count <= 1 { tried } else { @best_in(plan, count - 1, column, row).or_better(tried) }
}

spec fn Window.has_best(self, best: BestTile, plan: Plan, step: Int, top: Int) -> Bool {
  plan.count == 0 or every row in 0..tile_rows {
    every k in 0..lanes {
      best[row].trial(k) == @scene.best_in(plan, plan.count, @strip.column(k, step), top + row)
    }
  }
}

spec fn Sweep.start(self, window: Window) -> Start {
  Start {
    lines: @lines.items[min(@lines.start, @lines.items.size)..],
    pixels: window.pixels.items[min(window.pixels.start, window.pixels.items.size)..],
  }
}

// Whether a move gives each line its true sum and total.
spec fn Start.is_true(self, move: Move, window: Window, step: Int, top: Int) -> Bool {
  every n in 0..tile_lines {
    every k in 0..lanes {
      (column, row) = (window.strip.column(k, step), top - side_lines + n)
      @sum(move, n, k) == window.scene.line_sum(move.tilt, column, row)
        and if n < tile_rows {
          @total(move, n, k) == window.scene.line_total(move.tilt, column, row)
        }
    }
  }
}

proof fn line_is_moved(sweep: Sweep, window: Window, top: Int, i: Int, t: Int, n: Int, k: Int) {
  require window.is_at(top),
    sweep.fits(window),
    0 <= i < sweep.plan.steps,
    0 <= t < sweep.plan.count
  require sweep.tilt_is_after(window, top, t, i), 0 <= n < tile_lines, 0 <= k < lanes

  spec move = sweep.moves[i][t]
  spec column = window.strip.column(k, sweep.plan.step(i))
  spec row = top - side_lines + n
  claim sweep.start(window).sum(move, n, k) == window.scene.line_sum(move.tilt, column, row)
  claim n >= tile_rows
    or sweep.start(window).total(move, n, k) == window.scene.line_total(move.tilt, column, row)

  (plan, start, last) = (sweep.plan, sweep.start(window), max(i - 1, 0))
  (tilt, step, slot) = (plan.tilt(t), plan.step(i), sweep.lines.item(move.top + n))
  prove plan.is_move(move, sweep.moves[0][t], i, tilt, window)
  prove plan.is_move(sweep.moves[last][t], sweep.moves[0][t], last, tilt, window)
  sunk = sweep.top(last, t) - move.top
  prove move.top == sweep.top(i, t) and 0 <= sunk <= 2 and move.top + line_slots <= sweep.lines.size

  lanes_sink_together(window.strip, tilt, k, plan.step(last), step)
  slot_moves_on(window, start, move, plan, slot, top, i, n, k, sunk)
}

proof fn slot_moves_on(
  window: Window,
  start: Start,
  move: Move,
  plan: Plan,
  slot: Sums,
  top: Int,
  i: Int,
  n: Int,
  k: Int,
  sunk: Int,
) {
  spec step = plan.step(i)
  spec earlier = plan.step(max(i - 1, 0))
  spec column = window.strip.column(k, step)
  spec row = top - side_lines + n

  require window.is_at(top),
    0 <= n < tile_lines,
    0 <= k < lanes,
    0 <= i < plan.steps,
    plan.steps == window.strip.steps()
  require Int(move.tilt).abs() <= window.scene.smoothing.max_tilt
  require move.added == window.index_on_line(move.tilt, step, plan.ahead(window.reach))
  require move.removed
    == if i == 0 {
      move.added
    } else {
      window.index_on_line(move.tilt, step, -plan.ahead(window.reach + 1))
    }

  require start.pixels == window.pixels.items[min(window.pixels.start, window.pixels.items.size)..]
  require sum_in(start.lines, move.top + n, k) == slot.contrast[k],
    total_in(start.lines, move.top + n, k) == slot.total[k]
  require sunk == fall(move.tilt, column) - fall(move.tilt, window.strip.column(k, earlier)),
    sunk >= 0
  require window.is_line(slot, move.tilt, earlier, top, n - sunk)

  claim start.sum(move, n, k) == window.scene.line_sum(move.tilt, column, row)
  claim n >= tile_rows or start.total(move, n, k) == window.scene.line_total(move.tilt, column, row)

  (scene, tilt, from) = (window.scene, Int(move.tilt), window.strip.column(k, earlier))
  if i > 0 {
    prove window.is_laid_out()
    pixel_is_on_line(window, top, tilt, step, plan.ahead(window.reach), n, k)
    pixel_is_on_line(window, top, tilt, step, -plan.ahead(window.reach + 1), n, k)
    line_moves_on(scene, tilt, column, row, plan.sign > 0)
  }
}

proof fn trial_is_true(
  start: Start,
  move: Move,
  window: Window,
  step: Int,
  top: Int,
  row: Int,
  k: Int,
) {
  require start.is_true(move, window, step, top), 0 <= row < tile_rows, 0 <= k < lanes
  claim start.trial(move, row, k)
    == window.scene.trial(move.tilt, window.strip.column(k, step), top + row)

  prove start.sizes(move, row, row + 5, k)
    == start.sum(move, row, k).abs()
      + start.sum(move, row + 1, k).abs()
      + start.sum(move, row + 2, k).abs()
      + start.sum(move, row + 3, k).abs()
      + start.sum(move, row + 4, k).abs()
}

proof fn best_is_true(
  start: Start,
  moves: [Move],
  plan: Plan,
  window: Window,
  step: Int,
  top: Int,
  row: Int,
  k: Int,
  count: Int,
) {
  require 1 <= count <= moves.size, 0 <= row < tile_rows, 0 <= k < lanes
  require every t, move in moves {
    move.tilt == plan.tilt(t) and start.is_true(move, window, step, top)
  }

  claim start.best_of(moves, count, row, k)
    == window.scene.best_in(plan, count, window.strip.column(k, step), top + row)

  trial_is_true(start, moves[count - 1], window, step, top, row, k)
  if count > 1 {
    best_is_true(start, moves, plan, window, step, top, row, k, count - 1)
  }
}

// A tilt's slots, once they've been moved to their true sums.
proof fn slots_are_true(
  start: Start,
  after: Sliding,
  move: Move,
  window: Window,
  step: Int,
  top: Int,
) {
  require after.start <= after.items.size,
    start.is_true(move, window, step, top),
    start.is_at(after.items[after.start..], move, tile_rows)
  claim every n in 0..tile_lines {
    window.is_line(after.item(move.top + n), move.tilt, step, top, n)
  } by {
    prove start.is_sum(after.item(move.top + n).contrast, move, n)
  }

  claim every n in -steepest_drop..0 {
    window.is_line(after.item(move.top + line_slots + n), move.tilt, step, top + tile_rows, n)
  } by {
    prove start.is_sum(after.item(move.top + line_slots + n).contrast, move, n + 16)
  }
}

// A step leaves alone the lines that are still to come, and those kept for the next tile.
proof fn others_stay(before: Sweep, after: Sweep, window: Window, top: Int, i: Int, t: Int) {
  require after.is_like(before),
    0 <= i < before.plan.steps,
    before.moves.size == before.plan.steps,
    0 <= t < before.plan.count
  require have_room(before.moves, before.plan.count, before.lines.size),
    before.tilt_is_after(window, top, t, i)
  require every slot in 0..before.lines.size {
    after.lines.item(slot) == before.lines.item(slot) or any other in 0..before.plan.count {
      before.top(i, other) <= slot < before.top(i, other) + line_slots
    }
  }

  claim after.has_coming(window, top, t, i)
  claim every done in 0..i { after.has_entering(window, top, t, done, 1) }
}

proof fn step_is_taken(
  before: Sweep,
  after: Sweep,
  window: Window,
  top: Int,
  i: Int,
  best: BestTile,
) {
  require window.is_at(top), before.fits(window), after.is_like(before), 0 <= i < before.plan.steps
  require before.is_after(window, top, i),
    after.lines.start == before.lines.start,
    after.lines.items.size == before.lines.items.size
  require before.start(window)
    .has_moved(after.lines.items[after.lines.start..], before.moves[i], tile_rows)
  require before.start(window).has_judged(best, before.moves[i], tile_rows)
  claim after.is_after(window, top, i + 1)
    and window.has_best(best, before.plan, before.plan.step(i), top)

  (start, moves, plan, step) =
    (before.start(window), before.moves[i], before.plan, before.plan.step(i))
  prove every t, move in moves { move.tilt == plan.tilt(t) and move.top == before.top(i, t) }
  prove every t in 0..plan.count {
    every n in 0..tile_lines {
      every k in 0..lanes {
        (column, row) = (window.strip.column(k, step), top - side_lines + n)
        start.sum(moves[t], n, k) == window.scene.line_sum(moves[t].tilt, column, row)
          and if n < tile_rows {
            start.total(moves[t], n, k) == window.scene.line_total(moves[t].tilt, column, row)
          }
      }
    }
  } by {
    line_is_moved(before, window, top, i, t, n, k)
  }

  prove every slot in 0..before.lines.size {
    after.lines.item(slot) == before.lines.item(slot) or any other in 0..plan.count {
      before.top(i, other) <= slot < before.top(i, other) + line_slots
    }
  }

  prove every t in 0..plan.count { after.tilt_is_after(window, top, t, i + 1) } by {
    slots_are_true(start, after.lines, moves[t], window, step, top)
    others_stay(before, after, window, top, i, t)
  }

  if plan.count > 0 {
    prove every row in 0..tile_rows {
      every k in 0..lanes {
        best[row].trial(k)
          == window.scene.best_in(plan, plan.count, window.strip.column(k, step), top + row)
      }
    } by {
      best_is_true(start, moves, plan, window, step, top, row, k, plan.count)
    }
  }
}
