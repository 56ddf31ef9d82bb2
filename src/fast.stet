// The fast version of the smoothing. A strip of columns is cut into 32 stretches, one for each lane
// of a vector, and goes through the cache a tile of 16 rows at a time.
//
// Each tilt keeps a running sum for each of its lines, so moving on by a column adds one pixel and
// takes one away, whatever the reach. A tile is swept to the right for the tilts that go deeper,
// and back to the left for the others. Either way the lines sink, so one that enters the tile has
// just left the tile above, and brings its sum with it.
//
// The vector loops use wrapping operators, which need no guard. No sum wraps: a contrast is at most
// 223 either way, and the largest sum has 5 lines of 49 such pixels.
part of bands

const lanes = 32
const lane_columns = 64  // Wider lanes have fewer seams, but their window falls out of the cache.
pub const strip_columns = lanes * lane_columns
const tile_rows = 16
const block_rows = 4  // The best tilts of this many rows fit in the registers.
const line_count = 2 * side_lines + 1
const tile_lines = tile_rows + 2 * side_lines
const steepest_drop = 2  // The most rows that a line sinks in one column.

// A tile's lines are followed by copies of those that may sink into the next tile.
const line_slots = tile_lines + steepest_drop

// Tests use narrow strips, to have many seams in a small picture.
pub type StripSize = Int where 1 <= it <= strip_columns

// The columns from `first` up to `end`, of a profile that has `columns` and `rows`.
pub data Strip { first: Size, end: Size, columns: Size, rows: Size }
  where first < end <= columns, end - first <= strip_columns, rows >= 1

// Lanes are a whole number of tilt units apart, so that their lines all sink at the same steps.
fn Strip.lane_width(self) -> Size { (@end - @first).ceil_div(lanes).round_up(tilt_unit) }

// At each step of a sweep, every lane is that many columns into its stretch.
fn Strip.steps(self) -> Size { min(@lane_width(), @end - @first) }

// How many whole rows a line of this tilt has dropped between column 0 and a step.
fn Strip.dropped(self, tilt: Int, step: Int) -> Int {
  claim result == fall(tilt, @first + step)

  (tilt * (@first + step)).floor_div(tilt_unit)
}

// One tilt's work at one step: where the pixels to add and remove are in the window, and where the
// tile's lines are among the running sums.
data Move { added: u32, removed: u32, top: u32, tilt: i16 }

// `moves` has a list for each step, with its tilts from the flattest to the steepest.
data Sweep { steps: List<Size>, moves: List<List<Move>>, lines: Sliding, plan: ProofOnly<Plan> }

// The most consistent tilt so far at one row.
data Best { sum: Signed, tilt: Signed, surviving: Unsigned, total: Unsigned }

type BestTile = [Best; tile_rows]

const no_best = Best { sum: [0; lanes], tilt: [0; lanes], surviving: [0; lanes], total: [1; lanes] }

fn find_in_strips(
  profile: Profile,
  smoothing: Smoothing,
  strip_size: StripSize,
) -> List<List<Band>> {
  tested claim same as find_plainly

  strips = parallel.filled_by(profile.columns.ceil_div(strip_size), i => {
    first = i * strip_size
    end = min(first + strip_size, profile.columns)
    strip = Strip { first, end, columns: profile.columns, rows: profile.rows }
    find_in_held_strip(profile, strip, smoothing)
  })

  var found = List<List<Band>>()
  for strip in take strips { found.append(strip) }
  found
}

fn find_in_held_strip(profile: Profile, strip: Strip, smoothing: Smoothing) -> List<List<Band>> {
  proved require (strip.columns, strip.rows) == (profile.columns, profile.rows)

  // Every read gives the profile's levels, and then the bands are those of the plain version.
  claim before note_read(at, levels) { appears_at(profile.levels, levels, at) }
  claim if reads_are_of(profile.levels) and find_plainly(profile, smoothing) returns plain {
    result == plain[strip.first..strip.end]
  }

  find_in_strip(strip, smoothing, proof_only(profile.levels), (at, edit levels) => {
    levels.copy_from(profile.levels[at..at + levels.size])
  })
}

// `read_levels` fills a slice with the profile's levels from an index on, counting row by row.
// `levels` only gives the claim a name for those, so the claim holds whichever a caller passes.
pub fn find_in_strip<E>(
  strip: Strip,
  smoothing: Smoothing,
  levels: ProofOnly<List<u8>>,
  read_levels: fn(Size, edit [u8]) fails E,
) -> List<List<Band>> {
  spec scene = Scene { levels, columns: strip.columns, rows: strip.rows, smoothing }
  claim if succeeds and reads_are_of(levels) { scene.has_bands(result, strip.first, strip.end) }

  var window = Window(strip, smoothing, proof_only(scene))
  var peaks = Peaks(strip, smoothing, proof_only(scene))
  var deeper = Sweep(window, 0, smoothing.max_tilt, 1)
  var shallower = Sweep(window, 1, smoothing.max_tilt, -1)
  var best = List.filled(strip.steps(), [no_best; tile_rows])

  // On the stack, its vectors wouldn't be aligned.
  var other = List.filled(1, [no_best; tile_rows])
  var top: Size = 0
  while top < strip.rows + peak_rows {
    invariant window.strip == strip and window.scene == scene and top % tile_rows == 0
    invariant if reads_are_of(levels) {
      window.is_ready_for(top) and have_reached(window, deeper, shallower, peaks, top)
    }

    window.move_to(top, read_levels)
    prove if reads_are_of(levels) {
      window.is_at(top) and have_reached(window, deeper, shallower, peaks, top)
    }

    smooth_tile(window, top, edit deeper, edit shallower, edit peaks, edit best, edit other)
    top += tile_rows
  }

  peaks.into_bands(proof_only(top))
}

// Sweeps the window's tile both ways, and adds its bands. `best` and `other` are scratch space.
fn smooth_tile(
  window: Window,
  top: Size,
  edit deeper: Sweep,
  edit shallower: Sweep,
  edit peaks: Peaks,
  edit best: [BestTile],
  edit other: [BestTile],
) {
  proved require are_set_up(window, deeper, shallower, peaks, best, other)
  spec was_ready =
    window.is_at(top) and have_reached(window, old deeper, old shallower, old peaks, top)
  claim are_set_up(window, deeper, shallower, peaks, best, other)
  claim if was_ready {
    have_reached(window, deeper, shallower, peaks, top + tile_rows)
  }

  deeper.begin_tile(window, top)
  for step in 0..best.size {
    invariant if was_ready {
      deeper.is_after(window, top, step)
        and every done in 0..step { window.has_best(best[done], deeper.plan, done, top) }
    }

    deeper.advance(step, window, edit best[step], proof_only(top))
  }

  shallower.begin_tile(window, top)
  for i in 0..best.size {
    invariant if was_ready {
      shallower.is_after(window, top, i) and every step in 0..best.size {
        peaks.is_at(step, if step < best.size - i { top } else { top + tile_rows })
      }
    }

    step = best.size - 1 - i
    shallower.advance(i, window, edit other[0], proof_only(top))
    proof if was_ready {
      sweeps_have_best(
        window,
        peaks.spot(step, top),
        best[step],
        other[0],
        deeper.plan,
        shallower.plan,
      )
    }

    peaks.add(step, top, best[step], other[0])
  }
}

// The tilts from `flattest` to `steepest`, times `sign`, which is also the way that the sweep goes.
fn Sweep.new(window: Window, flattest: Size, steepest: Size, sign: Int) -> Sweep {
  proved require window.is_laid_out() and sign is 1 | -1
  proved require flattest <= steepest + 1 and steepest <= window.scene.smoothing.max_tilt
  spec plan = Plan { flattest, count: steepest + 1 - flattest, sign, steps: window.strip.steps() }
  claim result.plan == plan and result.fits(window)

  strip = window.strip
  last = strip.steps() - 1
  steps = List<Size>.filled_by(last + 1, i => if sign > 0 { i } else { last - i })
  var moves = List.filled(steps.size, List<Move>()), size: Size = 0
  for steepness in flattest..steepest + 1 {
    // Each tilt so far has its own slots, which are all below `size`.
    invariant plan.is_listed(moves, steepness - flattest, size, window)

    added = tilt_moves(window, sign * steepness, sign, steps, size, proof_only(plan))
    spec before = moves
    for i, edit listed in moves {
      invariant moves.size == before.size and every step in 0..moves.size {
        moves[step] == if step < i { before[step] + [added[step]] } else { before[step] }
      }

      listed.push(added[i])
    }

    proof tilt_is_listed(plan, window, before, moves, added, steepness - flattest, size)
    size = added[0].top + line_slots
  }

  Sweep { steps, moves, lines: Sliding(size, line_slots, strip.rows), plan: proof_only(plan) }
}

// One tilt's move at each step. Its running sums are in the slots from `first_slot` on.
fn tilt_moves(
  window: Window,
  tilt: Int,
  sign: Int,
  steps: [Size],
  first_slot: Size,
  plan: ProofOnly<Plan>,
) -> List<Move> {
  proved require sign == plan.sign and plan.has_steps(steps) and plan.allows(tilt)
  claim result.size == steps.size and every i, move in result {
    plan.is_move(move, result[0], i, tilt, window) and move.top >= first_slot + steepest_drop
  }

  strip = window.strip
  lowest = first_slot + steepest_drop + strip.dropped(tilt, steps[steps.size - 1])
  var moves = List<Move>()
  for i, step in steps {
    invariant moves.size == i and every done, move in moves {
      move.top == lowest - fall(tilt, strip.first + plan.step(done))
        and plan.is_move(move, moves[0], done, tilt, window)
        and move.top >= first_slot + steepest_drop
    }

    // At the first step the sums are fresh, so its move leaves them as they are.
    added = window.on_line(tilt, step, sign * window.reach)
    removed = if i == 0 { added } else { window.on_line(tilt, step, -sign * (window.reach + 1)) }
    top = lowest - strip.dropped(tilt, step)
    moves.push(Move { added: u32(added), removed: u32(removed), top: u32(top), tilt: i16(tilt) })
  }

  moves
}

// Adds up the lines that have no running sum yet: those at the first step, and in the top tile,
// those that will sink into it.
fn Sweep.begin_tile(edit self, window: Window, top: Size) {
  proved require @fits(window)
  spec was_ready = window.is_at(top)
    and (top == 0 or (old self).is_after(window, top - tile_rows, window.strip.steps()))
  claim @is_like(old self) and @fits(window)
  claim if was_ready { @is_after(window, top, 0) }

  if top > 0 { @lines.slide() } else { @add_up_sinking(window) }
  prove every t in 0..@plan.count {
    if was_ready { @has_coming(window, top, t, 0) }
  } by {
    if top > 0 { spills_come_next(old self, self, window, top, t) }
  }

  // Half a tile's pixels stay in the fastest cache from one tilt to the next.
  @add_up_half(window, 0, proof_only(top))
  @add_up_half(window, tile_lines / 2, proof_only(top))
}

inline fn Sweep.add_up_half(edit self, window: Window, first: Size, top: ProofOnly<Size>) {
  proved require @fits(window) and first is 0 | 10
  spec was_ready = window.is_at(top) and (old self).has_begun(window, top, first)
  claim @is_like(old self) and @fits(window)
  claim if was_ready { @has_begun(window, top, first + 10) }

  for t, move in @moves[0] {
    invariant @is_like(old self) and @fits(window)
    invariant if was_ready {
      every other in 0..@plan.count {
        @has_coming(window, top, other, 0)
          and @has_lines(window, top, other, 0, if other < t { first + 10 } else { first })
      }
    }

    spec before = self
    at = Int(move.top) + first
    add_up<10>(window, move.tilt, @steps[0], first, edit @lines.items[@lines.start + at..], top)
    prove @changes_only(before, at, at + 10)

    prove every other in 0..@plan.count {
      if was_ready {
        @has_coming(window, top, other, 0)
          and @has_lines(window, top, other, 0, if other <= t { first + 10 } else { first })
      }
    }
  }
}

fn Sweep.add_up_sinking(edit self, window: Window) {
  proved require @fits(window)
  claim @is_like(old self) and @fits(window)
  claim if window.is_at(0) {
    every t in 0..@plan.count { @has_coming(window, 0, t, 0) }
  }

  for i in 1..@steps.size {
    invariant @is_like(old self) and @fits(window)
    invariant if window.is_at(0) {
      every t in 0..@plan.count {
        every done in 0..i - 1 { @has_entering(window, 0, t, done, 0) }
      }
    }

    for t, move in @moves[i - 1] {
      invariant if window.is_at(0) {
        every other in 0..@plan.count {
          every done in 0..i - 1 + Int(other < t) { @has_entering(window, 0, other, done, 0) }
        }
      }

      if @moves[i][t].top == move.top { continue }
      at = Int(move.top) - steepest_drop
      add_up<steepest_drop>(
        window,
        move.tilt,
        @steps[i - 1],
        -steepest_drop,
        edit @lines.items[@lines.start + at..],
        proof_only(0),
      )

      prove if window.is_at(0) { @has_entering(window, 0, t, i - 1, 0) }
      prove every other in 0..@plan.count {
        every done in 0..i - 1 + Int(other < t) {
          if window.is_at(0) { @has_entering(window, 0, other, done, 0) }
        }
      } by {
        prove at + 2 <= @top(done + 1, other) or @top(done, other) <= at
      }
    }
  }
}

// Adds up `count` lines from scratch, starting with the tile's line number `first`.
simd fn add_up<count>(
  window: Window,
  tilt: Int,
  step: Size,
  first: Int,
  edit lines: [Sums],
  top: ProofOnly<Size>,
) {
  proved require count >= 0 and -steepest_drop <= first and first + count <= tile_lines
  proved require tilt.abs() <= window.scene.smoothing.max_tilt and step < window.strip.steps()
  claim count <= lines.size and every at in count..lines.size { lines[at] == (old lines)[at] }
  claim if window.is_at(top) {
    every i in 0..count { window.is_line(lines[i], tilt, step, top, first + i) }
  }

  var sums = [no_sums; count]
  for along in -window.reach..window.reach + 1 {
    invariant if window.is_at(top) {
      every i in 0..count { window.is_begun(sums[i], tilt, step, top, first + i, along) }
    }

    index = window.on_line(tilt, step, along)
    pixels = window.pixels.current()[index + first..][..count]
    spec before = sums
    for i in 0..count {
      invariant if window.is_at(top) {
        every n in 0..i {
          window.is_begun(sums[n], tilt, step, top, first + n, along + 1)
        }
      }

      store(edit sums[i].contrast, plus(sums[i].contrast, pixels[i].contrast))
      store(edit sums[i].total, plus_sizes(sums[i].total, pixels[i].total))
      proof if window.is_at(top) {
        line_gains_a_pixel(window, before[i], pixels[i], sums[i], tilt, step, top, first + i, along)
      }
    }
  }

  edit added = lines[..count]
  for i in 0..count {
    store(edit added[i].contrast, sums[i].contrast)
    store(edit added[i].total, sums[i].total)
  }

  prove every i in 0..count {
    if window.is_at(top) { window.is_line(sums[i], tilt, step, top, first + i) }
  } by {
    line_is_whole(window, sums[i], tilt, step, top, first + i)
  }
}

// Takes the sweep's step number `i`, and finds the best of its tilts there.
simd fn Sweep.advance(
  edit self,
  i: Size,
  window: Window,
  edit best: BestTile,
  top: ProofOnly<Size>,
) {
  proved require @fits(window) and i < @plan.steps
  spec was_ready = window.is_at(top) and (old self).is_after(window, top, i)
  claim @is_like(old self) and @fits(window)
  claim if @plan.count == 0 { best == old best }
  claim if was_ready {
    @is_after(window, top, i + 1) and window.has_best(best, @plan, @plan.step(i), top)
  }

  pixels = window.pixels.current()
  moves = @moves[i][..]
  prove are_apart(moves, @lines.current().size)
  take_moves(pixels, moves, edit @lines.items[@lines.start..], edit best)
  proof if was_ready { step_is_taken(old self, self, window, top, i, best) }
}
