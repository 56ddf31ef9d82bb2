// One layer's depths on one side of the drill site, at about two bits for each column.
part proofs/track

import masks

// Where a depth came from: a mark or a tie, an echo, or a guess across a gap.
pub type Source = marked | traced | bridged

pub data Pick { row: Size, source: Source }

// Picks from one source, each within a row of the one before. `row` is that of the first. A run
// with no source is of steps that have no pick, which are packed as if they were in row 0.
pub data Run { first_step: Size, row: Size, source: Source? }

inline fn row_of(pick: Pick?) -> Size { pick?.row else 0 }

inline fn Run.pick_in(self, row: Size) -> Pick? { @source.map(source => Pick { row, source }) }

// A run starts at each multiple of this, so that no pick is far from the start of its run.
pub const longest_run = 256
const hops_in_word = 32

// A step is a number of columns from the drill site, and each one below `size` may have a pick.
// A step's hop is 0, 1 or 2 if it's a row above, level with or a row below the step before.
pub type Track {
  pub readonly size: Size,
  pub readonly last: Pick?,
  pub readonly runs: List<Run>,
  block_runs: List<Size>,  // the run that starts at each multiple of `longest_run`
  words: List<u64>,
  open_word: u64,                              // the hops that don't fill a word yet
  pub readonly picks: ProofOnly<List<Pick?>>,  // all that was pushed, which the other fields pack
}
  claim @size > 0 and @picks.size == @size and @last == @picks[@size - 1]
  claim are_runs_of(@runs, @picks)
  claim @block_runs.size == (@size - 1) / longest_run + 1 and every i, run in @block_runs {
    run < @runs.size and @runs[run].first_step == i * longest_run
  }
  claim @words.size == (@size - 1) / hops_in_word
  claim @size % hops_in_word == 0 or @open_word >> (2 * (@size % hops_in_word)) == 0
  claim every index in 0..@runs.size {
    every step in @runs[index].first_step + 1..end_of_run(@runs, index, @size) {
      is_hop(@picks[step - 1], @picks[step], hop_at(@words, @open_word, step))
    }
  }

pub spec fn pick_at(picks: [Pick?], step: Int) -> Pick? { picks.get(step) else none }

// The runs are in order, and share out all the picks.
pub spec fn are_runs_of(runs: [Run], picks: [Pick?]) -> Bool {
  runs.size > 0
    and runs[0].first_step == 0
    and (every later in 0..runs.size {
      every earlier in 0..later { runs[earlier].first_step < runs[later].first_step }
    })
    and (every run in runs {
      run.first_step < picks.size and row_of(picks[run.first_step]) == run.row
    })
    and every index in 0..runs.size {
      every step in runs[index].first_step..end_of_run(runs, index, picks.size) {
        picks[step]?.source == runs[index].source
      }
    }
}

pub spec fn end_of_run(runs: [Run], index: Int, size: Int) -> Int {
  if 0 <= index + 1 < runs.size { runs[index + 1].first_step } else { size }
}

spec fn is_hop(before: Pick?, pick: Pick?, hop: Int) -> Bool {
  hop <= 2 and row_of(pick) == row_of(before) + hop - 1
}

spec fn hop_at(words: [u64], open_word: u64, step: Int) -> Int {
  hop_in(words.get(step / hops_in_word) else open_word, step % hops_in_word)
}

spec fn hop_in(word: u64, index: Int) -> Int {
  if 0 <= index < hops_in_word { Int((word >> (2 * index)) & 3) } else { 0 }
}

// It starts with room for `steps`, since many lists that grow together leave holes in memory.
pub fn Track.new(first: Pick?, steps: Size = 0) -> Track {
  claim result.picks == [first]

  var words = List<u64>()
  words.reserve_exact(steps / hops_in_word)
  Track {
    size: 1,
    last: first,
    runs: [Run { first_step: 0, row: row_of(first), source: first?.source }],
    block_runs: [0],
    words,
    open_word: 0,
    picks: proof_only([first]),
  }
}

pub fn Track.push(edit self, pick: Pick?) {
  claim @picks == old @picks + [pick]

  if @size % hops_in_word == 0 { @words.push(replace(edit @open_word, 0)) }
  if @size % longest_run != 0 and hop_between(@last, pick) is some(hop) {
    @open_word = with_hop(@open_word, @size % hops_in_word, hop)
  } else {
    if @size % longest_run == 0 { @block_runs.push(@runs.size) }
    @runs.push(Run { first_step: @size, row: row_of(pick), source: pick?.source })
  }

  (@last, @size) = (pick, @size + 1)
  @picks = proof_only(@picks + [pick])
}

// Pushes the pick and returns true, if that takes no new word or run.
pub inline fn Track.try_hop(edit self, pick: Pick) -> Bool {
  claim if result { @picks == old @picks + [some(pick)] } else { self == old self }
  claim if result { old @last is not none }

  if @size % hops_in_word == 0 { return false }
  hop = hop_between(@last, pick) else return false
  @open_word = with_hop(@open_word, @size % hops_in_word, hop)
  (@last, @size) = (pick, @size + 1)
  @picks = proof_only(@picks + [some(pick)])
  true
}

inline fn hop_between(before: Pick?, pick: Pick?) -> u64? {
  hop = row_of(pick) - row_of(before) + 1
  if 0 <= hop <= 2 and pick?.source == before?.source { u64(hop) } else { none }
}

inline fn with_hop(word: u64, index: Size, hop: u64) -> u64 {
  proved require index < hops_in_word and hop <= 2 and word >> (2 * index) == 0
  claim hop_in(result, index) == hop
  claim every other in 0..32 {
    other == index or hop_in(result, other) == hop_in(word, other)
  }

  claim index + 1 == hops_in_word or result >> (2 * index + 2) == 0

  word | (hop << (2 * index))
}

pub fn Track.get(self, step: Size) -> Pick? {
  claim result == pick_at(@picks, step)

  if step >= @size { return none }
  if step == @size - 1 { return @last }
  run = @runs[@run_at(step)]
  source = try run.source
  var row: Int = run.row, next = run.first_step + 1
  while next <= step {
    invariant run.first_step < next <= step + 1 and row == row_of(@picks[next - 1])

    count = min(hops_in_word - next % hops_in_word, step + 1 - next)
    word = @hops_from(next)

    prove every i in 0..count + 1 { row_of(@picks[next + i - 1]) == row + hop_total(word, i) - i }
    row += add_hops(word, count) - count
    next += count
  }

  Pick { row, source }
}

pub fn Track.row_before(self, step: Size) -> Size {
  @get(step - 1)?.row else panic("a stretch to look at starts just past a depth")
}

// Adds up a word's first hops, by counting each upper bit twice.
inline fn add_hops(word: u64, count: Size) -> Int {
  proved require 1 <= count <= hops_in_word
  claim result == hop_total(word, count) by { counting_adds_hops(word, count) }

  kept = word <<% (64 - 2 * count)
  kept.count_ones() + (kept & 0xaaaa_aaaa_aaaa_aaaa).count_ones()
}

// The hops from a step to the end of its word.
fn Track.hops_from(self, step: Size) -> u64 {
  claim every i in 0..hops_in_word - step % hops_in_word {
    hop_in(result, i) == hop_at(@words, @open_word, step + i)
  }

  (@words.get(step / hops_in_word) else @open_word) >> (2 * (step % hops_in_word))
}

inline fn Track.run_at(self, step: Size) -> Size {
  proved require step < @size
  claim result < @runs.size and @runs[result].first_step <= step < end_of_run(@runs, result, @size)

  var found = @block_runs[step / longest_run]
  while found + 1 < @runs.size and @runs[found + 1].first_step <= step { found += 1 }

  found
}

// The step after the last of a run.
pub fn Track.run_end(self, index: Size) -> Size { @runs.get(index + 1)?.first_step else @size }

// Visits each step from `first` up to `end` that's below `size`, with its pick if it has one.
pub inline fn Track.visit(self, first: Size, end: Size, f: fn(Size, Pick?)) {
  stop = min(end, @size)
  if first >= stop { return }
  var next = first, index = @run_at(first)
  while next < stop {
    invariant first <= next <= stop
    invariant next == stop
      or index < @runs.size and @runs[index].first_step <= next < end_of_run(@runs, index, @size)

    run = @runs[index]
    var row: Int = if next == run.first_step { run.row } else { row_of(@get(next)) }
    prove @picks[next] == run.pick_in(row)
    f(next, run.pick_in(row))

    next += 1
    run_stop = min(@run_end(index), end)
    while next < run_stop {
      invariant first < next
        and run.first_step < next <= run_stop
        and row == row_of(@picks[next - 1])

      var word = @hops_from(next)
      word_end = min((next + 1).round_up(hops_in_word), run_stop)
      for step in next..word_end {
        invariant row == row_of(@picks[step - 1])
        invariant every i in 0..word_end - step {
          hop_in(word, i) == hop_at(@words, @open_word, step + i)
        }

        prove hop_in(word, 0) == hop_at(@words, @open_word, step)
        proof shift_drops_a_hop(word)
        row += Int(word & 3) - 1
        word >>= 2
        prove @picks[step] == run.pick_in(row)
        f(step, run.pick_in(row))
      }

      next = word_end
    }

    index += 1
  }
}

// Visits all the picks in stretches that keep to one row, with each one's first and end steps.
pub inline fn Track.visit_stretches(self, f: fn(Size, Size, Int, Source)) {
  for index, run in @runs {
    source = run.source else continue
    stop = @run_end(index)
    var first = run.first_step, row: Int = run.row, next = first + 1
    while next < stop {
      word = @hops_from(next)
      count = min(hops_in_word - next % hops_in_word, stop - next)
      var changes = ~word & (u64(0x5555_5555_5555_5555) >> (64 - 2 * count))
      while changes != 0 {
        bit = masks.first_set_bit(changes)
        changes = masks.clear_first_set_bit(changes)
        f(first, next + bit / 2, row, source)
        first = next + bit / 2
        row += Int((word >> bit) & 3) - 1
      }

      next += count
    }

    f(first, stop, row, source)
  }
}

// The pick, or none, at each step from `first` up to `end`.
pub fn Track.between(self, first: Size, end: Size) -> List<Pick?> {
  require first <= end
  claim result.size == end - first
  claim every i, pick in result { pick == pick_at(@picks, first + i) }

  var picks = List<Pick?>.filled(end - first, none)
  spec var done = first
  @visit(first, end, (step, pick) => {
    invariant first <= done and picks.size == end - first and every k in first..end {
      picks[k - first] == if k < done { pick_at(@picks, k) } else { none }
    }

    prove step == done
    picks[step - first] = pick
    spec done += 1
  })

  picks
}

// The rows of the last `count` steps, which all have to have a pick.
pub fn Track.last_rows(self, count: Size) -> List<Size> {
  claim result.size == min(count, @size)
  claim every i, row in result { @picks[@size - result.size + i]?.row == row }

  first = max(@size - count, 0)
  var rows = List<Size>.filled(@size - first, 0)
  spec var done = first
  @visit(first, @size, (step, pick) => {
    invariant every k in first..done { @picks[k]?.row == rows[k - first] }

    prove step == done
    rows[step - first] = pick?.row else panic("a trail has no holes")
    spec done += 1
  })

  rows
}
