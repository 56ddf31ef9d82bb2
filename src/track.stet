// One layer's depths on one side of the drill site, at about two bits for each column.
import masks

// Where a depth came from: the drill site's mark, an echo, or a guess across a gap.
pub type Source = marked | traced | bridged

pub data Pick { row: Size, source: Source }

// Picks from one source, each within a row of the one before. `row` is that of the first.
pub data Run { first_step: Size, row: Size, source: Source }

// A run starts at each multiple of this, so that no pick is far from the start of its run.
pub const longest_run = 256
const hops_in_word = 32

// A step is a number of columns from the drill site, and there's a pick for each one below `size`.
// A step's hop is 0, 1 or 2 if it's a row above, level with or a row below the step before.
pub type Track {
  pub readonly size: Size,
  pub readonly last: Pick,
  pub readonly runs: List<Run>,
  words: List<u64>,
  open_word: u64,  // the hops that don't fill a word yet
}
  claim @size > 0
  tested claim @words.size + 1 == @size.ceil_div(hops_in_word)
    and @runs.size > 0
    and @runs[0].first_step == 0
    and @runs[@runs.size - 1].first_step < @size
    and (every i in 1..@runs.size { @runs[i - 1].first_step < @runs[i].first_step })
    and (every step in @size..@size.round_up(hops_in_word) {
      hop_at(@words + [@open_word], step) == 0
    })
    and (@last.row, @last.source) == unpacked(@runs, @words + [@open_word], @size - 1)

spec fn hop_at(words: [u64], step: Int) -> Int {
  Int((words[step / hops_in_word] >> (2 * (step % hops_in_word))) & 3)
}

// A step's row and source.
spec fn unpacked(runs: [Run], words: [u64], step: Size) -> (Int, Source) {
  run = runs[runs.count(each => each.first_step <= step) - 1]
  (run.row + range_list(run.first_step + 1, step + 1).sum(i => hop_at(words, i) - 1), run.source)
}

// It starts with room for `steps`, since many lists that grow together leave holes in memory.
pub fn Track.new(mark: Size, steps: Size = 0) -> Track {
  var words = List<u64>()
  words.reserve_exact(steps / hops_in_word)
  Track {
    size: 1,
    last: Pick { row: mark, source: :marked },
    runs: [Run { first_step: 0, row: mark, source: :marked }],
    words,
    open_word: 0,
  }
}

pub fn Track.push(edit self, pick: Pick) {
  if @size % hops_in_word == 0 { @words.push(replace(edit @open_word, 0)) }
  if @size % longest_run != 0 and hop_between(@last, pick) is some(hop) {
    @open_word |= hop << (2 * (@size % hops_in_word))
  } else {
    @runs.push(Run { first_step: @size, row: pick.row, source: pick.source })
  }

  (@last, @size) = (pick, @size + 1)
}

// Pushes the pick and returns true, if that takes no new word or run.
pub inline fn Track.try_hop(edit self, pick: Pick) -> Bool {
  if @size % hops_in_word == 0 { return false }
  hop = hop_between(@last, pick) else return false
  @open_word |= hop << (2 * (@size % hops_in_word))
  (@last.row, @size) = (pick.row, @size + 1)
  true
}

inline fn hop_between(before: Pick, pick: Pick) -> u64? {
  hop = pick.row - before.row + 1
  if 0 <= hop <= 2 and pick.source == before.source { u64(hop) } else { none }
}

pub fn Track.get(self, step: Size) -> Pick? {
  if step < @size { @at(step) } else { none }
}

pub fn Track.at(self, step: Size) -> Pick {
  require step < @size
  tested claim (result.row, result.source) == unpacked(@runs, @words + [@open_word], step)

  if step == @size - 1 { return @last }
  run = @runs[@run_at(step)]
  var row: Int = run.row, next = run.first_step + 1
  while next <= step {
    count = min(hops_in_word - next % hops_in_word, step + 1 - next)
    word = @hops_from(next) <<% (64 - 2 * count)
    row += word.count_ones() + (word & 0xaaaa_aaaa_aaaa_aaaa).count_ones() - count
    next += count
  }

  Pick { row, source: run.source }
}

// The hops from a step to the end of its word.
fn Track.hops_from(self, step: Size) -> u64 {
  (@words.get(step / hops_in_word) else @open_word) >> (2 * (step % hops_in_word))
}

fn Track.run_at(self, step: Size) -> Size {
  // Most looks are at a recent step.
  for index in reverse max(@runs.size - 4, 0)..@runs.size {
    if @runs[index].first_step <= step { return index }
  }

  @runs.partition_point(run => run.first_step <= step) - 1
}

// The step after the last of a run.
pub fn Track.run_end(self, index: Size) -> Size { @runs.get(index + 1)?.first_step else @size }

// Visits each step from `first` up to `end` that has a pick, with its row and its source.
pub inline fn Track.visit(self, first: Size, end: Size, f: fn(Size, Int, Source)) {
  if first >= min(end, @size) { return }
  for index in @run_at(first)..@runs.size {
    run = @runs[index]
    if run.first_step >= end { break }
    start = max(run.first_step, first)
    var row: Int = if start == run.first_step { run.row } else { @at(start).row }
    f(start, row, run.source)

    var next = start + 1
    stop = min(@run_end(index), end)
    while next < stop {
      var word = @hops_from(next)
      word_end = min((next + 1).round_up(hops_in_word), stop)
      for step in next..word_end {
        row += Int(word & 3) - 1
        word >>= 2
        f(step, row, run.source)
      }

      next = word_end
    }
  }
}

// Visits the whole track in stretches that keep to one row, with each one's first and end steps.
pub inline fn Track.visit_stretches(self, f: fn(Size, Size, Int, Source)) {
  for index, run in @runs {
    stop = @run_end(index)
    var first = run.first_step, row: Int = run.row, next = first + 1
    while next < stop {
      word = @hops_from(next)
      count = min(hops_in_word - next % hops_in_word, stop - next)
      var changes = ~word & (u64(0x5555_5555_5555_5555) >> (64 - 2 * count))
      while changes != 0 {
        bit = masks.first_set_bit(changes)
        changes = masks.clear_first_set_bit(changes)
        f(first, next + bit / 2, row, run.source)
        first = next + bit / 2
        row += Int((word >> bit) & 3) - 1
      }

      next += count
    }

    f(first, stop, row, run.source)
  }
}

pub fn Track.last_rows(self, count: Size) -> List<Size> {
  first = max(@size - count, 0)
  var rows = List<Size>.filled(@size - first, 0)
  @visit(first, @size, (step, row, _) => { rows[step - first] = row })
  rows
}
