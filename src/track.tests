import random

test "a track gives back the picks that were pushed" (seed: u32) {
  var rng = random.new(seed)
  var pick = Pick { row: 1 << 41, source: :marked }, is_hole = rng.chance(0.2)
  change = [0.0, 0.01, 0.4][rng.below(3)]
  picks = List<Pick?>.filled_by(1 + rng.below(600), _ => {
    pick.row += if rng.chance(change) { rng.below(9) - 4 } else { rng.below(3) - 1 }
    if rng.chance(change) { pick.source = Source.all[rng.below(3)] }
    if rng.chance(change) { is_hole = not is_hole }
    if is_hole { none } else { pick }
  })

  var track = Track(picks[0])
  for next in picks[1..] { track.push(next) }
  padded = picks + List<Pick?>.filled(80, none)
  for step in 0..=picks.size { expect track.get(step) == padded[step] }

  (first, end) = (rng.below(picks.size + 2), rng.below(picks.size + 40))
  var visited = List<(Int, Pick?)>()
  track.visit(first, end, (step, seen) => visited.push((step, seen)))
  numbered = List<(Int, Pick?)>.filled_by(picks.size, step => (step, picks[step]))
  expect visited == numbered.filter(((step, _)) => first <= step < end)
  if first <= end { expect track.between(first, end) == padded[first..end] }
  visited.clear()
  track.visit_stretches((from, to, row, source) => {
    for step in from..to { visited.push((step, Pick { row, source })) }
  })

  expect visited == numbered.filter(((_, seen)) => seen is not none)
  if not picks.last_items(first).has(none) {
    expect track.last_rows(first) == picks.last_items(first).filter_map(seen => seen?.row)
  }
}
