import random

test "a track gives back the picks that were pushed" (seed: u32) {
  var rng = random.new(seed)
  var track = Track(1 << 41), picks: List<Pick> = [Pick { row: 1 << 41, source: :marked }]
  change = [0.0, 0.01, 0.4][rng.below(3)]
  for step in 1..rng.below(600) {
    var pick = picks[step - 1]
    pick.row += if rng.chance(change) { rng.below(9) - 4 } else { rng.below(3) - 1 }
    if rng.chance(change) { pick.source = Source.all[rng.below(3)] }
    track.push(pick)
    picks.push(pick)
  }

  for step in 0..=picks.size { expect track.get(step) == picks.get(step) }

  (first, end) = (rng.below(picks.size + 2), rng.below(picks.size + 40))
  var visited = List<(Int, Pick)>()
  track.visit(first, end, (step, row, source) => visited.push((step, Pick { row, source })))
  numbered = List<(Int, Pick)>.filled_by(picks.size, step => (step, picks[step]))
  expect visited == numbered.filter(((step, _)) => first <= step < end)
  visited.clear()
  track.visit_stretches((from, to, row, source) => {
    for step in from..to { visited.push((step, Pick { row, source })) }
  })

  expect visited == numbered
  expect track.last_rows(first) == picks.last_items(first).map(pick => pick.row)
}
