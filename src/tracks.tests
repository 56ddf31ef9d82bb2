fn listed(picks: Track) -> List<Pick> { picks.between(0, picks.size).filter_map(pick => pick) }

test "a bridge is labeled, and ends at an echo" {
  var tracks = Tracks.new([5], 2)
  expect tracks.extend(0, [6, 7], 8)
  expect listed(tracks.layers[0]).map(pick => (pick.row, pick.source.name))
    == [(5, "marked"), (6, "bridged"), (7, "bridged"), (8, "traced")]
}

test "a layer can't touch another, even past one that has ended" {
  var tracks = Tracks.new([2, 4, 6], 2)
  expect tracks.extend(2, [5, 5], 5)
  before = tracks
  expect not tracks.extend(0, [], 5)
  expect not tracks.extend(0, [3, 6], 3)
  expect tracks.layers.map(listed) == before.layers.map(listed) and tracks.front == before.front
  expect tracks.extend(0, [4, 4], 4)
  expect not tracks.extend(1, [], 4)
}

test "a tie comes after a bridge or a hole, and other layers can pass through the hole" {
  var tracks = Tracks.new([2, 4], 2)
  tracks.tie(Pin { layer: 0, step: 2, row: 2 }, [3])
  tracks.tie(Pin { layer: 0, step: 5, row: 6 }, [])
  expect tracks.layers[0].between(0, 6).map(pick => pick?.source.name else "-").join(" ")
    == "marked bridged marked - - marked"
  expect not tracks.has_room_for(1, [3])
  expect tracks.extend(1, [4, 3], 1) and tracks.extend(1, [], 0)
  expect not tracks.try_hop(1, 1) and not tracks.extend(1, [], 6)
  expect tracks.extend(1, [], 7)
}

// The upper layer has a hole at steps 2 to 4, where the lower one rises to row 3.
fn with_hole() -> Filling {
  var tracks = Tracks.new([2, 6], 2)
  expect tracks.extend(0, [], 2) and tracks.extend(1, [6, 4], 3) and tracks.extend(1, [], 6)
  tracks.tie(Pin { layer: 0, step: 5, row: 1 }, [])
  tracks.note_bands(proof_only(List.filled(6, List<Band>())))
  var filling = Filling(tracks, 6)
  filling.move_to(5)
  filling.set_out(0)
  filling
}

test "a hole is filled from its tie, and no other depth changes" {
  var filling = with_hole()
  filling.move_to(3)
  expect filling.extend(0, [5], 2)
  expect filling.into_tracks().layers
      .map(picks => picks.between(0, 6).map(pick => pick?.row else -1))
    == [[2, 2, -1, 2, 5, 1], [6, 6, 4, 3, 6, -1]]
}

test "a filling can't touch another layer, or run into its own" {
  var filling = with_hole()
  filling.move_to(3)
  expect not filling.extend(0, [1], 3) and not filling.extend(0, [6], 1)
  expect filling.extend(0, [1], 1)
  filling.move_to(1)
  expect not filling.extend(0, [1], 1) and not filling.extend(0, [2], 2)
  filling.move_to(0)
  expect not filling.extend(0, [1, 1], 1)
}

type Layer = Int where 0 <= it < 4
type Row = Int where 0 <= it < 8

test "a proposal is refused exactly when it would break the order" (
  steps: List<(Layer, Row?, Row)>,
) {
  var tracks = Tracks.new([1, 3, 4, 6], 1)
  var rows: List<List<Int>> = [[1], [3], [4], [6]]
  for (layer, guess, row) in steps {
    bridge: List<Size> = if guess is some(guessed) { [guessed] } else { [] }
    var proposed = rows
    for next in bridge + [row] { proposed[layer].push(next) }
    is_ordered = every lower in 0..4 {
      every upper in 0..lower {
        every step in 0..min(proposed[upper].size, proposed[lower].size) {
          proposed[upper][step] < proposed[lower][step]
        }
      }
    }

    expect tracks.extend(layer, bridge, row) == is_ordered
    if is_ordered { rows = proposed }
    expect tracks.layers.map(picks => listed(picks).map(pick => Int(pick.row))) == rows
  }
}
