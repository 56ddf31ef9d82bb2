// The depths of the layers on one side of the drill site. Nothing else can add a depth, so the
// rules here hold whatever the follower proposes.

// Where a depth came from: the drill site's mark, an echo, or a guess across a gap.
pub type Source = marked | traced | bridged

pub data Pick { row: Size, source: Source }

// `layers[i][step]` is where layer i is, that many columns from the drill site. Layers are numbered
// from the top. A layer's list has no holes, and stops where the layer does.
pub type Tracks { pub readonly max_gap: Size, pub readonly layers: List<List<Pick>> }
  claim are_in_order(@layers)
  claim every picks in @layers { has_only_short_gaps(picks, @max_gap) }

pub spec fn are_in_order(layers: [[Pick]]) -> Bool {
  every lower in 0..layers.size {
    every upper in 0..lower {
      every step in 0..min(layers[upper].size, layers[lower].size) {
        layers[upper][step].row < layers[lower][step].row
      }
    }
  }
}

// Each run of guesses has a mark or an echo at both ends, and is at most `max_gap` long.
pub spec fn has_only_short_gaps(picks: [Pick], max_gap: Int) -> Bool {
  picks.size > 0
    and picks[0].source == :marked
    and picks[picks.size - 1].source != :bridged
    and every start in 0..picks.size - max_gap {
      any step in start..=start + max_gap { picks[step].source != :bridged }
    }
}

pub fn go_down(marks: [Size]) -> Bool {
  every lower in 0..marks.size {
    every upper in 0..lower { marks[upper] < marks[lower] }
  }
}

pub fn Tracks.new(marks: [Size], max_gap: Size) -> Tracks {
  require every lower in 0..marks.size {
    every upper in 0..lower { marks[upper] < marks[lower] }
  }

  Tracks { max_gap, layers: marks.map(row => [Pick { row, source: :marked }]) }
}

// Whether a layer at this row would be below all the upper layers, and above all the lower ones.
spec fn fits(layers: [[Pick]], layer: Int, step: Size, row: Int) -> Bool {
  every other in 0..layers.size {
    if step < layers[other].size {
      (other >= layer or layers[other][step].row < row)
        and (other <= layer or row < layers[other][step].row)
    }
  }
}

pub fn Tracks.has_room(self, layer: Size, step: Size, row: Int) -> Bool {
  require layer < @layers.size
  claim result == fits(@layers, layer, step, row)

  // The layers are in order, so only the nearest on each side that has got this far needs a look.
  for upper in reverse 0..layer {
    if step >= @layers[upper].size { continue }
    if @layers[upper][step].row >= row { return false }
    break
  }

  for lower in layer + 1..@layers.size {
    if step < @layers[lower].size { return row < @layers[lower][step].row }
  }

  true
}

// Whether `after` is `before`, then `gap` bridged picks, and then an echo at `row`.
pub spec fn is_continued(before: [Pick], after: [Pick], gap: Int, row: Int) -> Bool {
  after.size == before.size + gap + 1 and every step in 0..after.size {
    if step < before.size {
      after[step] == before[step]
    } else if step < before.size + gap {
      after[step].source == :bridged
    } else {
      after[step].source == :traced and after[step].row == row
    }
  }
}

// Continues a layer with the guessed rows in `bridge`, and then an echo at `row`. Returns false,
// and adds nothing, if any of them would touch or cross another layer.
pub fn Tracks.extend(edit self, layer: Size, bridge: [Size], row: Size) -> Bool {
  require layer < @layers.size, bridge.size <= @max_gap
  claim @max_gap == old @max_gap and @layers.size == (old @layers).size
  claim every other in 0..@layers.size {
    if other != layer or not result { @layers[other] == (old @layers)[other] }
  }

  claim if result {
    is_continued((old @layers)[layer], @layers[layer], bridge.size, row)
  }

  var picks = bridge.map(guess => Pick { row: guess, source: :bridged })
  picks.push(Pick { row, source: :traced })
  start = @layers[layer].size
  for i, pick in picks {
    if not @has_room(layer, start + i, pick.row) { return false }
  }

  @layers[layer].extend(picks)
  true
}
