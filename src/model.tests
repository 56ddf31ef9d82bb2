// A plain version of the steps that README.md lists for following a layer. It keeps a grid of
// depths, looks at every band and every layer each time, and calls none of the real code.
import ./bands { Band }

pub data Depth { row: Int, source: Text }

// `depths[layer][column]`, and why each layer was lost going backward and going forward.
pub data Answer { depths: List<List<Depth?>>, losses: List<List<Text?>> }

// Positions and tilts are in 256ths of a row.
data Layer {
  at: Int,
  tilt: Int,
  usual: Int = 0,
  echoes: Int = 0,
  gap: List<(Int, Int)> = [],
  loss: Text? = none,
}

data Walk { layers: List<Layer>, depths: List<List<Depth?>>, rows: Int, max_gap: Int, search: Int }

pub fn plain_tracing(
  found: [List<Band>],
  rows: Int,
  drill: Int,
  marks: [Size],
  max_gap: Int,
  search: Int,
) -> Answer {
  depths = marks.map(row => {
    List<Depth?>.filled_by(found.size, column => if column == drill {
      Depth { row, source: "marked" }
    } else {
      none
    })
  })

  var walk = Walk { layers: [], depths, rows, max_gap, search }, losses = List<List<Text?>>()
  for sign in [-1, 1] {
    walk.layers =
      marks.map(row => Layer { at: row * 256, tilt: tilt_around(found[drill], row * 256) else 0 })
    for i in 0..marks.size {
      if walk.echo(i, found[drill]) is some(band) { walk.layers[i].hear(band) }
    }

    var column = drill + sign
    while 0 <= column < found.size {
      walk.enter(column, found[column], sign)
      column += sign
    }

    losses.push(walk.layers.map(layer => {
      if layer.loss is none and layer.gap.size > 0 { "unconfirmed" } else { layer.loss }
    }))
  }

  Answer { depths: walk.depths, losses }
}

fn Walk.live(self) -> List<Int> {
  List.filled_by(@layers.size, i => i).filter(i => @layers[i].loss is none)
}

fn Walk.enter(edit self, column: Int, here: [Band], sign: Int) {
  live = @live()
  for i in live { @layers[i].at += sign * @layers[i].tilt }
  echoes = live.map(i => (i, @echo(i, here)))
  for (i, echo) in echoes {
    if echo is some(band) { @layers[i].loss = @reach_echo(i, column, band) }
  }

  for (i, echo) in echoes {
    if echo is none { @layers[i].loss = @miss_echo(i, column, here) }
  }
}

fn Walk.echo(self, i: Int, here: [Band]) -> Band? {
  layer = @layers[i]
  upper = @live().filter(other => other < i).max()
  lower = @live().filter(other => other > i).min()
  rows = min(@search + layer.gap.size / 16, 2 * @search)
  allowed = here.filter(band => {
    at = band.row * 256
    (at - layer.at).abs() <= rows * 256
      and Int(band.brightness) * 512 >= layer.usual
      and (upper.map(other => at - @layers[other].at > layer.at - at) else true)
      and (lower.map(other => @layers[other].at - at > at - layer.at) else true)
  })

  allowed.sorted_by(band => ((band.row * 256 - layer.at).abs(), band.row)).first()
}

fn Walk.reach_echo(edit self, i: Int, column: Int, band: Band) -> Text? {
  layer = @layers[i]
  var added = [(column, Depth { row: band.row, source: "traced" })].map(one => one)
  for n, (gap_column, at) in layer.gap {
    row = rounded(at + (band.row * 256 - layer.at) * (n + 1) / (layer.gap.size + 1))
    added.push((gap_column, Depth { row, source: "bridged" }))
  }

  if added.any(((_, depth)) => depth.row < 0 or depth.row >= @rows) { return "left_profile" }
  if added.any(((place, depth)) => not @is_clear(i, place, depth.row, 0)) { return "too_close" }
  for (place, depth) in added { @depths[i][place] = depth }
  tilt = layer.tilt + (Int(band.tilt) * 32 - layer.tilt) / 4
  @layers[i] = Layer { ..layer, at: band.row * 256, tilt, gap: [] }
  @layers[i].hear(band)
  none
}

fn Walk.miss_echo(edit self, i: Int, column: Int, here: [Band]) -> Text? {
  row = rounded(@layers[i].at)
  if row < 0 or row >= @rows { return "left_profile" }
  if not @is_clear(i, column, row, @search) { return "too_close" }
  edit layer = @layers[i]
  layer.gap.push((column, layer.at))
  layer.tilt += ((tilt_around(here, layer.at) else layer.tilt) - layer.tilt) / 4
  if layer.gap.size > @max_gap { "faded" } else { none }
}

fn Walk.is_clear(self, i: Int, column: Int, row: Int, room: Int) -> Bool {
  for other, depths in @depths {
    depth = depths[column] else continue
    if other < i and row - depth.row <= room { return false }
    if other > i and depth.row - row <= room { return false }
  }

  true
}

fn Layer.hear(edit self, band: Band) {
  @echoes += 1
  @usual += (Int(band.brightness) * 256 - @usual) / min(@echoes, 64)
}

fn tilt_around(here: [Band], at: Int) -> Int? {
  var weight = 0, sum = 0
  for band in here {
    if (band.row * 256 - at).abs() > 64 * 256 { continue }
    weight += band.brightness
    sum += Int(band.brightness) * band.tilt * 32
  }

  sum.checked_div(weight)
}

fn rounded(at: Int) -> Int { (at + 128).floor_div(256) }
