// A plain version of the steps that METHOD.md lists for following a layer. It keeps a grid of
// depths, looks at every band and every layer each time, and calls none of the real code.
import ./bands { Band }
import ./ties { Tie }

pub data Depth { row: Int, source: Text }

pub data Line { layer: Int, issue: Text, first: Int, last: Int, row: Int }

// `depths[layer][column]`, why each layer is lost at the route's start and at its end, and the
// review.
pub data Answer { depths: List<List<Depth?>>, losses: List<List<Text?>>, review: List<Line> }

// Positions and tilts are in 256ths of a row.
data Layer {
  at: Int,
  tilt: Int,
  usual: Int = 0,
  first_tilt: Int? = none,
  first_brightness: Int = 0,
  echoes: Int = 0,
  heard_at: Int? = none,
  gap: List<(Int, Int)> = [],
  goes_straight_across: Bool = false,
  rivals: List<Rival> = [],
  loss: Text? = none,
}

// `start` is where its line is in column 0.
data Rival { start: Int, tilt: Int, is_brighter: Bool }

fn Rival.is_within(self, rows: Int, column: Int, band: Band) -> Bool {
  (band.row() * 256 - @start - @tilt * column).abs() <= rows * 256
}

data Walk {
  found: [List<Band>],
  sign: Int = 0,
  layers: List<Layer>,
  depths: List<List<Depth?>>,
  rows: Int,
  max_gap: Int,
  search: Int,
  reach: Int,
  // why a layer was lost in a column, going outward
  why_empty: Map<(Int, Int), Text> = Map(),
  disagreeing: List<Tie> = [],
}

pub fn plain_tracing(
  found: [List<Band>],
  rows: Int,
  drill: Int,
  marks: [Size],
  max_gap: Int,
  search: Int,
  ties: [Tie] = [],
  reach: Int = 12,
) -> Answer {
  depths = marks.map(row => {
    List<Depth?>.filled_by(found.size, column => if column == drill {
      Depth { row, source: "marked" }
    } else {
      none
    })
  })

  var walk = Walk { found, layers: [], depths, rows, max_gap, search, reach }
  var losses = List<List<Text?>>()
  for sign in [-1, 1] {
    walk.sign = sign
    walk.layers = marks.map(_ => Layer { at: 0, tilt: 0 })
    for i in 0..marks.size { walk.set_out(i, drill) }

    var column = drill + sign
    while 0 <= column < found.size {
      tied = ties.filter(tie => tie.column == column).sorted_by(tie => tie.layer)
      walk.enter(column, tied)
      for tie in tied { walk.set_out(tie.layer, column) }
      column += sign
    }

    for edit layer in walk.layers {
      if layer.loss is none and layer.gap.size > 0 { layer.loss = "unconfirmed" }
    }

    for i in 0..marks.size { walk.note_loss(i, column) }
    losses.push(walk.layers.map(layer => layer.loss))
    walk.go_back(column - sign, drill, ties)
  }

  Answer { depths: walk.depths, losses, review: walk.review(drill) }
}

// Comes back from the end of the route, and follows each layer from a tie through its empty
// columns.
fn Walk.go_back(edit self, end: Int, drill: Int, ties: [Tie]) {
  @sign = -@sign
  var column = end, followed = List<(Tie, Int)>()
  for edit layer in @layers { layer.loss = "waiting" }
  while column != drill {
    for i in @live() {
      if @depths[i][column] is not none { @layers[i].loss = "met" }
    }

    @enter(column, [])
    for tie in ties.filter(each => each.column == column) {
      var last_empty = column
      while @depths[tie.layer][last_empty + @sign] is none { last_empty += @sign }
      if last_empty == column { continue }
      followed.push((tie, last_empty))
      @set_out(tie.layer, column)
    }

    column += @sign
  }

  for (tie, last_empty) in followed {
    inner = @depths[tie.layer][last_empty + @sign] else panic("no depth")
    outer = @depths[tie.layer][last_empty] else continue
    if (outer.row - inner.row).abs() > @search { @disagreeing.push_unique(tie) }
  }
}

// Gives the layer's loss to the empty columns that come just before `end`.
fn Walk.note_loss(edit self, i: Int, end: Int) {
  loss = @layers[i].loss else return
  var column = end - @sign
  while @depths[i][column] is none {
    @why_empty[(i, column)] = loss
    column -= @sign
  }
}

fn Walk.issue(self, i: Int, column: Int) -> Text? {
  depth = try @depths[i].get(column)
  source = depth?.source else return @why_empty.get((i, column))
  if source == "bridged" { source } else { none }
}

fn Walk.review(self, drill: Int) -> List<Line> {
  var lines = @disagreeing.map(tie => {
    inward = (drill - tie.column).sign()
    var from = tie.column + inward
    while @depths[tie.layer][from]?.source != "marked" { from += inward }
    ends = [tie.column, from - inward].sorted()
    row = @depths[tie.layer][from]?.row else panic("no depth")
    Line { layer: tie.layer, issue: "disagrees", first: ends[0], last: ends[1], row }
  })

  for first in 0..@found.size {
    for i in 0..@depths.size {
      issue = @issue(i, first) else continue
      if @issue(i, first - 1) == issue { continue }
      var last = first
      while @issue(i, last + 1) == issue { last += 1 }
      sure = @depths[i][if first < drill { last + 1 } else { first - 1 }] else panic("no depth")
      lines.push(Line { layer: i, issue, first, last, row: sure.row })
    }
  }

  lines.sorted_by(line => (line.first, line.layer))
}

// The layer starts afresh from its mark or its tie in this column.
fn Walk.set_out(edit self, i: Int, column: Int) {
  mark = 256 * (@depths[i][column]?.row else panic("no mark"))
  @layers[i] = Layer { at: mark, tilt: tilt_around(@found[column], mark) else 0 }
  @open(i, column)
  if @echo(i, column) is some(band) { @layers[i].hear(band) }
}

fn Walk.open(edit self, i: Int, drill: Int) {
  mark = @layers[i].at
  for away in 0..=min(@max_gap + 8, 264) by 8 {
    rows = min(@search + away / 16, 2 * @search)
    var pointing = List<(Int, RealLayer)>()
    for way in [-1, 1] {
      for real in @real_layers(drill + way * @sign * away, mark, 48, rows + 2 * away) {
        at = real.rows(0, 0)[0] * 256 - way * away * slope(real.rows(-48, 48))
        miss = (at - mark).abs()
        is_mine = @depths
          .filter_map(depths => depths[drill]?.row)
          .all(row => row * 256 == mark or (at - row * 256).abs() > miss)
        if miss <= rows * 256 and is_mine { pointing.push((miss, real)) }
      }
    }

    (_, real) = pointing.sorted_by(one => one.0).first() else continue
    tilt = @sign * slope(real.rows(-48, 48))
    @layers[i] = Layer { at: mark, tilt, first_tilt: tilt, first_brightness: real.brightness }
    return
  }

  for away in 0..=min(@max_gap + 8, 264) by 8 {
    around = @real_layers(drill - away, mark, 48) + @real_layers(drill + away, mark, 48)
    tilts = around.sum(real => real.brightness * slope(real.rows(-48, 48)))
    @layers[i].tilt = @sign * (tilts.checked_div(around.sum(real => real.brightness)) else continue)
    return
  }
}

fn Walk.live(self) -> List<Int> {
  List.filled_by(@layers.size, i => i).filter(i => @layers[i].loss is none)
}

fn Walk.enter(edit self, column: Int, tied: [Tie]) {
  for i in @live() { @layers[i].at += @sign * @layers[i].tilt }
  for tie in tied { @reach_tie(tie) }
  live = @live().filter(i => @depths[i][column] is none)
  echoes = live.map(i => (i, @echo(i, column)))
  for (i, echo) in echoes {
    if echo is some(band) { @layers[i].loss = @reach_echo(i, column, band) }
  }

  for (i, echo) in echoes {
    if echo is none { @layers[i].loss = @miss_echo(i, column) }
  }
}

fn Walk.echo(self, i: Int, column: Int) -> Band? {
  layer = @layers[i]
  places = List<Int?>.filled_by(@layers.size, other => {
    is_expected = @layers[other].loss is none and @depths[i][column] is none
    @depths[other][column].map(depth => depth.row * 256)
      else if is_expected { @layers[other].at } else { none }
  })

  upper = places[..i].filter_map(place => place).last()
  lower = places[i + 1..].filter_map(place => place).first()
  rows = min(@search + layer.gap.size / 16, 2 * @search)
  allowed = @found[column].filter(band => {
    at = band.row() * 256
    (at - layer.at).abs() <= rows * 256
      and band.brightness() * 512 >= layer.standard()
      and (upper.map(other => at - other > layer.at - at) else true)
      and (lower.map(other => other - at > at - layer.at) else true)
      and not @is_taken(i, column, band, layer.gap.size + 1)
      and not @is_borrowed(i, column, band)
  })

  allowed.sorted_by(band => ((band.row() * 256 - layer.at).abs(), band.row())).first()
}

// Whether the band leads back to a layer that ran beside this one, `back` columns ago.
fn Walk.is_taken(self, i: Int, column: Int, band: Band, back: Int) -> Bool {
  if back == 1 and @depths[i][column]?.source == "marked" { return false }
  sure = @layers[i].heard_at else @past(i, column - @sign * back, 1)[0]
  links = @chain(column, band, -@sign, 256)
  if back >= 256 { return links.size == 256 }
  starts_route = @found.get(column - @sign * links.size) is none
  ahead = if starts_route { @chain(column, band, @sign, 24).size - 1 } else { 0 }
  links.size + ahead >= 24 and links.size > back and (links[back].row() - sure).abs() >= 5
}

// Whether the band carries on a rival, or its line grazes another layer or meets a brighter rival.
fn Walk.is_borrowed(self, i: Int, column: Int, band: Band) -> Bool {
  layer = @layers[i]
  is_faded = layer.gap.size > 0
  is_next = layer.heard_at is some(row) and (band.row() - row).abs() <= 1
  if layer.echoes >= 32 and not is_faded and is_next { return false }
  if not is_faded and @depths[i][column]?.source == "marked" { return false }

  next = @chain(column, band, @sign, 48)
  for rival in layer.rivals {
    keeps_on = rival.is_within(3, column + @sign * (next.size - 1), next[next.size - 1])
    if is_faded and rival.is_within(4, column, band) and next.size >= 24 and keeps_on {
      return true
    }
  }

  for there in max(column - @reach, 0)..min(column + @reach + 1, @found.size) {
    for other in @found[there] {
      (at, away) = (other.row() * 256, there - column)
      if (at - band.row() * 256 - away * band.tilt() * 32).abs() > 512 { continue }
      is_grazed = other.brightness() * 4 >= band.brightness() * 5
        and (other.tilt() - band.tilt()).abs() > 1
        and (at - layer.at - away * layer.tilt).abs() > 1024
      is_rival = other.brightness() * 1024 >= 5 * layer.standard()
        and layer.rivals.any(rival => rival.is_brighter and rival.is_within(4, there, other))
      if is_grazed or is_faded and is_rival { return true }
    }
  }

  false
}

// The straight layers beside one whose gap starts in this column.
fn Walk.rivals(self, i: Int, column: Int) -> List<Rival> {
  (from, tilt) = @aim(i, column)
  sure = @layers[i].heard_at else @past(i, column - @sign, 1)[0]
  past = @past(i, column - @sign, 256).reversed()
  var lines = List<Rival>()
  for back in 1..=min(@max_gap + 9, 265) by 24 {
    for real in @real_layers(column - @sign * back, from - tilt * back, 48, 20) {
      rows = real.rows(-48, 48)
      at = on_line(rows, back - real.links[0].0)
      is_own = (at - slope(rows) - 256 * sure).abs() <= 1024
        or past.get(back - 1) is some(row) and (real.rows(0, 0)[0] - row).abs() <= 4
      if is_own or real.bends() { continue }
      is_brighter = real.brightness * 1024 >= 5 * @layers[i].standard()
      lean = @sign * slope(rows)
      lines.push(Rival { start: at - lean * column, tilt: lean, is_brighter })
    }
  }

  lines
}

fn Walk.reach_tie(edit self, tie: Tie) {
  (i, depth) = (tie.layer, Depth { row: tie.row, source: "marked" })
  if @layers[i].loss is none {
    rows = min(@search + @layers[i].gap.size / 16, 2 * @search)
    if (tie.row * 256 - @layers[i].at).abs() > rows * 256 { @disagreeing.push(tie) }
    @layers[i].loss = @bridge(i, tie.column, depth, tie.row * 256)
  }

  @note_loss(i, tie.column)
  @depths[i][tie.column] = depth
}

// Adds the depth, and a bridge to it that's bent toward `target`, or else says why it can't.
fn Walk.bridge(edit self, i: Int, column: Int, end: Depth, target: Int) -> Text? {
  layer = @layers[i]
  var added = [(column, end)].map(one => one)
  for n, (gap_column, at) in layer.gap {
    row = rounded(at + (target - layer.at) * (n + 1) / (layer.gap.size + 1))
    added.push((gap_column, Depth { row, source: "bridged" }))
  }

  if added.any(((_, depth)) => depth.row < 0 or depth.row >= @rows) { return "left_profile" }
  if added.any(((place, depth)) => not @is_clear(i, place, depth.row, 0)) { return "too_close" }
  for (place, depth) in added { @depths[i][place] = depth }
  none
}

fn Walk.reach_echo(edit self, i: Int, column: Int, band: Band) -> Text? {
  layer = @layers[i]
  next = @chain(column, band, @sign, 16).map(link => Int(link.row()))
  var target = band.row() * 256
  if next.size == 16 {
    target = on_line(next, 0) + (target - on_line(next, 0)).clamp(-128, 128)
  }

  if layer.goes_straight_across { target = layer.at }
  if @bridge(i, column, Depth { row: band.row(), source: "traced" }, target) is some(loss) {
    return loss
  }

  tilt = layer.tilt + (band.tilt() * 32 - layer.tilt) / 4
  @layers[i] = Layer { ..layer, at: band.row() * 256, tilt, gap: [] }
  @layers[i].hear(band)
  none
}

fn Walk.miss_echo(edit self, i: Int, column: Int) -> Text? {
  row = rounded(@layers[i].at)
  if row < 0 or row >= @rows { return "left_profile" }
  if not @is_clear(i, column, row, @search) { return "too_close" }
  across = if @layers[i].gap.size == 0 { @line_to_far_side(i, column) } else { none }
  if @layers[i].gap.size == 0 {
    @layers[i].goes_straight_across = across is not none
    @layers[i].rivals = @rivals(i, column)
  }

  if @layers[i].gap.size % 8 == 0 and @tilt_shown(i, column) is some(tilt) {
    @layers[i].tilt = @sign * tilt
    @layers[i].goes_straight_across = false
  } else if across is some((at, tilt)) {
    @layers[i].at = at
    @layers[i].tilt = @sign * tilt
  } else if @layers[i].gap.size == 0 {
    @keep_course(i, column)
    if @past(i, column - @sign, 32).size < 32 and @layers[i].first_tilt is some(tilt) {
      @layers[i].tilt = tilt
    }
  }

  edit layer = @layers[i]
  layer.gap.push((column, layer.at))
  if layer.gap.size > @max_gap { "faded" } else { none }
}

// The layer's rows in up to `count` columns that end with `last`, going no further back than the
// mark or tie.
fn Walk.past(self, i: Int, last: Int, count: Int) -> List<Int> {
  var rows = List<Int>()
  for back in 0..count {
    depth = @depths[i][last - @sign * back] else panic("a trail has no holes")
    rows.insert(0, depth.row)
    if depth.source == "marked" { break }
  }

  rows
}

// Where the layer would be in this column if it were straight, and its tilt for each step.
fn Walk.aim(self, i: Int, column: Int) -> (Int, Int) {
  layer = @layers[i]
  past = @past(i, column - @sign, @max_gap.clamp(48, 256))
  var from = layer.at, tilt = @sign * layer.tilt
  if past.size >= 8 { (from, tilt) = (on_line(past, past.size), slope(past)) }
  if past.size < 32 and layer.first_tilt is some(first) { tilt = @sign * first }
  (from, tilt)
}

// Where the line is in this column, and its tilt for each step.
fn Walk.line_to_far_side(self, i: Int, column: Int) -> (Int, Int)? {
  layer = @layers[i]
  past = @past(i, column - @sign, @max_gap.clamp(48, 256))
  (from, tilt) = @aim(i, column)
  for planned in 8..=min(@max_gap + 24, 264) by 8 {
    there = (column + @sign * planned).clamp(0, @found.size - 1)
    away = (there - column).abs()
    aim = from + tilt * away
    rows = min(@search + away / 16, 2 * @search) + away / max(past.size, 16)
    echoes = @found[there].filter(band => {
      (band.row() * 256 - aim).abs() <= 256 * rows
        and band.brightness() * 512 >= layer.standard()
        and not @is_taken(i, there, band, away + 1)
    })

    echo = echoes.sorted_by(band => (band.row() * 256 - aim).abs()).first() else continue
    next = @chain(there, echo, @sign, 48).map(link => Int(link.row()))
    ends_route = @found.get(there + @sign * next.size) is none
    if past.size + next.size < 24 or (next.size < 16 and not ends_route) { continue }
    return shared_line([
      List.filled_by(past.size, n => (n - past.size, past[n])),
      List.filled_by(next.size, n => (away + n, next[n])),
    ])
  }

  none
}

// The line through two runs of points, if no 16 in a row are over a row off it on average. It's
// worked out in 4096ths.
fn shared_line(runs: [List<(Int, Int)>]) -> (Int, Int)? {
  points = runs[0] + runs[1]
  (xs, ys) = (points.sum(p => p.0), points.sum(p => p.1))
  above = points.size * points.sum(p => p.0 * p.1) - xs * ys
  below = points.size * points.sum(p => p.0 * p.0) - xs * xs
  tilt = (4096 * above).floor_div(below)
  start = (4096 * ys - tilt * xs) / points.size
  for run in runs {
    misses = run.map(p => p.1 * 256 - (start + tilt * p.0) / 16)
    count = min(run.size, 16)
    for x in count..=run.size {
      if misses[x - count..x].sum().abs() / count > 256 { return none }
    }
  }

  (start / 16, (tilt + 8).floor_div(16))
}

fn Walk.keep_course(edit self, i: Int, column: Int) {
  last = column - @sign
  if @past(i, last, 16).size < 16 { return }
  long = @past(i, last, @max_gap.clamp(48, 256))
  recent = @past(i, last, 48)
  @layers[i].at = on_line(@past(i, last, 16), 16)
  @layers[i].tilt = @sign
    * if bent_by(long) <= 160 {
      slope(long)
    } else if bent_by(recent) <= 160 {
      slope(recent)
    } else {
      2 * slope(@past(i, last, 24)) - slope(recent)
    }
}

fn Walk.tilt_shown(self, i: Int, column: Int) -> Int? {
  layer = @layers[i]
  guides = @real_layers(column + 8 * @sign, layer.at, min(49 + layer.gap.size, 256))
    .filter(real => real.brightness * 1024 > layer.standard())
  if layer.goes_straight_across and not guides.any(real => real.bends()) { return none }
  last = column - @sign * (layer.gap.size + 1)
  past = @past(i, last, 96)
  half = past.size / 2
  earlier = @real_layers(last - @sign * half, past[past.size - 1 - half] * 256, 48)
  is_new_bend = guides.any(real => bent_by(real.rows(-256, 256)) > 160)
    and earlier.all(real => bent_by(real.rows(-half, half)) <= 320)
  if bent_by(past) <= 160 and not is_new_bend { return none }
  guides
    .sum(real => real.brightness * slope(real.rows(-12, 4)))
    .checked_div(guides.sum(real => real.brightness))
}

// Each band comes with how many steps it is past the column where the layer was looked for.
data RealLayer { links: List<(Int, Band)>, brightness: Int }

fn RealLayer.rows(self, first: Int, last: Int) -> List<Int> {
  @links.filter(link => first <= link.0 <= last).map(link => Int(link.1.row()))
}

fn RealLayer.bends(self) -> Bool {
  seen = @links.map(link => link.1.brightness()).sorted()
  bent_by(@rows(-256, 256)) > if 2 * seen[0] < seen[seen.size - 1] { 448 } else { 160 }
}

fn Walk.real_layers(self, column: Int, at: Int, count: Int, rows: Int = 64) -> List<RealLayer> {
  here = @found.get(column) else return []
  var reals = List<RealLayer>()
  for band in here {
    if (band.row() * 256 - at).abs() > rows * 256 { continue }
    peaks = [-1, 1].map(way => {
      side = @chain(column, band, way, 24)
      (side.size, side.map(link => link.brightness()).sorted()[side.size - 1])
    })

    full =
      peaks.filter(peak => peak.0 == 24).map(peak => peak.1).min() else max(peaks[0].1, peaks[1].1)
    var links = List<(Int, Band)>()
    for way in [-1, 1] {
      for n, link in @chain(column, band, way * @sign, count) {
        if 5 * link.brightness() < 2 * full { break }
        if n > 0 or way == 1 { links.push((way * n, link)) }
      }
    }

    if links.size < 24 { continue }
    brightness = min(full, links.sum(link => link.1.brightness()) / links.size)
    reals.push(RealLayer { links: links.sorted_by(link => link.0), brightness })
  }

  reals
}

fn Walk.chain(self, column: Int, first: Band, way: Int, count: Int) -> List<Band> {
  var links: List<Band> = [first], row = first.row()
  while links.size < count and @found.get(column + way * links.size) is some(here) {
    next = here.sorted_by(band => ((band.row() - row).abs(), band.row())).first() else break
    if (next.row() - row).abs() > 2 or next.brightness() * 2 < first.brightness() { break }
    links.push(next)
    row = next.row()
  }

  links
}

// The textbook least-squares slope, to the nearest 256th.
fn slope(rows: [Int]) -> Int {
  xs = List.filled_by(rows.size, x => x)
  above = rows.size * xs.sum(x => x * rows[x]) - xs.sum() * rows.sum()
  below = rows.size * xs.sum(x => x * x) - xs.sum() * xs.sum()
  (512 * above + below).floor_div(2 * below)
}

fn on_line(rows: [Int], x: Int) -> Int {
  tilt = slope(rows)
  256 * rows.sum() / rows.size - tilt * (rows.size - 1) / 2 + tilt * x
}

fn bent_by(rows: [Int]) -> Int {
  if rows.size < 16 { return 0 }
  sixteenths = rows.map(row => 16 * row)
  (start, tilt) = (on_line(sixteenths, 0), slope(sixteenths))
  misses = List.filled_by(rows.size, x => rows[x] * 256 - (start + tilt * x) / 16)
  var worst = 0
  for x in 16..=rows.size { worst = max(worst, misses[x - 16..x].sum().abs() / 16) }
  worst
}

fn Walk.is_clear(self, i: Int, column: Int, row: Int, room: Int) -> Bool {
  for other, depths in @depths {
    depth = depths[column] else continue
    if other < i and row - depth.row <= room { return false }
    if other > i and depth.row - row <= room { return false }
  }

  true
}

fn Layer.standard(self) -> Int {
  if @echoes < 32 { max(@usual, @first_brightness * 256) } else { @usual }
}

fn Layer.hear(edit self, band: Band) {
  @echoes += 1
  @heard_at = band.row()
  @usual += (band.brightness() * 256 - @usual) / min(@echoes, 64)
}

fn tilt_around(here: [Band], at: Int) -> Int? {
  var weight = 0, sum = 0
  for band in here {
    if (band.row() * 256 - at).abs() > 64 * 256 { continue }
    weight += band.brightness()
    sum += band.brightness() * band.tilt() * 32
  }

  sum.checked_div(weight)
}

fn rounded(at: Int) -> Int { (at + 128).floor_div(256) }
