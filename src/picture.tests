import ./bands { Band }
import ./follow { Limits }

test "each kind of depth has its own ink, and a cross may run off the edge" {
  shown = "..............##########..####......"
  found = List<List<Band>>.filled_by(shown.size, column => {
    if shown[column] == '#' { [Band(row: 0, brightness: 100, tilt: 0)] } else { [] }
  })

  radar = Profile { columns: shown.size, rows: 1, levels: List.filled(shown.size, u8(255)) }
  pixels = drawn(radar, tracing.trace_layers(found, 1, 18, [0], Limits { max_gap: 2 }))
  letters = pixels.map(pixel => if pixel < grays { "." } else { Ink.all[pixel - grays].name[..1] })
  expect letters.join("") == ".............lltttmtttttbbttttll...."
}
