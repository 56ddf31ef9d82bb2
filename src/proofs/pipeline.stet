// What holds between one strip and the next.
part of pipeline

spec fn Job.is_set_up(self, written: Tables) -> Bool {
  written.scale == @scale
    and written.drill_column == @route.drill_column
    and thinning.is_choice_for(written.kept, @route, @ties, @spacing)
}

spec fn Job.is_under_way(self, tracer: Tracer?) -> Bool {
  if tracer is some(started) {
    started.is_of(@route, @marks.map(mark => mark.row), @ties, @limits.max_gap)
  }
}

spec fn is_blank(written: Tables) -> Bool {
  written.columns_written == 0 and every which: Table { written.text_sent(which).is_empty() }
}

// Whether the lines so far show the tracer's layers, and none of them can change.
spec fn has_settled_lines(written: Tables, tracer: Tracer) -> Bool {
  drill = written.drill_column
  written.shows(tracer.backward.tracks.layers, tracer.forward.tracks.layers)
    and written.columns_written <= tracer.forward.route.columns
    and every column in 0..written.columns_written {
      if column < drill {
        tracer.backward.is_settled(drill - column)
      } else {
        tracer.forward.is_settled(column - drill)
      }
    }
}

proof fn lines_stay(written: Tables, before: Tracer, after: Tracer) {
  require has_settled_lines(written, before)
  require after.backward.is_like(before.backward), after.forward.is_like(before.forward)
  claim has_settled_lines(written, after)

  (drill, end) = (written.drill_column, written.columns_written)
  prove every which: Table {
    written.text_sent(which)
      == tables.table_text(
        which,
        written.scale,
        written.kept,
        after.backward.tracks.layers,
        drill,
        0,
        min(end, drill),
      )
        + tables.table_text(
          which, written.scale, written.kept, after.forward.tracks.layers, drill, drill, end,
        )
  } by {
    settled_lines_stay(
      which,
      written.scale,
      written.kept,
      before.backward.tracks.layers,
      after.backward.tracks.layers,
      drill,
      0,
      min(end, drill),
    )
    settled_lines_stay(
      which, written.scale, written.kept, before.forward.tracks.layers, after.forward.tracks.layers,
      drill, drill, end,
    )
  }
}
