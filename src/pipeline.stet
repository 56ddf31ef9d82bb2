// Takes a profile to its tracing and its two long tables. Every core smooths strips, and they take
// turns at following the layers through them and writing the lines that have settled.
// With ties, none is settled until the holes have been smoothed again, and followed back through.
part proofs/pipeline

import cores
import file_changes { Writer }
import ./bands { Band, Strip }
import ./follow { Limits }
import ./input { Input }
import ./marks { Mark }
import ./padding
import ./routes { Route }
import ./scale { Scale }
import ./tables { Table, Tables, settled_lines_stay }
import ./thinning { Spacing }
import ./ties { Tie }
import ./track { Track }
import ./tracing { Tracer, Tracing }

pub data Job {
  route: Route,
  marks: List<Mark>,
  ties: List<Tie>,
  scale: Scale,
  limits: Limits,
  spacing: Spacing,
}

fn Job.mark_rows(self) -> List<Size> { @marks.map(mark => mark.row) }

pub fn Job.kept_columns(self) -> List<Bool> { thinning.kept_columns(@route, @ties, @spacing) }

// Whether the tracing is of this job's route, marks and ties, and keeps to its allowed gap.
pub spec fn Job.is_done_by(self, traced: Tracing) -> Bool {
  traced.is_of(@route, @marks.map(mark => mark.row), @ties, @limits.max_gap)
}

// Whether each table has been given a line for every kept column, which shows this tracing.
spec fn Job.is_shown_by(self, traced: Tracing, written: Tables) -> Bool {
  @is_set_up(written)
    and written.columns_written == @route.columns
    and written.shows(traced.backward.tracks.layers, traced.forward.tracks.layers)
}

type Output { tables: Tables, depths: Writer, thicknesses: Writer }

// There's no tracer until the drill site's strip has come.
type Progress { job: Job, output: Output, tracer: Tracer? = none }
  claim @job.is_under_way(@tracer) and @job.is_set_up(@output.tables)
  claim @job.ties.is_empty() or is_blank(@output.tables)
  claim match @tracer {
    none => is_blank(@output.tables)
    some(tracer) => has_settled_lines(@output.tables, tracer)
  }

pub fn trace(
  radar: Input,
  job: Job,
  is_plain: Bool,
  edit depths: Writer,
  edit thicknesses: Writer,
) -> Tracing {
  require job.route.columns == radar.header.columns, job.route.rows == radar.header.rows
  claim if succeeds { job.is_done_by(result) }

  depths.add(tables.header(:depths, job.marks))
  thicknesses.add(tables.header(:thicknesses, job.marks))
  blank = Output {
    tables: Tables(job.scale, job.route.rows, job.route.drill_column, job.kept_columns()),
    depths: depths.take(),
    thicknesses: thicknesses.take(),
  }

  (traced, output) = if is_plain {
    trace_plainly(radar, job, blank)
  } else {
    trace_in_strips(radar, job, blank)
  }

  depths = take output.depths
  thicknesses = take output.thicknesses
  radar.check_unchanged()
  traced
}

fn trace_plainly(radar: Input, job: Job, take output: Output) -> (Tracing, Output) {
  proved require job.route.columns == radar.header.columns
  proved require job.is_set_up(output.tables) and is_blank(output.tables)
  claim if succeeds {
    job.is_done_by(result.0) and job.is_shown_by(result.0, result.1.tables)
  }

  route = job.route
  found = padding.find_plainly(radar.whole(), job.limits.smoothing)
  traced = tracing.trace_layers(
    found,
    route.rows,
    route.drill_column,
    job.mark_rows(),
    job.limits,
    job.ties,
  )
  output.write_up_to(route.columns, traced.backward.tracks.layers, traced.forward.tracks.layers)
  (traced, output)
}

fn trace_in_strips(radar: Input, job: Job, take blank: Output) -> (Tracing, Output) {
  proved require job.is_set_up(blank.tables) and is_blank(blank.tables)
  claim if succeeds {
    job.is_done_by(result.0) and job.is_shown_by(result.0, result.1.tables)
  }

  done = cores.fold(
    tracing.strips(job.route, bands.strip_columns),
    :in_order,
    Progress { job, output: blank },
    ((first, end)) => (first, smooth_strip(radar, job, first, end)),
    (edit progress, take found) => progress.add(found.0, take found.1),
  )

  var (traced, output) = done.finish()
  if job.ties.is_empty() { return (traced, output) }

  traced = traced.followed_back(
    job.route,
    job.limits,
    (take walk) => cores.fold(
      walk.strips(bands.strip_columns),
      :in_order,
      walk,
      ((first, end)) => (first, smooth_strip(radar, job, first, end)),
      (edit back, take found) => back.add(found.0, take found.1),
    ),
  )

  output.write_up_to(traced.columns, traced.backward.tracks.layers, traced.forward.tracks.layers)
  (traced, output)
}

fn smooth_strip(radar: Input, job: Job, first: Size, end: Size) -> List<List<Band>> {
  var scratch = List<u8>()
  strip = Strip { first, end, columns: job.route.columns, rows: job.route.rows }
  padding.find_in_strip(strip, job.limits.smoothing, (at, edit levels) => {
    radar.read_levels(at, edit levels, edit scratch)
  })
}

fn Progress.finish(take self) -> (Tracing, Output) {
  claim if succeeds {
    (old @job).is_done_by(result.0)
      and if (old @job).ties.is_empty() {
        (old @job).is_shown_by(result.0, result.1.tables)
      } else {
        (old @job).is_set_up(result.1.tables) and is_blank(result.1.tables)
      }
  }

  Progress { job, output, tracer } = take self
  traced = (take tracer else panic("every route has a drill site")).finish()
  if job.ties.is_empty() and output.tables.columns_written < traced.columns {
    panic("the last strip settles every line")
  }

  (traced, output)
}

fn Progress.add(edit self, first: Size, take found: List<List<Band>>) {
  claim @job == old @job

  if edit @tracer is some(started) {
    spec before = started
    started.add(first, found)
    proof lines_stay(@output.tables, before, started)
  } else {
    @tracer = Tracer(first, found, @job.route, @job.mark_rows(), @job.ties, @job.limits)
  }

  if @job.ties.is_empty() and @tracer is some(tracer) and tracer.backward.is_done() {
    // The lines before the drill site are caught up on evenly, or the other cores would be held up.
    (drill, columns) = (@job.route.drill_column, @job.route.columns)
    settled = tracer.forward.settled_steps()
    end = settled.mul_div(columns, columns - drill, :floor) else panic("it's at most the columns")
    prove settled == 0 or tracer.forward.is_settled(settled - 1)
    prove end <= drill + settled <= columns
    @output.write_up_to(end, tracer.backward.tracks.layers, tracer.forward.tracks.layers)
  }
}

inline fn Output.write_up_to(edit self, end: Size, backward: [Track], forward: [Track]) {
  proved require @tables.shows(backward, forward)

  @tables.write_up_to(end, backward, forward, (which, lines) => {
    match which {
      :depths => @depths.add(lines)
      :thicknesses => @thicknesses.add(lines)
    }
  })
}
