// Takes a profile to its tracing and its two long tables. Every core smooths strips, and they take
// turns at following the layers through them and writing the lines that have settled.
import cores
import file_changes { Writer }
import ./bands { Band, Smoothing, Strip }
import ./follow { Limits, Route }
import ./input { Input }
import ./marks { Mark }
import ./scale { Scale }
import ./sheets { Sheets }
import ./track { Track }
import ./tracing { Tracer, Tracing }

pub data Job { route: Route, marks: List<Mark>, scale: Scale, smoothing: Smoothing, limits: Limits }

fn Job.mark_rows(self) -> List<Size> { @marks.map(mark => mark.row) }

// Whether the tracing is of this job's route and marks, and keeps to its allowed gap.
pub spec fn Job.is_done_by(self, traced: Tracing) -> Bool {
  traced.is_of(@route, @marks.map(mark => mark.row), @limits.max_gap)
}

spec fn Job.is_under_way(self, tracer: Tracer?) -> Bool {
  if tracer is some(started) {
    started.is_of(@route, @marks.map(mark => mark.row), @limits.max_gap)
  }
}

type Output { sheets: Sheets, depths: Writer, thicknesses: Writer, columns_written: Size = 0 }

// There's no tracer until the drill site's strip has come.
type Progress { output: Output, tracer: Tracer? = none }

pub fn trace(
  radar: Input,
  job: Job,
  is_plain: Bool,
  edit depths: Writer,
  edit thicknesses: Writer,
) -> Tracing {
  require job.route.columns == radar.header.columns, job.route.rows == radar.header.rows
  claim if succeeds { job.is_done_by(result) }

  depths.add(sheets.header(:depths, job.marks))
  thicknesses.add(sheets.header(:thicknesses, job.marks))
  blank = Output {
    sheets: Sheets(job.scale, job.route.rows, job.route.drill_column),
    depths: depths.take(),
    thicknesses: thicknesses.take(),
  }

  (traced, output) = if is_plain {
    trace_plainly(radar, job, blank)
  } else {
    trace_in_strips(radar, job, blank)
  }

  depths = take output.depths
  thicknesses = take output.thicknesses
  radar.check_unchanged()
  traced
}

fn trace_plainly(radar: Input, job: Job, take output: Output) -> (Tracing, Output) {
  proved require job.route.columns == radar.header.columns
  claim if succeeds { job.is_done_by(result.0) }

  route = job.route
  found = bands.find_plainly(radar.whole(), job.smoothing)
  traced = tracing.trace_layers(found, route.rows, route.drill_column, job.mark_rows(), job.limits)
  output.write_up_to(route.drill_column, traced.backward.tracks.layers)
  output.write_up_to(route.columns, traced.forward.tracks.layers)
  (traced, output)
}

fn trace_in_strips(radar: Input, job: Job, take blank: Output) -> (Tracing, Output) {
  claim if succeeds { job.is_done_by(result.0) }

  Progress { output, tracer } = cores.fold(
    tracing.strips(job.route, bands.strip_columns),
    :in_order,
    Progress { output: blank },
    ((first, end)) => {
      var scratch = List<u8>()
      strip = Strip { first, end, columns: job.route.columns, rows: job.route.rows }
      found = bands.find_in_strip(strip, job.smoothing, (at, edit levels) => {
        radar.read_levels(at, edit levels, edit scratch)
      })

      (first, found)
    },
    (edit progress, take found) => progress.add(found.0, take found.1, job),
  )

  finished = take tracer else panic("every route has a drill site")
  (finished.finish(), output)
}

fn Progress.add(edit self, first: Size, take found: List<List<Band>>, job: Job) {
  claim @tracer is some(tracer) and if job.is_under_way(old @tracer) { job.is_under_way(tracer) }

  if edit @tracer is some(started) {
    started.add(first, found)
  } else {
    @tracer = Tracer(first, found, job.route, job.mark_rows(), job.limits)
  }

  if @tracer is some(tracer) and tracer.backward.is_done() {
    // The lines before the drill site are caught up on evenly, or the other cores would be held up.
    (drill, columns) = (job.route.drill_column, job.route.columns)
    settled = tracer.forward.settled_steps()
    end = settled.mul_div(columns, columns - drill, :floor) else panic("it's at most the columns")
    @output.write_up_to(min(end, drill), tracer.backward.tracks.layers)
    @output.write_up_to(end, tracer.forward.tracks.layers)
  }
}

fn Output.write_up_to(edit self, end: Size, layers: [Track]) {
  if end <= @columns_written { return }
  @sheets.write(layers, @columns_written, end, (sheet, lines) => {
    match sheet {
      :depths => @depths.add(lines)
      :thicknesses => @thicknesses.add(lines)
    }
  })

  @columns_written = end
}
