// The command: it reads the arguments and files, and writes the results.
import cli
import file_changes
import io
import system
import ./bands { Smoothing }
import ./follow { Limits }
import ./marks { Mark }
import ./picture
import ./profile { Profile }
import ./sample { Survey }
import ./scale { Scale, Step }
import ./sheets { Sheets }
import ./tables { Report }
import ./tracing

// Follows buried snowfall layers through a radar profile, and marks where it loses them.
type Command =
  | trace(profile: cli.File, marks: cli.File, TraceOptions)  // follow the marked layers
  | sample(SampleOptions)  // make up a profile and its marks, to try the command on

data TraceOptions {
  out: cli.File,                            // the folder for the results
  picture: cli.File?,                       // also draw the layers over the profile
  drill_column: Size,                       // the column of the drill site, counting from 0
  row_height: Step,                         // meters of depth in each row
  column_width: Step,                       // meters of route in each column
  max_gap: Size = Limits {}.max_gap,        // the longest fade to bridge, greater than --reach
  search: u8 = Limits {}.search,            // how far a band may be from where it's expected
  reach: bands.Reach = Smoothing {}.reach,  // how far to smooth on each side
  // the steepest tilt, in eighths of a row per column
  max_tilt: bands.MaxTilt = Smoothing {}.max_tilt,
  min_consistency: bands.Percent = Smoothing {}.min_consistency,  // a band below this is noise
  plain: Bool,  // smooth with the slow, plain version, which gives the same results
}
  where max_gap > reach,
    "--max-gap must be greater than --reach, since smoothing hides shorter fades: raise --max-gap or lower --reach"

data SampleOptions {
  out: cli.File,  // the folder for profile.pgm and marks.csv
  columns: sample.Columns = 1200,
  rows: sample.Rows = 400,
  seed: Int = 1,  // chooses the noise
}

Command is cli.Cli
SampleOptions is cli.Cli { out as "-o --out FOLDER" }

TraceOptions is cli.Cli {
  out as "-o --out FOLDER",
  picture as "--picture PNG",
  drill_column as "--drill-column COLUMN",
  row_height as "--row-height METERS",
  column_width as "--column-width METERS",
  max_gap as "--max-gap COLUMNS",
  search as "--search ROWS",
  reach as "--reach COLUMNS",
  max_tilt as "--max-tilt EIGHTHS",
  min_consistency as "--min-consistency PERCENT"
}

// Each case holds the message for the user.
type Failure = bad_input(Text) | write_failed(Text)

fn read_profile(file: cli.File) -> Profile {
  bytes = io.read(file.path()) catch e { fail Failure.bad_input("{e}") }
  profile.from_pgm(bytes) catch e { fail Failure.bad_input("{file}: {e.message}") }
}

fn read_marks(file: cli.File, units: Scale, rows: Size) -> List<Mark> {
  text = io.read_text(file.path()) catch e { fail Failure.bad_input("{e}") }
  marks.from_csv(text, units, rows) catch e { fail Failure.bad_input("{file}: {e.message()}") }
}

fn refuse_to_overwrite(input: cli.File, options: TraceOptions) {
  folder = options.out.path()
  var outputs: List<Path> = ["{folder}/depths.csv", "{folder}/thickness.csv", "{folder}/review.csv"]
  if options.picture is some(file) { outputs.push(file.path()) }
  for output in outputs {
    is_input = io.is_same_file(input.path(), output) catch e { fail Failure.write_failed("{e}") }
    if is_input {
      fail Failure.bad_input("{input}: the results would overwrite it")
    }
  }
}

fn write_sheets(
  report: Report,
  rows: Size,
  edit depths: file_changes.Writer,
  edit thicknesses: file_changes.Writer,
) {
  traced = report.tracing
  drill = traced.drill_column
  depths.add(sheets.header(:depths, report.marks))
  thicknesses.add(sheets.header(:thicknesses, report.marks))
  var lines = Sheets(report.scale, rows, drill)
  lines.write(traced.backward.tracks.layers, 0, drill, (sheet, bytes) => {
    if sheet is :depths { depths.add(bytes) } else { thicknesses.add(bytes) }
  })

  lines.write(traced.forward.tracks.layers, drill, traced.columns, (sheet, bytes) => {
    if sheet is :depths { depths.add(bytes) } else { thicknesses.add(bytes) }
  })
}

fn write_results(report: Report, radar: Profile, options: TraceOptions) {
  places = report.tracing.places()
  folder = options.out.path()
  io.make_folders(folder)
  file_changes.save_by_writer("{folder}/depths.csv", depths => {
    file_changes.save_by_writer("{folder}/thickness.csv", thicknesses => {
      write_sheets(report, radar.rows, edit depths, edit thicknesses)
    })
  })

  io.save("{folder}/review.csv", report.review(places))
  if options.picture is some(file) {
    io.save_with(file.path(), add => picture.write(radar, report.tracing, add))
  }

  io.with_stdout(add => add(report.summary(places)))
}

fn run_trace(profile_file: cli.File, marks_file: cli.File, options: TraceOptions) {
  radar = read_profile(profile_file)
  if options.drill_column >= radar.columns {
    fail Failure.bad_input("--drill-column is past the profile's last column, {radar.columns - 1}")
  }

  units = Scale { row_height: options.row_height, column_width: options.column_width }
  layers = read_marks(marks_file, units, radar.rows)
  refuse_to_overwrite(profile_file, options)
  refuse_to_overwrite(marks_file, options)

  smoothing = Smoothing {
    reach: options.reach,
    max_tilt: options.max_tilt,
    min_consistency: options.min_consistency,
  }

  found = if options.plain {
    bands.find_plainly(radar, smoothing)
  } else {
    bands.find(radar, smoothing)
  }

  limits = Limits { max_gap: options.max_gap, search: options.search }
  mark_rows = layers.map(mark => mark.row)
  traced = tracing.trace_layers(found, radar.rows, options.drill_column, mark_rows, limits)
  report = Report { tracing: traced, marks: layers, scale: units }
  write_results(report, radar, options) catch e {
    fail Failure.write_failed("the results are incomplete: {e}")
  }
}

fn write_sample(options: SampleOptions) {
  survey = Survey { columns: options.columns, rows: options.rows, seed: options.seed }
  radar = survey.profile()
  folder = options.out.path()
  io.make_folders(folder)
  io.save_with("{folder}/profile.pgm", add => {
    add(radar.pgm_header())
    add(radar.levels)
  })

  io.save("{folder}/marks.csv", marks.to_csv(survey.marks(), sample.units))
  steps = "--row-height {sample.units.row_height} --column-width {sample.units.column_width}"
  Console.print("trace it with --drill-column {survey.drill_column()} {steps}")
}

fn run(command: Command) {
  match command {
    :trace(profile_file, marks_file, options) => run_trace(profile_file, marks_file, options)
    :sample(options) => write_sample(options) catch e {
      fail Failure.write_failed("the sample is incomplete: {e}")
    }
  }
}

fn report_error(exit_code: u8, message: Str) -> u8 {
  io.report(exit_code, "icetrace: {system.unquoted_line(message)}")
}

fn main() -> u8 {
  command = cli.read<Command>("icetrace") catch e { return cli.report(e) }
  run(command) catch failure {
    return match failure {
      :bad_input(message) => report_error(2, message)
      :write_failed(message) => report_error(3, message)
    }
  }

  0
}
