// The command: it reads the arguments and files, and writes the results.
import cli
import file_changes
import io
import system
import ./bands { Smoothing }
import ./drafts
import ./follow { Limits }
import ./input { Input, InputError }
import ./outputs { Clash, Outputs }
import ./picture
import ./pipeline { Job }
import ./profile { Choice, Header }
import ./report { Report }
import ./routes { Route }
import ./sample { InTheWay, Survey }
import ./scale { Scale, Step }
import ./sources { BadSource, Sources }
import ./thinning { Spacing }
import ./tracing { Tracing }

const largest_held = 1 << 20  // A larger profile is read as it's needed.

// Follows buried snowfall layers through a radar profile, and marks where it loses them.
type Command =
  | trace(profile: cli.File, marks: cli.File, TraceOptions)  // follow the marked layers
  | sample(SampleOptions)  // make up a profile and its marks, to try the command on

data TraceOptions {
  out: cli.File,                            // the folder for the results
  picture: cli.File?,                       // also draw the layers over the profile
  ties: cli.File?,                          // a CSV file of marked layers' depths in other columns
  spacing: Spacing?,                        // thin the two long tables to every Nth column
  drill_column: Size,                       // the column of the drill site, counting from 0
  row_height: Step,                         // meters of depth in each row
  column_width: Step,                       // meters of route in each column
  black: Size = 0,                          // the count for level 0
  white: Size?,                             // the count for level 255, if not the header's white
  max_gap: Size = Limits {}.max_gap,        // the longest fade to bridge, greater than --reach
  search: u8 = Limits {}.search,            // how far a band may be from where it's expected
  reach: bands.Reach = Smoothing {}.reach,  // how far to smooth on each side
  // the steepest tilt, in eighths of a row per column
  max_tilt: bands.MaxTilt = Smoothing {}.max_tilt,
  min_consistency: bands.Percent = Smoothing {}.min_consistency,  // a band below this is noise
  plain: Bool,  // smooth with the slow, plain version, which gives the same results
}
  where max_gap > reach,
    "--max-gap must be greater than --reach, since smoothing hides shorter fades: raise --max-gap or lower --reach"

data SampleOptions {
  out: cli.File,  // the folder for profile.pgm and marks.csv
  columns: sample.Columns = 1200,
  rows: sample.Rows = 400,
  seed: Int = 1,  // chooses the noise
}

Command is cli.Cli
SampleOptions is cli.Cli { out as "-o --out FOLDER" }

TraceOptions is cli.Cli {
  out as "-o --out FOLDER",
  picture as "--picture PNG",
  ties as "--ties FILE",
  spacing as "--every N",
  drill_column as "--drill-column COLUMN",
  row_height as "--row-height METERS",
  column_width as "--column-width METERS",
  black as "--black COUNT",
  white as "--white COUNT",
  max_gap as "--max-gap COLUMNS",
  search as "--search ROWS",
  reach as "--reach COLUMNS",
  max_tilt as "--max-tilt EIGHTHS",
  min_consistency as "--min-consistency PERCENT"
}

// Each case holds the message for the user.
type Failure = bad_input(Text) | write_failed(Text)

fn TraceOptions.job(self, header: Header, inputs: Sources) -> Job {
  (columns, rows) = (header.columns, header.rows)
  if @drill_column >= columns {
    fail Failure.bad_input("--drill-column is past the profile's last column, {columns - 1}")
  }

  route = Route { columns, rows, drill_column: @drill_column }
  scale = Scale { row_height: @row_height, column_width: @column_width }
  (marks, ties) = inputs.parse(scale, route)
  Job { route, marks, ties, scale, limits: @limits(), spacing: @spacing else thinning.unthinned }
}

fn TraceOptions.limits(self) -> Limits {
  smoothing = Smoothing { reach: @reach, max_tilt: @max_tilt, min_consistency: @min_consistency }
  Limits { max_gap: @max_gap, search: @search, smoothing }
}

fn write_results(radar: Input, job: Job, options: TraceOptions, files: Outputs) {
  // The review that's saved has all of the tracing's places.
  claim if succeeds {
    last Report.review returned text and any io.save(path, contents, _) returned _ {
      identical(path, files.review) and contents == text.bytes
    }
  }

  claim before io.save(_, contents, _) {
    if last Report.review returned text { contents == text.bytes } else { contents.is_empty() }
  }

  claim before Report.review(report, places) {
    any Tracing.places(traced) returned listed {
      identical(traced, report.tracing) and places == listed
    }
  }

  var finished: Tracing? = none
  file_changes.save_by_writer(files.depths, depths => {
    file_changes.save_by_writer(files.thicknesses, thicknesses => {
      finished = drafts.syncing_meanwhile(files.folder, () => {
        pipeline.trace(radar, job, options.plain, edit depths, edit thicknesses)
      })

      files.empty()
    })
  })

  traced = take finished else panic("the tables were saved, so the layers were traced")
  report = Report { tracing: traced, marks: job.marks, scale: job.scale }
  places = report.tracing.places()
  io.save(files.review, report.review(places))
  if files.picture is some(path) {
    io.save_with(path, add => picture.write(radar, report.tracing, places, add))
  }

  kept = options.spacing.map(_ => job.kept_columns())
  io.with_stdout(add => add(report.summary(places, options.ties is not none, kept)))
}

fn trace_input(radar: Input, inputs: Sources, options: TraceOptions) {
  job = options.job(radar.header, inputs)
  {
    files = outputs.prepare(options.out.path(), options.picture?.path(), inputs.paths())
    write_results(radar, job, options, files)
  } catch io.Error(e) {
    fail Failure.write_failed("the results are incomplete: {e}")
  }
}

fn run_trace(profile_file: cli.File, marks_file: cli.File, options: TraceOptions, most_held: Int) {
  {
    choice = Choice { black: options.black, white: options.white }
    radar = input.open(profile_file.path(), most_held, choice)
    inputs = sources.read(profile_file, marks_file, options.ties)

    // A profile that changes while it's being traced is read again, whole.
    trace_input(radar, inputs, options) catch InputError(:changed) {
      trace_input(radar.read_again(), inputs, options)
    }
  } catch e {
    fail match e {
      Failure(failure) => failure
      BadSource(source) => Failure.bad_input(source.message)
      Clash(clash) => Failure.bad_input(clash.message)
      InputError(:unreadable(reason)) => Failure.bad_input("{reason}")
      InputError(:damaged(damage)) => Failure.bad_input("{profile_file}: {damage.message}")
      InputError(:bad_range(reason)) => Failure.bad_input(reason.message())
      InputError(:changed) => panic("a profile that's held in memory can't change")
    }
  }
}

fn run_sample(options: SampleOptions) {
  survey = Survey { columns: options.columns, rows: options.rows, seed: options.seed }
  {
    survey.save(options.out.path())
    io.with_stdout(add => add("trace it with {survey.trace_options()}\n"))
  } catch e {
    fail match e {
      InTheWay(file) => Failure.bad_input("{file.path}: the sample would overwrite it")
      io.Error(reason) => Failure.write_failed("the sample is incomplete: {reason}")
    }
  }
}

fn run(command: Command, most_held: Int) {
  match command {
    :trace(profile_file, marks_file, options) =>
      run_trace(profile_file, marks_file, options, most_held)
    :sample(options) => run_sample(options)
  }
}

fn report_error(exit_code: u8, message: Str) -> u8 {
  io.report(exit_code, "icetrace: {system.unquoted_line(message)}")
}

// How often `--ties` is given. Only an option's last value is read, unless it's a list, and then
// the help would say that it can be repeated.
fn ties_options() -> Size {
  words = Env.args()
  options = words[..words.find_where(word => word == "--") else words.size]
  options.count(word => word == "--ties" or word.starts_with("--ties="))
}

fn main() -> u8 { run_arguments(largest_held) }

// Tests hold nothing, so that a small profile is read as a large one is.
fn run_arguments(most_held: Int) -> u8 {
  command = cli.read<Command>("icetrace") catch e { return cli.report(e) }
  if ties_options() > 1 {
    return report_error(2, "--ties was given more than once: put all the ties in one file")
  }

  run(command, most_held) catch failure {
    return match failure {
      :bad_input(message) => report_error(2, message)
      :write_failed(message) => report_error(3, message)
    }
  }

  0
}
