// The files that a tracing is made from. The profile is read by input.stet, and the rest here.
import cli
import io
import ./marks { Mark }
import ./routes { Route }
import ./scale { Scale }
import ./ties { Tie }

data CsvFile { name: cli.File, text: Text }

// The CSV files are only read once, since they may be pipes. They're parsed again if the profile
// changes, because what fits in it may change too.
pub type Sources { profile: cli.File, marks: CsvFile, ties: CsvFile? }

pub data BadSource { message: Text }

pub fn read(profile: cli.File, marks_file: cli.File, ties_file: cli.File?) -> Sources {
  Sources {
    profile,
    marks: read_csv(marks_file),
    ties: if ties_file is some(name) { read_csv(name) } else { none },
  }
}

fn read_csv(name: cli.File) -> CsvFile {
  text = io.read_text(name.path()) catch e { fail BadSource { message: "{e}" } }
  CsvFile { name, text }
}

pub fn Sources.paths(self) -> List<Path> {
  var paths: List<Path> = [@profile.path(), @marks.name.path()]
  if @ties is some(file) { paths.push(file.name.path()) }
  paths
}

pub fn Sources.parse(self, scale: Scale, route: Route) -> (List<Mark>, List<Tie>) {
  layers = marks.from_csv(@marks.text, scale, route.rows) catch e {
    fail BadSource { message: "{@marks.name}: {e.message()}" }
  }

  file = @ties else return (layers, [])
  tied = ties.from_csv(file.text, layers, scale, route) catch e {
    fail BadSource { message: "{file.name}: {e.message()}" }
  }

  (layers, tied)
}
