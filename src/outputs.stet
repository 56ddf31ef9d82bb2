// The files that a tracing's results go to.
import file_details
import io

// No two of these are the same file, and none is an input. Other runs wait while this one has them.
pub type Outputs {
  pub readonly folder: Path,
  pub readonly depths: Path,
  pub readonly thicknesses: Path,
  pub readonly review: Path,
  pub readonly picture: Path?,
  _lock: io.Lock,
}

pub data Clash { message: Text }

// Makes the folder first, since a path that goes through it leads nowhere until then.
pub fn prepare(folder: Path, picture: Path?, inputs: [Path]) -> Outputs {
  io.make_folders(folder)
  outputs = Outputs {
    folder,
    depths: "{folder}/depths.csv",
    thicknesses: "{folder}/thickness.csv",
    review: "{folder}/review.csv",
    picture,
    _lock: io.lock("{folder}/"),
  }

  paths = outputs.paths()
  for i, path in paths {
    for input in inputs {
      if io.is_same_file(input, path) {
        fail Clash { message: "{input}: the results would overwrite it" }
      }
    }

    // These may not exist yet, so it's their paths that are compared.
    for earlier in paths[..i] {
      if io.is_within(path, earlier) {
        fail Clash { message: "{earlier}: another result would overwrite it" }
      }
    }
  }

  outputs
}

// The files are replaced one at a time. If this comes first, then a run that's cut short can't
// leave its results beside an earlier run's. Removing the files would lose their links and modes.
pub fn Outputs.empty(self) {
  // The last to be saved goes first, so that a review never outlasts its tables.
  for path in reverse @paths() {
    if io.stat(path)?.kind == :file { io.save(path, []) }
  }
}

fn Outputs.paths(self) -> List<Path> {
  var paths: List<Path> = [@depths, @thicknesses, @review]

  // A save follows a link even if it leads to nothing yet, which `is_within` doesn't.
  if @picture is some(path) { paths.push(file_details.resolve_link(path)) }
  paths
}
