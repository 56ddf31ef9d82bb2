// The command: it reads the arguments and files, and writes the results.
import cli
import io
import system
import ./profile { Profile }

// Follows buried snowfall layers through a radar profile.
data Options {
  profile: cli.File,  // the radar picture, as a binary PGM file
}

Options is cli.Cli { profile as "PROFILE" }

// Each case holds the message for the user.
type Failure = bad_input(Text)

fn read_profile(file: cli.File) -> Profile {
  bytes = io.read(file.path()) catch e { fail Failure.bad_input("{e}") }
  profile.from_pgm(bytes) catch e { fail Failure.bad_input("{file}: {e.message}") }
}

fn run(options: Options) {
  radar = read_profile(options.profile)
  Console.print("{radar.columns} columns, {radar.rows} rows")
}

fn report_error(exit_code: u8, message: Str) -> u8 {
  io.report(exit_code, "icetrace: {system.unquoted_line(message)}")
}

fn main() -> u8 {
  options = cli.read<Options>("icetrace") catch e { return cli.report(e) }
  run(options) catch failure {
    return match failure {
      :bad_input(message) => report_error(2, message)
    }
  }

  0
}
