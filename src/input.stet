// A profile's file, whose levels are read a piece at a time, as they're needed.
import cores
import file_details
import io
import system { FileTime }
import tasks
import ./profile { Choice, Header, PgmError, Profile, Range, RangeError }

const first_look = 4096     // A header is usually within this many bytes.
const check_size = 1 << 18  // A file's pixels are checked this many at a time.
const probes = 16
const slow_read = 25us
const clock_tick = 20ms  // Two changes that are this far apart give a file different times.
const whole_reads = 3    // A file that changes during this many readings is given up on.

// A program can put `modified` back, as `cp -p` does, but only the system sets `changed`.
data Version { size: Int, modified: FileTime, changed: FileTime }

type Contents = open(io.File, Version) | held(List<u8>)

// The choice is kept because a later version of the file may have another header.
pub type Input { pub readonly header: Header, choice: Choice, range: Range, contents: Contents }

fn Input.new(header: Header, choice: Choice, take contents: Contents) -> Input {
  Input { header, choice, range: header.range(choice), contents }
}

pub type InputError = unreadable(io.Error) | damaged(PgmError) | bad_range(RangeError) | changed

// A file of up to `most_held` bytes is read whole, and so is a pipe.
pub fn open(path: Path, most_held: Int, choice: Choice) -> Input {
  checked(() => {
    file = io.open(path)
    if file.stat().kind is not :file { return held(file.read_all(), choice) }

    version = settled_version(file)
    if version.size > most_held {
      start = file.read_exact(0, min(first_look, version.size)) else []
      found: Header? = profile.read_header(start, version.size) catch _ { none }
      if found is some(header) { return Input(header, choice, :open(file, version)) }
    }

    // A header that's very long, or damaged, is judged on the whole file.
    held(read_one_version(file), choice)
  })
}

// Reads the same file whole, even if it has been moved since it was opened.
pub fn Input.read_again(self) -> Input {
  :open(file, _) = @contents else panic("a profile that's held in memory can't change")
  checked(() => held(read_one_version(file), @choice))
}

fn checked(read: fn() -> Input fails io.Error | PgmError | RangeError) -> Input {
  opened = read() catch e {
    fail match e {
      io.Error(reason) => InputError.unreadable(reason)
      PgmError(damage) => InputError.damaged(damage)
      RangeError(reason) => InputError.bad_range(reason)
    }
  }

  {
    if opened.header.can_exceed_white() or opened.is_slow_to_seek() { opened.read_through() }
  } catch :changed {
    return opened.read_again()
  }

  opened
}

fn held(take bytes: List<u8>, choice: Choice) -> Input {
  Input(profile.read_header(bytes, bytes.size), choice, :held(bytes))
}

fn read_one_version(file: io.File) -> List<u8> {
  for _ in 0..whole_reads {
    before = settled_version(file)
    bytes = file.read_all()
    if version_of(file) == before { return bytes }
  }

  fail file.error(:changed)
}

fn version_of(file: io.File) -> Version {
  details = file_details.metadata_of(file)
  Version { size: details.size, modified: details.modified, changed: details.changed }
}

// If the file has only just changed, this waits until another change would show.
fn settled_version(file: io.File) -> Version {
  version = version_of(file)
  age = Clock.now() - version.changed.moment()
  if -clock_tick < age < clock_tick { _ = tasks.sleep(clock_tick - age) }
  version
}

// A strip takes a little of every row. That's quick from the system's cache but slow from a disk,
// so a file that doesn't seem to be cached is read through first. It only affects the speed.
fn Input.is_slow_to_seek(self) -> Bool {
  :open(_, version) = @contents else return false
  start = Clock.monotonic()
  var byte = [u8(0); 1]
  for i in 1..=probes { @read_bytes((version.size - 1) / probes * i, edit byte) }
  Clock.monotonic() - start > slow_read * probes
}

// Reads the pixels in order, and fails if one is damaged.
fn Input.read_through(self) {
  count = @header.columns * @header.rows
  starts = List<Size>.filled_by(count.ceil_div(check_size), i => i * check_size)
  _ = cores.map(starts, at => {
    var levels = List.filled(min(check_size, count - at), u8(0)), scratch = List<u8>()
    @read_levels(at, edit levels, edit scratch)
  })
}

// Fills `levels` from the pixel `at` on, counting row by row.
pub fn Input.read_levels(self, at: Size, edit levels: [u8], edit scratch: List<u8>) {
  offset = @header.start + at * @header.pixel_size()
  if @header.white == 255 and @range.is_up_to(255) { return @read_bytes(offset, edit levels) }

  size = levels.size * @header.pixel_size()
  scratch.grow_to(size, 0)
  @read_bytes(offset, edit scratch[..size])
  profile.scale(scratch[..size], @header.white, @range, edit levels) catch e {
    @check_unchanged()  // A new version's pixels may be too bright for the old one's header.
    fail InputError.damaged(e)
  }
}

fn Input.read_bytes(self, offset: Size, edit bytes: [u8]) {
  match @contents {
    :held(all) => bytes.copy_from(all[offset..offset + bytes.size])
    :open(file, _) => {
      size = file.read_at(offset, edit bytes) catch e { fail InputError.unreadable(e) }
      if size < bytes.size { fail InputError.changed }
    }
  }
}

// Results mustn't be saved if they might mix two versions of the file.
pub fn Input.check_unchanged(self) {
  :open(file, before) = @contents else return
  now = version_of(file) catch e { fail InputError.unreadable(e) }
  if now != before { fail InputError.changed }
}

pub fn Input.whole(self) -> Profile {
  var levels = List.filled(@header.columns * @header.rows, u8(0)), scratch = List<u8>()
  for at in 0..levels.size by check_size {
    @read_levels(at, edit levels[at..min(at + check_size, levels.size)], edit scratch)
  }

  Profile { columns: @header.columns, rows: @header.rows, levels }
}
