// A profile's file, whose levels are read a piece at a time, as they're needed.
import cores
import io
import system
import ./profile { Header, PgmError, Profile }

const first_look = 4096     // A header is usually within this many bytes.
const check_size = 1 << 18  // A file's pixels are checked this many at a time.
const probes = 16
const slow_read = 25us

type Contents = open(io.File, system.Stat) | held(List<u8>)

pub type Input { pub readonly header: Header, contents: Contents }

pub type InputError = unreadable(io.Error) | damaged(PgmError) | changed

// A file of up to `most_held` bytes is read whole, and so is a pipe.
pub fn open(path: Path, most_held: Int) -> Input {
  opened = open_unchecked(path, most_held) catch e {
    fail match e {
      io.Error(reason) => InputError.unreadable(reason)
      PgmError(damage) => InputError.damaged(damage)
    }
  }

  if opened.header.can_exceed_white() or opened.is_slow_to_seek() { opened.read_through() }
  opened
}

fn open_unchecked(path: Path, most_held: Int) -> Input {
  file = io.open(path)
  stat = file.stat()
  if stat.kind is :file and stat.size > most_held {
    start = file.read_exact(0, min(first_look, stat.size)) else []
    found: Header? = profile.read_header(start, stat.size) catch _ { none }
    if found is some(header) { return Input { header, contents: :open(file, stat) } }
  }

  // A header that's very long, or damaged, is judged on the whole file.
  bytes = file.read_all()
  Input { header: profile.read_header(bytes, bytes.size), contents: :held(bytes) }
}

// A strip takes a little of every row. That's quick from the system's cache but slow from a disk,
// so a file that doesn't seem to be cached is read through first. It only affects the speed.
fn Input.is_slow_to_seek(self) -> Bool {
  :open(_, stat) = @contents else return false
  start = Clock.monotonic()
  var byte = [u8(0); 1]
  for i in 1..=probes { @read_bytes((stat.size - 1) / probes * i, edit byte) }
  Clock.monotonic() - start > slow_read * probes
}

// Reads the pixels in order, and fails if one is damaged.
fn Input.read_through(self) {
  count = @header.columns * @header.rows
  starts = List<Size>.filled_by(count.ceil_div(check_size), i => i * check_size)
  _ = cores.map(starts, at => {
    var levels = List.filled(min(check_size, count - at), u8(0)), scratch = List<u8>()
    @read_levels(at, edit levels, edit scratch)
  })
}

// Fills `levels` from the pixel `at` on, counting row by row.
pub fn Input.read_levels(self, at: Size, edit levels: [u8], edit scratch: List<u8>) {
  offset = @header.start + at * @header.pixel_size()
  if @header.white == 255 { return @read_bytes(offset, edit levels) }

  size = levels.size * @header.pixel_size()
  scratch.grow_to(size, 0)
  @read_bytes(offset, edit scratch[..size])
  profile.scale(scratch[..size], @header.white, edit levels) catch e { fail InputError.damaged(e) }
}

fn Input.read_bytes(self, offset: Size, edit bytes: [u8]) {
  match @contents {
    :held(all) => bytes.copy_from(all[offset..offset + bytes.size])
    :open(file, _) => {
      size = file.read_at(offset, edit bytes) catch e { fail InputError.unreadable(e) }
      if size < bytes.size { fail InputError.changed }
    }
  }
}

// Results mustn't be saved if they might mix two versions of the file.
pub fn Input.check_unchanged(self) {
  :open(file, before) = @contents else return
  now = file.stat() catch e { fail InputError.unreadable(e) }
  if (now.size, now.modified) != (before.size, before.modified) { fail InputError.changed }
}

pub fn Input.whole(self) -> Profile {
  var levels = List.filled(@header.columns * @header.rows, u8(0)), scratch = List<u8>()
  for at in 0..levels.size by check_size {
    @read_levels(at, edit levels[at..min(at + check_size, levels.size)], edit scratch)
  }

  Profile { columns: @header.columns, rows: @header.rows, levels }
}
