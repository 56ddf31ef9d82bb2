// A radar profile, and the binary PGM file that it comes in.

// Columns run along the route, and rows run down from the surface. A level is an echo's strength.
pub data Profile { columns: Size, rows: Size, levels: List<u8> }
  where columns >= 1, rows >= 1, levels.size == columns * rows

pub fn Profile.level(self, column: Int, row: Int) -> u8 {
  require 0 <= column < @columns, 0 <= row < @rows

  @levels[row * @columns + column]
}

pub table PgmError | message: Str {
  not_pgm          | "it isn't a binary PGM picture, which starts with P5"
  bad_header       | "its header needs a width, a height and a white level from 1 to 65535"
  wrong_size       | "it doesn't have the number of pixels that its header gives"
  above_white      | "a pixel is brighter than the header's white level"
}

pub type White = Int where 1 <= it <= 65_535

// `start` is where the pixels are in the file.
pub data Header { columns: Size, rows: Size, white: White, start: Size }
  where columns >= 1, rows >= 1

pub fn Header.pixel_size(self) -> Size {
  if @white > 255 { 2 } else { 1 }
}

pub fn Header.can_exceed_white(self) -> Bool { @white != 255 and @white != 65_535 }

// The counts that become levels 0 and 255.
pub data Range { black: Size, white: White } where black < white

pub fn Range.is_up_to(self, white: White) -> Bool { @black == 0 and @white == white }

// A range as the user gives it. With no white, it's the header's.
pub data Choice { black: Size = 0, white: Size? = none }

// Each case but the last holds the header's white level.
pub type RangeError = bad_black(White) | bad_white(White) | not_rising

pub fn RangeError.message(self) -> Text {
  match self {
    :bad_black(white) => "--black must be less than {white}, the profile's white level"
    :bad_white(white) => "--white must be from 1 to {white}, the profile's white level"
    :not_rising => "--black must be less than --white"
  }
}

pub fn Header.range(self, choice: Choice) -> Range {
  claim succeeds == (choice.black < (choice.white else @white) <= @white)
  claim if succeeds {
    result.black == choice.black and result.white == (choice.white else @white)
  }

  white = choice.white else @white
  if not 1 <= white <= @white { fail RangeError.bad_white(@white) }
  if choice.black >= @white { fail RangeError.bad_black(@white) }
  if choice.black >= white { fail RangeError.not_rising }
  Range { black: choice.black, white }
}

// `file` is as much of a file of `file_size` bytes as has been read.
pub fn read_header(file: [u8], file_size: Int) -> Header {
  if not file.starts_with("P5") { fail PgmError.not_pgm }
  var at: Size = 2
  columns = read_header_number(file, edit at)
  rows = read_header_number(file, edit at)
  white = read_header_number(file, edit at)
  if white > 65_535 or at == file.size or not file[at].is_space() { fail PgmError.bad_header }

  header = Header { columns, rows, white, start: at + 1 }
  pixel_count = columns.checked_mul(rows) else fail PgmError.wrong_size
  if pixel_count.checked_mul(header.pixel_size()) != file_size - header.start {
    fail PgmError.wrong_size
  }

  header
}

spec fn pixel_at(pixels: [u8], size: Int, i: Int) -> Int {
  if size == 2 {
    256 * Int(pixels.get(2 * i) else 0) + (pixels.get(2 * i + 1) else 0)
  } else {
    pixels.get(i) else 0
  }
}

// A half goes up.
spec fn nearest_level(count: Int, width: White) -> Int { (510 * count + width) / (2 * width) }

spec fn level_in(range: Range, pixel: Int) -> Int {
  if pixel <= range.black {
    0
  } else if pixel >= range.white {
    255
  } else {
    nearest_level(pixel - range.black, range.white - range.black)
  }
}

// Turns a file's pixels into the nearest levels in the range. `white` is the header's.
pub fn scale(pixels: [u8], white: White, range: Range, edit levels: [u8]) {
  spec size = if white > 255 { 2 } else { 1 }
  claim succeeds == every i in 0..levels.size { pixel_at(pixels, size, i) <= white }
  claim every i, level in levels { level == level_in(range, pixel_at(pixels, size, i)) }

  if white == 65_535 and range.is_up_to(white) { return scale_full_range(pixels, edit levels) }

  brightest = if white > 255 {
    scale_by<2>(pixels, range, edit levels)
  } else {
    scale_by<1>(pixels, range, edit levels)
  }

  if brightest > white { fail PgmError.above_white }
}

// A level is 257 of these pixels, and taking away a 256th makes it 256 of them. The brightest 128
// pixels all round to white, so they may as well saturate.
simd fn scale_full_range(pixels: [u8], edit levels: [u8]) {
  require pixels.size == 2 * levels.size
  claim every i, level in levels { level == nearest_level(pixel_at(pixels, 2, i), 65_535) }

  for i in 0..levels.size {
    raised = pixels.load_be16(2 * i).saturating_add(128)
    levels[i] = u8((raised - (raised >> 8)) >> 8)
  }
}

// Divides by estimating a level, which may be up to 2 short, and correcting it. Returns the
// brightest pixel.
simd fn scale_by<size>(pixels: [u8], range: Range, edit levels: [u8]) -> u32 {
  require pixels.size == size * levels.size
  proved require size == 1 or size == 2
  claim every white: White {
    (result <= white) == every i in 0..levels.size { pixel_at(pixels, size, i) <= white }
  }

  claim every i, level in levels { level == level_in(range, pixel_at(pixels, size, i)) }

  (black, divisor) = (u32(range.black), u32(range.white - range.black))
  factor = (255 << 16) / divisor
  var brightest: u32 = 0
  for i in 0..levels.size {
    pixel = if size == 2 { u32(pixels.load_be16(2 * i)) } else { u32(pixels[i]) }
    brightest = max(brightest, pixel)
    levels[i] = divided(min(pixel.saturating_sub(black), divisor), divisor, factor)
  }

  brightest
}

inline fn divided(pixel: u32, divisor: u32, factor: u32) -> u8 {
  proved require 1 <= divisor <= 65_535 and factor == (255 << 16) / divisor
  proved require pixel <= divisor
  claim result == nearest_level(pixel, divisor)

  estimate = (pixel *% factor) >> 16
  proof estimate_is_close(pixel, divisor, factor)
  rest = pixel * 255 + divisor / 2 -% estimate * divisor
  u8.wrap(estimate + u32(rest >= divisor) + u32(rest >= 2 * divisor))
}

proof fn estimate_is_close(pixel: Int, divisor: Int, factor: Int) {
  require 0 <= pixel <= divisor, 1 <= divisor <= 65_535, factor == (255 << 16) / divisor
  claim 0 <= pixel * factor <= 255 << 16
  claim 0 <= 255 * pixel - pixel * factor / 65_536 * divisor < 2 * divisor

  prove pixel * (factor * divisor)
    <= pixel * (255 << 16)
    <= pixel * (factor * divisor) + pixel * divisor
}

const digits = ascii_set("0123456789")
const line_endings = ascii_set("\r\n")

// Reads a positive number, after any spaces and # comments.
fn read_header_number(file: [u8], edit at: Size) -> Size {
  while file.get(at) is some(byte) and (byte == '#' or byte.is_space()) {
    at += if byte == '#' { file[at..].find_in(line_endings) else file.size - at } else { 1 }
  }

  end = file.skip(at, digits)
  number = file[at..end].parse_digits(10) else fail PgmError.bad_header
  if number == 0 { fail PgmError.bad_header }
  at = end
  Size.of(number) else fail PgmError.bad_header
}
