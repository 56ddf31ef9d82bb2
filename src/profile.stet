// A radar profile, and the binary PGM file that it comes in.

// Columns run along the route, and rows run down from the surface. A level is an echo's strength.
pub data Profile { columns: Size, rows: Size, levels: List<u8> }
  where columns >= 1, rows >= 1, levels.size == columns * rows

pub fn Profile.level(self, column: Int, row: Int) -> u8 {
  require 0 <= column < @columns, 0 <= row < @rows

  @levels[row * @columns + column]
}

pub table PgmError | message: Str {
  not_pgm          | "it isn't a binary PGM picture, which starts with P5"
  bad_header       | "its header needs a width, a height and a white level from 1 to 65535"
  wrong_size       | "it doesn't have the number of pixels that its header gives"
  above_white      | "a pixel is brighter than the header's white level"
}

// Levels are scaled so that white is 255.
pub fn from_pgm(take file: List<u8>) -> Profile {
  if not file.starts_with("P5") { fail PgmError.not_pgm }
  var at: Size = 2
  columns = read_header_number(file, edit at)
  rows = read_header_number(file, edit at)
  white = read_header_number(file, edit at)
  if white > 65_535 or at == file.size or not file[at].is_space() { fail PgmError.bad_header }

  start = at + 1
  pixel_size = if white > 255 { 2 } else { 1 }
  pixel_count = columns.checked_mul(rows) else fail PgmError.wrong_size
  if pixel_count.checked_mul(pixel_size) != file.size - start { fail PgmError.wrong_size }

  if white == 255 {
    file.remove_range(0, start)
    return Profile { columns, rows, levels: file }
  }

  scaled = List.filled_by(white + 1, level => u8((level * 255 + white / 2) / white))
  levels = List.filled_by(pixel_count, i => {
    level = if pixel_size == 2 { Int(file.load_be16(start + 2 * i)) } else { Int(file[start + i]) }
    scaled.get(level) else fail PgmError.above_white
  })

  Profile { columns, rows, levels }
}

const digits = ascii_set("0123456789")
const line_endings = ascii_set("\r\n")

// Reads a positive number, after any spaces and # comments.
fn read_header_number(file: [u8], edit at: Size) -> Size {
  while file.get(at) is some(byte) and (byte == '#' or byte.is_space()) {
    at += if byte == '#' { file[at..].find_in(line_endings) else file.size - at } else { 1 }
  }

  end = file.skip(at, digits)
  number = file[at..end].parse_digits(10) else fail PgmError.bad_header
  if number == 0 { fail PgmError.bad_header }
  at = end
  Size.of(number) else fail PgmError.bad_header
}

pub fn Profile.pgm_header(self) -> Text { "P5\n{@columns} {@rows}\n255\n" }
