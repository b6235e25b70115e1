// Reads CSV rows without parsing them. One row is usually spelled like the last, with its commas
// and points in the same places. So a row's shape is worked out once, and then each row that fits
// it is checked and turned into numbers by a few vector instructions.
import masks
import ./packing { Places, max_digits }
import ./profiles { blanks }

// The longest row that can have a shape, with its line ending. This much is read at a row's start.
pub const row_bytes = 64

// A row's pressure, temperature and salinity, without their decimal points, and then a 0.
pub type Reading = [i32; 4]

pub const measure_count = 3

// The input is something that only the plain reader knows what to do with. It may well be valid.
pub data Unusual {}

// What a column holds.
type Role = name | measure(Size) | ignored

pub type Header { roles: List<Role> }

pub fn Header.parse(line: [u8]) -> Header {
  text = line.utf8() else fail Unusual {}
  names = profiles.column_names(text) catch _ { fail Unusual {} }
  roles = names.map(name => role_of(name))
  for needed in [Role.name, :measure(0), :measure(1), :measure(2)] {
    if roles.count(role => role == needed) != 1 { fail Unusual {} }
  }

  Header { roles }
}

fn role_of(name: Str) -> Role {
  match name {
    "profile" => :name
    "pressure_dbar" => :measure(0)
    "temperature_c" => :measure(1)
    "salinity_psu" => :measure(2)
    else => :ignored
  }
}

const digits = ascii_set("0123456789")

// No byte from this one up means anything to CSV.
const first_plain: u8 = '-'

// A row fits if each byte is from `low` to `low + span`. By default, none does.
pub data Shape {
  low: [u8; row_bytes] = [0; row_bytes],
  span: [u8; row_bytes] = [0; row_bytes],
  // For each digit of a Reading, from the highest, the byte that has it.
  picks: [u8; 4 * max_digits] = [0; 4 * max_digits],
  // What the high and the low four digits of each number are worth, with its sign.
  weights: [i16; 8] = [0; 8],
  name_start: u8 = 0,
  name_end: u8 = 0,
  size: u8 = 0,
}

// Where a cell's content starts and ends in its row.
data Cell { start: Size, end: Size }

// The cells of a row without its line ending, less their quotes and the blanks around them.
fn cells_of(row: [u8]) -> List<Cell> {
  if row.has('\r') { fail Unusual {} }

  var cells = List<Cell>(), at: Size = 0
  for written in row.split(',') {
    quotes = Int(written.size >= 2 and written.starts_with("\"") and written.ends_with("\""))
    inside = written[quotes..written.size - quotes]
    if inside.has('"') { fail Unusual {} }

    start = at + quotes + inside.skip(0, blanks)
    cells.push(Cell { start, end: start + inside.trim_chars(blanks).size })
    at += written.size + 1
  }

  cells
}

// Works out the shape of `line`, which includes its line ending. `places` has the decimal places
// that each measure is counted in, and grows if this row has more.
pub fn Shape.of(line: [u8], header: Header, edit places: [Places; measure_count]) -> Shape {
  require 1 <= line.size <= row_bytes, line[line.size - 1] == '\n'

  cells = cells_of(line.strip_suffix("\r\n") else line[..line.size - 1])
  if cells.size != header.roles.size { fail Unusual {} }

  // Each byte has to be as it is here, until a cell says otherwise. That makes the line feed a 0.
  var shape = Shape { picks: [u8(line.size - 1); 4 * max_digits], size: u8(line.size) }
  shape.low[..line.size].copy_from(line)
  shape.span[line.size..].fill(255)
  for i, cell in cells {
    match header.roles[i] {
      :name => {
        (shape.name_start, shape.name_end) = (u8(cell.start), u8(cell.end))
        shape.allow_text(cell, 255)
      }
      :measure(measure) => shape.allow_number(line, cell, measure, edit places[measure])
      :ignored => {
        if not line[cell.start..cell.end].is_ascii() { fail Unusual {} }
        shape.allow_text(cell, 127)
      }
    }
  }

  shape
}

fn Shape.allow_text(edit self, cell: Cell, last_byte: u8) {
  for i in cell.start..cell.end {
    if @low[i] >= first_plain { (@low[i], @span[i]) = (first_plain, last_byte - first_plain) }
  }
}

fn Shape.allow_number(edit self, line: [u8], cell: Cell, measure: Size, edit places: Places) {
  is_negative = line[cell.start] == '-'
  start = cell.start + Int(is_negative)
  point = line.skip(start, digits)
  end = if line[point] == '.' { line.skip(point + 1, digits) } else { point }
  if point == start or end == point + 1 or end != cell.end { fail Unusual {} }

  needed = max(places, end - point - 1)
  if point - start + needed > max_digits { fail Unusual {} }
  places = needed

  first_place = (measure + 1) * max_digits - places
  for i in start..end {
    if i == point { continue }
    (@low[i], @span[i]) = ('0', 9)
    @picks[first_place + i - point - Int(i > point)] = u8(i)
  }

  sign: i16 = if is_negative { -1 } else { 1 }
  (@weights[2 * measure], @weights[2 * measure + 1]) = (10_000 * sign, sign)
}

// The bytes of the row at the start of `text`, with its line feed, or more than `row_bytes`.
pub inline fn row_size(text: [u8]) -> Size {
  require text.size >= row_bytes

  masks.first_set_bit(masks.bitmask_x64(k => text[k] == '\n')) + 1
}

// Hashes where a row's punctuation is, which is mostly enough to tell its shape.
pub inline fn outline(text: [u8]) -> u64 {
  require text.size >= row_bytes

  line_feeds = masks.bitmask_x64(k => text[k] == '\n')
  (masks.bitmask_x64(k => text[k] < '0') & (line_feeds ^ (line_feeds -% 1)))
    *% 0x9e37_79b9_7f4a_7c15
}

pub inline fn Shape.fits(self, text: [u8]) -> Bool {
  require text.size >= row_bytes

  @size > 0 and masks.bitmask_x64(k => text[k] -% @low[k] > @span[k]) == 0
}

pub inline fn Shape.name_in(self, text: [u8]) -> [u8] {
  from text

  text[Int(@name_start)..Int(@name_end)]
}

// Reads rows from the start of `text` into `out`, for as long as they fit and have the first one's
// name. Returns how many it read.
pub inline fn Shape.read_rows(self, text: [u8], edit out: [Reading]) -> Size {
  require text.size >= row_bytes

  var low = [u8(0); row_bytes], span = [u8(0); row_bytes], picks = [u8(0); row_bytes]
  for k in 0..row_bytes {
    is_name = (u8(k) >= @name_start) & (u8(k) < @name_end)
    low[k] = if is_name { text[k] } else { @low[k] }
    span[k] = if is_name { 0 } else { @span[k] }
  }

  for k in 0..row_bytes { picks[k] = @picks[k % 32] }

  (weights, size) = (@weights, Int(@size))
  var at: Size = 0, count: Size = 0
  while at + row_bytes <= text.size and count < out.size {
    var values = [u8(0); row_bytes]
    for k in 0..row_bytes { values[k] = text[at + k] -% low[k] }
    if masks.bitmask_x64(k => values[k] > span[k]) != 0 { break }

    out[count] = reading_of(values, picks, weights)
    (at, count) = (at + size, count + 1)
  }

  count
}

// Joins single digits into pairs, those into fours, and those into numbers.
inline fn reading_of(
  values: [u8; row_bytes],
  picks: [u8; row_bytes],
  weights: [i16; 8],
) -> Reading {
  var ones = [u8(0); 64], twos = [i16(0); 16], fours = [i32(0); 8], narrow = [i16(0); 8]
  var reading = [i32(0); 4]
  for k in 0..64 { ones[k] = values[Int(picks[k] & 63)] }
  for k in 0..16 {
    twos[k] = i16((ones.load_le16(2 * k) *% (10 * 256 + 1)) >> 8)
  }

  for k in 0..8 { fours[k] = i32(twos[2 * k]) * 100 + i32(twos[2 * k + 1]) }
  for k in 0..8 { narrow[k] = i16.wrap(fours[k]) }
  for k in 0..4 {
    reading[k] =
      i32(narrow[2 * k]) * i32(weights[2 * k]) +% i32(narrow[2 * k + 1]) * i32(weights[2 * k + 1])
  }

  reading
}
