// Writes rows of CSV that have a name and then numbers, without making a Text for each cell.
import csv
import printf

pub type Sheet { bytes: List<u8> = [] }

// The digits after a decimal point.
type Places = Int where 0 <= it <= 2

const scales = [1, 10, 100]

// A name made of these is written as it is.
const harmless = ascii_set_where(c => c is ' '..='~' and c != ',' and c != '"')

const usual_row_bytes = 80

pub fn Sheet.new(row_count: Size) -> Sheet {
  var sheet = Sheet {}
  sheet.bytes.reserve(row_count * usual_row_bytes)
  sheet
}

// Starts a row. Control characters are replaced, so that a name can't drive a terminal.
pub fn Sheet.add_name(edit self, name: Str) {
  if name.skip(0, harmless) == name.size {
    @bytes.extend(name)
    return
  }

  var writer = csv.Writer.for_programs(',', line_ending: :lf)
  writer.write_row([printf.replace_control_chars(name), ""])
  @bytes.extend(writer.take_text().trim_suffix(",\n"))
}

// Adds a number that's counted in its last place, such as 1250 for 12.50.
pub inline fn Sheet.add_units(edit self, units: Int, places: Places) {
  @bytes.push(',')
  if units < 0 { @bytes.push('-') }
  size = units.abs()
  @bytes.extend_number(size / scales[places], 10)
  if places > 0 { @bytes.push('.') }
  for place in reverse 0..places { @bytes.push('0' + u8(size / scales[place] % 10)) }
}

// Adds what `number.to_fixed(places)` gives.
pub inline fn Sheet.add_rounded(edit self, number: F64, places: Places) {
  // Scaling rounds a little, which can only matter if that lands it on a half.
  scaled = number * F64(scales[places])
  nearest = scaled.round_half_even()
  if 0.0 < scaled < 1e15 and (scaled - nearest).abs() != 0.5 {
    @add_units(nearest.to_int() else panic("it's in range"), places)
  } else {
    @bytes.extend(",{number.to_fixed(places)}")
  }
}

pub fn Sheet.end_row(edit self) { @bytes.push('\n') }

pub fn Sheet.into_bytes(take self) -> List<u8> { take @bytes }
