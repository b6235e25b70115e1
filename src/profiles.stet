// The water that's expected along the drift, read from CSV with a row for each sample.
import csv
import parallel
import csv/split
import ./design { Dbar }
import ./seawater { Celsius, Salinity }

// Floats stop measuring a few metres down, so the water above the first sample is taken to be like
// it. A longer gap could hide the light surface water that decides whether a float gets up.
pub const max_first_dbar = 10

// A sensor at the surface may read a little below zero.
pub type Pressure = F64 where -5.0 <= it <= 12_000.0, "must be -5 to 12000"

pub data Sample { dbar: Pressure, celsius: Celsius, salinity: Salinity }

// Those from `parse` have samples that get strictly deeper.
pub data Profile { name: Text, samples: List<Sample> } where samples.size > 0

// How much of the water a cast has measured.
pub data Span { has_surface: Bool, last_dbar: u16 }

pub fn Span.between(shallowest: Pressure, deepest: Pressure) -> Span {
  Span { has_surface: shallowest <= 0.0, last_dbar: last_dbar(deepest) }
}

pub fn Profile.span(self) -> Span {
  Span.between(@samples[0].dbar, @samples[@samples.size - 1].dbar)
}

// The last whole decibar that a cast has measured, which is 0 if it ends at or above the surface.
fn last_dbar(deepest: Pressure) -> u16 {
  claim F64(result) <= max(deepest, 0.0) < F64(result) + 1.0

  u16(max(deepest, 0.0).to_int() else panic("it's in range"))
}

data Row { profile: Text, pressure_dbar: Pressure, temperature_c: Celsius, salinity_psu: Salinity }
Row is csv.Csv

// These are ignored around a cell or a column's name.
pub const blanks = ascii_set(" \t")

pub type Problem =
  | no_profiles
  | repeats_column(name: Text)
  | repeats_pressure(name: Text, dbar: F64)
  | starts_too_deep(name: Text, dbar: F64)
  | ends_too_shallow(name: Text, dbar: F64)

pub Problem is Shown {
  fn text(self) -> Text {
    match self {
      :no_profiles => "there are no profiles"
      :repeats_column(name) => "two columns are named {name}"
      :repeats_pressure(name, dbar) => "profile \"{name}\" has two samples at {dbar} dbar"
      :starts_too_deep(name, dbar) =>
        "profile \"{name}\" starts at {dbar} dbar, and needs a sample in the top {max_first_dbar}"
      :ends_too_shallow(name, dbar) => "profile \"{name}\" ends at {dbar} dbar, above the target"
    }
  }
}

// The names in the first row, without the blanks around them.
pub fn column_names(text: Str) -> List<Text> {
  var reader = csv.reader(text, ',')
  if reader.next() { reader.row.map(name => "{name.trim_chars(blanks)}") } else { [] }
}

fn refuse_repeated_columns(names: [Text]) {
  for needed in csv.column_names<Row>() {
    if names.count(name => name == needed) > 1 { fail Problem.repeats_column(needed) }
  }
}

// Puts a number after the name of each column that's ignored, since `csv.named_reader` refuses any
// name that's repeated. The library's readers that don't are slower.
fn with_distinct_names(text: Str) -> Text {
  var header = csv.reader(text, ','), changes = List<csv.Change>()
  _ = header.next()
  needed = csv.column_names<Row>()
  for column, name in header.row {
    if not needed.has(name.trim_chars(blanks)) {
      changes.push(:set(header.row_number, column, "{name} (column {column + 1})"))
    }
  }

  csv.with_changes(text, csv.Writer.for_programs(','), changes) catch csv.MissingRow(_) {
    panic("the header was just read")
  }
}

fn read_samples(text: Str) -> Map<Text, List<Sample>> {
  var samples_by_name = Map<Text, List<Sample>>(), reader = csv.named_reader(text, ',')
  while reader.next() {
    row = reader.decode<Row>(csv.RecordOptions { trim_cells: true })
    sample = Sample {
      dbar: row.pressure_dbar,
      celsius: row.temperature_c,
      salinity: row.salinity_psu,
    }

    samples_by_name.get_or_insert(row.profile, []).push(sample)
  }

  samples_by_name
}

// Reads a piece of the text on each core. A failure's line number is only that within its piece.
fn read_samples_in_pieces(text: Str, piece_bytes: Size) -> Map<Text, List<Sample>> {
  require piece_bytes > 0

  var writer = csv.Writer.for_programs(',')
  writer.write_row(csv.named_reader(text, ',').names)
  header = writer.take_text()
  bounds = [0] + split.split_offsets(text.bytes, piece_bytes) + [text.size]
  pieces = parallel.filled_by(bounds.size - 1, i => {
    piece = text.slice(bounds[i], bounds[i + 1]) else panic("a row ends between characters")
    if i == 0 { read_samples(piece) } else { read_samples(header + piece) }
  })

  var samples_by_name = Map<Text, List<Sample>>()
  for piece in take pieces {
    for name, samples in take piece { samples_by_name.get_or_insert(name, []).append(samples) }
  }

  samples_by_name
}

// If a piece fails, reading from the top finds the first mistake, and its true line.
fn read_all(text: Str, piece_bytes: Size) -> Map<Text, List<Sample>> {
  require piece_bytes > 0

  read_samples_in_pieces(text, piece_bytes) catch _ { read_samples(text) }
}

// The rows may come in any order, and the profiles are returned in that of their first rows. At
// least one goes as deep as the target, or else the text is refused.
pub fn parse(text: Str, target: Dbar, piece_bytes: Size = 1 << 20) -> List<Profile> {
  require piece_bytes > 0

  refuse_repeated_columns(column_names(text))
  samples_by_name = read_all(text, piece_bytes) catch csv.ParseError {
    kind: :duplicate_column,
    ..,
  } {
    read_all(with_distinct_names(text), piece_bytes)
  }

  refuse_unless_one_is_whole(samples_by_name, target)
  var profiles = List<Profile>()
  for name, samples in take samples_by_name { profiles.push(sorted_profile(name, samples)) }
  profiles
}

// Only whole profiles are flown, so without one there's no depth or battery life to report. The
// message is then about the first profile, whatever is wrong with the later ones.
fn refuse_unless_one_is_whole(samples_by_name: Map<Text, List<Sample>>, target: Dbar) {
  if samples_by_name.any((_, samples) => samples.any(sample => last_dbar(sample.dbar) >= target)) {
    return
  }

  if samples_by_name.is_empty() { fail Problem.no_profiles }
  first = sorted_profile(samples_by_name.key_at(0), samples_by_name.value_at(0))
  fail Problem.ends_too_shallow(first.name, first.samples[first.samples.size - 1].dbar)
}

fn sorted_profile(take name: Text, take samples: List<Sample>) -> Profile {
  require not samples.is_empty()

  samples.sort_by(sample => sample.dbar)
  for i in 1..samples.size {
    if samples[i].dbar == samples[i - 1].dbar {
      fail Problem.repeats_pressure(name, samples[i].dbar)
    }
  }

  top = samples[0].dbar
  if top > F64(max_first_dbar) { fail Problem.starts_too_deep(name, top) }
  Profile { name, samples }
}
