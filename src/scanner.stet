// Packs the profiles in one part of a CSV file, as its text goes by.
//
// It only takes profiles that are valid and have their rows together, and fails with `Unusual` at
// anything else. A profile belongs to the part in which the row before its first row starts. So a
// scanner skips the profile that it starts in, and runs past its part's end to finish the last.
import xxh
import ./drift { Page, Place }
import ./packing { Block, Extent, Places, powers_of_ten }
import ./profiles { Pressure, Span, max_first_dbar }
import ./samples { block }
import ./seawater { Celsius, Salinity }
import ./shape { Header, Reading, Shape, Unusual, measure_count, row_bytes }

// The profiles in a part.
pub data Part {
  page: Page = [],
  places: List<Place> = [],  // as if this were the first page
  hashes: List<u64> = [],    // of their names
}

// What the last row that was read belongs to.
type Progress =
  | file_start  // there was none, and the first profile is this part's
  | part_start  // there was none, and the first profile isn't
  | skipping
  | reading
  | done

const shape_bits = 8

pub type Scanner {
  header: Header,
  end: Size,  // of the part, in the file
  progress: Progress,
  last_row_start: Size = 0,

  places: [Places; measure_count] = [0; measure_count],
  shapes: List<Shape> = List.filled(1 << shape_bits, Shape {}),  // by their outlines

  // The profile that's being read. It has `count` of the readings, and the rest are room.
  name: List<u8> = [],
  readings: List<Reading> = [],
  count: Size = 0,

  // Scratch space for packing it.
  columns: [List<Block>; measure_count] = [[], [], []],
  packed: List<u8> = [],

  part: Part = Part {},
}

pub fn Scanner.new(header: Header, is_first: Bool, end: Size) -> Scanner {
  Scanner { header, end, progress: if is_first { :file_start } else { :part_start } }
}

pub fn Scanner.is_done(self) -> Bool { @progress is :done }

// Reads the whole lines in `text`, which is from `offset` in the file and starts a line, and
// returns how many bytes they take. It has to be followed by `row_bytes` zeros.
pub simd fn Scanner.scan(edit self, text: [u8], offset: Size) -> Size {
  var at: Size = 0
  while at + row_bytes < text.size {
    rest = text[at..]
    slot = Int(shape.outline(rest) >> (64 - shape_bits))
    if not @shapes[slot].fits(rest) {
      size = shape.row_size(rest)
      if size > row_bytes {
        if rest.size >= 2 * row_bytes { fail Unusual {} }
        break
      }

      if rest.starts_with("\n") or rest.starts_with("\r\n") {
        at += size
        continue
      }

      @learn_shape(slot, rest[..size])
    }

    name = @shapes[slot].name_in(rest)
    if name != @name or @progress is :file_start | :part_start {
      @start_profile(name)
      if @is_done() { break }
    }

    if @readings.size < @count + 2 * block { @readings.grow_to(2 * @count + 2 * block, [0; 4]) }
    size = Int(@shapes[slot].size)
    count = @shapes[slot].read_rows(rest, edit @readings[@count..@readings.size - block])
    at += count * size
    @last_row_start = offset + at - size
    if @progress is :reading {
      @count += count
    } else if @last_row_start >= @end {
      @progress = :done
      break
    }
  }

  at
}

fn Scanner.learn_shape(edit self, slot: Size, line: [u8]) {
  before = @places
  learned = Shape.of(line, @header, edit @places)
  if @places != before {
    @shapes.fill(Shape {})
    for edit reading in @readings[..@count] {
      for measure in 0..measure_count {
        number = Int(reading[measure]) * powers_of_ten[@places[measure] - before[measure]]
        if number.abs() >= Int(10).pow(packing.max_digits) { fail Unusual {} }
        reading[measure] = i32(number)
      }
    }
  }

  @shapes[slot] = learned
}

fn Scanner.start_profile(edit self, name: [u8]) {
  if @progress is :reading { @pack_profile() }
  @progress = match @progress {
    :file_start => :reading
    :part_start => :skipping
    :skipping | :reading | :done => if @last_row_start < @end { :reading } else { :done }
  }

  @name.clear()
  @name.extend(name)
  @count = 0
}

// Ends the last profile, if the file ended in it, and returns them all.
pub fn Scanner.finish(take self) -> Part {
  if @progress is :reading { @pack_profile() }
  @part.page.grow_by(packing.slack_bytes, 0)
  @part.page.shrink_to_fit()
  take @part
}

simd fn Scanner.pack_profile(edit self) {
  (count, blocks) = (@count, @count.ceil_div(block))
  @fill_columns()
  var extents = [packing.extent_of(@columns[0][..blocks], count); measure_count]
  if extents[0].least_step <= 0 {
    @readings[..count].sort_by_int(reading => Int(reading[0]))
    @fill_columns()
    extents[0] = packing.extent_of(@columns[0][..blocks], count)
  }

  for measure in 1..measure_count {
    extents[measure] = packing.extent_of(@columns[measure][..blocks], count)
  }

  if not is_valid(extents, @places) or @name.utf8() is none { fail Unusual {} }
  @part.hashes.push(xxh.xxh64(@name))

  room = drift.heading_bytes + @name.size + measure_count * packing.max_bytes(count)
  if @packed.size < room { @packed.grow_to(room, 0) }
  var size = drift.start_profile(edit @packed, @name, u32.of(count) else fail Unusual {})
  for measure in 0..measure_count {
    column = @columns[measure][..blocks]
    size += packing.pack(edit @packed[size..], column, count, extents[measure], @places[measure])
  }

  (top, bottom) = ends_of(extents[0], @places[0])
  at = u32.of(@part.page.size) else fail Unusual {}
  @part.places.push(Place { page: 0, at, span: Span.between(top, bottom) })
  @part.page.extend(@packed[..size])
}

// Turns the readings into a column for each measure.
inline fn Scanner.fill_columns(edit self) {
  blocks = @count.ceil_div(block)
  last = @readings[@count - 1]
  edit after = @readings[@count..][..block]
  for k in 0..block { after[k] = last }

  for measure in 0..measure_count {
    if @columns[measure].size < blocks { @columns[measure].grow_to(blocks, [0; block]) }
  }

  for index in 0..blocks {
    readings = @readings[index * block..][..block]
    var numbers = [i32(0); 4 * block]
    for k in 0..4 * block { numbers[k] = readings[k / 4][k % 4] }
    for measure in 0..measure_count {
      var column = [i32(0); block]
      for k in 0..block { column[k] = numbers[4 * k + measure] }
      @columns[measure][index] = column
    }
  }
}

// Whether the plain reader would accept a profile whose sorted columns are like this.
fn is_valid(extents: [Extent; measure_count], places: [Places; measure_count]) -> Bool {
  (top, bottom) = ends_of(extents[0], places[0])
  (coldest, warmest) = ends_of(extents[1], places[1])
  (freshest, saltiest) = ends_of(extents[2], places[2])
  extents[0].least_step > 0
    and top <= F64(max_first_dbar)
    and Pressure.of(top) is not none
    and Pressure.of(bottom) is not none
    and Celsius.of(coldest) is not none
    and Celsius.of(warmest) is not none
    and Salinity.of(freshest) is not none
    and Salinity.of(saltiest) is not none
}

fn ends_of(extent: Extent, places: Places) -> (F64, F64) {
  scale = F64(powers_of_ten[places])
  (F64(extent.least) / scale, F64(extent.most) / scale)
}
