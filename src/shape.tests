import ./fixtures { csv_header }

// The first row's name, and the rows that are read along with it.
fn read(header: Str, rows: Str) -> (Text, List<Reading>) {
  text = concat([rows, [u8(0); row_bytes]])
  var places: [Places; measure_count] = [0; measure_count], out = List.filled(9, [i32(0); 4])
  shape = Shape.of(text[..row_size(text)], Header.parse(header), edit places)
  expect shape.fits(text) and not Shape {}.fits(text)

  out.truncate(shape.read_rows(text, edit out))
  (shape.name_in(text).utf8_lossy(), out)
}

test "rows are read until the shape or the name changes" {
  rows = "a1,10.5,-1.250,34.700\na1,99.9,-0.001,00.001\n"
  other = each(
    "a2,10.5,-1.250,34.700\n",
    "a1,10.5,11.250,34.700\n",
    "a1,1.05,-1.250,34.700\n",
    "a1,10.5,-1.250,34.7001\n",
    "a1,10.5,-1.2:0,34.700\n",
    "a1,10.5,-1.2/0,34.700\n",
    "a1,10.5,-1.250,34.700",
  )
  expect read(csv_header, rows + other) == ("a1", [[105, -1250, 34_700, 0], [999, -1, 1, 0]])
}

test "columns are found by name, with quotes, blanks and CR LF" {
  header = "salinity_psu,flag, profile ,\"temperature_c\",pressure_dbar\r\n"
  rows = " 35 ,ok,\" é b\",\"4\",1234.5678\r\n 36 ,no,\" é b\",\"5\",9999.9999\r\n"
  expect read(header, rows + " 36 ,n,,\" é b\",\"5\",9999.9999\r\n")
    == ("é b", [[12_345_678, 4, 35, 0], [99_999_999, 5, 36, 0]])
}

test "a number is counted in the most places that its measure has had" {
  var places: [Places; measure_count] = [2, 1, 0], out = [[i32(0); 4]; 1]
  text = concat(["a,7,1.25,3\n", [u8(0); row_bytes]])
  shape = Shape.of(text[..11], Header.parse(csv_header), edit places)
  expect places == [2, 2, 0]
  expect shape.read_rows(text, edit out) == 1 and out[0] == [700, 125, 3, 0]
}

test "what it isn't sure of is left to the plain reader" {
  number = each("", "-", "1.", ".5", "+1", "1e1", "1 2", "NaN", "1.2.3", "123456789", "0.12345678")
  expect read(csv_header, "a,1,{number},3\n") fails Unusual {}
  expect read(
    csv_header,
    each("a,1,2\n", "a,1,2,3,\n", "a\",1,2,3\n", "\"a,b\",1,2\n", "a\r,1,2,3\n"),
  ) fails Unusual {}
  expect Header.parse(
    each("profile,depth\n", "profile ,{csv_header}", "\"{csv_header}")
  ) fails Unusual {}
}
