import ./design { Grams }

test "a row is what the CSV writer makes of its cells" (
  name: Text,
  units: i32,
  number: F64,
  places: Places,
) {
  var sheet = Sheet.new(1), writer = csv.Writer.for_programs(',', line_ending: :lf)
  sheet.add_name(name)
  sheet.add_units(units, 2)
  sheet.add_units(units, 0)
  sheet.add_rounded(number, places)
  sheet.end_row()
  writer.write_row([
    printf.replace_control_chars(name),
    "{Grams.units(units)}",
    "{units}",
    number.to_fixed(places),
  ])
  expect sheet.into_bytes() == writer.take_text().bytes
}

test "a number at or beside a half is rounded as to_fixed does" (halves: u16, places: Places) {
  half = F64(halves) / 2.0 / F64(scales[places])
  for number in [half.nextafter(-1.0), half, half.nextafter(1e9), -half] {
    var sheet = Sheet.new(1)
    sheet.add_rounded(number, places)
    expect sheet.into_bytes() == ",{number.to_fixed(places)}".bytes
  }
}

test "a name is quoted if it has to be" {
  (name, written) =
    each(("", ""), ("a b", "a b"), ("a,b", `"a,b"`), (`a"`, `"a"""`), ("é\n", "é\u{fffd}"))
  var sheet = Sheet.new(1)
  sheet.add_name(name)
  expect sheet.into_bytes() == written.bytes
}
