import ./fixtures { csv_header }

fn refusal(text: Str) -> Text {
  _ = parse(text, 100) catch e { return "{e}" }
  "accepted"
}

test "rows may be mixed, and in any order" {
  expect parse("{csv_header}b,100,4,35\na,0,20,34\nb, 2.5 ,9,33\na,120,5,35\n", 100) == [
    Profile { name: "b", samples: [sample(2.5, 9.0, 33.0), sample(100.0, 4.0, 35.0)] },
    Profile { name: "a", samples: [sample(0.0, 20.0, 34.0), sample(120.0, 5.0, 35.0)] },
  ]
}

fn sample(dbar: F64, celsius: F64, salinity: F64) -> Sample { Sample { dbar, celsius, salinity } }

test "columns are found by name, and others are ignored" {
  text = "salinity_psu,oxygen,profile,temperature_c,pressure_dbar\r\n35,,\"a, b\",4,1\r\n"
  expect parse(text, 1) == [Profile { name: "a, b", samples: [sample(1.0, 4.0, 35.0)] }]
}

test "a mistake keeps its line if other columns share a name" {
  top = "\n\"q\nc\",\"q\nc\",{csv_header}"
  expect refusal("{top}1,1,a,0,4,35\n1,1,a,100,4,35") == "accepted"
  expect refusal("{top}1,1,a,0,4,35\n1,1,a,100,41,35")
    == "temperature_c: must be -3 to 40, on line 6"
}

test "water that wasn't supplied isn't made up" {
  expect refusal(csv_header) == "there are no profiles"
  expect refusal("{csv_header}a,0,4,35\na,99.9,4,35")
    == `profile "a" ends at 99.9 dbar, above the target`
  expect refusal("{csv_header}a,10.5,4,35\na,100,4,35")
    == `profile "a" starts at 10.5 dbar, and needs a sample in the top 10`
  expect refusal("{csv_header}a,0,4,35\na,100,4,35\na,0,5,35")
    == `profile "a" has two samples at 0 dbar`
}

test "short profiles are kept, in the order of their first rows" {
  rows = "z,99.99999999999,4,35\nexact,100,4,35\none,-1,4,35\nexact,0,5,35\nz,0,4,35"
  expect parse(csv_header + rows, 100, each(1, 40, 1000)) == [
    Profile { name: "z", samples: [sample(0.0, 4.0, 35.0), sample(99.99999999999, 4.0, 35.0)] },
    Profile { name: "exact", samples: [sample(0.0, 5.0, 35.0), sample(100.0, 4.0, 35.0)] },
    Profile { name: "one", samples: [sample(-1.0, 4.0, 35.0)] },
  ]
}

test "a profile is short if its deepest row is above the target, by however little" {
  expect [99.99999999999, 100.0, -1.0].map(dbar => last_dbar(dbar)) == [99, 100, 0]
  expect refusal("{csv_header}a,0,4,35\na,99.99999999999,4,35").contains("above the target")
  expect refusal("{csv_header}a,0,4,35\na,100,4,35") == "accepted"
}

test "a mistake in a short profile is still refused" {
  good = "{csv_header}a,0,4,35\na,100,4,35\n"
  expect refusal("{good}b,0,4,35\nb,50,4,35") == "accepted"
  expect refusal("{good}b,0,4,35\nb,50,41,35") == "temperature_c: must be -3 to 40, on line 5"
  expect refusal("{good}b,0,4,35\nb,0,4,35") == `profile "b" has two samples at 0 dbar`
  expect refusal("{good}b,11,4,35")
    == `profile "b" starts at 11 dbar, and needs a sample in the top 10`
}

test "if every profile is short, the first is refused" {
  second = each("a,0,4,35\na,99,4,35", "a,50,4,35", "a,0,4,35\na,0,4,35")
  expect refusal("{csv_header}b,60,4,35\n{second}\nb,0,4,35")
    == `profile "b" ends at 60 dbar, above the target`
}

test "but a mistake in the first is named before its end" {
  expect refusal("{csv_header}b,11,4,35\na,0,4,35").starts_with(`profile "b" starts at 11 dbar`)
  expect refusal("{csv_header}b,0,4,35\nb,0,4,35") == `profile "b" has two samples at 0 dbar`
}

test "a bad cell is refused with its line" {
  expect refusal("{csv_header}a,0,4,35\na,100,99999,35")
    == "temperature_c: must be -3 to 40, on line 3"
  expect refusal("{csv_header}a,0,4,NaN") == "salinity_psu: must be 0 to 42, on line 2"
  expect refusal("{csv_header}a,0,4,") == "salinity_psu: is empty, but must be a number, on line 2"
  expect refusal("{csv_header}a,0,4")
    == "a row has a different number of cells than the header, on line 2"
  expect refusal("profile,depth\na,0")
    .starts_with("pressure_dbar: there's no column with this name")
}

test "the size of the pieces changes neither the profiles nor an error's line" {
  rows = "b,100,4,35\r\n\n\"é\n,\",0,20,34\nb,2.5,9,33\n\"é\n,\",120,5,35\nb,50,6,34"
  text = "{each("", "\n\n")}{csv_header}{rows}"
  piece_bytes = each(1..90)
  expect parse(text, 100, piece_bytes) == parse(text, 100)
  expect parse(text, 100).map(profile => profile.samples.size) == [3, 2]
  expect parse(
    "{csv_header}{rows}\nb,60,99,34\nb,70,98,34",
    100,
    piece_bytes,
  ) fails csv.RecordError { line: 10, .. }
}

test "a valid text is read in pieces, without falling back" {
  rows = "a,0,4,35\nb,0,5,35\na,100,6,35\n"
  expect read_samples_in_pieces(csv_header + rows, each(1..90)) == read_samples(csv_header + rows)
}
