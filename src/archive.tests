import random
import ./fixtures { csv_header, example_csv, example_drift }
import ./profiles { Profile }
import ./samples { Samples }

// It also checks what the quick reader has noted about each profile against its samples.
fn read_text(text: [u8], target: Dbar, sizes: Sizes = Sizes {}) -> List<Profile>? {
  packed = try read_bytes(text, target, sizes)
  var samples = Samples {}
  found = List.filled_by(packed.size(), index => {
    packed.load(index, edit samples)
    Profile { name: packed.name(index), samples: fixtures.list_of(samples) }
  })

  for index, profile in found { expect packed.span(index) == profile.span() }
  found
}

test "the example is read as the plain reader reads it" {
  expect read_text(example_csv, 2000) == example_drift()
}

test "each profile is read once, wherever the parts and the buffers end" {
  rows = "\n\nb,0,4,35\r\nb,2.5,-1.25,33\n\r\nb,100,5,35\n\"é\",120,5,35\n\"é\",-0.5,20,34.001\nc,1,2,3\nc,101,2,3"
  text = csv_header + rows + each("", "\n", "\n\n")
  sizes = Sizes { part_bytes: each(1..100), buffer_bytes: each(128, 131) }
  expect read_text(text, 100, sizes) == profiles.parse(text, 100)
}

test "it reads short profiles itself, wherever the parts end" {
  rows = "z,99.99999,4,35\nz,0,4,35\na,0,4,35\na,100,4,35\n,-1,4,35\né,3,4,35\nb,100.0,5,35\nb,1,5,35\ny,0,4,35"
  sizes = Sizes { part_bytes: each(1..100), buffer_bytes: 128 }
  found = try read_bytes(csv_header + rows, 100, sizes)
  expect found.short(100).map(index => "{found.name(index)}") == ["z", "", "é", "y"]
  expect read_text(csv_header + rows, 100, sizes) == profiles.parse(csv_header + rows, 100)
}

test "it gives up on a short profile that's wrong, or that has more rows elsewhere" {
  (before, after) = each(
    ("", "b,10.1,4,35"),
    ("", "b,0,4,35\nb,0.0,4,35"),
    ("", "b,-5.1,4,35"),
    ("", "b,0,40.001,35"),
    ("", "b,0,4,42.001"),
    ("b,0,4,35\n", "b,1,4,35"),
    ("b,0,4,35\n", "b,1,4,35\nb,100,4,35"),
    ("b,1,4,35\nb,100,4,35\n", "b,0,4,35"),
  )
  sizes = Sizes { part_bytes: each(7, 1000), buffer_bytes: 128 }
  expect read_text("{csv_header}{before}a,0,4,35\na,100,4,35\n{after}", 100, sizes) is none
}

test "it gives up on a short profile whose name isn't UTF-8" {
  expect read_text(concat([csv_header, "a,0,4,35\na,100,4,35\n", [u8(0xe9)], ",0,4,35"]), 100)
    is none
}

test "it gives up on a file that's wrong, or that has a profile in two places" {
  rows = each(
    "",
    "a,0,4,35\na,99.9,4,35",
    "a,10.1,4,35\na,100,4,35",
    "a,0,4,35\na,100,4,35\na,0.0,5,35",
    "a,-5.1,4,35\na,100,4,35",
    "a,0,4,35\na,12000.1,4,35",
    "a,0,-3.001,35\na,100,4,35",
    "a,0,4,35\na,100,40.001,35",
    "a,0,4,-0.001\na,100,4,35",
    "a,0,4,35\na,100,4,42.001",
    "a,0,4,35\na,100,4,35\r",
    "a,0,4,35\na,100,4,35\n{"b".repeat(70)}",
    "a,0,4,35\na,100,4,35\n{"b".repeat(700)}",
    "a,0,4,35\na,100,4,35\nb,0,4,35\nb,100,4,35\na,1,4,35\na,101,4,35",
  )
  sizes = Sizes { part_bytes: each(7, 1000), buffer_bytes: 128 }
  expect read_text(csv_header + rows, 100, sizes) is none
}

test "it takes values at the very ends of their ranges" {
  text = "{csv_header}a,-5,-3,0\na,12000,40,42\n,10,0,0\n,100,0,0"
  expect read_text(text, 100) == profiles.parse(text, 100)
}

test "it gives up if a read fails" {
  expect read(example_csv.size, 2000, Sizes {}, (at, edit into) => {
    into.copy_from(example_csv.bytes[at..][..into.size])
    at == 0
  }) is none
}

// A valid file in which each profile's rows are together, spelled in one of the common ways.
// Some of them may be short.
fn any_archive(edit rng: random.Rng) -> Text {
  var order = [0, 1, 2, 3, 4]
  rng.shuffle(edit order)
  (ending, quote) =
    (if rng.chance(0.3) { "\r\n" } else { "\n" }, if rng.chance(0.2) { "\"" } else { "" })
  names = ["profile", "pressure_dbar", "temperature_c", "salinity_psu", "flag"]
  var text = order.map(column => names[column]).join(",") + ending
  count = rng.between(1, 6)
  surely_deep = rng.below(count)
  for index in 0..count {
    end = if index != surely_deep and rng.chance(0.3) { rng.float() * 100.0 } else { 100.0 }
    var rows = List<Text>(), dbar = rng.float() * 9.0 - 1.0
    (places, gap) = (rng.below(5), if rng.chance(0.5) { 2.0 } else { 40.0 })
    loop {
      cells = [
        "{quote}59001_{index}{quote}",
        dbar.to_fixed(places),
        (rng.float() * 15.0 - 3.0).to_fixed(rng.between(2, 4)),
        (rng.float() * 42.0).to_fixed(3),
        "x".repeat(rng.below(3)),
      ]
      rows.push(order.map(column => cells[column]).join(",") + ending)
      if dbar >= end { break }
      dbar += 1.1 + rng.float() * gap
    }

    if rng.chance(0.2) { rng.shuffle(edit rows) }
    text.add(rows.join(""))
  }

  text
}

fn any_sizes(edit rng: random.Rng) -> Sizes {
  Sizes { part_bytes: rng.between(200, 3000), buffer_bytes: rng.between(128, 1000) }
}

test "it reads ordinary files itself, and as the plain reader does" (seed: u64) {
  var rng = random.new(seed)
  text = any_archive(edit rng)
  expect read_text(text, 100, any_sizes(edit rng)) == profiles.parse(text, 100)
}

test "whatever it makes of a damaged file, the plain reader agrees" (seed: u64, any_byte: u8) {
  var rng = random.new(seed), bytes = any_archive(edit rng).into_bytes()
  new_byte = rng.choice(concat([",\"\r\n\t -+.0e", [any_byte; 4]])) else panic("there are choices")
  at = rng.below(bytes.size)
  match rng.below(3) {
    0 => bytes[at] = new_byte
    1 => bytes.insert(at, new_byte)
    else => bytes.remove(at)
  }

  if read_text(bytes, 100, any_sizes(edit rng)) is some(found) {
    expect found == profiles.parse(bytes.utf8() else panic("it took bad UTF-8"), 100)
  }
}

// Each is a header's cell. Some are nearly a needed name, and some have to be quoted.
const other_names: List<Text> = [
  "qc",
  " qc",
  `"qc"`,
  "",
  " ",
  "é",
  "Profile",
  "salinity",
  "pressure_dbar.1",
  `"a,b"`,
  `"a""b"`,
]

const needed_names: List<Text> = ["profile", "pressure_dbar", "temperature_c", "salinity_psu"]

// The same two profiles, with these columns put in anywhere.
fn with_columns(edit rng: random.Rng, names: [Text]) -> Text {
  var rows = "{csv_header}a,0,4,35\na,100,5,34\nb,1,6,33".lines()
    .map(line => line.split(',').map(cell => "{cell}"))
  for name in names {
    at = rng.below(rows[0].size + 1)
    for i, edit row in rows {
      row.insert(at, if i == 0 { name } else { "7" })
    }
  }

  rows.map(row => row.join(",")).join("\n")
}

fn any_other_names(edit rng: random.Rng) -> List<Text> {
  List.filled_by(rng.below(9), _ => rng.choice(other_names) else panic("there are choices"))
}

test "other columns change nothing in either reader, whatever their names" (seed: u64) {
  var rng = random.new(seed)
  (expected, names) = (profiles.parse(with_columns(edit rng, []), 100), any_other_names(edit rng))
  text = with_columns(edit rng, names)
  expect profiles.parse(text, 100, rng.between(1, 200)) == expected
  expect read_text(text, 100) == expected
}

test "neither reader chooses between two columns that have a needed name" (seed: u64) {
  var rng = random.new(seed)
  name = try rng.choice(needed_names)
  spelled = try rng.choice([name, " {name}\t", "\"{name}\""])
  names = any_other_names(edit rng) + [spelled]
  text = with_columns(edit rng, names)
  expect read_text(text, 100) is none
  refusal = {
    _ = profiles.parse(text, 100, rng.between(1, 200))
    "accepted"
  } catch e {
    "{e}"
  }

  expect refusal == "two columns are named {name}"
}
