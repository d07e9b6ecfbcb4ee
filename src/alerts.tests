import random
import time

const header = "id,exposure,time,ra,dec,error,magnitude\n"

fn complaint(text: Str) -> Text {
  _ = parse(text) catch e { return "{e}" }
  "accepted"
}

test "columns are found by name, and others are ignored" {
  text = "magnitude,band,error,dec,ra,time,exposure,id\n18.5,r,0.2, -30,359.5,2027-01-09T04:00:00+01:00,e1,a\n"
  expect parse(text) == [
    Alert {
      id: "a",
      exposure: "e1",
      time: time.parse("2027-01-09T03:00:00Z") else panic("that's a time"),
      ra: 359.5,
      dec: -30.0,
      error: 0.2,
      magnitude: 18.5,
    },
  ]
}

test "spaces around the commas are ignored, in the header as in the rows" {
  text = "{header}a,e1,2027-01-09T03:00:00Z,1,2,0.2,18\n"
  expect parse(text.replace(",", each(", ", " ,", "\t,\t"))) == parse(text)
}

// As they're written in a file.
const unused_names: List<Text> = [
  "flag",
  " flag ",
  `"flag"`,
  "flag 1",
  "1",
  "",
  " ",
  "RA",
  "ra 2",
  `"a,""b"`,
  "\"two\nlines\"",
]

// Returns a file of two alerts, with these columns added in random places. It may have a byte-order
// mark, a blank line at the top, CR LF, or no line ending at the end.
fn with_columns(names: [Text], edit rng: random.Rng, last_dec: Str = "4") -> Text {
  var rows = [
    header.trim(),
    "a,e1,2027-01-09T03:00:00Z,1,2,0.2,18",
    "b,e2,2027-01-09T03:01:00Z,3,{last_dec},0.3,19",
  ].map(line => line.split(',').map(cell => "{cell}"))
  for name in names {
    at = rng.below(rows[0].size + 1)
    for i, edit row in rows {
      row.insert(at, if i == 0 { name } else { "7" })
    }
  }

  ending = ["\n", "\r\n"][rng.below(2)]
  start = ["", "\u{feff}", ending][rng.below(3)]
  start + rows.map(row => row.join(",")).join(ending) + ending.repeat(rng.below(2))
}

fn random_unused_names(edit rng: random.Rng) -> List<Text> {
  List.filled_by(rng.below(12), _ => unused_names[rng.below(unused_names.size)])
}

test "whatever the unused columns are called, the alerts are the same" (seed: u32) {
  var rng = random.new(seed)
  names = random_unused_names(edit rng)
  expect parse(with_columns(names, edit rng)) == parse(with_columns([], edit rng))

  text = with_columns(names, edit rng, last_dec: "91")
  expect complaint(text) == "dec: must be -90 to 90 degrees, on line {text.lines().size}"
}

test "a used column that repeats is named, whatever else repeats" (seed: u32) {
  var rng = random.new(seed)
  name = each("id", "exposure", "time", "ra", "dec", "error", "magnitude")
  again = each("{name}", " {name}\t", "\"{name}\"")
  text = with_columns(random_unused_names(edit rng) + [again], edit rng)
  expect complaint(text) == "there's more than one column named {name}"
}

test "a quiet night has a header and no rows" {
  expect parse(header).is_empty()
  expect parse("") fails BadAlerts.no_header
  expect parse("id,exposure,time,ra,dec,magnitude\n") fails BadAlerts.missing_column("error")
}

test "two alerts can't share an id" {
  row = "a,e1,2027-01-09T03:00:00Z,1,2,0.2,18\n"
  expect complaint("{header}{row}{row}") == "line 3: an earlier alert has the id a"
}

test "a bad cell is refused, with its line and column" {
  (row, column) = each(
    (" ,e1,2027-01-09T03:00:00Z,1,2,0.2,18", "id"),
    ("a,,2027-01-09T03:00:00Z,1,2,0.2,18", "exposure"),
    ("a,e1,2027-01-09T03:00:00,1,2,0.2,18", "time"),
    ("a,e1,2027-01-09T03:00:00Z,360.1,2,0.2,18", "ra"),
    ("a,e1,2027-01-09T03:00:00Z,-0.1,2,0.2,18", "ra"),
    ("a,e1,2027-01-09T03:00:00Z,NaN,2,0.2,18", "ra"),
    ("a,e1,2027-01-09T03:00:00Z,1,90.1,0.2,18", "dec"),
    ("a,e1,2027-01-09T03:00:00Z,1,2,0,18", "error"),
    ("a,e1,2027-01-09T03:00:00Z,1,2,0.2,inf", "magnitude"),
  )
  message = complaint("{header}{row}\n")
  expect message.contains("line 2") and message.contains(column)
}
