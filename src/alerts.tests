import time

const header = "id,exposure,time,ra,dec,error,magnitude\n"

fn complaint(text: Str) -> Text {
  _ = parse(text) catch e { return "{e}" }
  "accepted"
}

test "columns are found by name, and others are ignored" {
  text = "magnitude,band,error,dec,ra,time,exposure,id\n18.5,r,0.2, -30,359.5,2027-01-09T04:00:00+01:00,e1,a\n"
  expect parse(text) == [
    Alert {
      id: "a",
      exposure: "e1",
      time: time.parse("2027-01-09T03:00:00Z") else panic("that's a time"),
      ra: 359.5,
      dec: -30.0,
      error: 0.2,
      magnitude: 18.5,
    },
  ]
}

test "spaces around the commas are ignored, in the header as in the rows" {
  text = "{header}a,e1,2027-01-09T03:00:00Z,1,2,0.2,18\n"
  expect parse(text.replace(",", each(", ", " ,", "\t,\t"))) == parse(text)
}

test "a quiet night has a header and no rows" {
  expect parse(header).is_empty()
  expect parse("") fails BadAlerts.no_header
  expect parse("id,exposure,time,ra,dec,magnitude\n") fails BadAlerts.missing_column("error")
}

test "two alerts can't share an id" {
  row = "a,e1,2027-01-09T03:00:00Z,1,2,0.2,18\n"
  expect complaint("{header}{row}{row}") == "line 3: an earlier alert has the id a"
}

test "a bad cell is refused, with its line and column" {
  (row, column) = each(
    (" ,e1,2027-01-09T03:00:00Z,1,2,0.2,18", "id"),
    ("a,,2027-01-09T03:00:00Z,1,2,0.2,18", "exposure"),
    ("a,e1,2027-01-09T03:00:00,1,2,0.2,18", "time"),
    ("a,e1,2027-01-09T03:00:00Z,360.1,2,0.2,18", "ra"),
    ("a,e1,2027-01-09T03:00:00Z,-0.1,2,0.2,18", "ra"),
    ("a,e1,2027-01-09T03:00:00Z,NaN,2,0.2,18", "ra"),
    ("a,e1,2027-01-09T03:00:00Z,1,90.1,0.2,18", "dec"),
    ("a,e1,2027-01-09T03:00:00Z,1,2,0,18", "error"),
    ("a,e1,2027-01-09T03:00:00Z,1,2,0.2,inf", "magnitude"),
  )
  message = complaint("{header}{row}\n")
  expect message.contains("line 2") and message.contains(column)
}
