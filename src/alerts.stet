// A night's alerts, and the CSV file that they come in.
import csv
import ./sky { Place }

pub type Name = Text where not it.is_blank(), "can't be blank"
pub type RightAscension = F64 where 0.0 <= it <= 360.0, "must be 0 to 360 degrees"
pub type Declination = F64 where -90.0 <= it <= 90.0, "must be -90 to 90 degrees"
pub type Magnitude = F64 where it.is_finite(), "must be a finite number"

// No two points on the sky are more than 648,000 arcseconds apart.
pub type AlertError = F64
  where 0.0 < it <= 648_000.0, "must be above 0 and at most 648000 arcseconds"

// A point of light that the observatory flagged.
pub data Alert {
  id: Name,
  exposure: Name,
  time: Moment,
  ra: RightAscension,
  dec: Declination,
  error: AlertError,  // one standard deviation of the position, in arcseconds
  magnitude: Magnitude,
}

Alert is csv.Csv

pub fn Alert.place(self) -> Place { Place.at(@ra, @dec) }

pub type BadAlerts =
  | no_header
  | missing_column(Text)
  | repeated_column(Text)
  | repeated_id(id: Text, line: Int)

pub BadAlerts is Shown {
  fn text(self) -> LogLine {
    match self {
      :no_header => "there's no header row"
      :missing_column(name) => "there's no column named {name}"
      :repeated_column(name) => "there's more than one column named {name}"
      :repeated_id(id, line) => "line {line}: an earlier alert has the id {id}"
    }
  }
}

// Reads every alert, or fails at the first mistake. A night with no alerts still has a header row,
// so that an export that broke isn't taken for a quiet night.
pub fn parse(text: Str) -> List<Alert> {
  // An id names one alert.
  claim if succeeds {
    every alert in result { result.count(other => other.id == alert.id) == 1 }
  }

  if text.is_blank() { fail BadAlerts.no_header }

  renamed = without_repeated_names(text)
  var reader = csv.named_reader(renamed else text, ',')
  reader.rename_columns(name => name.trim())
  for name in csv.column_names<Alert>() {
    if not reader.names.has(name) { fail BadAlerts.missing_column(name) }
  }

  var alerts = List<Alert>(), ids = Set<Text>()
  while reader.next() {
    // The set has every id so far, so one that it lacks is new.
    invariant every alert in alerts { ids.has(alert.id) }
    invariant every id: Text { alerts.count(other => other.id == id) == Int(ids.has(id)) }

    alert = reader.decode<Alert>(csv.RecordOptions { trim_cells: true })
    if not ids.add(alert.id) { fail BadAlerts.repeated_id(alert.id, reader.line) }
    alerts.push(alert)
  }

  alerts
}

// A named reader refuses any name that repeats. So if some do, this returns the file with a number
// after each unused column's name, and otherwise none. It fails if a used column repeats.
fn without_repeated_names(text: Str) -> Text? {
  var header = csv.reader(text, ',')
  if not header.next() { return none }

  names = header.row.map(name => name.trim())
  if Set.of(names).size == names.size { return none }

  used = csv.column_names<Alert>()
  for name in used {
    if names.count(other => other == name) > 1 { fail BadAlerts.repeated_column(name) }
  }

  // A name keeps any line breaks in it, so that a message about a later row has the right line.
  var changes = List<csv.Change>()
  for column, name in header.row {
    if not used.has(name.trim()) {
      changes.push(:set(header.row_number, column, "{name} {column}"))
    }
  }

  csv.with_changes(text, csv.Writer.for_programs(','), changes)
}
