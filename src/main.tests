// Runs the real main against two fake services, on a simulated network and clock. The tests here
// are of its input, options and addresses, and end_to_end/ has a file for each other subject.
import json
import server/scenarios { CommandResult, Peers, peer_address, run_command, set_peer, start_command }
import ./end_to_end/fake_services { Services }
import ./end_to_end/samples { sample_rows, serve }
import ./lights
import ./report { PrintedReport }

with scenarios
with Peers = Services {}

// ## Running the tool

pub const header = "id,exposure,time,ra,dec,error,magnitude\n"

pub fn with_services(scene: fn()) {
  variables: [Str] = [
    "STARS_URL={peer_address("stars")}",
    "ASTEROIDS_URL={peer_address("asteroids")}",
  ]
  scenarios.run(main, autostart: false, settings: variables, scene)
}

pub fn as_csv(night: [Alert]) -> Text {
  header
    + night
      .map(a => "{a.id},{a.exposure},{a.time},{a.ra},{a.dec},{a.error},{a.magnitude}\n")
      .join("")
}

pub fn run_tool(night: [Alert], options: Str) -> CommandResult {
  run_command("- --observatory I41 {options}", input: as_csv(night))
}

pub fn run_rows(rows: [Text], options: Str = "") -> CommandResult {
  run_command("- --observatory I41 {options}", input: "{header}{rows.join("\n")}\n")
}

// Runs the tool on the sample rows that have these ids, in this order.
pub fn run_samples(ids: Str, options: Str = "") -> CommandResult {
  run_rows(sample_rows(ids), options)
}

pub fn verdicts_for(night: [Alert], options: Str = "") -> List<Text> {
  verdicts_in(run_tool(night, options))
}

// ## Reading what it printed

pub fn report_in(ended: CommandResult) -> PrintedReport {
  found = json.decode_strict<PrintedReport>(ended.stdout) catch e { panic("{ended.stderr}: {e}") }
  expect ended.exit_code == if found.unchecked.is_empty() { 0 } else { 1 }
  found
}

// Returns a short line for each entry of the report, in the report's order.
pub fn verdicts_in(ended: CommandResult) -> List<Text> {
  found = report_in(ended)
  found.follow_up.map(entry => "{entry.alert} new")
    + found.ambiguous.map(entry => {
      "{entry.alert} {entry.reason} {entry.candidates.map(each => each.id).sorted().join(" ")}"
    })
    + found.known.map(entry => "{entry.alert} {entry.object.kind} {entry.object.id}")
    + found.unchecked.map(entry => "{entry.alert} unchecked")
}

pub fn candidate_ids(entry: report.Unchecked) -> List<Text> {
  entry.candidates.map(each => each.id)
}

// Returns the entries that have this field, as they're printed.
pub fn lines_with(ended: CommandResult, field: Str, exit_code: Int = 0) -> List<Text> {
  expect ended.exit_code == exit_code
  ended.stdout.lines()
    .filter(line => line.contains(field))
    .map(line => "{line.trim().trim_suffix(",")}")
}

pub fn lights_in(ended: CommandResult) -> List<lights.Entry> {
  json.parse(ended.stdout).at("follow_up").decode<List<lights.Entry>>()
}

// Returns each light's kind and alerts, in order of rank.
pub fn outline(ended: CommandResult, exit_code: Int = 0) -> Text {
  expect ended.exit_code == exit_code
  lights_in(ended).map(light => "{light.kind} {light.alerts.join(" ")}").join(", ")
}

// ## Input and output

test "a quiet night needs no service" {
  with_services(() => {
    set_peer("stars", :down, optional: true)
    ended = run_command("- --observatory I41", input: header)
    expect ended.exit_code == 0 and ended.stderr == "0 new, 0 ambiguous, 0 known, 0 unchecked\n"
  })
}

fn refusal(message: Str) -> CommandResult {
  CommandResult { exit_code: 2, stderr: "is-that-light-new: {message}\n" }
}

test "alerts that can't be read are refused" {
  with_services(() => {
    expect run_command("x.csv --observatory I41") == refusal("\"x.csv\": no such file or folder")
    expect run_command("- --observatory I41", input: [255]) == refusal("-: it isn't UTF-8")
    expect run_command(
      "- --observatory I41",
      input: "{header}a,e1,2027-01-09T03:00:00Z,1,91,0.2,18\n",
    ) == refusal("-: dec: must be -90 to 90 degrees, on line 2")
  })
}

test "a space outside a cell's quotes refuses the file, and one inside is ignored" {
  with_services(() => {
    ended = run_rows([`a, "e1",2027-01-09T03:00:00Z,150,10,0.2,19`])
    expect ended.exit_code == 2 and ended.stdout == "" and Peers.calls == 0
    expect ended.stderr.contains("quote") and ended.stderr.contains("line 2")

    expect verdicts_in(run_rows([`" a ",e1,2027-01-09T03:00:00Z,150,10,0.2,19`])) == ["a new"]
  })
}

// Runs the tool on sample alert a, with two more columns.
fn run_with_columns(names: Str) -> CommandResult {
  run_command("- --observatory I41", input: "{header.trim()},{names}\n{sample_rows("a")[0]},0,1\n")
}

test "columns that aren't used may repeat" {
  with_services(() => {
    expect verdicts_in(run_with_columns("flag,flag")) == ["a new"]
  })
}

test "a used column that repeats is refused by name, before any service is asked" {
  with_services(() => {
    expect run_with_columns("ra,flag") == refusal("-: there's more than one column named ra")
    expect Peers.calls == 0
  })
}

test "a report that nobody reads ends with 3" {
  with_services(() => {
    scenarios.write_file("night.csv", header)
    process = start_command("night.csv --observatory I41")
    process.close_output()
    expect process.wait_for_exit(1m) == 3
  })
}

// ## Options and addresses

test "a bad option or a missing address is refused" {
  scenarios.run(main, autostart: false, () => {
    expect run_command("- --observatory I41") == refusal("STARS_URL isn't set")
    expect run_command("STARS_URL=http://stars.example - --observatory I41")
      == refusal("ASTEROIDS_URL isn't set")
    for option in ["--sigmas 0", "--search-radius -1", "--parallel 0"] {
      ended = run_command("- --observatory I41 {option}")
      expect ended.exit_code == 2 and ended.stderr.contains(option.cut(' ').0)
    }
  })
}

test "the catalog's address in both variables covers no alert, and is sent no asteroid search" {
  with_services(() => {
    has_star = each(false, true)
    if has_star { serve([:star_on_a, :on_a]) } else { serve([:on_a]) }
    expect verdicts_in(run_samples("a")) != ["a new"]

    Peers.allow_wrong_address()
    asteroid_searches = Peers.searches - Peers.star_searches
    ended = run_command(
      "ASTEROIDS_URL={peer_address("stars")} - --observatory I41",
      input: "{header}{sample_rows("a")[0]}\n",
    )
    found = if has_star { `{"kind":"star","id":"star_on_a","separation":0,"sigmas":0}` } else { "" }
    expect verdicts_in(ended) == ["a unchecked"]
    expect ended.stdout.contains(
      `{"alert":"a","asteroids":"its answer to /info has an epoch, as only a star catalog's does","candidates":[`
        + found
        + "]}"
    )
    expect Peers.searches - Peers.star_searches == asteroid_searches
  })
}

test "a null epoch in the asteroid service's /info counts as none" {
  with_services(() => {
    serve([:on_a])
    Peers.state_asteroid_epoch("null")
    expect verdicts_in(run_samples("a")) == ["a asteroid on_a"]
  })
}
