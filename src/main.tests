// These tests run the real main against two fake services, on a simulated network and clock.
import json
import random
import server/scenarios {
  Behavior, CommandResult, Peers, peer_address, run_command, set_peer, set_peer_behavior,
  start_command,
}
import ./end_to_end/fake_services { Services, catalog_epoch, year }
import ./end_to_end/samples { random_night, sample_rows, scattered_night, serve }
import ./helpers { Coordinates, Field, alert_at, midnight, shifted }
import ./lights
import ./model { Body, Pace, Strictness }

with scenarios
with Peers = Services {}

// ## Running the tool

pub const header = "id,exposure,time,ra,dec,error,magnitude\n"

pub fn with_services(scene: fn()) {
  variables: [Str] = [
    "STARS_URL={peer_address("stars")}",
    "ASTEROIDS_URL={peer_address("asteroids")}",
  ]
  scenarios.run(main, autostart: false, settings: variables, scene)
}

pub fn as_csv(night: [Alert]) -> Text {
  header
    + night
      .map(a => "{a.id},{a.exposure},{a.time},{a.ra},{a.dec},{a.error},{a.magnitude}\n")
      .join("")
}

pub fn run_tool(night: [Alert], options: Str) -> CommandResult {
  run_command("- --observatory I41 {options}", input: as_csv(night))
}

pub fn run_rows(rows: [Text], options: Str = "") -> CommandResult {
  run_command("- --observatory I41 {options}", input: "{header}{rows.join("\n")}\n")
}

// Runs the tool on the sample rows that have these ids, in this order.
pub fn run_samples(ids: Str, options: Str = "") -> CommandResult {
  run_rows(sample_rows(ids), options)
}

pub fn verdicts_for(night: [Alert], options: Str = "") -> List<Text> {
  verdicts_in(run_tool(night, options))
}

pub fn report_in(ended: CommandResult) -> Report {
  found = json.decode_strict<Report>(ended.stdout) catch e { panic("{ended.stderr}: {e}") }
  expect ended.exit_code == if found.unchecked.is_empty() { 0 } else { 1 }
  found
}

// Returns a short line for each entry of the report, in the report's order.
pub fn verdicts_in(ended: CommandResult) -> List<Text> {
  found = report_in(ended)
  found.follow_up.map(entry => "{entry.alert} new")
    + found.ambiguous.map(entry => {
      "{entry.alert} {entry.reason} {entry.candidates.map(each => each.id).sorted().join(" ")}"
    })
    + found.known.map(entry => "{entry.alert} {entry.object.kind} {entry.object.id}")
    + found.unchecked.map(entry => "{entry.alert} unchecked")
}

pub fn candidate_ids(entry: report.Unchecked) -> List<Text> {
  entry.candidates.map(each => each.id)
}

// Returns the entries that have this field, as they're printed.
pub fn lines_with(ended: CommandResult, field: Str) -> List<Text> {
  expect ended.exit_code == 0
  ended.stdout.lines()
    .filter(line => line.contains(field))
    .map(line => "{line.trim().trim_suffix(",")}")
}

pub fn lights_in(ended: CommandResult) -> List<lights.Entry> {
  json.parse(ended.stdout).at("follow_up").decode<List<lights.Entry>>()
}

// Returns each light's kind and alerts, in order of rank.
pub fn outline(ended: CommandResult, exit_code: Int = 0) -> Text {
  expect ended.exit_code == exit_code
  lights_in(ended).map(light => "{light.kind} {light.alerts.join(" ")}").join(", ")
}

// Fills the services with a small field across right ascension 0, and returns its alerts.
fn small_night() -> List<Alert> {
  center = Field.wraparound.center()
  runaway = Body {
    id: "runaway",
    epoch: catalog_epoch(),
    point: shifted(center, -10.0, 0.0),
    east_rate: 2.9 / year,
  }

  ceres = Body {
    id: "ceres",
    epoch: midnight(),
    point: shifted(center, 0.0, 200.0),
    north_rate: 0.05,
  }

  Peers.fill([runaway], [ceres], 100)

  later = midnight() + 27m
  [
    alert_at("moved-star", runaway.point_at(midnight())),
    alert_at("where-it-was", runaway.point),
    alert_at("rock", ceres.point),
    Alert { ..alert_at("rock-later", ceres.point_at(later)), exposure: "e2", time: later },
  ]
}

const small_verdicts: List<Text> = [
  "where-it-was new",
  "moved-star star runaway",
  "rock asteroid ceres",
  "rock-later asteroid ceres",
]

// ## Tests

test "moving objects are recognized, in one search for the stars and one for each epoch" {
  with_services(() => {
    expect verdicts_for(small_night()) == small_verdicts
    expect Peers.searches == 3
  })
}

test "--sigmas sets how far away a match may be" {
  with_services(() => {
    center = Field.ordinary.center()
    Peers.fill([Body { id: "s", epoch: catalog_epoch(), point: center }], [], 100)
    night = [alert_at("a", shifted(center, 2.0, 0.0))]
    expect verdicts_for(night) == ["a star s"]
    expect verdicts_for(night, "--sigmas 3.9") == ["a new"]
  })
}

test "--sigmas widens the searches too, so a known object isn't called new" {
  with_services(() => {
    // At its service's own epoch nothing has moved, so the tolerance alone sizes the search.
    (kind, time) = each(("star", catalog_epoch()), ("asteroid", midnight()))
    body = Body { id: "x", epoch: time, point: Field.ordinary.center() }
    if kind == "star" { Peers.fill([body], [], 100) } else { Peers.fill([], [body], 100) }

    night = [Alert { ..alert_at("a", shifted(body.point, 3.9, 0.0)), time }]
    expect verdicts_for(night, "--sigmas 8") == ["a {kind} x"]
    expect verdicts_for(night, "--sigmas 7.7") == ["a new"]
  })
}

test "--sigmas sets how far apart two sightings of one light may be" {
  with_services(() => {
    center = Field.ordinary.center()
    (apart, options, sightings) =
      each((3.0, "", 1), (3.0, "--sigmas 8", 2), (2.0, "", 2), (2.0, "--sigmas 4", 1))
    again = Alert { ..alert_at("b", shifted(center, apart, 0.0)), exposure: "e2" }
    found = report_in(run_tool([alert_at("a", center), again], options))
    expect found.follow_up.map(entry => entry.sightings) == [sightings, sightings]
  })
}

test "the whole report is the model's, however the searches are grouped" (
  field: Field,
  strictness: Strictness,
  pace: Pace,
  seed: u32,
) {
  sigmas = strictness.sigmas
  var rng = random.new(seed)
  (stars, asteroids, night) = random_night(field, sigmas, pace, edit rng)
  expected = model.verdicts(night, stars, asteroids, sigmas)

  with_services(() => {
    for (options, limit) in [("", 100), ("--search-radius 0 --parallel 1", 100), ("", 2)] {
      Peers.fill(stars, asteroids, limit)
      found = verdicts_for(night, "--sigmas {sigmas} {options}")
      expect found.sorted() == expected.sorted()
    }
  })
}

test "grouping doesn't change a match that rests on a position that the service rounded" {
  with_services(() => {
    // The star is listed 2.9 arcseconds from the alert, and just fits. It's really at 3.07.
    listed = Field.ordinary.center()
    point = shifted(listed, 0.0, -0.17)
    Peers.fill([Body { id: "s", epoch: catalog_epoch(), point, error: 0.5 }], [], 100)
    Peers.round_positions(4)
    night = [("a", 2.9), ("b", -60.0)].map(((id, north)) => {
      Alert { ..alert_at(id, shifted(listed, 0.0, north)), time: catalog_epoch() }
    })

    expect verdicts_for(night, each("", "--search-radius 0")) == ["b new", "a star s"]
  })
}

test "with either service out, nothing is called new" {
  with_services(() => {
    set_peer(each("stars", "asteroids"), each(:down, :stall, :drop, :status(404), :status(503)))
    night = small_night()
    expect verdicts_for(night) == night.map(alert => "{alert.id} unchecked")
  })
}

// Adds an asteroid, and returns two alerts of one exposure that it fits, one on each side of right
// ascension 0. With a search radius of 0, each has a search of its own.
fn rival_alerts(offset: F64 = 2.2) -> List<Alert> {
  center = Coordinates { ra: 0.0, dec: 30.0 }
  Peers.fill(
    Peers.stars,
    Peers.asteroids + [Body { id: "x", epoch: midnight(), point: center }],
    100,
  )
  [alert_at("west", shifted(center, -offset, 0.0)), alert_at("east", shifted(center, offset, 0.0))]
}

test "an asteroid is still contested when the search for the rival fails" {
  with_services(() => {
    (offset, options) = each((2.2, "--search-radius 0"), (3.9, "--search-radius 0 --sigmas 8"))
    night = rival_alerts(offset)
    expect verdicts_for(night, options) == ["west shared_asteroid x", "east shared_asteroid x"]

    Peers.refuse_asteroids_past(180.0)
    expect verdicts_for(night, options) == ["east shared_asteroid x", "west unchecked"]
  })
}

test "an alert whose search failed doesn't contest an asteroid that it just misses" {
  with_services(() => {
    center = Coordinates { ra: 0.0, dec: 30.0 }
    Peers.fill([], [Body { id: "x", epoch: midnight(), point: center }], 100)
    Peers.refuse_asteroids_past(180.0)
    night = [
      alert_at("west", shifted(center, -2.2, 0.0)),
      alert_at("east", shifted(center, 1.9, 0.0)),
    ]
    expect verdicts_for(night, "--search-radius 0 --sigmas 4")
      == ["east asteroid x", "west unchecked"]
  })
}

// Adds an asteroid, and returns two alerts of one exposure that are beside it ten minutes apart.
// The later one is `north` of it, and only its own search is past right ascension 180.
fn alerts_at_two_marks(north: F64) -> List<Alert> {
  point = shifted(Coordinates { ra: 180.0, dec: 0.0 }, -20.0, 0.0)
  asteroid = Body { id: "x", epoch: midnight(), point, east_rate: 0.09, rate_error: 0.001 }
  Peers.fill([], [asteroid], 100)

  time = midnight() + 10m
  later = Alert { ..alert_at("later", shifted(asteroid.point_at(time), 0.0, north)), time }
  [alert_at("early", point), later]
}

test "an asteroid isn't settled either way when its rival at another mark can't be searched for" {
  with_services(() => {
    // At 3 arcseconds it misses, but would fit with ten minutes of the rate's error.
    (north, expected) = each(
      (3.0, "later new, early asteroid x"),
      (2.0, "early shared_asteroid x, later shared_asteroid x"),
    )
    night = alerts_at_two_marks(north)
    expect verdicts_for(night).join(", ") == expected

    Peers.refuse_asteroids_past(180.0)
    expect verdicts_for(night) == ["early unchecked", "later unchecked"]
  })
}

test "a failed search at another mark doesn't unsettle an asteroid that's out of its reach" {
  with_services(() => {
    // In ten minutes it could go 60 arcseconds, and a match could be 4.9 further with rounding.
    (out, exposure, expected) =
      each((64.8, "e1", "unchecked"), (65.0, "e1", "asteroid x"), (30.0, "e2", "asteroid x"))
    [early, later] = alerts_at_two_marks(0.0) else panic("two alerts")
    point = shifted(Coordinates { ra: early.ra, dec: early.dec }, out, 0.0)
    Peers.refuse_asteroids_past(180.0)
    expect verdicts_for([early, Alert { ..later, exposure, ra: point.ra, dec: point.dec }])
      == ["early {expected}", "later unchecked"]
  })
}

test "whichever searches are refused, each alert has the model's verdict or is unchecked" (
  field: Field,
  strictness: Strictness,
  pace: Pace,
  seed: u32,
) {
  sigmas = strictness.sigmas
  var rng = random.new(seed)
  (stars, asteroids, night) = random_night(field, sigmas, pace, edit rng)
  expected = model.verdicts(night, stars, asteroids, sigmas)
  refused = List.filled_by(6, _ => 1 + rng.below(25))

  with_services(() => {
    Peers.fill(stars, asteroids, 3)
    Peers.refuse_searches(refused, each(400, 404))
    found = verdicts_for(night, "--sigmas {sigmas} --search-radius 0")
    expect found.size == night.size
    for i, alert in night {
      expect found.has(expected[i]) or found.has("{alert.id} unchecked")
    }
  })
}

test "whatever fails, each alert has its true verdict or is unchecked" {
  with_services(() => {
    night = small_night() + rival_alerts()
    expected = verdicts_for(night, "--search-radius 0")
    expect not expected.any(line => line.ends_with("unchecked"))

    for name in ["stars", "asteroids"] { set_peer(name, :flaky(each(0, 50))) }

    ended = simulate(() => run_tool(night, "--search-radius 0"))

    // There's no report to judge if a signal ended the tool, or one of its own streams failed.
    if ended.exit_code is 137 | 143 { return }
    if ended.exit_code == 2 and ended.stderr.contains("standard input") { return }
    if ended.exit_code == 3 and ended.stderr.contains("standard output") { return }

    found = verdicts_in(ended)
    expect found.size == night.size
    expect found.all(line => expected.has(line) or line.ends_with("unchecked"))
  })
}

// ## A wrong address, and close neighbors

test "the catalog's address in both variables covers no alert, and is sent no asteroid search" {
  with_services(() => {
    has_star = each(false, true)
    if has_star { serve([:star_on_a, :on_a]) } else { serve([:on_a]) }
    expect verdicts_in(run_samples("a")) != ["a new"]

    Peers.allow_wrong_address()
    asteroid_searches = Peers.searches - Peers.star_searches
    ended = run_command(
      "ASTEROIDS_URL={peer_address("stars")} - --observatory I41",
      input: "{header}{sample_rows("a")[0]}\n",
    )
    found = if has_star { `{"kind":"star","id":"star_on_a","separation":0,"sigmas":0}` } else { "" }
    expect verdicts_in(ended) == ["a unchecked"]
    expect ended.stdout.contains(
      `{"alert":"a","asteroids":"its answer to /info has an epoch, as only a star catalog's does","candidates":[`
        + found
        + "]}"
    )
    expect Peers.searches - Peers.star_searches == asteroid_searches
  })
}

test "a null epoch in the asteroid service's /info counts as none" {
  with_services(() => {
    serve([:on_a])
    Peers.state_asteroid_epoch("null")
    expect verdicts_in(run_samples("a")) == ["a asteroid on_a"]
  })
}

// ## Slow services, and bad input

test "a service that stops answering isn't waited for all night" {
  with_services(() => {
    set_peer_behavior("stars", Behavior { path: "/search", response: :stall })
    start = Clock.now()
    ended = run_tool(scattered_night(), "")
    expect verdicts_in(ended).count(line => line.ends_with("unchecked")) == 40
    expect ended.stdout.contains("it wasn't asked") and Clock.now() - start < 7m
    expect Peers.searches == 40  // The other service is still asked.
  })
}

test "a slow answer doesn't revive a service that the other searches gave up on meanwhile" {
  with_services(() => {
    // The first search overflows after 25 s, by when all of the others have been refused.
    crowded = Coordinates { ra: 180.0, dec: 0.0 }
    pair = [-2.0, 2.0].map(east => {
      Body { id: "x{east}", epoch: midnight(), point: shifted(crowded, east, 0.0) }
    })

    Peers.fill([], pair, 1)
    Peers.refuse_asteroids_past(181.0, 503)
    Peers.delay_asteroids(25s)
    others = scattered_night().filter(alert => alert.ra > 181.0)
    found = report_in(run_tool([alert_at("crowded", crowded)] + others, "--parallel 21"))
    expect found.unchecked.size == 20
    expect found.unchecked[0].asteroids
      == "it wasn't asked, after it was unavailable 10 times in a row"
  })
}

test "--parallel sets how many searches a service is sent at once" {
  with_services(() => {
    (options, seconds) = each(
      ("", 100),
      ("--parallel 1", 400),
      ("--parallel 20", 20),
      ("--parallel {Int.max_value()}", 10),
    )
    Peers.delay_asteroids(10s)
    scenarios.write_file("night.csv", as_csv(scattered_night()))
    start = Clock.now()
    process = start_command("night.csv --observatory I41 {options}")
    expect process.wait_for_exit(10m) == 0
    expect (Clock.now() - start).seconds() == seconds
  })
}

test "errors for one part of the sky don't stop the searches of the rest" {
  with_services(() => {
    Peers.refuse_asteroids_past(45.0)
    expect verdicts_for(scattered_night()).count(line => line.ends_with("new")) == 5
  })
}

test "a quiet night needs no service" {
  with_services(() => {
    set_peer("stars", :down, optional: true)
    ended = run_command("- --observatory I41", input: header)
    expect ended.exit_code == 0 and ended.stderr == "0 new, 0 ambiguous, 0 known, 0 unchecked\n"
  })
}

fn refusal(message: Str) -> CommandResult {
  CommandResult { exit_code: 2, stderr: "is-that-light-new: {message}\n" }
}

test "alerts that can't be read are refused" {
  with_services(() => {
    expect run_command("x.csv --observatory I41") == refusal("\"x.csv\": no such file or folder")
    expect run_command("- --observatory I41", input: [255]) == refusal("-: it isn't UTF-8")
    expect run_command(
      "- --observatory I41",
      input: "{header}a,e1,2027-01-09T03:00:00Z,1,91,0.2,18\n",
    ) == refusal("-: dec: must be -90 to 90 degrees, on line 2")
  })
}

// Runs the tool on sample alert a, with two more columns.
fn run_with_columns(names: Str) -> CommandResult {
  run_command("- --observatory I41", input: "{header.trim()},{names}\n{sample_rows("a")[0]},0,1\n")
}

test "columns that aren't used may repeat" {
  with_services(() => {
    expect verdicts_in(run_with_columns("flag,flag")) == ["a new"]
  })
}

test "a used column that repeats is refused by name, before any service is asked" {
  with_services(() => {
    expect run_with_columns("ra,flag") == refusal("-: there's more than one column named ra")
    expect Peers.calls == 0
  })
}

test "a bad option or a missing address is refused" {
  scenarios.run(main, autostart: false, () => {
    expect run_command("- --observatory I41") == refusal("STARS_URL isn't set")
    expect run_command("STARS_URL=http://stars.example - --observatory I41")
      == refusal("ASTEROIDS_URL isn't set")
    for option in ["--sigmas 0", "--search-radius -1", "--parallel 0"] {
      ended = run_command("- --observatory I41 {option}")
      expect ended.exit_code == 2 and ended.stderr.contains(option.cut(' ').0)
    }
  })
}

test "a report that nobody reads ends with 3" {
  with_services(() => {
    scenarios.write_file("night.csv", header)
    process = start_command("night.csv --observatory I41")
    process.close_output()
    expect process.wait_for_exit(1m) == 3
  })
}
