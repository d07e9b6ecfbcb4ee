// The whole program with --lights.
import random
import server/scenarios { CommandResult, Peers, run_command }
import ../alerts { Alert }
import ../helpers { Coordinates, Field, Hole, alert_at, midnight, scattered, shifted }
import ../lights
import ../main {
  header, lights_in, lines_with, outline, report_in, run_rows, run_samples, run_tool, verdicts_in,
  with_services,
}
import ../model { Body, Pace }
import ../report { PrintedReport }
import ./fake_services { Services, catalog_epoch, demo_asteroids, demo_stars }
import ./samples { random_night }

with scenarios
with Peers = Services {}

// Runs the tool with --lights on sample rows, against services that have the demo's limits.
fn run_lights(ids: Str, options: Str = "") -> CommandResult {
  Peers.state_limits(demo_stars, demo_asteroids)
  run_samples(ids, "--lights {options}")
}

// Returns the follow-up list's entries as they're printed.
fn light_lines(ended: CommandResult) -> List<Text> { lines_with(ended, `"rank"`) }

fn motion(light: lights.Entry) -> (F64, F64, F64?, F64?) {
  (light.ra, light.dec, light.east_rate, light.north_rate)
}

const three_kinds = "m1 m2 m3 m4 s1 s2 s3 j"

test "moving, still and single lights are listed, whatever the order of the rows" {
  with_services(() => {
    ended = run_lights(each(three_kinds, "j s3 s2 s1 m4 m3 m2 m1", "s2 m3 j m1 s3 m4 s1 m2"))
    expect light_lines(ended) == [
      `{"rank":1,"kind":"moving","alerts":["m1","m2","m3","m4"],"time":"2027-01-09T03:45:00Z","ra":0.02,"dec":0,"error":0.2,"east_rate":144,"north_rate":0,"magnitude":19.9,"sightings":4}`,
      `{"rank":2,"kind":"still","alerts":["s1","s2","s3"],"time":"2027-01-09T03:30:00Z","ra":150,"dec":10.0001,"error":0.1,"magnitude":19,"sightings":3}`,
      `{"rank":3,"kind":"single","alerts":["j"],"time":"2027-01-09T03:00:00Z","ra":150.1,"dec":10,"error":0.2,"magnitude":17,"sightings":1}`,
    ]
    expect ended.stderr == "8 new, 0 ambiguous, 0 known, 0 unchecked, 3 lights\n"
  })
}

test "--at moves a moving light along its path, and only changes the time of the others" {
  with_services(() => {
    expect light_lines(run_lights(three_kinds, "--at 2027-01-09T05:30:00+01:00")) == [
      `{"rank":1,"kind":"moving","alerts":["m1","m2","m3","m4"],"time":"2027-01-09T04:30:00Z","ra":0.05,"dec":0,"error":0.447,"east_rate":144,"north_rate":0,"magnitude":19.9,"sightings":4}`,
      `{"rank":2,"kind":"still","alerts":["s1","s2","s3"],"time":"2027-01-09T04:30:00Z","ra":150,"dec":10.0001,"error":0.1,"magnitude":19,"sightings":3}`,
      `{"rank":3,"kind":"single","alerts":["j"],"time":"2027-01-09T04:30:00Z","ra":150.1,"dec":10,"error":0.2,"magnitude":17,"sightings":1}`,
    ]
  })
}

test "--link-rate sets how fast a light may move" {
  with_services(() => {
    expect outline(run_lights(three_kinds, each("--link-rate 100", "--link-rate 0")))
      == "still s1 s2 s3, single j, single m4, single m1, single m2, single m3"
    expect outline(run_lights(three_kinds, "--link-rate 144"))
      == "moving m1 m2 m3 m4, still s1 s2 s3, single j"
  })
}

test "by default a light may move 600 arcseconds an hour, and have errors of 2" {
  with_services(() => {
    (rate, error, count) = each((600.0, 2.0, 1), (600.01, 2.0, 3), (600.0, 2.01, 3))
    night = List.filled_by(3, i => {
      alert = alert_at("a{i}", shifted(Field.ordinary.center(), rate * F64(i), 0.0))
      Alert { ..alert, exposure: "e{i}", time: midnight() + 1h * i, error }
    })

    expect lights_in(run_tool(night, "--lights")).size == count
  })
}

test "a known or unchecked alert is in no light" {
  with_services(() => {
    point = Coordinates { ra: 0.0, dec: 0.0 }
    Peers.fill([Body { id: "s", epoch: catalog_epoch(), point, error: 0.02 }], [], 100)
    ended = run_lights("m1 m2 m3 m4")
    expect outline(ended) == "moving m1 m3 m4"
    expect ended.stderr == "3 new, 0 ambiguous, 1 known, 0 unchecked, 1 light\n"
    expect other_verdicts(ended) == ["m2 star s"]

    // This is the hemisphere that's east of right ascension 0.05.
    center = Coordinates { ra: 90.05, dec: 0.0 }
    Peers.leave_out("stars", Hole { center, radius: 90.0 * 3600.0 })
    at_edge = run_lights("m1 m2 m3 m4")
    expect outline(at_edge, exit_code: 1) == "single m1, single m3"
    expect other_verdicts(at_edge) == ["m2 star s", "m4 unchecked"]
  })
}

// Returns the run with its follow-up list emptied, and without its summary.
fn without_follow_up(ended: CommandResult) -> CommandResult {
  lines = ended.stdout.lines().filter(line => not line.contains(`"rank"`))
  CommandResult { exit_code: ended.exit_code, stdout: lines.join("\n") }
}

fn other_verdicts(ended: CommandResult) -> List<Text> { verdicts_in(without_follow_up(ended)) }

test "--lights regroups the new alerts, and changes no other list, search or exit code" (
  field: Field,
  pace: Pace,
  seed: u32,
) {
  var rng = random.new(seed)
  (stars, asteroids, night) = random_night(field, 5.0, pace, edit rng)
  hole = Hole { center: scattered(edit rng, field.center(), 200.0), radius: 20.0 }

  with_services(() => {
    // Half of the objects are unknown, so their alerts are new.
    Peers.fill(stars[1..], asteroids[3..], 100)
    Peers.leave_out("stars", hole)
    by_alert = run_tool(night, "")
    searches = Peers.searches
    by_light = run_tool(night, "--lights")
    expect Peers.searches == 2 * searches
    expect without_follow_up(by_light) == without_follow_up(by_alert)
    expect lights_in(by_light).flat_map(light => light.alerts).sorted()
      == report_in(by_alert).follow_up.map(entry => entry.alert).sorted()
  })
}

test "of two lights that want one alert, the better gets it" {
  with_services(() => {
    expect outline(run_lights("m1 m2 m3 m4 q1 q3")) == "moving m1 m2 m3 m4, single q1, single q3"
    expect outline(run_lights("m1 m2 m3 q1 q3")) == "moving m1 m2 m3, single q1, single q3"

    ended = run_lights("m1 m2 m3 m4 q1 q3 x")
    expect outline(ended) == "moving m1 m2 m3 m4, moving q1 x q3"
    second = lights_in(ended)[1]
    expect motion(second) == (0.0001, 0.01, 0.0, 144.0) and second.magnitude == 18.0
  })
}

test "a vague alert joins a light only if --link-error allows, and is never its center" {
  with_services(() => {
    expect outline(run_lights("s1 v k")) == "single s1, single v, single k"

    ended = run_lights("s1 v k", "--link-error 30")
    expect outline(ended) == "moving s1 v k"
    expect motion(lights_in(ended)[0]) == (150.0, 10.01, 0.0, 72.0)
  })
}

test "a light is followed over the pole, for up to two hours" {
  with_services(() => {
    (last, expected, dec) = each(
      ("p4", "moving p1 p2 p3 p4", 89.93),
      ("p4-late", "moving p1 p2 p3, single p4-late", 89.99),
    )
    ended = run_lights("p1 p2 p3 {last}")
    expect outline(ended) == expected
    expect motion(lights_in(ended)[0]) == (180.0, dec, 0.0, -144.0)
  })
}

test "a mover that's followed for five hours is two lights" {
  with_services(() => {
    Peers.state_limits(demo_stars, demo_asteroids)
    rows = List.filled_by(6, i => "h{i},e{i},2027-01-09T0{3 + i}:00:00Z,150,10.0{i},0.2,19")
    ended = run_rows(rows, "--lights")
    expect outline(ended) == "moving h0 h1 h2, moving h3 h4 h5"
    expect lights_in(ended).map(light => motion(light))
      == [(150.0, 10.02, 0.0, 36.0), (150.0, 10.05, 0.0, 36.0)]
  })
}

test "--sigmas and --link-error decide what joins a still light" {
  with_services(() => {
    (ids, options, expected) = each(
      ("s1 s2 s3", "", "still s1 s2 s3"),
      ("s1 s2 s3", "--sigmas 1.6", "still s1 s3, single s2"),
      ("s1 s2 s3", "--link-error 0.1", "single s2, single s3, single s1"),
      ("s1 v", "", "single s1, single v"),
      ("s1 v", "--link-error 30", "still s1 v"),
    )
    expect outline(run_lights(ids, options)) == expected
  })
}

test "exposures that are back to back make a still light, and no path to a third alert" {
  with_services(() => {
    expect outline(run_lights("s1 t k")) == "still s1 t, single k"
  })
}

test "lone alerts are single lights, for their own time or that of --at" {
  with_services(() => {
    (options, time) = each(("", "03:00"), ("--at 2027-01-09T05:30:00+01:00", "04:30"))
    ended = run_lights("s1 j", options)
    expect light_lines(ended).map(line => line.replace(time, "HH:MM")) == [
      `{"rank":1,"kind":"single","alerts":["j"],"time":"2027-01-09THH:MM:00Z","ra":150.1,"dec":10,"error":0.2,"magnitude":17,"sightings":1}`,
      `{"rank":2,"kind":"single","alerts":["s1"],"time":"2027-01-09THH:MM:00Z","ra":150,"dec":10,"error":0.2,"magnitude":19.2,"sightings":1}`,
    ]
    expect ended.stderr == "2 new, 0 ambiguous, 0 known, 0 unchecked, 2 lights\n"
  })
}

test "a quiet night has no lights" {
  with_services(() => {
    ended = run_command("- --observatory I41 --lights", input: header)
    expect report_in(ended) == PrintedReport {}
    expect ended.stderr == "0 new, 0 ambiguous, 0 known, 0 unchecked, 0 lights\n"
  })
}

test "a bad option for lights is refused by name, before any service is asked" {
  with_services(() => {
    (flag, option) = each(
      ("--lights", "--at tonight"),
      ("--lights", "--at 2027-01-09T05:30:00"),
      ("--lights", "--link-error -1"),
      ("--lights", "--link-error inf"),
      ("--lights", "--link-error nan"),
      ("", "--at 2027-01-09T05:30:00Z"),
      ("--lights", "--link-rate -1"),
      ("--lights", "--link-rate inf"),
      ("", "--link-rate 600"),
      ("", "--link-error 3"),
      ("", "--link-error 2"),
    )
    ended = run_samples("s1 j", "{flag} {option}")
    expect ended.exit_code == 2 and ended.stdout == "" and ended.stderr.contains(option.cut(' ').0)
    expect Peers.calls == 0
  })
}
