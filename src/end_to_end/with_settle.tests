// The whole program with --settle.
import random
import server/scenarios { CommandResult, Peers }
import ../alerts { Alert }
import ../helpers { Coordinates, Field, Hole, midnight }
import ../main {
  candidate_ids, lines_with, outline, report_in, run_samples, run_tool, verdicts_for, verdicts_in,
  with_services,
}
import ../model { Body, Pace }
import ../report { PrintedReport }
import ./fake_services { Services, Stated, south_of }
import ./samples { random_night, serve }

with scenarios
with Peers = Services {}

// Returns the known list's entries as they're printed.
fn known_lines(ended: CommandResult) -> List<Text> { lines_with(ended, `"object"`) }

fn passed_over(ended: CommandResult) -> List<Text>? {
  report_in(ended).known[0].passed_over.map(others => others.map(each => each.id))
}

const settled_a = `{"alert":"a","exposure":"e1","object":{"kind":"asteroid","id":"by_a","separation":0.36,"sigmas":1.61},"passed_over":[{"kind":"asteroid","id":"lost","separation":36,"sigmas":0.12}]}`

test "--settle passes over an asteroid with a poor orbit" {
  with_services(() => {
    serve([:by_a, :on_b, :lost])
    plain = run_samples("a b c")
    expect verdicts_in(plain)
      == ["a shared_asteroid by_a lost", "b shared_asteroid lost on_b", "c shared_asteroid lost"]

    ended = run_samples("a b c", "--settle 10")
    expect known_lines(ended) == [
      settled_a,
      `{"alert":"b","exposure":"e1","object":{"kind":"asteroid","id":"on_b","separation":0,"sigmas":0},"passed_over":[{"kind":"asteroid","id":"lost","separation":324,"sigmas":1.08}]}`,
    ]
    expect report_in(ended).ambiguous == [report_in(plain).ambiguous[2]]
    expect ended.stderr == "0 new, 1 ambiguous, 2 known, 0 unchecked\n"
  })
}

test "a candidate that's exactly N times as far away isn't passed over" {
  with_services(() => {
    serve([:star_1, :star_2])
    ended = run_samples("d", "--settle 1.9")
    expect verdicts_in(ended) == ["d star star_1"] and passed_over(ended) == ["star_2"]
    expect verdicts_in(run_samples("d", "--settle 2")) == ["d several_objects star_1 star_2"]
  })
}

test "every other candidate has to be far away, whether it's a star or an asteroid" {
  with_services(() => {
    serve([:star_1, :star_3, :by_d])
    expect verdicts_in(run_samples("d", "--settle 3")) == ["d several_objects by_d star_1 star_3"]

    ended = run_samples("d", "--settle 1.5")
    expect verdicts_in(ended) == ["d star star_1"] and passed_over(ended) == ["by_d", "star_3"]
    serve([:star_1, :star_3])
    expect verdicts_in(run_samples("d", "--settle 3")) == ["d star star_1"]
  })
}

test "two candidates at a separation of 0 settle nothing" {
  with_services(() => {
    serve([:star_on_d, :on_d])
    expect verdicts_in(run_samples("d", "--settle 1")) == ["d several_objects on_d star_on_d"]
  })
}

test "an unchecked alert isn't settled" {
  with_services(() => {
    Peers.leave_out("stars", Hole { center: Field.ordinary.center(), radius: 180.0 * 3600.0 })
    serve([:by_a, :lost])
    ended = run_samples("a", "--settle 10")
    expect verdicts_in(ended) == ["a unchecked"]

    entry = report_in(ended).unchecked[0]
    expect entry.stars is not none and entry.asteroids is none
    expect candidate_ids(entry) == ["lost", "by_a"]
  })
}

test "a settled alert takes its place among the known ones, beside the lights" {
  with_services(() => {
    serve([:by_a, :lost, :star_1])
    ended = run_samples("a g d", "--settle 10 --lights")
    expect known_lines(ended) == [
      settled_a,
      `{"alert":"d","exposure":"e1","object":{"kind":"star","id":"star_1","separation":0.18,"sigmas":0.8}}`,
    ]
    expect outline(ended) == "single g"
    expect ended.stderr == "1 new, 0 ambiguous, 2 known, 0 unchecked, 1 light\n"
  })
}

test "--settle doesn't name one asteroid for two alerts of an exposure" {
  with_services(() => {
    ids = each("a beside-a a-again", "a-again beside-a a")
    serve([:by_a, :lost])
    ended = run_samples(ids, "--settle 10")
    expect verdicts_in(ended).sorted() == [
      "a shared_asteroid by_a lost",
      "a-again asteroid by_a",
      "beside-a shared_asteroid by_a lost",
    ]
    expect report_in(ended).ambiguous
      == report_in(run_samples(ids)).ambiguous.filter(entry => entry.alert != "a-again")
  })
}

test "a failed search for a rival doesn't settle an alert" {
  with_services(() => {
    // Each needs 118 arcseconds of the catalog around it. The edge is 118.6 from a, and 117.5 from
    // the rival.
    center = Coordinates { ra: 150.0, dec: 11.0 }
    Peers.leave_out("stars", Hole { center, radius: 3600.0 - 118.6 })
    serve([:by_a, :lost])
    ended = run_samples("a beside-a", "--settle 10")
    expect verdicts_in(ended) == ["a unchecked", "beside-a unchecked"]

    entry = report_in(ended).unchecked[0]
    expect entry.stars is none and candidate_ids(entry) == ["lost", "by_a"]
    expect entry.asteroids == "its nearest asteroid may also settle an unchecked alert"
  })
}

test "--settle doesn't give an asteroid to an alert when another of its exposure is as near" {
  with_services(() => {
    serve([:on_a, :poor_orbit])
    (rival, separation) = each(("a", 0.0), ("as-near", 1.08))
    ids = each("{rival} bidder", "bidder {rival}")
    ended = run_samples(ids, "--settle 10")
    expect verdicts_in(ended).sorted()
      == ["{rival} shared_asteroid on_a", "bidder shared_asteroid on_a poor_orbit"].sorted()
    expect ended == run_samples(ids)

    listed = report_in(ended).ambiguous.flat_map(entry => entry.candidates)
    expect listed.map(each => each.separation).sorted() == [separation, 1.08, 34.92]
  })
}

test "an alert that's further from the asteroid, or in another exposure, stops no settling" {
  with_services(() => {
    serve([:on_a, :poor_orbit])
    expect verdicts_in(run_samples("a-again bidder", "--settle 10"))
      == ["a-again asteroid on_a", "bidder asteroid on_a"]
    expect passed_over(run_samples("bidder a-again", "--settle 10")) == ["poor_orbit"]
    expect verdicts_in(run_samples("further bidder", "--settle 10"))
      == ["further shared_asteroid on_a", "bidder asteroid on_a"]
  })
}

test "an alert stays ambiguous when the one that's nearer its asteroid is unchecked" {
  with_services(() => {
    serve([:on_a, :poor_orbit])
    Peers.leave_out("stars", south_of(9.9673))
    ended = run_samples("a bidder", "--settle 10")
    expect verdicts_in(ended) == ["bidder shared_asteroid on_a poor_orbit", "a unchecked"]
    expect report_in(ended).unchecked[0].stars is not none
    expect ended == run_samples("a bidder")
  })
}

// Fills the services with a crowded field, in which an asteroid with a poor orbit fits most alerts.
// Returns the alerts, their usual report, and the model's verdicts with `--settle times`.
fn night_to_settle(
  field: Field,
  pace: Pace,
  times: Int,
  edit rng: random.Rng,
) -> (List<Alert>, PrintedReport, List<Text>) {
  (stars, sharp, night) = random_night(field, 5.0, pace, edit rng)
  lost = Body {
    id: "lost",
    epoch: midnight(),
    point: field.center(),
    error: 30.0,
    is_asteroid: true,
  }

  Peers.state_limits(Peers.star_limits, Stated { ..Peers.asteroid_limits, max_error: 30.0 })
  Peers.fill(stars, sharp + [lost], 100)

  plain = report_in(run_tool(night, ""))
  var printed = model.Printed { separations: Map() }
  for entry in plain.ambiguous {
    for each in entry.candidates {
      printed.separations[(entry.alert, each.id)] = each.separation
    }
  }

  (night, plain, model.settled_verdicts(night, stars, sharp + [lost], 5.0, times, printed))
}

fn check_settling(field: Field, pace: Pace, seed: u32) {
  with_services(() => {
    var rng = random.new(seed)
    times = 1 + rng.below(10).pow(2)
    (night, plain, expected) = night_to_settle(field, pace, times, edit rng)
    searches = Peers.searches
    ended = run_tool(night, "--settle {times}")
    expect Peers.searches == 2 * searches
    expect verdicts_in(ended).sorted() == expected.sorted()

    found = report_in(ended)
    known_ids = found.known.map(entry => entry.alert)
    expect known_ids == night.map(alert => alert.id).filter(id => known_ids.has(id))
    expect found.follow_up == plain.follow_up
    expect found.known.filter(entry => entry.passed_over is none) == plain.known
    expect found.ambiguous == plain.ambiguous.filter(entry => not known_ids.has(entry.alert))
    for was in plain.ambiguous {
      entry = found.known.first_where(each => each.alert == was.alert) else continue
      expect was.candidates.has(entry.object)
      expect entry.passed_over == was.candidates.filter(each => each != entry.object)
    }
  })
}

test "--settle settles the model's alerts, and changes no other entry or search" (
  field: Field,
  pace: Pace,
  seed: u32,
) {
  check_settling(field, pace, seed)
}

test "--settle goes by the printed tie of a star that's on the edge of rounding up" {
  check_settling(:opposite, :long_scans, 2202469313)
}

test "with --settle, whichever searches are refused, each alert has its verdict or is unchecked" (
  field: Field,
  pace: Pace,
  seed: u32,
) {
  with_services(() => {
    var rng = random.new(seed)
    (night, _, expected) = night_to_settle(field, pace, 3, edit rng)
    Peers.refuse_searches(List.filled_by(6, _ => Peers.searches + 1 + rng.below(30)), 400)
    found = verdicts_for(night, "--settle 3 --search-radius 0")
    expect found.size == night.size
    for i, alert in night {
      expect found.has(expected[i]) or found.has("{alert.id} unchecked")
    }
  })
}

test "a bad value for --settle is refused, before any service is asked" {
  with_services(() => {
    serve([:by_a])
    ended = run_samples("a", "--settle {each("0.5", "inf", "near", "nan", "-2", "1e999")}")
    expect ended.exit_code == 2 and ended.stdout == "" and ended.stderr.contains("--settle")
    expect Peers.calls == 0
  })
}
