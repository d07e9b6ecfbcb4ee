// The night's report, which has each alert in one of four lists.
part report_proofs

import json { Json }
import ./alerts { Alert }
import ./claimants { Claimants }
import ./descriptions { Choice, Match, ObjectKind, all_matches, describe, lists_all }
import ./evidence { Evidence, has_counts, is_covered }
import ./lights { Light }
import ./linking
import ./matching { Coverage, Finding, Tolerance }
import ./possibilities { Rules }
import ./ranking
import ./settling { Factor }
import ./verdicts { Verdict, is_contested }

pub type Doubt = several_objects | shared_asteroid

pub data FollowUp is Json {
  rank: Int,
  alert: Text,
  ra: F64,
  dec: F64,
  magnitude: F64,
  sightings: Int,
}

pub data Ambiguous is Json { alert: Text, reason: Doubt, candidates: List<Match> }

// Only a settled alert has `passed_over`, which lists its other candidates.
pub data Known is Json {
  alert: Text,
  exposure: Text,
  object: Match,
  passed_over: List<Match>? = none,
}

// `stars` and `asteroids` say why that service left a gap, if it did.
pub data Unchecked is Json { alert: Text, stars: Text?, asteroids: Text?, candidates: List<Match> }

// The new alerts are ranked one by one, or with `--lights` as the lights that they make.
pub type FollowUpList = alerts(List<FollowUp>) | lights(List<lights.Entry>)

pub data Report {
  follow_up: FollowUpList,
  ambiguous: List<Ambiguous>,
  known: List<Known>,
  unchecked: List<Unchecked>,
}

pub fn Report.count_new(self) -> Int {
  match @follow_up {
    :alerts(entries) => entries.size
    :lights(entries) => entries.sum(entry => entry.alerts.size)
  }
}

// A request to follow up lights and not alerts. `at` is when they'll be observed.
pub data ByLight { rules: Rules, at: Moment? }

pub fn build(
  night: [Evidence],
  tolerance: Tolerance,
  by_light: ByLight? = none,
  settle: Factor? = none,
) -> Report {
  // No telescope is sent to an alert that something fits, or that wasn't fully searched around.
  claim if result.follow_up is :alerts(entries) {
    every entry in entries {
      any evidence in night { entry.points_at(evidence.alert) and is_unexplained(evidence) }
    }
  }

  // No discovery is left off the list.
  claim every evidence in night {
    if is_unexplained(evidence) and result.follow_up is :alerts(entries) {
      any entry in entries { entry.alert == evidence.alert.id }
    }
  }

  // If lights were asked for, each new alert is in just one, and no other alert is in any.
  claim (result.follow_up is :alerts(_)) == (by_light is none)
  claim if result.follow_up is :lights(entries) {
    every id: Text {
      lights.times_named(entries, id)
        == night.count(evidence => evidence.alert.id == id and is_unexplained(evidence))
    }
  }

  // No light has two alerts of one exposure.
  claim if result.follow_up is :lights(entries) {
    every entry in entries { names_each_exposure_once(entry, night) }
  }

  // Every other entry says what was found for its own alert.
  claim every entry in result.known {
    any i in 0..night.size {
      entry.is_right_for(night, i) or (settle is not none and entry.is_settled_for(night, i))
    }
  }

  claim every entry in result.ambiguous {
    any i in 0..night.size { entry.is_right_for(night, i) }
  }

  claim every entry in result.unchecked {
    any evidence in night {
      entry.is_right_for(evidence)
        or (settle is not none and entry.is_in_doubt_for(evidence, night))
    }
  }

  // No asteroid is named for two alerts of one exposure.
  claim every i, entry in result.known {
    every j in 0..i { not is_double_booked(result.known[j], entry) }
  }

  // No alert is lost or listed twice, and none is made up.
  claim every id: Text {
    result.times_listed(id) == night.count(evidence => evidence.alert.id == id)
  }

  lists = sort_into_lists(night, settle)
  Report {
    follow_up: rank_new(lists.new_alerts, tolerance, by_light),
    ambiguous: take lists.ambiguous,
    known: take lists.known,
    unchecked: take lists.unchecked,
  }
}

// Returns each alert's final verdict, in the same order.
fn decide(night: [Evidence], settle: Factor?) -> List<Verdict> {
  claimants = Claimants(night)
  var decided = verdicts.judge(night, claimants)
  if settle is some(factor) { settling.settle(edit decided, night, claimants, factor) }
  decided
}

// The report's lists, before the new alerts are ranked.
data Lists {
  new_alerts: List<Alert> = [],
  ambiguous: List<Ambiguous> = [],
  known: List<Known> = [],
  unchecked: List<Unchecked> = [],
}

fn sort_into_lists(night: [Evidence], settle: Factor?) -> Lists {
  decided = decide(night, settle)
  var lists = Lists {}
  for i, verdict in decided {
    invariant every alert in lists.new_alerts {
      any j in 0..i {
        identical(night[j].alert, alert) and is_unexplained(night[j])
      }
    }

    invariant every id: Text {
      lists.times_listed(id) == night[..i].count(evidence => evidence.alert.id == id)
    }

    // The lights are made of these, so they have to be just the unexplained alerts.
    invariant every id: Text {
      lists.new_alerts.count(alert => alert.id == id)
        == night[..i].count(evidence => evidence.alert.id == id and is_unexplained(evidence))
    }

    invariant every j in 0..i {
      if is_unexplained(night[j]) {
        any alert in lists.new_alerts { alert.id == night[j].alert.id }
      }
    }

    invariant every entry in lists.known {
      entry.object.kind is :star or any j in 0..i {
        night[j].alert.exposure == entry.exposure
          and if decided[j] is :settled(choice) {
            choice.nearest.kind is :asteroid and choice.nearest.id == entry.object.id
          } else {
            decided[j] is :asteroid
              and night[j].asteroids.candidates[0].object.id == entry.object.id
          }
      }
    }

    evidence = night[i]
    match verdict {
      :new => lists.new_alerts.push(evidence.alert)
      :star => lists.known.push(known(evidence.alert, :star, evidence.stars))
      :asteroid => lists.known.push(known(evidence.alert, :asteroid, evidence.asteroids))
      :settled(choice) => lists.known.push(settled(evidence.alert, choice))
      :several_objects => lists.ambiguous.push(ambiguous(evidence, :several_objects))
      :shared_asteroid => lists.ambiguous.push(ambiguous(evidence, :shared_asteroid))
      :unchecked => lists.unchecked.push(unchecked(evidence))
      :in_doubt => lists.unchecked.push(in_doubt(evidence))
    }
  }

  lists
}

fn rank_new(alerts: [Alert], tolerance: Tolerance, by_light: ByLight?) -> FollowUpList {
  if by_light is some(asked) {
    return :lights(lights.rank(linking.link(alerts, asked.rules), asked.at))
  }

  leads = ranking.rank(alerts, tolerance)
  :alerts(List.filled_by(leads.size, i => follow_up(i + 1, leads[i])))
}

fn follow_up(rank: Int, lead: ranking.Lead) -> FollowUp {
  alert = lead.alert
  FollowUp {
    rank,
    alert: alert.id,
    ra: alert.ra,
    dec: alert.dec,
    magnitude: alert.magnitude,
    sightings: lead.sightings,
  }
}

fn known(alert: Alert, kind: ObjectKind, finding: Finding) -> Known {
  Known { alert: alert.id, exposure: alert.exposure, object: describe(kind, finding.candidates[0]) }
}

fn settled(alert: Alert, choice: Choice) -> Known {
  Known {
    alert: alert.id,
    exposure: alert.exposure,
    object: choice.nearest,
    passed_over: choice.passed_over,
  }
}

fn ambiguous(evidence: Evidence, reason: Doubt) -> Ambiguous {
  Ambiguous { alert: evidence.alert.id, reason, candidates: all_matches(evidence) }
}

fn unchecked(evidence: Evidence) -> Unchecked {
  Unchecked {
    alert: evidence.alert.id,
    stars: if evidence.stars.coverage is :gap(reason) { reason } else { none },
    asteroids: if evidence.asteroids.coverage is :gap(reason) { reason } else { none },
    candidates: all_matches(evidence),
  }
}

// Both services covered this alert, but an unchecked entry gives its reason under one of them. It
// goes under `asteroids`, since what's unknown is which alert an asteroid belongs to.
fn in_doubt(evidence: Evidence) -> Unchecked {
  Unchecked {
    ..unchecked(evidence),
    asteroids: "its nearest asteroid may also settle an unchecked alert",
  }
}

// One JSON object with a line for each entry, so that people and grep can read it too.
pub fn Report.text(self) -> Text {
  sections = [
    match @follow_up {
      :alerts(entries) => section("follow_up", entries)
      :lights(entries) => section("follow_up", entries)
    },
    section("ambiguous", @ambiguous),
    section("known", @known),
    section("unchecked", @unchecked),
  ]
  "\{\n{sections.join(",\n")}\n\}\n"
}

fn section<T: Json>(name: Str, entries: [T]) -> Text {
  if entries.is_empty() { return "  {json.quote(name)}: []" }

  lines = entries.map(entry => "    {json.encode(entry)}")
  "  {json.quote(name)}: [\n{lines.join(",\n")}\n  ]"
}
