// The terms of report.stet's claims.
part of report

spec fn is_unexplained(evidence: Evidence) -> Bool {
  evidence.stars.coverage is :full
    and evidence.stars.candidates.is_empty()
    and evidence.asteroids.coverage is :full
    and evidence.asteroids.candidates.is_empty()
}

spec fn is_double_booked(a: Known, b: Known) -> Bool {
  a.object.kind is :asteroid
    and b.object.kind is :asteroid
    and a.object.id == b.object.id
    and a.exposure == b.exposure
}

pub spec fn Report.times_listed(self, id: Str) -> Int {
  times_new = match @follow_up {
    :alerts(entries) => entries.count(entry => entry.alert == id)
    :lights(entries) => lights.times_named(entries, id)
  }

  times_new
    + @ambiguous.count(entry => entry.alert == id)
    + @known.count(entry => entry.alert == id)
    + @unchecked.count(entry => entry.alert == id)
}

spec fn Lists.times_listed(self, id: Str) -> Int {
  @new_alerts.count(alert => alert.id == id)
    + @ambiguous.count(entry => entry.alert == id)
    + @known.count(entry => entry.alert == id)
    + @unchecked.count(entry => entry.alert == id)
}

spec fn FollowUp.points_at(self, alert: Alert) -> Bool {
  @alert == alert.id and identical((@ra, @dec, @magnitude), (alert.ra, alert.dec, alert.magnitude))
}

spec fn Known.is_right_for(self, night: [Evidence], i: Int) -> Bool {
  require 0 <= i < night.size

  evidence = night[i]
  is_only_fit = match @object.kind {
    :star => has_counts(evidence, 1, 0) and @object.id == evidence.stars.candidates[0].object.id
    :asteroid =>
      has_counts(evidence, 0, 1) and @object.id == evidence.asteroids.candidates[0].object.id
  }

  @alert == evidence.alert.id
    and @exposure == evidence.alert.exposure
    and is_covered(evidence)
    and is_only_fit
    and @passed_over is none
    and not is_contested(night, i)
}

spec fn Known.is_settled_for(self, night: [Evidence], i: Int) -> Bool {
  require 0 <= i < night.size

  evidence = night[i]
  @alert == evidence.alert.id
    and @exposure == evidence.alert.exposure
    and is_covered(evidence)
    and @passed_over is some(others)
    and not others.is_empty()
    and settling.is_nearest(@object, others, evidence)
    and not settling.is_as_near_another(@object, night, i)
}

spec fn Ambiguous.is_right_for(self, night: [Evidence], i: Int) -> Bool {
  require 0 <= i < night.size

  is_true_reason = match @reason {
    :shared_asteroid => is_contested(night, i)
    :several_objects => @candidates.size > 1 and not is_contested(night, i)
  }

  @alert == night[i].alert.id
    and is_covered(night[i])
    and lists_all(@candidates, night[i])
    and is_true_reason
}

spec fn tells(reason: Text?, coverage: Coverage) -> Bool {
  match coverage {
    :full => reason is none
    :gap(why) => reason == why
  }
}

spec fn Unchecked.is_right_for(self, evidence: Evidence) -> Bool {
  @alert == evidence.alert.id
    and not is_covered(evidence)
    and tells(@stars, evidence.stars.coverage)
    and tells(@asteroids, evidence.asteroids.coverage)
    and lists_all(@candidates, evidence)
}

spec fn Unchecked.is_in_doubt_for(self, evidence: Evidence, night: [Evidence]) -> Bool {
  @alert == evidence.alert.id
    and is_covered(evidence)
    and night.any(other => not is_covered(other))
    and @candidates.size > 1
    and @stars is none
    and @asteroids is not none
    and lists_all(@candidates, evidence)
}

// The entry's ids are those of some of the night's alerts, no two of which share an exposure.
spec fn names_each_exposure_once(entry: lights.Entry, night: [Evidence]) -> Bool {
  any light: Light {
    entry.names(light)
      and lights.has_one_per_exposure(light.alerts)
      and every alert in light.alerts {
        any evidence in night { identical(evidence.alert, alert) }
      }
  }
}
