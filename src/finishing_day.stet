// Chooses the day on which an aim's goals are to be met.
part of plan

// How many more finishing days are tried for one that saves a vial, when there are days off.
// That covers a week's pattern of days off, and the time that a slow vial takes to give its flies.
const days_to_compare = 14

// With days off, how many vials a goal takes depends on where they fall among all of its crosses,
// even if each batch is as small as it can be. So a later day wins if it saves a vial.
fn thriftiest(
  scheme: Scheme,
  today: Int,
  supplies: [Supply],
  lineage: [Size],
  goals: [Goal],
) -> Draft {
  from scheme
  proved require are_for(scheme, supplies)
    and scheme.is_lineage(lineage)
    and are_given_by(scheme, goals, lineage)
  claim if succeeds { result.is_complete(scheme, today, supplies, goals) }

  var best = soonest(scheme, today, supplies, lineage, goals)
  var day = best.finishing_day
  reaches_a_day_off = scheme.calendar.working_days(today, today + day) <= day
  if not reaches_a_day_off { return best }

  while day < best.finishing_day + days_to_compare {
    day += 1
    for may_wait in [true, false] {
      // A day that's refused for its number of vials saves none.
      found = draft_for(scheme, today, supplies, lineage, goals, day, may_wait) catch _ { none }
      if found is some(later) and later.plan.vials() < best.plan.vials() { best = later }
    }
  }

  best
}

// Waiting for flies that are on their way is meant to save vials, but it doesn't when they trickle
// in too slowly to be used together. So an earlier day wins if it takes no more vials.
fn soonest(
  scheme: Scheme,
  today: Int,
  supplies: [Supply],
  lineage: [Size],
  goals: [Goal],
) -> Draft {
  from scheme
  proved require are_for(scheme, supplies)
    and scheme.is_lineage(lineage)
    and are_given_by(scheme, goals, lineage)
  claim if succeeds { result.is_complete(scheme, today, supplies, goals) }

  patient = soonest_patient(scheme, today, supplies, lineage, goals)
  for day in 0..patient.finishing_day {
    found = draft_for(scheme, today, supplies, lineage, goals, day, may_wait: false) catch refusal {
      if scheme.calendar.has_days_off() { continue }
      fail refusal
    }

    if found is some(hasty) and hasty.plan.vials() <= patient.plan.vials() { return hasty }
  }

  patient
}

// Finds the first day that works if flies that are on their way are waited for. That search ends,
// since a day that's far enough off leaves time to start the whole lineage afresh.
//
// If days off cost that draft vials, or take it over the limit, a later day may fit around them.
fn soonest_patient(
  scheme: Scheme,
  today: Int,
  supplies: [Supply],
  lineage: [Size],
  goals: [Goal],
) -> Draft {
  from scheme
  proved require are_for(scheme, supplies)
    and scheme.is_lineage(lineage)
    and are_given_by(scheme, goals, lineage)
  claim if succeeds { result.is_complete(scheme, today, supplies, goals) }

  var best: Draft? = none, misses = 0, day = 0
  loop {
    invariant if best is some(draft) { draft.is_complete(scheme, today, supplies, goals) }

    found = draft_for(scheme, today, supplies, lineage, goals, day, may_wait: true) catch refusal {
      misses += 1
      if best is none and (misses > days_to_compare or not scheme.calendar.has_days_off()) {
        fail refusal
      }

      none
    }

    if found is some(draft) {
      if best is some(earlier) and earlier.plan.vials() <= draft.plan.vials() {
        misses += 1
      } else {
        best = draft
        misses = 0
      }
    }

    if best is some(draft) and (not draft.has_extra_vials or misses >= days_to_compare) {
      return draft
    }

    day += 1
  }
}
