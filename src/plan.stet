// Decides which vials to start, and when. Days count from today, which is 0.
//
// The plan is made afresh from the log on every run, for one cross's goals after another. This file
// has what it promises, and its parts do the work:
// - finishing_day.stet chooses the day on which the goals are to be met.
// - draft.stet works backward from each day that's tried, to the vials that it would take.
// - head_start.stet looks for a start today that does better than a backup.
part draft, finishing_day, head_start, plan_proofs

import time { Date }
import ./budget {
  Span, all_days, given, is_collected_for, needed, one_vial_gives, one_vial_takes, taken,
}
import ./forecast
import ./holding { is_usable }
import ./lab { Lab }
import ./refusal { Refusal }
import ./scheme { Cross, Parent, Scheme }
import ./shortfall { NewVials, Shortfall }
import ./supply { Supply, fly }

// So many flies of a kept class are needed on a day.
pub data Need { keep: Size, day: Int, flies: Size }

// Why vials are started: without them, `need` would get only `expected` flies, which is too few.
pub data Reason { need: Need, expected: Int }

// Vials of one cross to start on one day. Only a head start can have no reason, since it's chosen
// for the vials that it saves, and not to meet a need.
pub data Batch { cross: Size, day: Int, vials: Size, reason: Reason? }

pub data Plan {
  batches: List<Batch> = [],

  // All that the plan counts on, both the goals that are still open and the parents of its batches.
  needs: List<Need> = [],
}

pub fn Plan.vials(self) -> Int { @batches.sum(batch => batch.vials) }

// So many flies of a kept class are wanted. It has no day until the plan chooses one.
data Goal { keep: Size, flies: Size }

// The open goals of one cross, which are planned together, and the crosses that they come from.
data Aim { goals: List<Goal>, lineage: List<Size> }

// Says that no vial is to be started in the past, and that the parents of each are among the needs.
pub spec fn Plan.has_parents(self, scheme: Scheme) -> Bool {
  (every batch in @batches { batch.day >= 0 })
    and every span: Span { taken(scheme, @batches, span) <= needed(@needs, span) }
}

// Says that no vial has to be started or cleared of its parents on a day off, and that no fly is
// needed on one, as a parent or for a goal.
pub spec fn Plan.spares_days_off(self, scheme: Scheme, today: Int) -> Bool {
  (every batch in @batches { scheme.is_workable(batch.cross, today + batch.day) })
    and are_on_working_days(scheme, today, @needs)
}

pub fn make(scheme: Scheme, lab: Lab, today: Date) -> Plan {
  claim if succeeds { result.has_parents(scheme) }
  claim if succeeds { result.spares_days_off(scheme, today.day_number()) }

  // Each goal that the flies in hand don't meet is among the needs too.
  claim if succeeds {
    every index, keep in scheme.keeps {
      if keep.goal is some(goal)
          and holding.total(holding.in_hand(scheme, lab, keep, today)) < goal {
        needed(result.needs, all_days(index)) >= goal
      }
    }
  }

  // The flies in hand, the forecast and the new vials are enough for all the needs, with no fly
  // counted twice, too old, or from the following generation.
  claim if succeeds {
    every span: Span {
      if span.keep < scheme.keeps.size {
        fly * needed(result.needs, span)
          <= given(scheme, today.day_number(), result.batches, span)
            + forecast.supply_of(scheme, lab, scheme.keeps[span.keep], today)
              .usable_within(span.first, span.last)
      }
    }
  }

  day = Int(today.day_number())
  supplies = scheme.keeps.map(keep => forecast.supply_of(scheme, lab, keep, today))
  aims = open_aims(scheme, lab, today)
  usual = plan_for(scheme, day, supplies, aims)
  if not usual.batches.any(batch => batch.is_backup(scheme, lab, today)) { return usual }

  var starts = List<Batch>()
  for family in families(scheme, aims) { starts += best_starts(scheme, day, supplies, family) }
  if starts.is_empty() { return usual }
  plan_after(scheme, day, supplies, aims, starts) else panic("these starts have been tried")
}

// Says whether an earlier vial of a batch's cross is finished or behind. That goes by the class
// that the batch is for, or by the cross's first if it has no reason.
pub fn Batch.is_backup(self, scheme: Scheme, lab: Lab, today: Date) -> Bool {
  cross = scheme.crosses[@cross]
  keep = scheme.keeps[@reason?.need.keep else cross.keeps[0]]
  lab.vials_of(cross)
    .any(vial => forecast.is_spent_or_behind(scheme.calendar, cross, keep, vial, today))
}

fn open_aims(scheme: Scheme, lab: Lab, today: Date) -> List<Aim> {
  claim are_sound(scheme, result)
  claim every index, keep in scheme.keeps {
    if keep.goal is some(goal) and holding.total(holding.in_hand(scheme, lab, keep, today)) < goal {
      any aim in result { aim.goals.has(Goal { keep: index, flies: goal }) }
    }
  }

  var aims = List<Aim>()
  for cross in 0..scheme.crosses.size {
    invariant every index, keep in scheme.keeps {
      if keep.cross < cross
          and keep.goal is some(goal)
          and holding.total(holding.in_hand(scheme, lab, keep, today)) < goal {
        any aim in aims { aim.goals.has(Goal { keep: index, flies: goal }) }
      }
    }

    goals = open_goals(scheme, lab, today, cross)
    if not goals.is_empty() { aims.push(Aim { goals, lineage: scheme.lineage(cross) }) }
  }

  aims
}

// Plans one aim after another, each from the flies that the earlier ones have left.
fn plan_for(scheme: Scheme, today: Int, forecasts: [Supply], aims: [Aim]) -> Plan {
  proved require are_for(scheme, forecasts) and are_sound(scheme, aims)
  claim if succeeds { result.is_complete(scheme, today, forecasts, aims) }

  var supplies = copy forecasts
  var plan = Plan {}
  for at, aim in aims {
    // Each of the plan's claims holds of the aims that have been planned so far.
    invariant are_for(scheme, supplies) and plan.has_parents(scheme)
    invariant plan.spares_days_off(scheme, today)  // So does the one on days off.
    invariant plan.leaves(scheme, today, forecasts, supplies)
    invariant plan.meets(aims[..at])

    search = Search { scheme, today, supplies, aim }
    Draft { plan: more, supplies: unspent, .. } = search.winner().draft
    spec before = supplies
    put_back(unspent, edit supplies)
    prove more.leaves(scheme, today, before, supplies)
    plan.batches.extend(more.batches)
    plan.needs.extend(more.needs)
  }

  plan.batches = merged(plan.batches)
  plan
}

// Hands on what a draft has left, for the goals that follow.
fn put_back(unspent: Map<Int, Supply>, edit supplies: List<Supply>) {
  claim supplies.size == old supplies.size
  claim every index, supply in supplies {
    supply == (unspent.get(index) else (old supplies)[index])
  }

  for keep, rest in unspent {
    invariant every index, supply in supplies {
      supply
        == if unspent.has(index) and not _rest.has(index) {
          unspent[index]
        } else {
          (old supplies)[index]
        }
    }

    supplies[keep] = rest
  }
}

// Puts batches in order of day, with one for each cross on each day.
fn merged(batches: [Batch]) -> List<Batch> {
  claim every batch in result {
    batches.any(each => each.day == batch.day and each.cross == batch.cross)
  }

  claim every scheme: Scheme {
    every span: Span {
      taken(scheme, result, span) == taken(scheme, batches, span) and every today: Int {
        given(scheme, today, result, span) == given(scheme, today, batches, span)
      }
    }
  }

  ordered = batches.sorted_by(batch => (batch.day, batch.cross))
  var found = List<Batch>()
  for at, batch in ordered {
    invariant every each in found {
      batches.any(other => other.day == each.day and other.cross == each.cross)
    }

    invariant every scheme: Scheme {
      every span: Span {
        taken(scheme, found, span) == taken(scheme, ordered[..at], span)
      }
    }

    invariant every scheme: Scheme {
      every span: Span {
        every today: Int {
          given(scheme, today, found, span) == given(scheme, today, ordered[..at], span)
        }
      }
    }

    if found.last() is some(last) and last.day == batch.day and last.cross == batch.cross {
      found[found.size - 1].vials += batch.vials
    } else {
      found.push(batch)
    }
  }

  found
}

fn open_goals(scheme: Scheme, lab: Lab, today: Date, cross: Size) -> List<Goal> {
  claim every goal in result {
    goal.keep < scheme.keeps.size and scheme.keeps[goal.keep].cross == cross
  }

  claim every index, keep in scheme.keeps {
    if keep.cross == cross
        and keep.goal is some(goal)
        and holding.total(holding.in_hand(scheme, lab, keep, today)) < goal {
      result.has(Goal { keep: index, flies: goal })
    }
  }

  scheme.crosses[cross].keeps.filter_map(index => {
    keep = scheme.keeps[index]
    goal = try keep.goal
    if holding.total(holding.in_hand(scheme, lab, keep, today)) >= goal { return none }
    Goal { keep: index, flies: goal }
  })
}
