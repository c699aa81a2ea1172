// Looks for vials to start today from parents in hand, before settling for a backup.
//
// Working backward sizes a batch for one day's needs, and so can miss a start whose offspring come
// early, or would serve several days. Once such a vial is in the log, the plan does make use of it.
// So each start is tried as if it were logged, and the plans are compared.
part of plan

// Combinations of starts multiply, and each takes a plan of its own, whose work goes by its crosses
// times its days. This much is a second or two, and some 1,000 plans of four crosses over 60 days.
const max_effort = 250_000

// Splits aims into groups that share no cross, so that a start only matters to its own group.
fn families(scheme: Scheme, aims: [Aim]) -> List<List<Aim>> {
  proved require are_sound(scheme, aims)
  claim every family in result { are_sound(scheme, family) }

  var labels = List.filled_by(scheme.crosses.size, cross => cross)
  for aim in aims {
    joined = Set.of(aim.lineage.map(cross => labels[cross]))
    for edit label in labels {
      if joined.has(label) { label = aim.lineage[0] }
    }
  }

  Set.of(aims.map(aim => labels[aim.lineage[0]]))
    .keys()
    .map(label => aims.filter(aim => labels[aim.lineage[0]] == label))
}

// Returns the vials to start today, if any, that no others beat. Past `max_effort`, it only
// builds on the best so far, and only for as long as one more vial improves on it.
fn best_starts(scheme: Scheme, today: Int, supplies: [Supply], aims: [Aim]) -> List<Batch> {
  proved require are_for(scheme, supplies) and are_sound(scheme, aims)

  crosses = Set.of(aims.flat_map(aim => copy aim.lineage))
    .filter(cross => started_today(scheme, today, supplies, [trial(cross, 1)]) is not none)
  if crosses.is_empty() { return [] }

  var best = plan_for(scheme, today, supplies, aims), chosen = List<Batch>()
  var tried: List<List<Batch>> = [[]]
  var tries_left = max_effort / aims.sum(aim => aim.lineage.size * (best.finishing_day(aim) + 1))
  for cross in crosses {
    for others in if tries_left > 0 { copy tried } else { [copy chosen] } {
      for vials in 1..best.vials() - others.sum(start => start.vials) {
        starts = others + [trial(cross, vials)]

        // A plan that's refused for its number of vials saves none.
        found = plan_after(scheme, today, supplies, aims, starts) catch _ { none }
        other = found else break
        tried.push(starts)
        tries_left -= 1
        if other.beats(best, aims) {
          best = other
          chosen = starts
        } else if tries_left <= 0 {
          break
        }
      }
    }
  }

  chosen.map(start => Batch { ..start, reason: reason_for(scheme, supplies, best, start.cross) })
}

// Vials to try starting today. They can only be given a reason once there's a plan.
fn trial(cross: Size, vials: Size) -> Batch { Batch { cross, day: 0, vials, reason: none } }

// Finds the first of a plan's needs that a cross would fall short of without new vials.
fn reason_for(scheme: Scheme, supplies: [Supply], plan: Plan, cross: Size) -> Reason? {
  keeps = scheme.crosses[cross].keeps
  var unspoken = Map.of(keeps, keep => (keep, supplies[keep]))
  for need in plan.needs.filter(each => keeps.has(each.keep)).sorted_by(each => each.day) {
    edit supply = unspoken[need.keep]
    usable = supply.usable_on(need.day)
    if usable < need.flies * fly { return Reason { need, expected: usable / fly } }
    supply.reserve(need.day, need.flies * fly)
  }

  none
}

// Says that a plan takes fewer vials than another, and makes no goal later.
fn Plan.beats(self, other: Plan, aims: [Aim]) -> Bool {
  @vials() < other.vials() and aims.all(aim => @finishing_day(aim) <= other.finishing_day(aim))
}

fn Plan.finishing_day(self, aim: Aim) -> Int {
  @needs.first_where(need => need.keep == aim.goals[0].keep)?.day
    else panic("a plan has a need for each of its goals")
}

// The plan that begins with some starts, or none if they can't be made today.
fn plan_after(
  scheme: Scheme,
  today: Int,
  supplies: [Supply],
  aims: [Aim],
  starts: [Batch],
) -> Plan? {
  proved require are_for(scheme, supplies) and are_sound(scheme, aims)
  claim if succeeds and result is some(plan) { plan.is_complete(scheme, today, supplies, aims) }

  head = try started_today(scheme, today, supplies, starts)
  var rest = copy supplies
  put_back(head.supplies, edit rest)
  prove head.plan.leaves(scheme, today, supplies, rest)
  later = plan_for(scheme, today, rest, aims)
  Plan { batches: merged(head.plan.batches + later.batches), needs: head.plan.needs + later.needs }
}

// It's none if there are too few parents, or a start would need the researcher on a day off.
fn started_today(scheme: Scheme, today: Int, supplies: [Supply], starts: [Batch]) -> Draft? {
  from scheme
  proved require are_for(scheme, supplies)
  claim if result is some(draft) { draft.is_complete(scheme, today, supplies, []) }

  keeps = List.filled_by(supplies.size, keep => keep)
  var draft = Draft {
    scheme,
    today,
    supplies: Map.of(keeps, keep => (Int(keep), supplies[keep])),
    unmet: [],
  }

  for start in starts {
    if not draft.start_today(start) { return none }
  }

  draft
}

fn Draft.start_today(edit self, start: Batch) -> Bool {
  proved require @spares_days_off()
  claim @has_provided(old self, start.cross, []) and @spares_days_off() and @unmet == old @unmet

  if start.vials > @vials_with_parents(@scheme.crosses[start.cross], 0)
      or not @scheme.can_start(@scheme.calendar, start.cross, @today) {
    return false
  }

  batch = Batch { ..start, day: 0 }
  @reserve(parents_of(@scheme, batch))
  @add(batch)
  true
}
