// Decides which vials to start, and when. Days count from today, which is 0.
//
// The plan is made afresh from the log on every run. For each end product, it tries one finishing
// day after another, and works backward from it: whatever the present vials won't give has to come
// from new ones, whose parents are needed in turn. The first day that needs no vial to be started
// in the past is the plan. So the slower side of a cross starts first, and a shortfall restarts as
// many generations as it has to.
import time { Date }
import ./forecast
import ./holding
import ./lab { Lab }
import ./refusal { Refusal }
import ./scheme { Cross, Scheme }
import ./supply { Supply, fly }

// With few offspring to each parent, the vials multiply with every generation back.
const max_vials = 100_000

// So many flies of a kept class are needed on a day.
pub data Need { keep: Size, day: Int, flies: Int }

// Vials of one cross to start on one day. Without them, `need` would get only `expected` flies.
pub data Batch { cross: Size, day: Int, vials: Int, need: Need, expected: Int }

pub data Plan {
  batches: List<Batch> = [],

  // All that the plan counts on, both the goals that are still open and the parents of its batches.
  needs: List<Need> = [],
}

pub fn Plan.vials(self) -> Int { @batches.sum(batch => batch.vials) }

// A plan in the making, and the flies of each kept class that it hasn't yet spoken for.
type Draft {
  scheme: read Scheme,
  supplies: Map<Int, Supply>,
  unmet: List<Need>,
  plan: Plan = Plan {},
}

pub fn make(scheme: Scheme, lab: Lab, today: Date) -> Plan {
  var supplies = scheme.keeps.map(keep => forecast.supply_of(scheme, lab, keep, today))
  var plan = Plan {}
  for index in 0..scheme.crosses.size {
    goals = open_goals(scheme, lab, today, index)
    if goals.is_empty() { continue }

    draft = soonest(scheme, supplies, scheme.lineage(index), goals)
    for keep, left in draft.supplies { supplies[keep] = left }
    plan.batches.extend(draft.plan.batches)
    plan.needs.extend(draft.plan.needs)
  }

  plan.batches = merged(plan.batches)
  plan
}

// Puts batches in order of day, with one for each cross on each day.
fn merged(batches: [Batch]) -> List<Batch> {
  ordered = batches.sorted_by(batch => (batch.day, batch.cross))
  ordered
    .chunks_by(batch => (batch.day, batch.cross))
    .map(same => Batch { ..same[0], vials: same.sum(batch => batch.vials) })
}

fn open_goals(scheme: Scheme, lab: Lab, today: Date, cross: Size) -> List<Need> {
  scheme.crosses[cross].keeps.filter_map(index => {
    keep = scheme.keeps[index]
    goal = try keep.goal
    if holding.total(holding.in_hand(scheme, lab, keep, today)) >= goal { return none }
    Need { keep: index, day: 0, flies: goal }
  })
}

// Finds the first day that works if flies that are on their way are waited for. That search ends,
// since a day that's far enough off leaves time to start the whole lineage afresh.
//
// Waiting is meant to save vials, but it doesn't when the flies trickle in too slowly to be used
// together. So an earlier day wins if it takes no more vials.
fn soonest(scheme: Scheme, supplies: [Supply], lineage: [Size], goals: [Need]) -> Draft {
  var day = 0
  loop {
    if draft_for(scheme, supplies, lineage, goals, day, may_wait: true) is some(patient) {
      for earlier in 0..day {
        hasty = draft_for(scheme, supplies, lineage, goals, earlier, may_wait: false) else continue
        if hasty.plan.vials() <= patient.plan.vials() { return hasty }
      }

      return patient
    }

    day += 1
  }
}

fn draft_for(
  scheme: Scheme,
  supplies: [Supply],
  lineage: [Size],
  goals: [Need],
  day: Int,
  may_wait: Bool,
) -> Draft? {
  keeps = lineage.flat_map(cross => copy scheme.crosses[cross].keeps)
  var draft = Draft {
    scheme,
    supplies: Map.of(keeps, keep => (Int(keep), supplies[keep])),
    unmet: goals.map(goal => Need { ..goal, day }),
  }

  if draft.work_back(lineage, may_wait) { draft } else { none }
}

// Each cross is reached after all those that use its offspring, so its needs are complete by then.
fn Draft.work_back(edit self, lineage: [Size], may_wait: Bool) -> Bool {
  for cross in lineage {
    keeps = @scheme.crosses[cross].keeps
    all = @unmet.filter(need => keeps.has(need.keep))
    @unmet.retain(need => not keeps.has(need.keep))
    var days = all.map(need => need.day).sorted()
    days.dedup()

    // Only the first day may wait for flies. A later one could wait forever on this draft's own
    // vials, which move along with the finishing day.
    for day in days {
      if not @provide(cross, total_on(day, all), may_wait and day == days[0]) { return false }
    }
  }

  true
}

// Returns one need for each class that's needed on the day.
fn total_on(day: Int, needs: [Need]) -> List<Need> {
  var flies_by_keep = Map<Size, Int>()
  for need in needs {
    if need.day == day { flies_by_keep.get_or_insert(need.keep, 0) += need.flies }
  }

  flies_by_keep.map((keep, flies) => Need { keep, day, flies })
}

// Meets one day's needs from a cross with the fewest new vials, or says that the day is too soon.
// With `may_wait`, it makes do with the offspring and the parents that are already on their way.
fn Draft.provide(edit self, cross: Size, needs: [Need], may_wait: Bool) -> Bool {
  batch = needs.map(need => @batch_for(cross, need, may_wait)).max_by(each => each.vials)
    else panic("a day is only provided for if it has a need")
  if batch.vials > max_vials {
    name = @scheme.crosses[cross].name
    fail Refusal { message: "{name} would need over {max_vials} vials, so check the yields" }
  }

  started = if may_wait { @start_as_parents_come(batch) } else { 0 }
  rest = Batch { ..batch, vials: batch.vials - started }
  if rest.vials > 0 and not @start_just_in_time(rest, needs) { return false }
  if not needs.all(need => @shortage(need) <= 0) { return false }

  for need in needs { @reserve(need) }
  true
}

fn Draft.reserve(edit self, need: Need) {
  @supplies[need.keep].reserve(need.day, need.flies * fly)
  @plan.needs.push(need)
}

// Sizes a batch for one need. No vial is started just to beat flies that are already on their way.
fn Draft.batch_for(self, cross: Size, need: Need, may_wait: Bool) -> Batch {
  supply = @supplies[need.keep]
  expected = if may_wait { supply.peak_from(need.day) } else { supply.usable_on(need.day) }
  per_vial = @new_vial_gives(need.keep, @scheme.crosses[cross].temperature.last_day())
  vials = max(need.flies * fly - expected, 0).ceil_div(per_vial)
  Batch { cross, day: need.day, vials, need, expected: expected / fly }
}

fn Draft.shortage(self, need: Need) -> Int {
  need.flies * fly - @supplies[need.keep].usable_on(need.day)
}

fn Draft.rate(self, keep: Size) -> Int {
  cross = @scheme.crosses[@scheme.keeps[keep].cross]
  forecast.planned_rate(cross, @scheme.keeps[keep], cross.temperature)
}

// How much of a class from a new vial is usable when that vial reaches an age.
fn Draft.new_vial_gives(self, keep: Size, age: Int) -> Int {
  temperature = @scheme.crosses[@scheme.keeps[keep].cross].temperature
  var days = 0
  for collected in temperature.usual_day..=temperature.last_day() {
    if @supplies[keep].is_usable(collected, age) { days += 1 }
  }

  days * @rate(keep)
}

// Starts what it can of a batch with parents that are in hand or on their way, rather than let them
// grow old waiting for the rest. Returns how many vials that is.
fn Draft.start_as_parents_come(edit self, batch: Batch) -> Int {
  cross = @scheme.crosses[batch.cross]
  due = batch.need.day

  // Offspring that have to stay young mustn't come long before they're due.
  first = if @supplies[batch.need.keep].hold_days is some(hold_days) {
    max(due - min(cross.temperature.last_day(), cross.temperature.usual_day + hold_days), 0)
  } else {
    0
  }

  var started = 0
  for day in first..=due - cross.temperature.usual_day {
    vials = min(batch.vials - started, @vials_with_parents(cross, day))
    if vials == 0 { continue }

    early = Batch { ..batch, day, vials }
    for need in parents_of(cross, early) { @reserve(need) }
    @add(early)
    started += vials
  }

  started
}

// A cross of two stocks has no parents to wait for, and so no reason to start early.
fn Draft.vials_with_parents(self, cross: Cross, day: Int) -> Int {
  cross.parents()
      .filter_map(parent => @supplies[try parent.keep].usable_on(day) / (parent.count * fly))
      .min()
    else 0
}

// Puts a batch on the last day that meets the needs, so that its flies wait as little as they can.
fn Draft.start_just_in_time(edit self, batch: Batch, needs: [Need]) -> Bool {
  cross = @scheme.crosses[batch.cross]
  due = batch.need.day
  for age in cross.temperature.usual_day..=min(cross.temperature.last_day(), due) {
    if needs.all(need => batch.vials * @new_vial_gives(need.keep, age) >= @shortage(need)) {
      timed = Batch { ..batch, day: due - age }
      @unmet.extend(parents_of(cross, timed))
      @add(timed)
      return true
    }
  }

  false
}

fn Draft.add(edit self, batch: Batch) {
  cross = @scheme.crosses[batch.cross]
  for keep in cross.keeps {
    amount = batch.vials * @rate(keep)
    for age in cross.temperature.usual_day..=cross.temperature.last_day() {
      @supplies[keep].add(batch.day + age, amount)
    }
  }

  @plan.batches.push(batch)
}

fn parents_of(cross: Cross, batch: Batch) -> List<Need> {
  cross.parents().filter_map(parent => {
    Need { keep: try parent.keep, day: batch.day, flies: batch.vials * parent.count }
  })
}
