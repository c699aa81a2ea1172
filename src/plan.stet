// Decides which vials to start, and when. Days count from today, which is 0.
//
// The plan is made afresh from the log on every run. For each end product, it tries one finishing
// day after another, and works backward from it: whatever the present vials won't give has to come
// from new ones, whose parents are needed in turn. The first day that needs no vial to be started
// in the past is the plan. So the slower side of a cross starts first, and a shortfall restarts as
// many generations as it has to. shortfall.stet fits each batch around the days off, and
// head_start.stet looks for a start today that does better than a backup.
part head_start, plan_proofs

import time { Date }
import ./budget {
  Span, all_days, given, is_collected_for, needed, one_vial_gives, one_vial_takes, taken,
}
import ./forecast
import ./holding
import ./lab { Lab }
import ./refusal { Refusal }
import ./scheme { Cross, Parent, Scheme }
import ./shortfall { Shortfall, Start }
import ./supply { Supply, fly, is_usable }

// With few offspring to each parent, the vials multiply with every generation back.
const max_vials = 100_000

// How many more finishing days are tried for one that saves a vial, when there are days off.
// That covers a week's pattern of days off, and the time that a slow vial takes to give its flies.
const days_to_compare = 14

// So many flies of a kept class are needed on a day.
pub data Need { keep: Size, day: Int, flies: Size }

// Vials of one cross to start on one day. Without them, `need` would get only `expected` flies.
pub data Batch { cross: Size, day: Int, vials: Size, need: Need, expected: Int }

pub data Plan {
  batches: List<Batch> = [],

  // All that the plan counts on, both the goals that are still open and the parents of its batches.
  needs: List<Need> = [],
}

pub fn Plan.vials(self) -> Int { @batches.sum(batch => batch.vials) }

// The open goals of one cross, which are planned together, and the crosses that they come from.
data Aim { goals: List<Need>, lineage: List<Size> }

// A plan in the making, and the flies of each kept class that it hasn't yet spoken for.
type Draft {
  scheme: read Scheme,
  today: Int,  // This is a day's number, as the calendar takes it.
  finishing_day: Int,
  supplies: Map<Int, Supply>,
  unmet: List<Need>,
  plan: Plan = Plan {},
  has_extra_vials: Bool = false,  // Says whether a batch would be smaller without days off.
}
  claim every index, supply in @supplies {
    0 <= index < @scheme.keeps.size and supply.hold_days == @scheme.max_age(@scheme.keeps[index])
  }

// Says that no vial is to be started in the past, and that the parents of each are among the needs.
pub spec fn Plan.has_parents(self, scheme: Scheme) -> Bool {
  (every batch in @batches { batch.day >= 0 })
    and every span: Span { taken(scheme, @batches, span) <= needed(@needs, span) }
}

// Says that no vial has to be started or cleared of its parents on a day off, and that no fly is
// needed on one, as a parent or for a goal.
pub spec fn Plan.spares_days_off(self, scheme: Scheme, today: Int) -> Bool {
  (every batch in @batches { scheme.is_workable(batch.cross, today + batch.day) })
    and are_on_working_days(scheme, today, @needs)
}

pub fn make(scheme: Scheme, lab: Lab, today: Date) -> Plan {
  claim if succeeds { result.has_parents(scheme) }
  claim if succeeds { result.spares_days_off(scheme, today.day_number()) }

  // Each goal that the flies in hand don't meet is among the needs too.
  claim if succeeds {
    every index, keep in scheme.keeps {
      if keep.goal is some(goal)
          and holding.total(holding.in_hand(scheme, lab, keep, today)) < goal {
        needed(result.needs, all_days(index)) >= goal
      }
    }
  }

  // The flies in hand, the forecast and the new vials are enough for all the needs, with no fly
  // counted twice, too old, or from the following generation.
  claim if succeeds {
    every span: Span {
      if span.keep < scheme.keeps.size {
        fly * needed(result.needs, span)
          <= given(scheme, today.day_number(), result.batches, span)
            + forecast.supply_of(scheme, lab, scheme.keeps[span.keep], today)
              .usable_within(span.first, span.last)
      }
    }
  }

  day = Int(today.day_number())
  supplies = scheme.keeps.map(keep => forecast.supply_of(scheme, lab, keep, today))
  aims = open_aims(scheme, lab, today)
  usual = plan_for(scheme, day, supplies, aims)
  if not usual.batches.any(batch => batch.is_backup(scheme, lab, today)) { return usual }

  var starts = List<Batch>()
  for family in families(scheme, aims) { starts += best_starts(scheme, day, supplies, family) }
  if starts.is_empty() { return usual }
  plan_after(scheme, day, supplies, aims, starts) else panic("these starts have been tried")
}

// Says whether an earlier vial of a batch's cross is finished or behind.
pub fn Batch.is_backup(self, scheme: Scheme, lab: Lab, today: Date) -> Bool {
  cross = scheme.crosses[@cross]
  keep = scheme.keeps[@need.keep]
  lab.vials_of(cross)
    .any(vial => forecast.is_spent_or_behind(scheme.calendar, cross, keep, vial, today))
}

fn open_aims(scheme: Scheme, lab: Lab, today: Date) -> List<Aim> {
  claim are_sound(scheme, result)
  claim every index, keep in scheme.keeps {
    if keep.goal is some(goal) and holding.total(holding.in_hand(scheme, lab, keep, today)) < goal {
      any aim in result { aim.goals.has(Need { keep: index, day: 0, flies: goal }) }
    }
  }

  var aims = List<Aim>()
  for cross in 0..scheme.crosses.size {
    invariant every index, keep in scheme.keeps {
      if keep.cross < cross
          and keep.goal is some(goal)
          and holding.total(holding.in_hand(scheme, lab, keep, today)) < goal {
        any aim in aims { aim.goals.has(Need { keep: index, day: 0, flies: goal }) }
      }
    }

    goals = open_goals(scheme, lab, today, cross)
    if not goals.is_empty() { aims.push(Aim { goals, lineage: scheme.lineage(cross) }) }
  }

  aims
}

// Plans one aim after another, each from the flies that the earlier ones have left.
fn plan_for(scheme: Scheme, today: Int, forecasts: [Supply], aims: [Aim]) -> Plan {
  proved require are_for(scheme, forecasts) and are_sound(scheme, aims)
  claim if succeeds { result.is_complete(scheme, today, forecasts, aims) }

  var supplies = copy forecasts
  var plan = Plan {}
  for at, aim in aims {
    // Each of the plan's claims holds of the aims that have been planned so far.
    invariant are_for(scheme, supplies) and plan.has_parents(scheme)
    invariant plan.spares_days_off(scheme, today)  // So does the one on days off.
    invariant plan.leaves(scheme, today, forecasts, supplies)
    invariant plan.meets(aims[..at])

    draft = thriftiest(scheme, today, supplies, aim.lineage, aim.goals)
    spec before = supplies
    draft.put_back(edit supplies)
    prove draft.plan.leaves(scheme, today, before, supplies)
    plan.batches.extend(draft.plan.batches)
    plan.needs.extend(draft.plan.needs)
  }

  plan.batches = merged(plan.batches)
  plan
}

// Hands on what a draft has left, for the goals that follow.
fn Draft.put_back(self, edit supplies: List<Supply>) {
  claim supplies.size == old supplies.size
  claim every index, supply in supplies {
    supply == (@supplies.get(index) else (old supplies)[index])
  }

  for keep, rest in @supplies {
    invariant every index, supply in supplies {
      supply
        == if @supplies.has(index) and not _rest.has(index) {
          @supplies[index]
        } else {
          (old supplies)[index]
        }
    }

    supplies[keep] = rest
  }
}

// Puts batches in order of day, with one for each cross on each day.
fn merged(batches: [Batch]) -> List<Batch> {
  claim every batch in result {
    batches.any(each => each.day == batch.day and each.cross == batch.cross)
  }

  claim every scheme: Scheme {
    every span: Span {
      taken(scheme, result, span) == taken(scheme, batches, span) and every today: Int {
        given(scheme, today, result, span) == given(scheme, today, batches, span)
      }
    }
  }

  ordered = batches.sorted_by(batch => (batch.day, batch.cross))
  var found = List<Batch>()
  for at, batch in ordered {
    invariant every each in found {
      batches.any(other => other.day == each.day and other.cross == each.cross)
    }

    invariant every scheme: Scheme {
      every span: Span {
        taken(scheme, found, span) == taken(scheme, ordered[..at], span)
      }
    }

    invariant every scheme: Scheme {
      every span: Span {
        every today: Int {
          given(scheme, today, found, span) == given(scheme, today, ordered[..at], span)
        }
      }
    }

    if found.last() is some(last) and last.day == batch.day and last.cross == batch.cross {
      found[found.size - 1].vials += batch.vials
    } else {
      found.push(batch)
    }
  }

  found
}

fn open_goals(scheme: Scheme, lab: Lab, today: Date, cross: Size) -> List<Need> {
  claim every need in result {
    need.keep < scheme.keeps.size and scheme.keeps[need.keep].cross == cross
  }

  claim every index, keep in scheme.keeps {
    if keep.cross == cross
        and keep.goal is some(goal)
        and holding.total(holding.in_hand(scheme, lab, keep, today)) < goal {
      result.has(Need { keep: index, day: 0, flies: goal })
    }
  }

  scheme.crosses[cross].keeps.filter_map(index => {
    keep = scheme.keeps[index]
    goal = try keep.goal
    if holding.total(holding.in_hand(scheme, lab, keep, today)) >= goal { return none }
    Need { keep: index, day: 0, flies: goal }
  })
}

// With days off, how many vials a goal takes depends on where they fall among all of its crosses,
// even if each batch is as small as it can be. So a later day wins if it saves a vial.
fn thriftiest(
  scheme: Scheme,
  today: Int,
  supplies: [Supply],
  lineage: [Size],
  goals: [Need],
) -> Draft {
  from scheme
  proved require are_for(scheme, supplies)
    and scheme.is_lineage(lineage)
    and are_from(scheme, goals, lineage)
  claim if succeeds { result.is_complete(scheme, today, supplies, goals) }

  var best = soonest(scheme, today, supplies, lineage, goals)
  var day = best.finishing_day
  reaches_a_day_off = scheme.calendar.working_days(today, today + day) <= day
  if not reaches_a_day_off { return best }

  while day < best.finishing_day + days_to_compare {
    day += 1
    for may_wait in [true, false] {
      // A day that's refused for its number of vials saves none.
      found = draft_for(scheme, today, supplies, lineage, goals, day, may_wait) catch _ { none }
      if found is some(later) and later.plan.vials() < best.plan.vials() { best = later }
    }
  }

  best
}

// Waiting for flies that are on their way is meant to save vials, but it doesn't when they trickle
// in too slowly to be used together. So an earlier day wins if it takes no more vials.
fn soonest(
  scheme: Scheme,
  today: Int,
  supplies: [Supply],
  lineage: [Size],
  goals: [Need],
) -> Draft {
  from scheme
  proved require are_for(scheme, supplies)
    and scheme.is_lineage(lineage)
    and are_from(scheme, goals, lineage)
  claim if succeeds { result.is_complete(scheme, today, supplies, goals) }

  patient = soonest_patient(scheme, today, supplies, lineage, goals)
  for day in 0..patient.finishing_day {
    found = draft_for(scheme, today, supplies, lineage, goals, day, may_wait: false) catch refusal {
      if scheme.calendar.has_days_off() { continue }
      fail refusal
    }

    if found is some(hasty) and hasty.plan.vials() <= patient.plan.vials() { return hasty }
  }

  patient
}

// Finds the first day that works if flies that are on their way are waited for. That search ends,
// since a day that's far enough off leaves time to start the whole lineage afresh.
//
// If days off cost that draft vials, or take it over the limit, a later day may fit around them.
fn soonest_patient(
  scheme: Scheme,
  today: Int,
  supplies: [Supply],
  lineage: [Size],
  goals: [Need],
) -> Draft {
  from scheme
  proved require are_for(scheme, supplies)
    and scheme.is_lineage(lineage)
    and are_from(scheme, goals, lineage)
  claim if succeeds { result.is_complete(scheme, today, supplies, goals) }

  var best: Draft? = none, misses = 0, day = 0
  loop {
    invariant if best is some(draft) { draft.is_complete(scheme, today, supplies, goals) }

    found = draft_for(scheme, today, supplies, lineage, goals, day, may_wait: true) catch refusal {
      misses += 1
      if best is none and (misses > days_to_compare or not scheme.calendar.has_days_off()) {
        fail refusal
      }

      none
    }

    if found is some(draft) {
      if best is some(earlier) and earlier.plan.vials() <= draft.plan.vials() {
        misses += 1
      } else {
        best = draft
        misses = 0
      }
    }

    if best is some(draft) and (not draft.has_extra_vials or misses >= days_to_compare) {
      return draft
    }

    day += 1
  }
}

fn draft_for(
  scheme: Scheme,
  today: Int,
  supplies: [Supply],
  lineage: [Size],
  goals: [Need],
  day: Int,
  may_wait: Bool,
) -> Draft? {
  from scheme
  proved require are_for(scheme, supplies)
    and scheme.is_lineage(lineage)
    and are_from(scheme, goals, lineage)
  claim if succeeds and result is some(draft) { draft.is_complete(scheme, today, supplies, goals) }

  if not scheme.calendar.is_working(today + day) { return none }

  keeps = lineage.flat_map(cross => copy scheme.crosses[cross].keeps)
  var draft = Draft {
    scheme,
    today,
    finishing_day: day,
    supplies: Map.of(keeps, keep => (Int(keep), supplies[keep])),
    unmet: goals.map(goal => Need { ..goal, day }),
  }

  spec first = draft
  prove every span: Span {
    if span.keep < supplies.size {
      first.drawn(span)
        == if first.supplies.has(span.keep) {
          supplies[span.keep].usable_within(span.first, span.last)
        } else {
          0
        }
    }
  }

  prove every goal in goals { needed(first.unmet, all_days(goal.keep)) >= goal.flies }
  if not draft.work_back(lineage, may_wait) { return none }

  prove every span: Span {
    needed(draft.plan.needs, span)
      == taken(scheme, draft.plan.batches, span) + needed(first.unmet, span)
  }

  draft
}

// Each cross is reached after all those that use its offspring, so its needs are complete by then.
fn Draft.work_back(edit self, lineage: [Size], may_wait: Bool) -> Bool {
  proved require @scheme.is_lineage(lineage) and are_from(@scheme, @unmet, lineage)
  proved require @spares_days_off()
  claim if succeeds and result { @spares_days_off() }
  claim if succeeds and result { @follows(old self) and @unmet.is_empty() }
  claim if succeeds and result {
    every span: Span { @owed(span) == (old self).owed(span) }
  }

  for at, cross in lineage {
    invariant @spares_days_off()
    invariant @follows(old self) and are_from(@scheme, @unmet, lineage[at..])
    invariant every span: Span { @owed(span) == (old self).owed(span) }

    keeps = @scheme.crosses[cross].keeps
    spec before = self
    all = @unmet.filter(need => keeps.has(need.keep))
    @unmet.retain(need => not keeps.has(need.keep))
    prove every span: Span {
      needed(@unmet, span) + needed(all, span) == needed(before.unmet, span)
    }

    prove are_from(@scheme, @unmet, lineage[at + 1..])
    prove every index, keep in @scheme.keeps {
      if @scheme.has_parent(cross, index) { lineage[at + 1..].has(keep.cross) }
    }

    if not @provide_all(cross, all, may_wait) { return false }
  }

  true
}

fn Draft.provide_all(edit self, cross: Size, all: [Need], may_wait: Bool) -> Bool {
  proved require @spares_days_off() and are_on_working_days(@scheme, @today, all)
  claim if succeeds and result { @spares_days_off() }
  claim if succeeds and result { @has_provided(old self, cross, all) }

  var days = all.map(need => need.day).sorted()
  days.dedup()
  prove every need in all { days.has(need.day) }

  // Only the first day may wait for flies. A later one could wait forever on this draft's own
  // vials, which move along with the finishing day.
  for at, day in days {
    invariant @spares_days_off()
    invariant @has_provided(old self, cross, all.filter(need => days[..at].has(need.day)))

    prove every span: Span {
      needed(all.filter(need => days[..at + 1].has(need.day)), span)
        == needed(all.filter(need => days[..at].has(need.day)), span)
          + needed(all.filter(need => need.day == day), span)
    }

    if not @provide(cross, total_on(day, all), may_wait and at == 0) { return false }
  }

  true
}

// Returns one need for each class that's needed on the day.
fn total_on(day: Int, needs: [Need]) -> List<Need> {
  claim are_apart(result)
  claim every need in result { need.day == day }
  claim every span: Span {
    needed(result, span) == needed(needs.filter(need => need.day == day), span)
  }

  var totals = List<Need>()
  for at, need in needs {
    invariant every span: Span {
      needed(totals, span) == needed(needs[..at].filter(each => each.day == day), span)
    }

    if need.day != day { continue }
    if totals.find_where(total => total.keep == need.keep) is some(index) {
      totals[index].flies += need.flies
    } else {
      totals.push(need)
    }
  }

  totals
}

// Meets one day's needs from a cross with the fewest new vials, or says that the day is too soon.
// With `may_wait`, it makes do with the offspring and the parents that are already on their way.
fn Draft.provide(edit self, cross: Size, needs: [Need], may_wait: Bool) -> Bool {
  proved require are_apart(needs)
  proved require @spares_days_off() and are_on_working_days(@scheme, @today, needs)
  claim if succeeds and result { @spares_days_off() }
  claim if succeeds and result { @has_provided(old self, cross, needs) }

  batch = needs.map(need => @batch_for(cross, need, may_wait)).max_by(each => each.vials)
    else panic("a day is only provided for if it has a need")
  @check_size(cross, batch.vials)
  if batch.vials > 0 {
    var shortfall = Shortfall(@scheme, cross, @today, batch.need.day)
    for need in needs {
      shortfall.add(need.keep, @shortage(need), need.flies * fly - @expected(need, may_wait))
    }

    var vials = if may_wait { @start_as_parents_come(batch, edit shortfall) } else { 0 }
    if shortfall.wants_vials() {
      start = shortfall.best_start() else return false
      timed = Batch { ..batch, day: start.day, vials: start.vials }
      vials += timed.vials
      @check_size(cross, vials)
      @start_just_in_time(timed)
    }

    if vials > batch.vials { @has_extra_vials = true }
  }

  if not needs.all(need => @shortage(need) <= 0) { return false }

  @reserve(needs)
  true
}

fn Draft.check_size(self, cross: Size, vials: Int) {
  if vials > max_vials {
    name = @scheme.crosses[cross].name
    fail Refusal { message: "{name} would need over {max_vials} vials, so check the yields" }
  }
}

fn Draft.reserve(edit self, needs: [Need]) {
  proved require are_apart(needs) and every need in needs { can_meet(@supplies, need) }
  claim @follows(old self)
  claim @plan.batches == old @plan.batches and @unmet == old @unmet
  claim @plan.needs == old @plan.needs + needs

  for at, need in needs {
    invariant every span: Span {
      left(@supplies, span) + fly * needed(needs[..at], span) <= left(old @supplies, span)
    }

    invariant every later in needs[at..] { can_meet(@supplies, later) }

    @supplies[need.keep].reserve(need.day, need.flies * fly)
    prove every span: Span {
      needed(needs[..at + 1], span) == needed(needs[..at], span) + needed([need], span)
    }
  }

  @plan.needs.extend(needs)
}

// Sizes a batch for one need, as if its vials lost nothing to days off.
fn Draft.batch_for(self, cross: Size, need: Need, may_wait: Bool) -> Batch {
  expected = @expected(need, may_wait)
  vials = max(need.flies * fly - expected, 0).ceil_div(@new_vial_gives(need.keep))
  Batch { cross, day: need.day, vials, need, expected: expected / fly }
}

// No vial is started just to beat flies that are already on their way.
fn Draft.expected(self, need: Need, may_wait: Bool) -> Int {
  supply = @supplies[need.keep]
  if may_wait { supply.peak_from(need.day) } else { supply.usable_on(need.day) }
}

fn Draft.shortage(self, need: Need) -> Int {
  claim if result <= 0 { can_meet(@supplies, need) }

  need.flies * fly - @supplies[need.keep].usable_on(need.day)
}

fn Draft.rate(self, keep: Size) -> Int {
  cross = @scheme.crosses[@scheme.keeps[keep].cross]
  forecast.planned_rate(cross, @scheme.keeps[keep], cross.temperature)
}

// How much of a class from a new vial is usable on its last day, if it's collected every day.
fn Draft.new_vial_gives(self, keep: Size) -> Int {
  temperature = @scheme.crosses[@scheme.keeps[keep].cross].temperature
  var days = 0
  for collected in temperature.usual_day..=temperature.last_day() {
    if is_usable(@supplies[keep].hold_days, collected, temperature.last_day()) { days += 1 }
  }

  days * @rate(keep)
}

// Starts what it can of a batch with parents that are in hand or on their way, rather than let them
// grow old waiting for the rest. Returns how many vials that is.
fn Draft.start_as_parents_come(edit self, batch: Batch, edit shortfall: Shortfall) -> Int {
  proved require @spares_days_off()
  claim @has_provided(old self, batch.cross, []) and @spares_days_off()
  claim identical(shortfall.scheme, old shortfall.scheme)
    and shortfall.cross == old shortfall.cross
    and shortfall.today == old shortfall.today

  cross = @scheme.crosses[batch.cross]
  if cross.virgins.keep is none and cross.males.keep is none { return 0 }

  together = shortfall.best_start()
  var started = 0
  for day in shortfall.first_start()..=batch.need.day - cross.temperature.usual_day {
    invariant @has_provided(old self, batch.cross, []) and @spares_days_off()

    if not shortfall.wants_vials() { break }
    possible = @vials_with_parents(cross, day)
    if possible == 0
        or not @scheme.can_start(@scheme.calendar, batch.cross, @today + day)
        or shortfall.is_too_early(day) {
      continue
    }

    // Parents wait for a better day if days off would make this one take more vials.
    wanted = shortfall.unhurried_vials(day) else continue
    if together is some(start) and started + wanted > start.vials { continue }

    early = Batch { ..batch, day, vials: min(wanted, possible) }
    @reserve(parents_of(@scheme, early))
    @add(early)
    shortfall.count_on(Start { day, vials: early.vials })
    started += early.vials
  }

  started
}

// A cross of two stocks has no parents to wait for, and so no reason to start early.
fn Draft.vials_with_parents(self, cross: Cross, day: Int) -> Int {
  claim result >= 0
  claim every parent in [cross.virgins, cross.males] {
    if parent.keep is some(keep) {
      @supplies.get(keep) is some(supply)
        and fly * result * parent.count <= supply.usable_within(day, day)
    }
  }

  match (@vials_with(cross.virgins, day), @vials_with(cross.males, day)) {
    (some(virgins), some(males)) => min(virgins, males)
    (virgins, males) => virgins else males else 0
  }
}

fn Draft.vials_with(self, parent: Parent, day: Int) -> Int? {
  @supplies[try parent.keep].usable_on(day) / (parent.count * fly)
}

// Leaves a batch's parents for their own crosses to provide.
fn Draft.start_just_in_time(edit self, batch: Batch) {
  proved require batch.day >= 0 and @scheme.is_workable(batch.cross, @today + batch.day)
  proved require @spares_days_off()
  claim @has_provided(old self, batch.cross, []) and @spares_days_off()

  @unmet.extend(parents_of(@scheme, batch))
  @add(batch)
}

fn Draft.add(edit self, batch: Batch) {
  claim if batch.day >= 0 { @follows(old self) }
  claim @plan.batches == old @plan.batches + [batch]

  cross = @scheme.crosses[batch.cross]
  for at, keep in cross.keeps {
    invariant every span: Span {
      left(@supplies, span)
        == left(old @supplies, span)
          + if cross.keeps[..at].any(each => each == span.keep) {
            batch.vials * one_vial_gives(@scheme, @today, batch.cross, batch.day, span)
          } else {
            0
          }
    }

    invariant every index, supply in @supplies {
      0 <= index < @scheme.keeps.size and supply.hold_days == @scheme.max_age(@scheme.keeps[index])
    }

    add_offspring(edit @supplies[keep], @scheme, @today, keep, batch)
  }

  @plan.batches.push(batch)
}

fn add_offspring(edit supply: Supply, scheme: Scheme, today: Int, keep: Size, batch: Batch) {
  proved require keep < scheme.keeps.size and scheme.keeps[keep].cross == batch.cross
  proved require supply.hold_days == scheme.max_age(scheme.keeps[keep])
  claim supply.hold_days == old supply.hold_days
  claim every span: Span {
    if span.keep == keep {
      supply.usable_within(span.first, span.last)
        == (old supply).usable_within(span.first, span.last)
          + batch.vials * one_vial_gives(scheme, today, batch.cross, batch.day, span)
    }
  }

  cross = scheme.crosses[batch.cross]
  rate = forecast.planned_rate(cross, scheme.keeps[keep], cross.temperature)
  prove rate == forecast.daily_yield(cross, scheme.keeps[keep], cross.temperature)
  amount = batch.vials * rate
  last = today + batch.day + cross.temperature.last_day()
  is_virgins = scheme.keeps[keep].is_virgins()
  for age in cross.temperature.usual_day..cross.temperature.last_day() + 1 {
    invariant every span: Span {
      supply.usable_within(span.first, span.last)
        == (old supply).usable_within(span.first, span.last)
          + amount * range_list(cross.temperature.usual_day, age).count(
            each => is_collected_for(
              scheme,
              today,
              scheme.keeps[keep],
              batch.day + each,
              last - today,
              span,
            )
          )
    }

    emerged = today + batch.day + age
    if forecast.collection_day(scheme.calendar, is_virgins, emerged, last) is some(collected) {
      supply.add(collected - today, amount)
    }
  }
}

fn parents_of(scheme: Scheme, batch: Batch) -> List<Need> {
  claim are_apart(result)
  claim every span: Span {
    needed(result, span) == batch.vials * one_vial_takes(scheme, batch.cross, batch.day, span)
  }

  claim every need in result {
    scheme.has_parent(batch.cross, need.keep) and need.day == batch.day
  }

  cross = scheme.crosses[batch.cross]
  var needs = List<Need>()
  if cross.virgins.keep is some(keep) {
    needs.push(Need { keep, day: batch.day, flies: batch.vials * cross.virgins.count })
  }

  if cross.males.keep is some(keep) {
    needs.push(Need { keep, day: batch.day, flies: batch.vials * cross.males.count })
  }

  needs
}
