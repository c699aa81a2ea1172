// Works backward from one finishing day. Whatever the present vials won't give has to come from new
// ones, whose parents are needed in turn. So the slower side of a cross starts first, and a
// shortfall restarts as many generations as it has to. shortfall.stet fits each batch around the
// days off.
part of plan

// With few offspring to each parent, the vials multiply with every generation back.
const max_vials = 100_000

// A plan in the making, and the flies of each kept class that it hasn't yet spoken for.
type Draft {
  scheme: read Scheme,
  today: Int,  // This is a day's number, as the calendar takes it.
  supplies: Map<Int, Supply>,
  unmet: List<Need>,
  plan: Plan = Plan {},
  has_extra_vials: Bool = false,  // Says whether a batch would be smaller without days off.
}
  claim every index, supply in @supplies {
    0 <= index < @scheme.keeps.size and supply.hold_days == @scheme.max_age(@scheme.keeps[index])
  }

// Returns none if the goals can't be met on the day, and fails if that takes too many vials. With
// `may_wait`, no vial is started just to beat flies that are already on their way.
fn draft_for(
  scheme: Scheme,
  today: Int,
  supplies: [Supply],
  aim: Aim,
  day: Int,
  may_wait: Bool,
) -> Draft? {
  from scheme
  proved require are_for(scheme, supplies) and aim.is_sound(scheme)
  claim if succeeds and result is some(draft) {
    draft.is_complete(scheme, today, supplies, aim.goals)
  }

  if not scheme.calendar.is_working(today + day) { return none }

  keeps = aim.lineage.flat_map(cross => copy scheme.crosses[cross].keeps)
  var draft = Draft {
    scheme,
    today,
    supplies: Map.of(keeps, keep => (Int(keep), supplies[keep])),
    unmet: aim.goals.map(goal => Need { keep: goal.keep, day, flies: goal.flies }),
  }

  spec first = draft
  prove every span: Span {
    if span.keep < supplies.size {
      first.drawn(span)
        == if first.supplies.has(span.keep) {
          supplies[span.keep].usable_within(span.first, span.last)
        } else {
          0
        }
    }
  }

  prove every goal in aim.goals { needed(first.unmet, all_days(goal.keep)) >= goal.flies }
  if not draft.work_back(aim.lineage, may_wait) { return none }

  prove every span: Span {
    needed(draft.plan.needs, span)
      == taken(scheme, draft.plan.batches, span) + needed(first.unmet, span)
  }

  draft
}

// Each cross is reached after all those that use its offspring, so its needs are complete by then.
fn Draft.work_back(edit self, lineage: [Size], may_wait: Bool) -> Bool {
  proved require @scheme.is_lineage(lineage) and are_from(@scheme, @unmet, lineage)
  proved require @spares_days_off()
  claim if succeeds and result { @spares_days_off() }
  claim if succeeds and result { @follows(old self) and @unmet.is_empty() }
  claim if succeeds and result {
    every span: Span { @owed(span) == (old self).owed(span) }
  }

  for at, cross in lineage {
    invariant @spares_days_off()
    invariant @follows(old self) and are_from(@scheme, @unmet, lineage[at..])
    invariant every span: Span { @owed(span) == (old self).owed(span) }

    keeps = @scheme.crosses[cross].keeps
    spec before = self
    all = @unmet.filter(need => keeps.has(need.keep))
    @unmet.retain(need => not keeps.has(need.keep))
    prove every span: Span {
      needed(@unmet, span) + needed(all, span) == needed(before.unmet, span)
    }

    prove are_from(@scheme, @unmet, lineage[at + 1..])
    prove every index, keep in @scheme.keeps {
      if @scheme.has_parent(cross, index) { lineage[at + 1..].has(keep.cross) }
    }

    if not @provide_all(cross, all, may_wait) { return false }
  }

  true
}

fn Draft.provide_all(edit self, cross: Size, all: [Need], may_wait: Bool) -> Bool {
  proved require @spares_days_off() and are_on_working_days(@scheme, @today, all)
  claim if succeeds and result { @spares_days_off() }
  claim if succeeds and result { @has_provided(old self, cross, all) }

  var days = all.map(need => need.day).sorted()
  days.dedup()
  prove every need in all { days.has(need.day) }

  // Only the first day may wait for flies. A later one could wait forever on this draft's own
  // vials, which move along with the finishing day.
  for at, day in days {
    invariant @spares_days_off()
    invariant @has_provided(old self, cross, all.filter(need => days[..at].has(need.day)))

    prove every span: Span {
      needed(all.filter(need => days[..at + 1].has(need.day)), span)
        == needed(all.filter(need => days[..at].has(need.day)), span)
          + needed(all.filter(need => need.day == day), span)
    }

    if not @provide(cross, total_on(day, all), may_wait and at == 0) { return false }
  }

  true
}

// Returns one need for each class that's needed on the day.
fn total_on(day: Int, needs: [Need]) -> List<Need> {
  claim are_apart(result)
  claim every need in result { need.day == day }
  claim every span: Span {
    needed(result, span) == needed(needs.filter(need => need.day == day), span)
  }

  var totals = List<Need>()
  for at, need in needs {
    invariant every span: Span {
      needed(totals, span) == needed(needs[..at].filter(each => each.day == day), span)
    }

    if need.day != day { continue }
    if totals.find_where(total => total.keep == need.keep) is some(index) {
      totals[index].flies += need.flies
    } else {
      totals.push(need)
    }
  }

  totals
}

// Meets one day's needs from a cross with the fewest new vials, or says that the day is too soon.
// With `may_wait`, it makes do with the offspring and the parents that are already on their way.
fn Draft.provide(edit self, cross: Size, needs: [Need], may_wait: Bool) -> Bool {
  proved require are_apart(needs)
  proved require @spares_days_off() and are_on_working_days(@scheme, @today, needs)
  claim if succeeds and result { @spares_days_off() }
  claim if succeeds and result { @has_provided(old self, cross, needs) }

  usual = needs.map(need => @estimate(need, may_wait)).max_by(each => each.vials)
    else panic("a day is only provided for if it has a need")
  @check_size(cross, usual.vials)
  if usual.vials > 0 {
    reason = usual.reason
    var shortfall = Shortfall(@scheme, cross, @today, reason.need.day)
    for need in needs {
      shortfall.add(need.keep, @shortage(need), need.flies * fly - @expected(need, may_wait))
    }

    var vials = if may_wait { @start_as_parents_come(cross, reason, edit shortfall) } else { 0 }
    if shortfall.wants_vials() {
      start = shortfall.best_start() else return false
      timed = Batch { cross, day: start.day, vials: start.vials, reason }
      vials += timed.vials
      @check_size(cross, vials)
      @start_just_in_time(timed)
    }

    if vials > usual.vials { @has_extra_vials = true }
  }

  if not needs.all(need => @shortage(need) <= 0) { return false }

  @reserve(needs)
  true
}

fn Draft.check_size(self, cross: Size, vials: Int) {
  if vials > max_vials {
    name = @scheme.crosses[cross].name
    fail Refusal { message: "{name} would need over {max_vials} vials, so check the yields" }
  }
}

fn Draft.reserve(edit self, needs: [Need]) {
  proved require are_apart(needs) and every need in needs { can_meet(@supplies, need) }
  claim @follows(old self)
  claim @plan.batches == old @plan.batches and @unmet == old @unmet
  claim @plan.needs == old @plan.needs + needs

  for at, need in needs {
    invariant every span: Span {
      left(@supplies, span) + fly * needed(needs[..at], span) <= left(old @supplies, span)
    }

    invariant every later in needs[at..] { can_meet(@supplies, later) }

    @supplies[need.keep].reserve(need.day, need.flies * fly)
    prove every span: Span {
      needed(needs[..at + 1], span) == needed(needs[..at], span) + needed([need], span)
    }
  }

  @plan.needs.extend(needs)
}

// How many new vials one need takes, if they lose nothing to days off.
data Estimate { vials: Size, reason: Reason }

fn Draft.estimate(self, need: Need, may_wait: Bool) -> Estimate {
  expected = @expected(need, may_wait)
  vials = max(need.flies * fly - expected, 0).ceil_div(@new_vial_gives(need.keep))
  Estimate { vials, reason: Reason { need, expected: expected / fly } }
}

fn Draft.expected(self, need: Need, may_wait: Bool) -> Int {
  supply = @supplies[need.keep]
  if may_wait { supply.peak_from(need.day) } else { supply.usable_on(need.day) }
}

fn Draft.shortage(self, need: Need) -> Int {
  claim if result <= 0 { can_meet(@supplies, need) }

  need.flies * fly - @supplies[need.keep].usable_on(need.day)
}

fn Draft.rate(self, keep: Size) -> Int {
  cross = @scheme.crosses[@scheme.keeps[keep].cross]
  forecast.planned_rate(cross, @scheme.keeps[keep], cross.temperature)
}

// How much of a class from a new vial is usable on its last day, if it's collected every day.
fn Draft.new_vial_gives(self, keep: Size) -> Int {
  temperature = @scheme.crosses[@scheme.keeps[keep].cross].temperature
  var days = 0
  for collected in temperature.usual_day..=temperature.last_day() {
    if is_usable(@supplies[keep].hold_days, collected, temperature.last_day()) { days += 1 }
  }

  days * @rate(keep)
}

// Starts what it can of a batch with parents that are in hand or on their way, rather than let them
// grow old waiting for the rest. Returns how many vials that is.
fn Draft.start_as_parents_come(
  edit self,
  index: Size,
  reason: Reason,
  edit shortfall: Shortfall,
) -> Int {
  proved require @spares_days_off()
  claim @has_provided(old self, index, []) and @spares_days_off()
  claim identical(shortfall.scheme, old shortfall.scheme)
    and shortfall.cross == old shortfall.cross
    and shortfall.today == old shortfall.today

  cross = @scheme.crosses[index]
  if cross.virgins.keep is none and cross.males.keep is none { return 0 }

  together = shortfall.best_start()
  var started = 0
  for day in shortfall.first_start()..=reason.need.day - cross.temperature.usual_day {
    invariant @has_provided(old self, index, []) and @spares_days_off()

    if not shortfall.wants_vials() { break }
    possible = @vials_with_parents(cross, day)
    if possible == 0
        or not @scheme.can_start(@scheme.calendar, index, @today + day)
        or shortfall.is_too_early(day) {
      continue
    }

    // Parents wait for a better day if days off would make this one take more vials.
    wanted = shortfall.unhurried_vials(day) else continue
    if together is some(start) and started + wanted > start.vials { continue }

    early = Batch { cross: index, day, vials: min(wanted, possible), reason }
    @reserve(parents_of(@scheme, early))
    @add(early)
    shortfall.count_on(NewVials { day, vials: early.vials })
    started += early.vials
  }

  started
}

// A cross of two stocks has no parents to wait for, and so no reason to start early.
fn Draft.vials_with_parents(self, cross: Cross, day: Int) -> Int {
  claim result >= 0
  claim every parent in [cross.virgins, cross.males] {
    if parent.keep is some(keep) {
      @supplies.get(keep) is some(supply)
        and fly * result * parent.count <= supply.usable_within(day, day)
    }
  }

  match (@vials_with(cross.virgins, day), @vials_with(cross.males, day)) {
    (some(virgins), some(males)) => min(virgins, males)
    (virgins, males) => virgins else males else 0
  }
}

fn Draft.vials_with(self, parent: Parent, day: Int) -> Int? {
  @supplies[try parent.keep].usable_on(day) / (parent.count * fly)
}

// Leaves a batch's parents for their own crosses to provide.
fn Draft.start_just_in_time(edit self, batch: Batch) {
  proved require batch.day >= 0 and @scheme.is_workable(batch.cross, @today + batch.day)
  proved require @spares_days_off()
  claim @has_provided(old self, batch.cross, []) and @spares_days_off()

  @unmet.extend(parents_of(@scheme, batch))
  @add(batch)
}

fn Draft.add(edit self, batch: Batch) {
  claim if batch.day >= 0 { @follows(old self) }
  claim @plan.batches == old @plan.batches + [batch]

  cross = @scheme.crosses[batch.cross]
  for at, keep in cross.keeps {
    invariant every span: Span {
      left(@supplies, span)
        == left(old @supplies, span)
          + if cross.keeps[..at].any(each => each == span.keep) {
            batch.vials * one_vial_gives(@scheme, @today, batch.cross, batch.day, span)
          } else {
            0
          }
    }

    invariant every index, supply in @supplies {
      0 <= index < @scheme.keeps.size and supply.hold_days == @scheme.max_age(@scheme.keeps[index])
    }

    add_offspring(edit @supplies[keep], @scheme, @today, keep, batch)
  }

  @plan.batches.push(batch)
}

fn add_offspring(edit supply: Supply, scheme: Scheme, today: Int, keep: Size, batch: Batch) {
  proved require keep < scheme.keeps.size and scheme.keeps[keep].cross == batch.cross
  proved require supply.hold_days == scheme.max_age(scheme.keeps[keep])
  claim supply.hold_days == old supply.hold_days
  claim every span: Span {
    if span.keep == keep {
      supply.usable_within(span.first, span.last)
        == (old supply).usable_within(span.first, span.last)
          + batch.vials * one_vial_gives(scheme, today, batch.cross, batch.day, span)
    }
  }

  cross = scheme.crosses[batch.cross]
  rate = forecast.planned_rate(cross, scheme.keeps[keep], cross.temperature)
  prove rate == forecast.daily_yield(cross, scheme.keeps[keep], cross.temperature)
  amount = batch.vials * rate
  last = today + batch.day + cross.temperature.last_day()
  is_virgins = scheme.keeps[keep].is_virgins()
  for age in cross.temperature.usual_day..cross.temperature.last_day() + 1 {
    invariant every span: Span {
      supply.usable_within(span.first, span.last)
        == (old supply).usable_within(span.first, span.last)
          + amount * range_list(cross.temperature.usual_day, age).count(
            each => is_collected_for(
              scheme,
              today,
              scheme.keeps[keep],
              batch.day + each,
              last - today,
              span,
            )
          )
    }

    emerged = today + batch.day + age
    if forecast.collection_day(scheme.calendar, is_virgins, emerged, last) is some(collected) {
      supply.add(collected - today, amount)
    }
  }
}

fn parents_of(scheme: Scheme, batch: Batch) -> List<Need> {
  claim are_apart(result)
  claim every span: Span {
    needed(result, span) == batch.vials * one_vial_takes(scheme, batch.cross, batch.day, span)
  }

  claim every need in result {
    scheme.has_parent(batch.cross, need.keep) and need.day == batch.day
  }

  cross = scheme.crosses[batch.cross]
  var needs = List<Need>()
  if cross.virgins.keep is some(keep) {
    needs.push(Need { keep, day: batch.day, flies: batch.vials * cross.virgins.count })
  }

  if cross.males.keep is some(keep) {
    needs.push(Need { keep, day: batch.day, flies: batch.vials * cross.males.count })
  }

  needs
}
