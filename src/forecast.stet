// How many flies of a class the vials can be expected to give, in a Supply's units.
// Rates are rounded up, so that three days at a third of a fly do make a whole one.
import time { Date }
import ./calendar { Calendar }
import ./holding
import ./journal { Flies }
import ./lab { Lab }
import ./offspring
import ./scheme { Cross, Keep, Scheme }
import ./supply { Supply, fly }
import ./temperature { Temperature }
import ./vial { Vial, has_only_offspring_after }

// The scheme's yield weighs as much as this many days of a vial's own record, so that one poor
// morning doesn't write the vial off.
const days_of_trust = 2

// The class's part of the living flies, spread over the vial's yielding days.
pub spec fn daily_yield(cross: Cross, keep: Keep, temperature: Temperature) -> Int {
  opaque
  living = cross.classes.sum(class => if class.genotype.is_viable() { class.share } else { 0 })
  days = 2 * temperature.earliest_day - temperature.usual_day
  (cross.flies_per_vial * fly * keep.selection.class.share).ceil_div(max(living * days, 1))
}

// What a vial should give each day, going by the scheme alone.
pub fn planned_rate(cross: Cross, keep: Keep, temperature: Temperature) -> Int {
  claim if cross.classes == keep.selection.among
      and every class in cross.classes { class.share > 0 } {
    result == daily_yield(cross, keep, temperature)
  }

  whole = offspring.living_share(keep.selection.among) * temperature.yielding_days()
  (cross.flies_per_vial * fly * keep.selection.class.share).ceil_div(whole)
}

// The day on which flies are collected if they emerge on a day, or none if days off lose them.
// Virgins can't wait for a working day. Other flies can, until their vial's last day.
pub fn collection_day(calendar: Calendar, is_virgins: Bool, emerged: Int, last: Int) -> Int? {
  calendar.first_working(emerged, if is_virgins { emerged } else { last })
}

// Counts a vial's yielding days before an age that were days off, with none of a class logged.
fn days_away(calendar: Calendar, genotype: Str, vial: Vial, before_age: Int) -> Int {
  var days = 0
  for age in vial.start.temperature.usual_day..before_age {
    if not calendar.is_working(vial.day_at(age))
        and not vial.lots.any(lot => lot.genotype == genotype and vial.age(lot.date) == age) {
      days += 1
    }
  }

  days
}

// What a vial should give each day from now on, and the first age that hasn't been logged.
fn pace(calendar: Calendar, cross: Cross, keep: Keep, vial: Vial) -> (Int, Int) {
  temperature = vial.start.temperature
  planned = planned_rate(cross, keep, temperature)
  genotype = keep.genotype().key()

  // Flies that come before the usual day are a windfall, and say little about the days to come.
  lots = vial.lots.filter(lot => {
    lot.genotype == genotype and vial.age(lot.date) >= temperature.usual_day
  })

  last_logged =
    lots.map(lot => vial.age(lot.date)).max() else return (planned, temperature.usual_day)

  next_age = last_logged + 1
  unseen = if keep.is_virgins() { days_away(calendar, genotype, vial, next_age) } else { 0 }
  days_seen = next_age - temperature.usual_day - unseen
  weighted = lots.sum(lot => Int(lot.collected)) * fly + planned * days_of_trust
  (weighted.ceil_div(days_seen + days_of_trust), next_age)
}

// Says that a vial can still be collected from, so many days from today.
spec fn may_give(vial: Vial, today: Date, day: Int) -> Bool {
  day >= 0 and has_only_offspring_after(vial.start, today, day) and not vial.is_discarded_by(today)
}

// Returns what a vial has yet to give, as pairs of a day and an amount. A working day that went by
// with no collection is written off, with all that was expected on it.
fn still_to_come(
  calendar: Calendar,
  cross: Cross,
  keep: Keep,
  vial: Vial,
  today: Date,
) -> List<(Int, Int)> {
  claim every coming in result {
    may_give(vial, today, coming.0) and calendar.works_on(today.day_number() + coming.0)
  }

  // No working day gets a day off's virgins on top of its own.
  claim if keep.is_virgins() {
    every i in 0..result.size {
      every j in 0..i { result[j].0 < result[i].0 }
    }
  }

  if vial.stage(today) == :discarded { return [] }

  (rate, next_age) = pace(calendar, cross, keep, vial)
  last = vial.day_at(vial.start.temperature.last_day())
  var amounts = List<(Int, Int)>()
  for emerged in vial.day_at(next_age)..last + 1 {
    invariant if keep.is_virgins() {
      every coming in amounts { today.day_number() + coming.0 < emerged }
    }

    collected = collection_day(calendar, keep.is_virgins(), emerged, last) else continue
    if collected >= today.day_number() { amounts.push((collected - today.day_number(), rate)) }
  }

  amounts
}

// What days off have cost a vial, or will, at its own pace.
fn lost_to_days_off(calendar: Calendar, cross: Cross, keep: Keep, vial: Vial) -> Int {
  (rate, next_age) = pace(calendar, cross, keep, vial)
  last_age = vial.start.temperature.last_day()
  if keep.is_virgins() {
    return rate * days_away(calendar, keep.genotype().key(), vial, last_age + 1)
  }

  var lost = 0
  for age in next_age..=last_age {
    if calendar.first_working(vial.day_at(age), vial.day_at(last_age)) is none { lost += rate }
  }

  lost
}

// Says whether a vial is finished, or is on course to give fewer flies than the scheme expects, for
// some other reason than days off.
pub fn is_spent_or_behind(
  calendar: Calendar,
  cross: Cross,
  keep: Keep,
  vial: Vial,
  today: Date,
) -> Bool {
  if vial.stage(today) is :too_old | :discarded { return true }

  temperature = vial.start.temperature
  given = vial.yield_of(keep.genotype().key()) * fly
  coming = still_to_come(calendar, cross, keep, vial, today).sum(((_, amount)) => amount)
  lost = lost_to_days_off(calendar, cross, keep, vial)
  given + coming + lost < planned_rate(cross, keep, temperature) * temperature.yielding_days()
}

// `lab` has no entries after today.
pub fn supply_of(scheme: Scheme, lab: Lab, keep: Keep, today: Date) -> Supply {
  claim result.hold_days == scheme.max_age(keep)

  // Beyond the flies in hand, nothing is expected on a day when no vial of their cross can be
  // collected from. So no fly is counted on after its vial's last day.
  claim every day: Int {
    result.collected_on(day)
        == fly * held_from(holding.in_hand(scheme, lab, keep, today), today, day)
      or any vial in lab.vials_of(scheme.crosses[keep.cross]) { may_give(vial, today, day) }
  }

  // Nor is anything expected on a day off.
  claim every day: Int {
    result.collected_on(day)
        == fly * held_from(holding.in_hand(scheme, lab, keep, today), today, day)
      or scheme.calendar.works_on(today.day_number() + day)
  }

  var supply = Supply(scheme.max_age(keep))
  in_hand = holding.in_hand(scheme, lab, keep, today)
  for held in in_hand {
    supply.add(time.days_between(today, held.date), held.count * fly)
  }

  cross = scheme.crosses[keep.cross]
  vials = lab.vials_of(cross)
  for vial in vials {
    invariant every day: Int {
      supply.collected_on(day) == fly * held_from(in_hand, today, day)
        or (scheme.calendar.works_on(today.day_number() + day)
          and any each in vials { may_give(each, today, day) })
    }

    for (day, amount) in still_to_come(scheme.calendar, cross, keep, vial, today) {
      supply.add(day, amount)
    }
  }

  supply
}

spec fn held_from(all: [Flies], today: Date, day: Int) -> Int {
  all.sum(held => if held.date.day_number() == today.day_number() + day {
    Int(held.count)
  } else {
    0
  })
}
