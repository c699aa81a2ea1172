// How many flies of a class the vials can be expected to give, in a Supply's units.
// Rates are rounded up, so that three days at a third of a fly do make a whole one.
import time { Date }
import ./holding { Held }
import ./lab { Lab }
import ./offspring
import ./scheme { Cross, Keep, Scheme }
import ./supply { Supply, fly }
import ./temperature { Temperature }
import ./vial { Vial, has_only_offspring_after }

// The scheme's yield weighs as much as this many days of a vial's own record, so that one poor
// morning doesn't write the vial off.
const days_of_trust = 2

// The class's part of the living flies, spread over the vial's yielding days.
pub spec fn daily_yield(cross: Cross, keep: Keep, temperature: Temperature) -> Int {
  opaque
  living = cross.classes.sum(class => if class.genotype.is_viable() { class.share } else { 0 })
  days = 2 * temperature.earliest_day - temperature.usual_day
  (cross.flies_per_vial * fly * keep.selection.class.share).ceil_div(max(living * days, 1))
}

// What a vial should give each day, going by the scheme alone.
pub fn planned_rate(cross: Cross, keep: Keep, temperature: Temperature) -> Int {
  claim if cross.classes == keep.selection.among
      and every class in cross.classes { class.share > 0 } {
    result == daily_yield(cross, keep, temperature)
  }

  whole = offspring.living_share(keep.selection.among) * temperature.yielding_days()
  (cross.flies_per_vial * fly * keep.selection.class.share).ceil_div(whole)
}

// What a vial should give each day from now on, and the first age that hasn't been logged.
fn pace(cross: Cross, keep: Keep, vial: Vial) -> (Int, Int) {
  temperature = vial.start.temperature
  planned = planned_rate(cross, keep, temperature)
  genotype = keep.genotype().key()

  // Flies that come before the usual day are a windfall, and say little about the days to come.
  lots = vial.lots.filter(lot => {
    lot.genotype == genotype and vial.age(lot.date) >= temperature.usual_day
  })

  last_logged =
    lots.map(lot => vial.age(lot.date)).max() else return (planned, temperature.usual_day)

  next_age = last_logged + 1
  days_seen = next_age - temperature.usual_day
  weighted = lots.sum(lot => Int(lot.collected)) * fly + planned * days_of_trust
  (weighted.ceil_div(days_seen + days_of_trust), next_age)
}

// Says that a vial can still be collected from, so many days from today.
spec fn may_give(vial: Vial, today: Date, day: Int) -> Bool {
  day >= 0 and has_only_offspring_after(vial.start, today, day) and not vial.is_discarded_by(today)
}

// Returns what a vial has yet to give, as pairs of a day and an amount. Days that went by with no
// collection are written off, since the females that emerged then are no longer virgins.
fn still_to_come(cross: Cross, keep: Keep, vial: Vial, today: Date) -> List<(Int, Int)> {
  claim every coming in result { may_give(vial, today, coming.0) }

  if vial.stage(today) == :discarded { return [] }

  (rate, next_age) = pace(cross, keep, vial)
  age_today = vial.age(today)
  var amounts = List<(Int, Int)>()
  for age in max(next_age, age_today)..=vial.start.temperature.last_day() {
    amounts.push((age - age_today, rate))
  }

  amounts
}

// Says whether a vial is finished, or is on course to give fewer flies than the scheme expects.
pub fn is_spent_or_behind(cross: Cross, keep: Keep, vial: Vial, today: Date) -> Bool {
  if vial.stage(today) is :too_old | :discarded { return true }

  temperature = vial.start.temperature
  given = vial.yield_of(keep.genotype().key()) * fly
  coming = still_to_come(cross, keep, vial, today).sum(((_, amount)) => amount)
  given + coming < planned_rate(cross, keep, temperature) * temperature.yielding_days()
}

// `lab` has no entries after today.
pub fn supply_of(scheme: Scheme, lab: Lab, keep: Keep, today: Date) -> Supply {
  claim result.hold_days == scheme.max_age(keep)

  // Beyond the flies in hand, nothing is expected on a day when no vial of their cross can be
  // collected from. So no fly is counted on after its vial's last day.
  claim every day: Int {
    result.collected_on(day)
        == fly * held_from(holding.in_hand(scheme, lab, keep, today), today, day)
      or any vial in lab.vials_of(scheme.crosses[keep.cross]) { may_give(vial, today, day) }
  }

  var supply = Supply(scheme.max_age(keep))
  in_hand = holding.in_hand(scheme, lab, keep, today)
  for at, held in in_hand {
    invariant every day: Int {
      supply.collected_on(day) == fly * held_from(in_hand[..at], today, day)
    }

    supply.add(time.days_between(today, held.date), held.count * fly)
  }

  cross = scheme.crosses[keep.cross]
  vials = lab.vials_of(cross)
  for vial in vials {
    invariant every day: Int {
      supply.collected_on(day) == fly * held_from(in_hand, today, day)
        or any each in vials { may_give(each, today, day) }
    }

    for (day, amount) in still_to_come(cross, keep, vial, today) { supply.add(day, amount) }
  }

  supply
}

spec fn held_from(all: [Held], today: Date, day: Int) -> Int {
  all.sum(held => if held.date.day_number() == today.day_number() + day {
    Int(held.count)
  } else {
    0
  })
}
