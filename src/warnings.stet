// Decides what the bench list has to warn of. bench.stet has the words, and claims that they're
// printed when they should be.
import time { Date }
import ./holding { is_within_hold }
import ./journal { Flies }
import ./plan { Need }
import ./scheme { Keep, Scheme }
import ./vial { Vial }

pub type Warning = mated_on_a_day_off | mated_yesterday | fits_a_parent

// The warnings for collecting a class from a vial, in order. There's one about mating at most.
pub fn for_class(scheme: Scheme, vial: Vial, keep: Keep, date: Date) -> List<Warning> {
  var found = List<Warning>()
  if keep.is_virgins() {
    if sat_through_a_day_off(scheme, vial, date) {
      found.push(:mated_on_a_day_off)
    } else if was_missed_yesterday(vial, date) {
      found.push(:mated_yesterday)
    }
  }

  if scheme.crosses[keep.cross].has_parent_like(keep) and may_hold_parents(vial, date) {
    found.push(:fits_a_parent)
  }

  found
}

// Taking the parents out isn't logged, so only a flip or a collection shows that they're gone.
fn may_hold_parents(vial: Vial, date: Date) -> Bool {
  not vial.is_flipped_by(date) and not vial.lots.any(lot => lot.date <= date)
}

fn sat_through_a_day_off(scheme: Scheme, vial: Vial, date: Date) -> Bool {
  claim result == was_left_on_a_day_off(scheme, vial, date)

  for age in vial.start.temperature.earliest_day..vial.age(date) {
    if not scheme.calendar.is_working(vial.day_at(age))
        and not vial.lots.any(lot => age <= vial.age(lot.date) <= vial.age(date)) {
      return true
    }
  }

  false
}

// Says that flies could emerge in a vial on an earlier day off, and that it hasn't been collected
// from on that day or since.
pub spec fn was_left_on_a_day_off(scheme: Scheme, vial: Vial, date: Date) -> Bool {
  any day in vial.start.date.day_number() + vial.start.temperature.earliest_day..date.day_number() {
    not scheme.calendar.works_on(day)
      and every lot in vial.lots { not (day <= lot.date.day_number() <= date.day_number()) }
  }
}

fn was_missed_yesterday(vial: Vial, date: Date) -> Bool {
  claim result == was_left_yesterday(vial, date)

  age = vial.age(date)
  age > vial.start.temperature.earliest_day
    and not vial.lots.any(lot => age - 1 <= vial.age(lot.date) <= age)
}

// Says that a vial could have had flies yesterday, and hasn't been collected from then or today.
pub spec fn was_left_yesterday(vial: Vial, date: Date) -> Bool {
  yesterday = date.day_number() - 1
  vial.start.date.day_number() + vial.start.temperature.earliest_day <= yesterday
    and every lot in vial.lots {
      lot.date.day_number() != yesterday and lot.date.day_number() != date.day_number()
    }
}

// Returns how many parents the starts would lack if each, by date, took the oldest that are still
// fit. It's none unless that's more than the count already shows.
//
// A fly that's fit for a start is fit for all earlier ones. So the lack is the most by which the
// starts from any one day on outnumber the flies that last until that day.
pub fn hidden_lack(held: [Flies], needs: [Need], hold_days: Int, today: Date) -> Int? {
  // Collecting what the count asks for leaves no start with parents that are too old.
  claim every need in needs {
    lack_from(held, needs, hold_days, today, need.day)
      <= (result else max(needs.sum(each => each.flies) - held.sum(each => each.count), 0))
  }

  // It never asks for more than that takes.
  claim if result is some(more) {
    more > 0 and any need in needs { lack_from(held, needs, hold_days, today, need.day) == more }
  }

  shown = max(needs.sum(need => need.flies) - holding.total(held), 0)
  var lack = shown
  for at, first in needs {
    invariant every need in needs[..at] {
      lack_from(held, needs, hold_days, today, need.day) <= lack
    }

    later = needs.sum(need => if need.day >= first.day { Int(need.flies) } else { 0 })
    used = Int(today.day_number()) + first.day
    fit = held.sum(lot => if is_within_hold(hold_days, lot.date.day_number(), used) {
      Int(lot.count)
    } else {
      0
    })

    prove later - fit == lack_from(held, needs, hold_days, today, first.day)
    lack = max(lack, later - fit)
  }

  if lack > shown { lack } else { none }
}

// The flies that are needed from a day on, less those that won't be past their hold on that day.
spec fn lack_from(held: [Flies], needs: [Need], hold_days: Int, today: Date, day: Int) -> Int {
  opaque
  oldest = today.day_number() + day - hold_days
  needs.sum(need => if need.day >= day { Int(need.flies) } else { 0 })
    - held.sum(lot => if lot.date.day_number() >= oldest { Int(lot.count) } else { 0 })
}
