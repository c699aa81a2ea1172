// The flies that have been collected and are still in hand.
import time { Date }
import ./journal { Flies, LotId, number_from }
import ./lab { Lab }
import ./scheme { Count, Keep, Scheme, max_flies }
import ./vial { Lot, Vial }

// Says that a lot is of a kept class, from its own cross, and is fit for its purpose on a date. A
// parent has to be young enough, and a mother a virgin. An end product needn't be either.
pub spec fn is_fit(scheme: Scheme, lab: Lab, keep: Keep, date: Date, lot: LotId) -> Bool {
  vial = lab.vials.get(lot.vial) else return false
  cross = scheme.crosses.get(keep.cross) else return false
  age = date.day_number() - lot.date.day_number()
  vial.is_of(cross)
    and lot.genotype == keep.genotype().key()
    and age >= 0
    and (keep.goal is not none or (age <= scheme.hold_days and not lot.may_have_mated))
}

pub fn in_hand(scheme: Scheme, lab: Lab, keep: Keep, date: Date) -> List<Flies> {
  // Flies that are too old, or weren't collected yet, are never offered as parents.
  claim every held in result {
    held.date.day_number() <= date.day_number()
      and (keep.goal is not none or date.day_number() - held.date.day_number() <= scheme.hold_days)
  }

  // Nor is a female that may have mated.
  claim if keep.goal is none {
    every held in result { not held.may_have_mated }
  }

  // Each fly that's fit, and hasn't been used or lost, is counted once. No other is counted.
  claim every lot: LotId {
    number_from(result, lot) == if is_fit(scheme, lab, keep, date, lot) { lab.left(lot) } else { 0 }
  }

  // The oldest come first.
  claim every i in 0..result.size {
    every j in 0..i { result[j].date <= result[i].date }
  }

  cross = scheme.crosses[keep.cross]
  genotype = keep.genotype().key()
  max_age = scheme.max_age(keep)
  is_goal = keep.goal is not none
  var found = List<Flies>()
  for _, vial in lab.vials {
    invariant every lot: LotId {
      number_from(found, lot)
        == if not _rest.has(lot.vial) and is_fit(scheme, lab, keep, date, lot) {
          lab.left(lot)
        } else {
          0
        }
    }

    if vial.is_of(cross) { found += left_in(vial, genotype, date, max_age, is_goal) }
  }

  // A loss that could be of either kind takes a day's virgins first, so that none is made up.
  found.sorted_by(held => (held.date, held.may_have_mated))
}

// Says that flies that are collected on one day aren't too old on another. `hold_days` is none for
// flies that never are.
pub fn is_within_hold(hold_days: Int?, collected: Int, used: Int) -> Bool {
  not (hold_days is some(days) and used - collected > days)
}

// Says whether flies that are collected on one day can be used on another.
pub fn is_usable(hold_days: Int?, collected: Int, used: Int) -> Bool {
  collected <= used and is_within_hold(hold_days, collected, used)
}

fn left_in(vial: Vial, genotype: Text, date: Date, max_age: Int?, is_goal: Bool) -> List<Flies> {
  claim every held in result {
    is_usable(max_age, held.date.day_number(), date.day_number())
      and (is_goal or not held.may_have_mated)
  }

  claim every id: LotId {
    number_from(result, id)
      == if id.vial == vial.start.vial
          and id.genotype == genotype
          and is_usable(max_age, id.date.day_number(), date.day_number())
          and (is_goal or not id.may_have_mated) {
            vial.left(id)
          } else {
            0
          }
  }

  var found = List<Flies>()
  for at, lot in vial.lots {
    invariant every id: LotId {
      number_from(found, id)
        == if id.vial == vial.start.vial
            and id.genotype == genotype
            and is_usable(max_age, id.date.day_number(), date.day_number())
            and (is_goal or not id.may_have_mated) {
              vial.lots[..at].sum(each => each.left_of(id))
            } else {
              0
            }
    }

    if lot.may_have_mated and not is_goal { continue }
    if is_usable(max_age, lot.date.day_number(), date.day_number()) and lot.genotype == genotype {
      add_what_is_left(edit found, vial.start.vial, lot)
    }
  }

  found
}

// Several collections in a day can make a lot larger than one Flies holds, and then it takes more.
fn add_what_is_left(edit found: List<Flies>, vial: Int, lot: Lot) {
  proved require lot.gone <= lot.collected
  claim every flies in found {
    (old found).has(flies)
      or (flies.date == lot.date and flies.may_have_mated == lot.may_have_mated)
  }

  claim every id: LotId {
    number_from(found, id)
      == number_from(old found, id) + if id.vial == vial { lot.left_of(id) } else { 0 }
  }

  var left = lot.collected - lot.gone
  while left > 0 {
    invariant left >= 0 and every id: LotId {
      number_from(found, id)
        == number_from(old found, id)
          + if id.vial == vial { Lot { ..lot, gone: lot.gone + left }.left_of(id) } else { 0 }
    }

    count = min(left, max_flies)
    found.push(Flies {
      vial,
      date: lot.date,
      genotype: lot.genotype,
      count,
      may_have_mated: lot.may_have_mated,
    })

    left -= count
  }
}

// Says that a lot is from the day that was named, if one was.
pub spec fn is_from_day(lot: LotId, day: Date?) -> Bool { day is none or day == lot.date }

// Returns the flies that were collected on a day, or all of them if it's none.
pub fn from_day(all: [Flies], day: Date?) -> List<Flies> {
  claim every lot: LotId {
    number_from(result, lot) == if is_from_day(lot, day) { number_from(all, lot) } else { 0 }
  }

  all.filter(held => day is none or day == held.date)
}

pub fn total(all: [Flies]) -> Int {
  claim result == all.sum(held => held.count)

  all.sum(held => Int(held.count))
}

// If the list has the oldest first, taking from its front leaves no fly that's older than one
// taken.
pub proof fn none_older_is_left(all: [Flies], picked: [Flies], at: Int, lot: LotId) {
  require every i in 0..all.size {
    every j in 0..i { all[j].date <= all[i].date }
  }

  require picked.size <= all.size and every i, flies in picked {
    flies.lot() == all[i].lot() and (flies.count == all[i].count or i == picked.size - 1)
  }

  require 0 <= at < picked.size and lot.date < picked[at].date

  claim number_from(picked, lot) == number_from(all, lot)

  prove number_from(all[at..], lot) == 0
  prove number_from(picked[at..], lot) == 0
}

// Takes `count` flies from the front of the list, or returns none if there are too few.
pub fn oldest(all: [Flies], count: Count) -> List<Flies>? {
  claim (result is none) == (all.sum(held => held.count) < count)
  claim if result is some(picked) { picked.sum(flies => flies.count) == count }
  claim if result is some(picked) {
    every lot: LotId { number_from(picked, lot) <= number_from(all, lot) }
  }

  // Nothing is taken from a lot until those before it are used up.
  claim if result is some(picked) {
    picked.size <= all.size and every at, flies in picked {
      flies.lot() == all[at].lot() and (flies.count == all[at].count or at == picked.size - 1)
    }
  }

  var picked = List<Flies>(), missing = Int(count)
  for at, held in all {
    invariant picked.size == at
      and 0 < missing
      and missing == count - all[..at].sum(each => each.count)

    invariant every lot: LotId { number_from(picked, lot) == number_from(all[..at], lot) }

    taken = min(missing, held.count)
    picked.push(Flies { ..held, count: taken })
    missing -= taken
    if missing == 0 { return picked }
  }

  none
}
