// The flies that have been collected and are still in hand.
import time { Date }
import ./journal { Flies, LotId, number_from }
import ./lab { Lab }
import ./scheme { Count, Keep, Scheme }
import ./vial { Vial }

// What's left of one of a vial's lots.
pub data Held { vial: Int, date: Date, genotype: Text, may_have_mated: Bool, count: Size }

pub spec fn Held.lot(self) -> LotId {
  LotId { vial: @vial, date: @date, genotype: @genotype, may_have_mated: @may_have_mated }
}

pub spec fn number_held(all: [Held], lot: LotId) -> Int {
  all.sum(held => if held.lot() == lot { Int(held.count) } else { 0 })
}

// Says that a lot is of a kept class, from its own cross, and is fit for its purpose on a date. A
// parent has to be young enough, and a mother a virgin. An end product needn't be either.
pub spec fn is_fit(scheme: Scheme, lab: Lab, keep: Keep, date: Date, lot: LotId) -> Bool {
  vial = lab.vials.get(lot.vial) else return false
  cross = scheme.crosses.get(keep.cross) else return false
  age = date.day_number() - lot.date.day_number()
  vial.is_of(cross)
    and lot.genotype == keep.genotype().key()
    and age >= 0
    and (keep.goal is not none or (age <= scheme.hold_days and not lot.may_have_mated))
}

pub fn in_hand(scheme: Scheme, lab: Lab, keep: Keep, date: Date) -> List<Held> {
  // Flies that are too old, or weren't collected yet, are never offered as parents.
  claim every held in result {
    held.date.day_number() <= date.day_number()
      and (keep.goal is not none or date.day_number() - held.date.day_number() <= scheme.hold_days)
  }

  // Nor is a female that may have mated.
  claim if keep.goal is none {
    every held in result { not held.may_have_mated }
  }

  // Each fly that's fit, and hasn't been used or lost, is counted once. No other is counted.
  claim every lot: LotId {
    number_held(result, lot) == if is_fit(scheme, lab, keep, date, lot) { lab.left(lot) } else { 0 }
  }

  // The oldest come first.
  claim every i in 0..result.size {
    every j in 0..i { result[j].date <= result[i].date }
  }

  cross = scheme.crosses[keep.cross]
  genotype = keep.genotype().key()
  max_age = scheme.max_age(keep)
  is_goal = keep.goal is not none
  var found = List<Held>()
  for _, vial in lab.vials {
    invariant every lot: LotId {
      number_held(found, lot)
        == if not _rest.has(lot.vial) and is_fit(scheme, lab, keep, date, lot) {
          lab.left(lot)
        } else {
          0
        }
    }

    if vial.is_of(cross) { found += left_in(vial, genotype, date, max_age, is_goal) }
  }

  // A loss that could be of either kind takes a day's virgins first, so that none is made up.
  found.sorted_by(held => (held.date, held.may_have_mated))
}

fn is_young(collected: Date, date: Date, max_age: Int?) -> Bool {
  age = Int(date.day_number()) - collected.day_number()
  age >= 0 and not (max_age is some(days) and age > days)
}

fn left_in(vial: Vial, genotype: Text, date: Date, max_age: Int?, is_goal: Bool) -> List<Held> {
  claim every held in result {
    is_young(held.date, date, max_age) and (is_goal or not held.may_have_mated)
  }

  claim every id: LotId {
    number_held(result, id)
      == if id.vial == vial.start.vial
          and id.genotype == genotype
          and is_young(id.date, date, max_age)
          and (is_goal or not id.may_have_mated) {
            vial.left(id)
          } else {
            0
          }
  }

  var found = List<Held>()
  for at, lot in vial.lots {
    invariant every id: LotId {
      number_held(found, id)
        == if id.vial == vial.start.vial
            and id.genotype == genotype
            and is_young(id.date, date, max_age)
            and (is_goal or not id.may_have_mated) {
              vial.lots[..at].sum(each => each.left_of(id))
            } else {
              0
            }
    }

    if lot.may_have_mated and not is_goal { continue }
    if is_young(lot.date, date, max_age) and lot.genotype == genotype and lot.gone < lot.collected {
      found.push(Held {
        vial: vial.start.vial,
        date: lot.date,
        genotype,
        may_have_mated: lot.may_have_mated,
        count: lot.collected - lot.gone,
      })
    }
  }

  found
}

// Says that a lot is from the day that was named, if one was.
pub spec fn is_from_day(lot: LotId, day: Date?) -> Bool { day is none or day == lot.date }

// Returns the flies that were collected on a day, or all of them if it's none.
pub fn from_day(all: [Held], day: Date?) -> List<Held> {
  claim every lot: LotId {
    number_held(result, lot) == if is_from_day(lot, day) { number_held(all, lot) } else { 0 }
  }

  all.filter(held => day is none or day == held.date)
}

pub fn total(all: [Held]) -> Int {
  claim result == all.sum(held => held.count)

  all.sum(held => Int(held.count))
}

// If the list has the oldest first, taking from its front leaves no fly that's older than one
// taken.
pub proof fn none_older_is_left(all: [Held], picked: [Flies], at: Int, lot: LotId) {
  require every i in 0..all.size {
    every j in 0..i { all[j].date <= all[i].date }
  }

  require picked.size <= all.size and every i, flies in picked {
    flies.lot() == all[i].lot() and (flies.count == all[i].count or i == picked.size - 1)
  }

  require 0 <= at < picked.size and lot.date < picked[at].date

  claim number_from(picked, lot) == number_held(all, lot)

  prove number_held(all[at..], lot) == 0
  prove number_from(picked[at..], lot) == 0
}

// Takes `count` flies from the front of the list, or returns none if there are too few.
pub fn oldest(all: [Held], count: Count) -> List<Flies>? {
  claim (result is none) == (all.sum(held => held.count) < count)
  claim if result is some(picked) { picked.sum(flies => flies.count) == count }
  claim if result is some(picked) {
    every lot: LotId { number_from(picked, lot) <= number_held(all, lot) }
  }

  // Nothing is taken from a lot until those before it are used up.
  claim if result is some(picked) {
    picked.size <= all.size and every at, flies in picked {
      flies.lot() == all[at].lot() and (flies.count == all[at].count or at == picked.size - 1)
    }
  }

  var picked = List<Flies>(), missing = Int(count)
  for at, held in all {
    invariant picked.size == at
      and 0 < missing
      and missing == count - all[..at].sum(each => each.count)

    invariant every lot: LotId { number_from(picked, lot) == number_held(all[..at], lot) }

    taken = min(missing, held.count)
    picked.push(Flies {
      vial: held.vial,
      date: held.date,
      genotype: held.genotype,
      count: taken,
      may_have_mated: held.may_have_mated,
    })

    missing -= taken
    if missing == 0 { return picked }
  }

  none
}
