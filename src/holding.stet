// The flies that have been collected and are still in hand.
import time { Date }
import ./journal { Flies }
import ./lab { Lab }
import ./scheme { Count, Keep, Scheme }

// What's left of one of a vial's lots.
pub data Held { vial: Int, date: Date, genotype: Text, count: Size }

// Returns the oldest flies first. An end product counts toward its goal however old it is.
pub fn in_hand(scheme: Scheme, lab: Lab, keep: Keep, date: Date) -> List<Held> {
  // Flies that are too old, or weren't collected yet, are never offered as parents.
  claim every held in result {
    held.date.day_number() <= date.day_number()
      and (keep.goal is not none or date.day_number() - held.date.day_number() <= scheme.hold_days)
  }

  genotype = keep.genotype().key()
  var found = List<Held>()
  for vial in lab.vials_of(scheme.crosses[keep.cross]) {
    for lot in vial.lots {
      age = Int(date.day_number()) - lot.date.day_number()
      is_fit = age >= 0 and (keep.goal is not none or age <= scheme.hold_days)
      if is_fit and lot.genotype == genotype and lot.gone < lot.collected {
        count = lot.collected - lot.gone
        found.push(Held { vial: vial.start.vial, date: lot.date, genotype, count })
      }
    }
  }

  found.sorted_by(held => held.date)
}

pub fn total(all: [Held]) -> Int { all.sum(held => Int(held.count)) }

// Takes `count` flies from the front of the list, or returns none if there are too few.
pub fn oldest(all: [Held], count: Count) -> List<Flies>? {
  var picked = List<Flies>(), missing = Int(count)
  for held in all {
    taken = min(missing, held.count)
    picked.push(Flies { vial: held.vial, date: held.date, genotype: held.genotype, count: taken })
    missing -= taken
    if missing == 0 { return picked }
  }

  none
}
