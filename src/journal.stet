// What was done at the bench, in the form in which it's saved. Genotypes are given by their keys.
import json { Json }
import time { Date }
import ./scheme { max_flies }
import ./temperature { Temperature }
import ./vial { has_only_offspring, is_in_window }

// Unlike a count in the scheme, this may be 0, which says that a vial was searched in vain.
pub type Tally = Int where 0 <= it <= max_flies

// This catches a mistyped year, and leaves room in the calendar for any plan.
pub type BenchDate = Date where 1900 <= it.year <= 2999, "must be between 1900 and 2999"

pub data Journal { entries: List<Entry> = [] }

pub type Entry = started(Start) | flipped(Flip) | collected(Flies) | discarded(Discard) | lost(Loss)

// The parents' genotypes are saved so that a later edit to the scheme can't relabel the vial.
// `parents` lists the collected flies that went into it, and leaves out those from stocks.
pub data Start {
  vial: Int,
  date: BenchDate,
  cross: Text,
  temperature: Temperature,
  mother: Text,
  father: Text,
  parents: List<Flies>,
}

// The parents of `vial` were tipped into a new one, whose number is `fresh`.
pub data Flip { vial: Int, date: BenchDate, fresh: Int, temperature: Temperature }

// How the fresh vial starts, given how the old one did. It takes no flies from those in hand.
pub fn Flip.fresh_start(self, source: Start) -> Start {
  claim result.cross == source.cross
    and result.mother == source.mother
    and result.father == source.father
  claim result.vial == @fresh and result.date == @date and result.temperature == @temperature

  Start { ..source, vial: @fresh, date: @date, temperature: @temperature, parents: [] }
}

// Some flies of one class, which were collected from a vial on a date. Females that were kept for a
// goal may have mated, since they weren't collected as virgins. Older journals don't say which
// were.
pub data Flies { vial: Int, date: Date, genotype: Text, count: Tally, may_have_mated: Bool = false }

pub data Discard { vial: Int, date: Date }
pub data Loss { date: Date, flies: List<Flies> }

pub Journal is Json { is_saved = true }
pub Entry is Json { tag = :member("event") }

pub fn Entry.date(self) -> Date {
  match self {
    :started(start) => start.date
    :flipped(flip) => flip.date
    :collected(flies) => flies.date
    :discarded(discard) => discard.date
    :lost(loss) => loss.date
  }
}

// Says that an entry began a vial, with this number, date and temperature.
pub spec fn Entry.begins(self, start: Start) -> Bool {
  match self {
    :started(started) => started == start
    :flipped(flip) =>
      flip.fresh == start.vial and flip.date == start.date and flip.temperature == start.temperature
    else => false
  }
}

// Names the flies of one class that one vial gave on one day, with virgins apart from other
// females.
pub data LotId { vial: Int, date: Date, genotype: Text, may_have_mated: Bool }

pub spec fn Flies.lot(self) -> LotId {
  LotId { vial: @vial, date: @date, genotype: @genotype, may_have_mated: @may_have_mated }
}

// How many of some flies are from a lot.
pub spec fn number_from(all: [Flies], lot: LotId) -> Int {
  all.sum(flies => if flies.lot() == lot { Int(flies.count) } else { 0 })
}

// How many flies an entry adds to a lot. That's negative if it uses or loses some.
pub spec fn Entry.adds_to(self, lot: LotId) -> Int {
  match self {
    :started(start) => -number_from(start.parents, lot)
    :collected(flies) => if flies.lot() == lot { Int(flies.count) } else { 0 }
    :flipped(_) | :discarded(_) => 0
    :lost(loss) => -number_from(loss.flies, lot)
  }
}

// Says that an entry began a vial, which on a date could hold nothing but its parents' own
// offspring.
pub spec fn Entry.allows_collecting(self, vial: Int, date: Date) -> Bool {
  match self {
    :started(start) => start.vial == vial and has_only_offspring(start, date)
    :flipped(flip) =>
      flip.fresh == vial and is_in_window(flip.date, flip.temperature, date.day_number())
    else => false
  }
}

// Says that each collection is in its vial's window, that no more of a lot has been used or lost
// than was collected, and that a vial's parents have moved on to one fresh vial at most.
pub spec fn keeps_the_rules(entries: [Entry]) -> Bool {
  opaque
  (every entry in entries {
    if entry is :collected(flies) {
      any other in entries { other.allows_collecting(flies.vial, flies.date) }
    }
  })
    and (every lot: LotId { entries.sum(entry => entry.adds_to(lot)) >= 0 })
    and every entry in entries {
      every other in entries {
        if entry is :flipped(one) and other is :flipped(two) and one.vial == two.vial { one == two }
      }
    }
}
