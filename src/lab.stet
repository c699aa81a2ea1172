// All the vials, as they're rebuilt from the journal. New entries and saved ones go through the
// same checks, so a journal that was edited by hand can't break a rule either.
import time { Date }
import ./journal { Entry, Flies, LotId }
import ./refusal { Refusal }
import ./scheme { Cross }
import ./vial { Vial, has_only_offspring }

pub type Lab { pub readonly vials: Map<Int, Vial> = Map() }
  claim every number, vial in @vials { vial.start.vial == number }

// How many of a lot's flies haven't been used or lost.
pub spec fn Lab.left(self, lot: LotId) -> Int {
  claim result >= 0

  vial = @vials.get(lot.vial) else return 0
  vial.left(lot.date, lot.genotype)
}

pub fn Lab.new(entries: [Entry]) -> Lab {
  // What's left of each lot is what was collected, less what was used or lost. Since that's never
  // negative, a journal that uses a fly twice is refused.
  claim if succeeds {
    every lot: LotId { result.left(lot) == entries.sum(entry => entry.adds_to(lot)) }
  }

  var lab = Lab {}
  for at, entry in entries {
    invariant every lot: LotId {
      lab.left(lot) == entries[..at].sum(each => each.adds_to(lot))
    }

    lab.apply(entry)
  }

  lab
}

// After a refusal, the Lab may be partly changed, and has to be dropped.
pub fn Lab.apply(edit self, entry: Entry) {
  claim if succeeds {
    every lot: LotId { @left(lot) == (old self).left(lot) + entry.adds_to(lot) }
  }

  // A collection is accepted just when its vial can hold nothing but its parents' own offspring.
  claim if entry is :collected(flies) {
    succeeds
      == ((old @vials).get(flies.vial) is some(vial)
        and has_only_offspring(vial.start, flies.date)
        and not vial.is_discarded_by(flies.date))
  }

  match entry {
    :started(start) => {
      if start.vial < 1 or @vials.has(start.vial) {
        fail Refusal { message: "{start.vial} can't be a new vial's number" }
      }

      @use_up(start.parents, start.date)
      @vials[start.vial] = Vial(start)
    }
    :collected(flies) => @vial(flies.vial).collect(flies)
    :discarded(discard) => @vial(discard.vial).discard(discard.date)
    :lost(loss) => @use_up(loss.flies, loss.date)
  }
}

fn Lab.use_up(edit self, all: [Flies], date: Date) {
  claim every number: Int { @vials.has(number) == (old @vials).has(number) }
  claim if succeeds {
    every lot: LotId {
      @left(lot) == (old self).left(lot) - journal.number_from(all, lot)
    }
  }

  for at, flies in all {
    invariant every number: Int { @vials.has(number) == (old @vials).has(number) }
    invariant every lot: LotId {
      @left(lot) == (old self).left(lot) - journal.number_from(all[..at], lot)
    }

    @vial(flies.vial).use_up(flies, date)
  }
}

pub fn Lab.vial(self, number: Int) -> edit Vial fails Refusal {
  @vials.get(number) else fail Refusal { message: "there's no vial {number}" }
}

pub fn Lab.next_number(self) -> Int {
  var number = @vials.size + 1
  while @vials.has(number) { number += 1 }
  number
}

pub fn Lab.vials_of(self, cross: Cross) -> List<Vial> {
  claim result == @vials.values().filter(vial => vial.is_of(cross))

  var found = List<Vial>()
  for _, vial in @vials {
    if vial.is_of(cross) { found.push(vial) }
  }

  found
}
