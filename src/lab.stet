// All the vials, as they're rebuilt from the journal. New entries and saved ones go through the
// same checks, so a journal that was edited by hand can't break a vial's rules either.
import time { Date }
import ./journal { Entry, Flies, Flip, LotId }
import ./refusal { Refusal }
import ./scheme { Cross }
import ./vial { Vial, has_only_offspring }

pub type Lab { pub readonly vials: Map<Int, Vial> = Map(), entries: List<Entry> = [] }
  claim every number, vial in @vials { vial.start.vial == number }

// How many of a lot's flies haven't been used or lost.
pub spec fn Lab.left(self, lot: LotId) -> Int {
  claim result >= 0

  vial = @vials.get(lot.vial) else return 0
  vial.left(lot)
}

spec fn Lab.flip_of(self, number: Int) -> Flip? { (try @vials.get(number)).flipped }

// Says that these are the vials that some entries started, and that what's left of each lot is what
// they collected, less what they used or lost.
pub spec fn Lab.is_from(self, entries: [Entry]) -> Bool {
  journal.keeps_the_rules(entries)
    and (every _, vial in @vials {
      any entry in entries { entry.begins(vial.start) }
    })
    and (every entry in entries {
      if entry is :started(start) { @vials.get(start.vial) is some(vial) and vial.start == start }
    })
    and (every entry in entries {
      if entry is :flipped(flip) { @has_flip(flip) }
    })
    and every lot: LotId { @left(lot) == entries.sum(entry => entry.adds_to(lot)) }
}

// Says that a vial's one flip is this, and that the fresh vial has its cross and its parents.
spec fn Lab.has_flip(self, flip: Flip) -> Bool {
  source = @vials.get(flip.vial) else return false
  source.flipped == flip and @vials.get(flip.fresh)?.start == flip.fresh_start(source.start)
}

pub fn Lab.new(entries: [Entry]) -> Lab {
  claim if succeeds { result.is_from(entries) }

  var lab = Lab {}
  for at, entry in entries {
    invariant lab.is_from(entries[..at])

    lab.apply(entry)
    prove entries[..at + 1] == entries[..at] + [entry]
  }

  lab
}

// Returns the vials as they were at the end of a day.
pub fn Lab.as_of(self, date: Date) -> Lab {
  Lab(@entries.filter(entry => entry.date() <= date)) catch _ {
    panic("no entry rests on one for a later day")
  }
}

// After a refusal, the Lab may be partly changed, and has to be dropped.
pub fn Lab.apply(edit self, entry: Entry) {
  claim if succeeds {
    every lot: LotId { @left(lot) == (old self).left(lot) + entry.adds_to(lot) }
  }

  claim if succeeds {
    every number: Int {
      if entry is :started(start) and start.vial == number {
        not (old @vials).has(number) and @vials.get(number)?.start == start
      } else if entry is :flipped(flip) and flip.fresh == number {
        not (old @vials).has(number) and @has_flip(flip)
      } else {
        @vials.get(number)?.start == (old @vials).get(number)?.start
      }
    }
  }

  // A flip is never forgotten, and none is made up.
  claim if succeeds {
    every number: Int {
      if not (entry is :flipped(flip) and flip.vial == number) {
        @flip_of(number) == (old self).flip_of(number)
      }
    }
  }

  claim if entry is :flipped(flip) {
    succeeds
      == (flip.fresh >= 1
        and not (old @vials).has(flip.fresh)
        and (old @vials).get(flip.vial) is some(vial)
        and vial.can_be_flipped(flip.date))
  }

  // A flip changes no lot, so it never changes the flies in hand.
  claim if succeeds and entry is :flipped(_) {
    every lot: LotId { @left(lot) == (old self).left(lot) }
  }

  // A collection is accepted just when its vial can hold nothing but its parents' own offspring.
  claim if entry is :collected(flies) {
    succeeds
      == ((old @vials).get(flies.vial) is some(vial)
        and has_only_offspring(vial.start, flies.date)
        and not vial.is_discarded_by(flies.date))
  }

  match entry {
    :started(start) => {
      @check_new_number(start.vial)
      @use_up(start.parents, start.date)
      @vials[start.vial] = Vial(start)
    }
    :flipped(flip) => {
      @check_new_number(flip.fresh)
      @vial(flip.vial).flip(flip)
      @vials[flip.fresh] = Vial(flip.fresh_start(@vial(flip.vial).start))
    }
    :collected(flies) => @vial(flies.vial).collect(flies)
    :discarded(discard) => @vial(discard.vial).discard(discard.date)
    :lost(loss) => @use_up(loss.flies, loss.date)
  }

  @entries.push(entry)
}

fn Lab.check_new_number(self, number: Int) {
  if number < 1 or @vials.has(number) {
    fail Refusal { message: "{number} can't be a new vial's number" }
  }
}

fn Lab.use_up(edit self, all: [Flies], date: Date) {
  claim every number: Int { @vials.get(number)?.start == (old @vials).get(number)?.start }
  claim every number: Int { @flip_of(number) == (old self).flip_of(number) }
  claim if succeeds {
    every lot: LotId {
      @left(lot) == (old self).left(lot) - journal.number_from(all, lot)
    }
  }

  for at, flies in all {
    invariant every number: Int { @vials.get(number)?.start == (old @vials).get(number)?.start }
    invariant every number: Int { @flip_of(number) == (old self).flip_of(number) }
    invariant every lot: LotId {
      @left(lot) == (old self).left(lot) - journal.number_from(all[..at], lot)
    }

    @vial(flies.vial).use_up(flies, date)
  }
}

pub fn Lab.vial(self, number: Int) -> edit Vial fails Refusal {
  @vials.get(number) else fail Refusal { message: "there's no vial {number}" }
}

pub fn Lab.next_number(self) -> Int {
  var number = @vials.size + 1
  while @vials.has(number) { number += 1 }
  number
}

pub fn Lab.vials_of(self, cross: Cross) -> List<Vial> {
  claim result == @vials.values().filter(vial => vial.is_of(cross))

  var found = List<Vial>()
  for _, vial in @vials {
    if vial.is_of(cross) { found.push(vial) }
  }

  found
}
