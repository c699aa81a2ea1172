// All the vials, as they're rebuilt from the journal. New entries and saved ones go through the
// same checks, so a journal that was edited by hand can't break a rule either.
import time { Date }
import ./journal { Entry, Flies }
import ./refusal { Refusal }
import ./scheme { Cross }
import ./vial { Vial }

pub type Lab { pub readonly vials: Map<Int, Vial> = Map() }

pub fn Lab.new(entries: [Entry]) -> Lab {
  var lab = Lab {}
  for entry in entries { lab.apply(entry) }
  lab
}

// After a refusal, the Lab may be partly changed, and has to be dropped.
pub fn Lab.apply(edit self, entry: Entry) {
  match entry {
    :started(start) => {
      if start.vial < 1 or @vials.has(start.vial) {
        fail Refusal { message: "{start.vial} can't be a new vial's number" }
      }

      @use_up(start.parents, start.date)
      @vials[start.vial] = Vial(start)
    }
    :collected(flies) => @vial(flies.vial).collect(flies)
    :discarded(discard) => @vial(discard.vial).discard(discard.date)
    :lost(loss) => @use_up(loss.flies, loss.date)
  }
}

fn Lab.use_up(edit self, all: [Flies], date: Date) {
  for flies in all { @vial(flies.vial).use_up(flies, date) }
}

pub fn Lab.vial(self, number: Int) -> edit Vial fails Refusal {
  @vials.get(number) else fail Refusal { message: "there's no vial {number}" }
}

pub fn Lab.next_number(self) -> Int {
  var number = @vials.size + 1
  while @vials.has(number) { number += 1 }
  number
}

pub fn Lab.vials_of(self, cross: Cross) -> List<Vial> {
  var found = List<Vial>()
  for _, vial in @vials {
    if vial.is_of(cross) { found.push(vial) }
  }

  found
}
