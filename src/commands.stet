// The commands, as functions from what was typed to what's printed. They use no ports.
import time { Date }
import ./class_report
import ./holding { is_fit, is_from_day }
import ./journal { Discard, Entry, Flies, Flip, Journal, Loss, LotId, Start, Tally, number_from }
import ./lab { Lab }
import ./refusal { Refusal }
import ./scheme { Count, Keep, Scheme }
import ./temperature { Temperature }
import ./vial { Vial, is_first_day, is_last_day, own_markers_sort_it }

// An entry for the journal, and what to print once it's saved.
pub data Logged { entry: Entry, message: Text }

// The ways in which a vial differs from what the scheme says of its cross.
pub data Overrides {
  temperature: Temperature? = none,
  virgins: Count? = none,
  males: Count? = none,
}

pub fn classes(scheme: Scheme, only: Text?) -> Text {
  if only is some(name) {
    return class_report.of_cross(scheme, cross_named(scheme, name))
  }

  List.filled_by(scheme.crosses.size, index => class_report.of_cross(scheme, index)).join("\n")
}

pub fn start(scheme: Scheme, lab: Lab, date: Date, name: Str, overrides: Overrides) -> Logged {
  // The entry names the cross's own parents, and takes just the flies that went into the vial.
  claim if succeeds {
    result.entry is :started(start) and start.date == date and any cross in scheme.crosses {
      cross.name == name
        and start.cross == name
        and start.mother == cross.virgins.genotype.key()
        and start.father == cross.males.genotype.key()
        and start.temperature == (overrides.temperature else cross.temperature)
        and any at in 0..=start.parents.size {
          are_taken(
            start.parents[..at],
            scheme,
            lab,
            date,
            cross.virgins.keep,
            overrides.virgins else cross.virgins.count,
            none,
          )
            and are_taken(
              start.parents[at..],
              scheme,
              lab,
              date,
              cross.males.keep,
              overrides.males else cross.males.count,
              none,
            )
        }
    }
  }

  // No female that was kept for a goal goes into a vial.
  claim if succeeds and result.entry is :started(start) {
    every lot: LotId {
      if lot.may_have_mated { number_from(start.parents, lot) == 0 }
    }
  }

  claim if succeeds and result.entry is :started(start) { gives_window(result.message, start) }

  cross = scheme.crosses[cross_named(scheme, name)]
  virgins = pick(scheme, lab, date, cross.virgins.keep, overrides.virgins else cross.virgins.count)
  males = pick(scheme, lab, date, cross.males.keep, overrides.males else cross.males.count)
  spec mothers = virgins
  spec fathers = males
  prove every lot: LotId {
    if lot.may_have_mated {
      number_from(mothers, lot) == 0 and number_from(fathers, lot) == 0
    }
  }

  started = Start {
    vial: lab.next_number(),
    date,
    cross: cross.name,
    temperature: overrides.temperature else cross.temperature,
    mother: cross.virgins.genotype.key(),
    father: cross.males.genotype.key(),
    parents: virgins + males,
  }

  prove started.parents[..mothers.size] == mothers and started.parents[mothers.size..] == fathers
  Logged { entry: :started(started), message: label_for(started) }
}

pub fn flip(scheme: Scheme, lab: Lab, date: Date, number: Int, at: Temperature?) -> Logged {
  claim succeeds
    == (lab.vials.get(number) is some(vial) and any cross in scheme.crosses { vial.is_of(cross) })

  claim if succeeds {
    result.entry is :flipped(flip)
      and flip.vial == number
      and flip.date == date
      and lab.vials.get(number) is some(vial)
      and flip.temperature == (at else vial.start.temperature)
      and gives_window(result.message, flip.fresh_start(vial.start))
  }

  source = lab.vial(number)
  if source.cross_in(scheme) is none {
    reason = "the scheme no longer has its cross with its parents"
    fail Refusal { message: "vial {number} can't be flipped, since {reason}" }
  }

  temperature = at else source.start.temperature
  flipped = Flip { vial: number, date, fresh: lab.next_number(), temperature }
  Logged { entry: :flipped(flipped), message: label_for(flipped.fresh_start(source.start)) }
}

// Says that a label's dates are the first and the last on which its vial can be collected from.
spec fn gives_window(label: Text, start: Start) -> Bool {
  any first: Date {
    any last: Date {
      is_first_day(start, first)
        and is_last_day(start, last)
        and label.ends_with("Collect from {first} through {last}.\n")
    }
  }
}

fn label_for(started: Start) -> Text {
  claim gives_window(result, started)

  vial = Vial(started)
  label = "vial {started.vial}: {started.cross}, started {started.date} at {started.temperature}°C"
  "Label {label}.\nCollect from {vial.first_date()} through {vial.last_date()}.\n"
}

// Says that these are the oldest `count` flies of a kept class that are fit on the date, and
// haven't been used or lost. With `collected`, they're all from that day. None are logged for a
// stock.
spec fn are_taken(
  all: [Flies],
  scheme: Scheme,
  lab: Lab,
  date: Date,
  source: Size?,
  count: Count,
  collected: Date?,
) -> Bool {
  opaque
  index = source else return all.is_empty()
  keep = scheme.keeps.get(index) else return false
  all.sum(flies => flies.count) == count
    and (every lot: LotId {
      number_from(all, lot)
        <= if is_fit(scheme, lab, keep, date, lot) and is_from_day(lot, collected) {
          lab.left(lot)
        } else {
          0
        }
    })
    and every flies in all {
      every lot: LotId {
        if lot.date < flies.date
            and is_fit(scheme, lab, keep, date, lot)
            and is_from_day(lot, collected) {
          number_from(all, lot) == lab.left(lot)
        }
      }
    }
}

fn pick(
  scheme: Scheme,
  lab: Lab,
  date: Date,
  source: Size?,
  count: Count,
  collected: Date? = none,
) -> List<Flies> {
  claim if succeeds {
    are_taken(result, scheme, lab, date, source, count, collected)
  }

  // Females that may have mated are only ever taken from a goal.
  claim if succeeds and not (source is some(index) and scheme.keeps[index].goal is not none) {
    every lot: LotId {
      if lot.may_have_mated { number_from(result, lot) == 0 }
    }
  }

  // It's only refused if too few are in hand that no entry, for whatever day, has used.
  claim fails
    == (source is some(index)
      and holding.from_day(holding.in_hand(scheme, lab, scheme.keeps[index], date), collected)
          .sum(held => held.count)
        < count)

  keep = scheme.keeps[source else return []]
  held = holding.from_day(holding.in_hand(scheme, lab, keep, date), collected)
  picked = holding.oldest(held, count) else {
    in_hand = count_on(scheme, lab, keep, date, collected)
    fail too_few(keep, count, collected, in_hand, holding.total(held))
  }

  prove every at, flies in picked {
    every lot: LotId {
      if lot.date < flies.date { number_from(picked, lot) == number_from(held, lot) }
    }
  } by {
    holding.none_older_is_left(held, picked, at, lot)
  }

  picked
}

// What that day's bench list shows, or the part of it from the day `collected`. Unlike the flies
// that can be taken, it includes those that were used on later days.
fn count_on(scheme: Scheme, lab: Lab, keep: Keep, date: Date, collected: Date? = none) -> Int {
  holding.total(holding.from_day(holding.in_hand(scheme, lab.as_of(date), keep, date), collected))
}

fn too_few(keep: Keep, wanted: Count, collected: Date?, in_hand: Int, unused: Int) -> Refusal {
  which = if collected is some(day) { " collected on {day}" } else { "" }
  var message = "that takes {wanted} of {keep.name}{which}, and you have {in_hand} in hand"
  if in_hand >= wanted {
    message.add(", but later days have used {in_hand - unused} of them.\n")
    message.add("Undo back to those entries, and log the days in order.")
  }

  Refusal { message }
}

pub fn collect(
  scheme: Scheme,
  lab: Lab,
  date: Date,
  number: Int,
  name: Str,
  count: Tally,
) -> Logged {
  // The flies are logged as typed, and only for a vial in which their markers fit them alone.
  // Those of a goal, if they're female, are marked as not virgins.
  claim if succeeds {
    result.entry is :collected(flies)
      and flies.vial == number
      and flies.date == date
      and flies.count == count
      and lab.vials.get(number) is some(vial)
      and any keep in scheme.keeps {
        keep.name == name
          and flies.genotype == keep.genotype().key()
          and flies.may_have_mated == (keep.goal is not none and keep.genotype().sex() == :female)
          and vial.can_be_sorted_for(scheme, keep)
      }
  }

  index = keep_named(scheme, name)
  keep = scheme.keeps[index]
  cross = scheme.crosses[keep.cross]
  source = lab.vial(number)
  if not source.is_of(cross) {
    fail Refusal { message: "{name} comes from {cross.name}, and vial {number} had other parents" }
  }

  proof own_markers_sort_it(source, scheme, index)
  in_hand = count_on(scheme, lab, keep, date) + count
  genotype = keep.genotype().key()
  may_have_mated = keep.goal is not none and keep.genotype().sex() == :female
  Logged {
    entry: :collected(Flies { vial: number, date, genotype, count, may_have_mated }),
    message: "Collected {count} of {name} from vial {number}. You have {in_hand} in hand.\n",
  }
}

pub fn discard(date: Date, vial: Int) -> Logged {
  Logged { entry: :discarded(Discard { vial, date }), message: "Discarded vial {vial}.\n" }
}

pub fn lose(
  scheme: Scheme,
  lab: Lab,
  date: Date,
  name: Str,
  count: Count,
  collected: Date?,
) -> Logged {
  claim if succeeds {
    result.entry is :lost(loss)
      and loss.date == date
      and scheme.find_keep(name) is some(index)
      and are_taken(loss.flies, scheme, lab, date, index, count, collected)
  }

  // If the day is given, no other day's flies are taken.
  claim if succeeds and result.entry is :lost(loss) and collected is some(day) {
    every lot: LotId {
      if lot.date != day { number_from(loss.flies, lot) == 0 }
    }
  }

  index = keep_named(scheme, name)
  flies = pick(scheme, lab, date, index, count, collected)
  in_hand = count_on(scheme, lab, scheme.keeps[index], date) - count
  Logged {
    entry: :lost(Loss { date, flies }),
    message: "Lost {count} of {name}. You have {in_hand} in hand.\n",
  }
}

pub fn undo(edit journal: Journal) -> Text {
  claim succeeds == not (old journal.entries).is_empty()
  claim if succeeds {
    journal.entries == (old journal.entries)[..old journal.entries.size - 1]
  }

  entry = journal.entries.pop() else fail Refusal { message: "nothing has been logged" }
  what = match entry {
    :started(started) => "the start of vial {started.vial}"
    :flipped(flipped) => "the flip of vial {flipped.vial}"
    :collected(flies) => "the collection of {flies.count} from vial {flies.vial}"
    :discarded(discarded) => "the discarding of vial {discarded.vial}"
    :lost(loss) => "the loss of {loss.flies.sum(flies => Int(flies.count))}"
  }

  "Took back {what} on {entry.date()}.\n"
}

fn keep_named(scheme: Scheme, name: Str) -> Size {
  scheme.find_keep(name) else fail Refusal { message: "no cross keeps {name}" }
}

fn cross_named(scheme: Scheme, name: Str) -> Int {
  scheme.find_cross(name) else fail Refusal { message: "the scheme has no cross named {name}" }
}
