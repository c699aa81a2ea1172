// One vial: when flies may be collected from it, and what has become of them.
import time { Date }
import ./journal { Flies, Flip, LotId, Start }
import ./refusal { Refusal }
import ./scheme { Cross, Keep, Scheme, laying_days }
import ./selection
import ./temperature { Temperature }

// The flies of one class that a vial gave on one day. `gone` of them have been used or lost.
pub data Lot { date: Date, genotype: Text, may_have_mated: Bool, collected: Size, gone: Size = 0 }

// How many of a lot's flies are left, if it's the one that an id names in its vial.
pub spec fn Lot.left_of(self, id: LotId) -> Int {
  if @date == id.date and @genotype == id.genotype and @may_have_mated == id.may_have_mated {
    @collected - @gone
  } else {
    0
  }
}

pub type Vial {
  pub readonly start: Start,
  pub readonly lots: List<Lot> = [],
  pub readonly flipped: Flip? = none,
  pub readonly discarded: Date? = none,
}
  // Each fly on record came when the offspring could emerge, and the following generation couldn't.
  claim every lot in @lots { has_only_offspring(@start, lot.date) }

  // No more flies are used than were collected.
  claim every lot in @lots { lot.gone <= lot.collected }

  // A day's flies of one class are all in one lot, or in two if only some may have mated.
  claim every i in 0..@lots.size {
    every j in 0..i {
      @lots[i].date != @lots[j].date
        or @lots[i].genotype != @lots[j].genotype
        or @lots[i].may_have_mated != @lots[j].may_have_mated
    }
  }

  // A flip can't have carried offspring into the fresh vial, to breed the following generation.
  claim if @flipped is some(flip) {
    every date: Date {
      if has_only_offspring(@start, date) { flip.date.day_number() < date.day_number() }
    }
  }

  // Its parents move on once at most.
  claim every method { (old @flipped) is none or @flipped == old @flipped }

  // A vial never changes its parents or its age.
  claim every method { @start == old @start }

// How many of the flies in one of this vial's lots haven't been used or lost.
pub spec fn Vial.left(self, id: LotId) -> Int {
  claim result >= 0

  @lots.sum(lot => lot.left_of(id))
}

// Offspring may have emerged by this date, but the offspring of the very first of them can't have,
// even if those laid eggs on the day that they emerged.
pub spec fn has_only_offspring(start: Start, date: Date) -> Bool {
  has_only_offspring_after(start, date, 0)
}

pub spec fn has_only_offspring_after(start: Start, date: Date, days: Int) -> Bool {
  is_in_window(start.date, start.temperature, date.day_number() + days)
}

pub spec fn is_in_window(started: Date, temperature: Temperature, day: Int) -> Bool {
  first_child = Int(started.day_number()) + temperature.earliest_day
  first_grandchild = first_child + temperature.earliest_day
  first_child <= day < first_grandchild
}

pub spec fn is_first_day(start: Start, date: Date) -> Bool {
  has_only_offspring(start, date) and not has_only_offspring_after(start, date, -1)
}

pub spec fn is_last_day(start: Start, date: Date) -> Bool {
  has_only_offspring(start, date) and not has_only_offspring_after(start, date, 1)
}

pub type Stage = developing | emerging | too_old | discarded

pub fn Vial.new(start: Start) -> Vial { Vial { start } }

// If a cross has been given other parents since a vial was started, the scheme no longer says what
// that vial holds.
pub fn Vial.is_of(self, cross: Cross) -> Bool {
  @start.cross == cross.name
    and @start.mother == cross.virgins.genotype.key()
    and @start.father == cross.males.genotype.key()
}

// The index of the cross that still follows this vial, if the scheme has one.
pub fn Vial.cross_in(self, scheme: Scheme) -> Size? {
  scheme.crosses.find_where(cross => @is_of(cross))
}

// Says that a vial was started with the parents of a kept class's cross, and that among all the
// flies that those parents can give, the class's markers fit it and no other.
pub spec fn Vial.can_be_sorted_for(self, scheme: Scheme, keep: Keep) -> Bool {
  cross = scheme.crosses.get(keep.cross) else return false
  @start.mother == cross.virgins.genotype.key()
    and @start.father == cross.males.genotype.key()
    and keep.selection.sorts(cross.virgins.genotype, cross.males.genotype)
}

pub proof fn own_markers_sort_it(vial: Vial, scheme: Scheme, keep: Size) {
  require keep < scheme.keeps.size and vial.is_of(scheme.crosses[scheme.keeps[keep].cross])

  claim vial.can_be_sorted_for(scheme, scheme.keeps[keep])

  spec cross = scheme.crosses[scheme.keeps[keep].cross]
  selection.sorts_its_cross(
    scheme.keeps[keep].selection,
    cross.virgins.genotype,
    cross.males.genotype,
  )
}

pub fn Vial.age(self, date: Date) -> Int { Int(date.day_number()) - @start.date.day_number() }

// The number of the day on which the vial reaches an age.
pub fn Vial.day_at(self, age: Int) -> Int { Int(@start.date.day_number()) + age }

fn Vial.date_at(self, age: Int) -> Date {
  claim result.day_number() == @start.date.day_number() + age

  @start.date.plus_days(age) else panic("a vial's days are far from the calendar's ends")
}

pub fn Vial.first_date(self) -> Date {
  claim is_first_day(@start, result)

  @date_at(@start.temperature.earliest_day)
}

pub fn Vial.last_date(self) -> Date {
  claim is_last_day(@start, result)

  @date_at(@start.temperature.last_day())
}

pub fn Vial.stage(self, date: Date) -> Stage {
  claim (result == :emerging) == (has_only_offspring(@start, date) and not @is_discarded_by(date))
  claim (result == :discarded) == (@discarded is some(day) and day <= date)
  claim if result == :developing { @age(date) < @start.temperature.earliest_day }

  age = @age(date)
  if @is_discarded_by(date) {
    :discarded
  } else if age < @start.temperature.earliest_day {
    :developing
  } else if age <= @start.temperature.last_day() {
    :emerging
  } else {
    :too_old
  }
}

pub fn Vial.is_discarded_by(self, date: Date) -> Bool { @discarded is some(day) and day <= date }

pub fn Vial.is_flipped_by(self, date: Date) -> Bool { @flipped is some(flip) and flip.date <= date }

fn Vial.refusal(self, reason: Str) -> Refusal { Refusal { message: "vial {@start.vial} {reason}" } }

pub fn Vial.collect(edit self, flies: Flies) {
  claim succeeds == (has_only_offspring(@start, flies.date) and not @is_discarded_by(flies.date))
  claim every id: LotId {
    if succeeds and id.vial == flies.vial {
      @left(id) == (old self).left(id) + if id == flies.lot() { Int(flies.count) } else { 0 }
    }
  }

  match @stage(flies.date) {
    :emerging => {}
    :developing => fail @refusal("can't have offspring before {@first_date()}")
    :too_old => fail @refusal("may hold the following generation after {@last_date()}")
    :discarded => fail @refusal("has been discarded")
  }

  if @find_lot(flies) is some(index) {
    @lots[index].collected += flies.count
  } else {
    @lots.push(Lot {
      date: flies.date,
      genotype: flies.genotype,
      may_have_mated: flies.may_have_mated,
      collected: flies.count,
    })
  }
}

fn Vial.find_lot(self, flies: Flies) -> Size? {
  claim @left(flies.lot())
    == if result is some(index) { @lots[index].collected - @lots[index].gone } else { 0 }

  @lots.find_where(lot => {
    lot.date == flies.date
      and lot.genotype == flies.genotype
      and lot.may_have_mated == flies.may_have_mated
  })
}

// Records that flies from this vial were used or lost on a date.
pub fn Vial.use_up(edit self, flies: Flies, date: Date) {
  // Flies can be used if they've been collected, and are still there.
  claim if flies.count > 0 {
    succeeds == (flies.date <= date and flies.count <= (old self).left(flies.lot()))
  }

  claim every id: LotId {
    if succeeds and id.vial == flies.vial {
      @left(id) == (old self).left(id) - if id == flies.lot() { Int(flies.count) } else { 0 }
    }
  }

  if flies.date <= date and @find_lot(flies) is some(index) {
    if flies.count <= @lots[index].collected - @lots[index].gone {
      @lots[index].gone += flies.count
      return
    }
  }

  fail @refusal("hadn't given those flies by {date}")
}

pub spec fn Vial.can_be_flipped(self, date: Date) -> Bool {
  age = date.day_number() - @start.date.day_number()
  @flipped is none and not @is_discarded_by(date) and 3 <= age < @start.temperature.earliest_day
}

// Records that the parents were moved on. The vial keeps its eggs, and so its dates.
pub fn Vial.flip(edit self, flip: Flip) {
  claim succeeds == (old self).can_be_flipped(flip.date)
  claim if succeeds { @flipped == flip }
  claim @lots == old @lots and @discarded == old @discarded

  if @flipped is some(first) {
    fail @refusal("was already flipped into vial {first.fresh} on {first.date}")
  }

  if @is_discarded_by(flip.date) { fail @refusal("has been discarded") }
  if @age(flip.date) < laying_days {
    fail @refusal("can't be flipped before {@date_at(laying_days)}")
  }

  // Offspring would go along with the parents, and breed the following generation in the fresh
  // vial.
  if flip.date >= @first_date() {
    fail @refusal("can't be flipped from {@first_date()} on, since its offspring could go in too")
  }

  @flipped = flip
}

pub fn Vial.discard(edit self, date: Date) {
  claim @lots == old @lots

  if @discarded is not none { fail @refusal("has been discarded") }
  if date < @start.date
      or @lots.any(lot => lot.date > date)
      or (@flipped is some(flip) and flip.date > date) {
    fail @refusal("has later entries than {date}")
  }

  @discarded = date
}

pub fn Vial.yield_of(self, genotype: Str) -> Int {
  @lots.filter(lot => lot.genotype == genotype).sum(lot => Int(lot.collected))
}
