// A breeding scheme, as the researcher describes it.
import ./calendar { Calendar }
import ./genotype { Genotype, Sex }
import ./offspring { Class }
import ./selection { Selection }
import ./temperature { Temperature }

// This is far more than a person could sort, and keeps the forecast's arithmetic in range.
pub const max_flies = 100_000

// Parents are left to lay eggs until their vial is this many days old.
pub const laying_days = 3

pub type Count = Int where 1 <= it <= max_flies
pub type HoldDays = Int where 0 <= it <= 100

pub type Scheme {
  pub hold_days: HoldDays = 10,  // A fly is fit to be a parent for this long after it's collected.
  pub calendar: Calendar = Calendar(),
  pub readonly crosses: List<Cross> = [],
  pub readonly keeps: List<Keep> = [],
}
  // A cross's classes are those of its own parents.
  claim every cross in @crosses {
    offspring.are_offspring(cross.classes, cross.virgins.genotype, cross.males.genotype)
  }

  // Each kept class was selected among the classes of its own cross, which lists it once.
  claim every index, keep in @keeps {
    keep.cross < @crosses.size
      and keep.selection.among == @crosses[keep.cross].classes
      and @crosses[keep.cross].keeps.has(index)
  }

  claim every index, cross in @crosses {
    (every keep in cross.keeps { keep < @keeps.size and @keeps[keep].cross == index })
      and every i in 0..cross.keeps.size {
        every j in 0..i { cross.keeps[i] != cross.keeps[j] }
      }
  }

  // A cross only uses what earlier crosses keep, so `crosses` is in order of descent.
  claim every index, cross in @crosses {
    can_supply(@keeps, cross.virgins, index)
      and can_supply(@keeps, cross.males, index)
      and cross.virgins.genotype.sex() == :female
      and cross.males.genotype.sex() == :male
  }

  // No vial belongs to two crosses, and no fly is kept under two names.
  claim every i in 0..@crosses.size {
    every j in 0..i { @crosses[i].name != @crosses[j].name }
  }
  claim every i in 0..@keeps.size {
    every j in 0..i {
      @keeps[i].cross != @keeps[j].cross or @keeps[i].genotype() != @keeps[j].genotype()
    }
  }

// Says that a parent is a stock, or else is just what one of the first `crosses` crosses keeps.
pub spec fn can_supply(keeps: [Keep], parent: Parent, crosses: Int) -> Bool {
  opaque
  index = parent.keep else return true
  index < keeps.size
    and keeps[index].cross < crosses
    and keeps[index].goal is none
    and keeps[index].genotype() == parent.genotype
}

pub data Cross {
  name: Text,
  temperature: Temperature,
  flies_per_vial: Count,
  virgins: Parent,
  males: Parent,
  classes: List<Class>,
  keeps: List<Size> = [],  // These are indexes in the scheme's keeps.
}

// `count` flies go in each vial. `keep` is an index in the scheme's keeps, or none for a stock.
pub data Parent { genotype: Genotype, count: Count, keep: Size? }

// A class to collect from the cross at index `cross`. It's either a parent of later crosses, or an
// end product, and then `goal` is how many are wanted.
pub data Keep { name: Text, cross: Size, selection: Selection, goal: Count? }

pub fn Scheme.new() -> Scheme { Scheme {} }

pub fn Scheme.add_cross(
  edit self,
  name: Str,
  temperature: Temperature,
  flies_per_vial: Count,
  virgins: Parent,
  males: Parent,
) {
  proved require @crosses.all(cross => cross.name != name)
  proved require @can_use(virgins, :female) and @can_use(males, :male)

  classes = offspring.classes(virgins.genotype, males.genotype)
  @crosses.push(Cross { name, temperature, flies_per_vial, virgins, males, classes })
}

pub spec fn Scheme.can_use(self, parent: Parent, sex: Sex) -> Bool {
  parent.genotype.sex() == sex and can_supply(@keeps, parent, @crosses.size)
}

// Keeps a class of the cross at an index, or fails with the reason why it can't be selected.
pub fn Scheme.add_keep(edit self, name: Str, cross: Size, wanted: Genotype, goal: Count?) {
  proved require cross < @crosses.size
  proved require not @keeps.any(other => other.cross == cross and other.genotype() == wanted)

  selected = selection.select(@crosses[cross].classes, wanted)
  @crosses[cross].keeps.push(@keeps.size)
  @keeps.push(Keep { name, cross, selection: selected, goal })
}

pub fn Cross.parents(self) -> List<Parent> { [@virgins, @males] }

pub fn Keep.genotype(self) -> read Genotype { @selection.class.genotype }

// Females that are kept as parents have to be virgins.
pub fn Keep.is_virgins(self) -> Bool { @goal is none and @genotype().sex() == :female }

// How many days a collected fly counts for. An end product counts however old it is.
pub fn Scheme.max_age(self, keep: Keep) -> Int? {
  claim (result is none) == (keep.goal is not none)
  claim if result is some(days) { days == @hold_days }

  if keep.goal is none { Int(@hold_days) } else { none }
}

pub fn Cross.has_parent_like(self, keep: Keep) -> Bool {
  guide = keep.selection.guide
  guide.fits(@virgins.genotype.look()) or guide.fits(@males.genotype.look())
}

pub spec fn Scheme.would_keep_a_parent(self, keep: Keep) -> Bool {
  cross = @crosses.get(keep.cross) else return false
  guide = keep.selection.guide
  guide.keeps(cross.virgins.genotype) or guide.keeps(cross.males.genotype)
}

// Says that a vial can be started on a day without coming in on a day off, either then or to take
// out parents that a kept class's markers would fit.
pub spec fn Scheme.is_workable(self, index: Int, day: Int) -> Bool {
  opaque
  cross = @crosses.get(index) else return false
  @calendar.works_on(day)
    and (@calendar.works_between(day + 3, day + cross.temperature.earliest_day - 1)
      or every keep in @keeps { keep.cross != index or not @would_keep_a_parent(keep) })
}

// Says whether the plan may start a vial of a cross on a day, which is given by its number. If a
// parent could be taken for a kept class, there has to be a working day for taking the parents out.
pub fn Scheme.can_start(self, calendar: Calendar, index: Size, day: Int) -> Bool {
  claim if result and identical(calendar, @calendar) { @is_workable(index, day) }

  if not calendar.is_working(day) { return false }

  cross = @crosses[index]
  first_flies = day + cross.temperature.earliest_day
  calendar.first_working(day + laying_days, first_flies - 1) is not none
    or not cross.keeps.any(keep => cross.has_parent_like(@keeps[keep]))
}

pub fn Scheme.find_cross(self, name: Str) -> Size? {
  @crosses.find_where(cross => cross.name == name)
}

pub fn Scheme.find_keep(self, name: Str) -> Size? { @keeps.find_where(keep => keep.name == name) }

// Says that a cross takes its virgins or its males from a kept class.
pub spec fn Scheme.has_parent(self, index: Int, keep: Size) -> Bool {
  cross = @crosses.get(index) else return false
  cross.virgins.keep == keep or cross.males.keep == keep
}

// Says that a list of crosses has the latest first, and has every cross that gives one a parent.
pub spec fn Scheme.is_lineage(self, crosses: [Size]) -> Bool {
  (every i in 0..crosses.size {
    every j in 0..i { crosses[j] > crosses[i] }
  })
    and every cross in crosses {
      every index, keep in @keeps {
        if @has_parent(cross, index) { crosses.has(keep.cross) }
      }
    }
}

// Returns a cross and all those that it descends from, the latest first.
pub fn Scheme.lineage(self, last: Size) -> List<Size> {
  claim result.first() == last and @is_lineage(result)

  var found = List<Size>(), is_needed = List.filled(last + 1, false)
  is_needed[last] = true
  for index in reverse 0..last + 1 {
    invariant is_needed.size == last + 1 and is_needed[last]
    invariant if index <= last { found.first() == last } else { found.is_empty() }
    invariant every cross in found { index <= cross <= last }
    invariant every cross in index..last + 1 {
      if is_needed[cross] { found.has(cross) }
    }

    invariant every cross in found {
      every at, keep in @keeps {
        if @has_parent(cross, at) { keep.cross < cross and is_needed[keep.cross] }
      }
    }

    if not is_needed[index] { continue }
    found.push(index)
    if @crosses[index].virgins.keep is some(keep) { is_needed[@keeps[keep].cross] = true }
    if @crosses[index].males.keep is some(keep) { is_needed[@keeps[keep].cross] = true }
  }

  found
}
