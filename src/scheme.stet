// A breeding scheme, as the researcher describes it.
import ./genotype { Genotype }
import ./offspring { Class }
import ./selection { Selection }
import ./temperature { Temperature }

// This is far more than a person could sort, and keeps the forecast's arithmetic in range.
pub const max_flies = 100_000

pub type Count = Int where 1 <= it <= max_flies
pub type HoldDays = Int where 0 <= it <= 100

// A cross can only use what earlier crosses keep, so `crosses` is in order of descent.
pub data Scheme {
  hold_days: HoldDays = 10,  // A fly is fit to be a parent for this long after it's collected.
  crosses: List<Cross> = [],
  keeps: List<Keep> = [],
}

pub data Cross {
  name: Text,
  temperature: Temperature,
  flies_per_vial: Count,
  virgins: Parent,
  males: Parent,
  classes: List<Class>,
  keeps: List<Size> = [],  // These are indexes in the scheme's keeps.
}

// `count` flies go in each vial. `keep` is an index in the scheme's keeps, or none for a stock.
pub data Parent { genotype: Genotype, count: Count, keep: Size? }

// A class to collect from the cross at index `cross`. It's either a parent of later crosses, or an
// end product, and then `goal` is how many are wanted.
pub data Keep { name: Text, cross: Size, selection: Selection, goal: Count? }

pub fn Cross.parents(self) -> List<Parent> { [@virgins, @males] }

pub fn Keep.genotype(self) -> read Genotype { @selection.class.genotype }

pub fn Scheme.find_cross(self, name: Str) -> Size? {
  @crosses.find_where(cross => cross.name == name)
}

pub fn Scheme.find_keep(self, name: Str) -> Size? { @keeps.find_where(keep => keep.name == name) }

// Returns a cross and all those that it descends from, the latest first.
pub fn Scheme.lineage(self, last: Size) -> List<Size> {
  var found = List<Size>(), is_needed = List.filled(last + 1, false)
  is_needed[last] = true
  for index in reverse 0..=last {
    if not is_needed[index] { continue }
    found.push(index)
    for parent in @crosses[index].parents() {
      if parent.keep is some(keep) { is_needed[@keeps[keep].cross] = true }
    }
  }

  found
}
