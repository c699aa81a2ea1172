// The classes of offspring that a cross gives, and the exact fraction of each.
part offspring_proofs

import ./genotype { Chromosome, Genotype, Pair }

// For each of the four pairs, a child gets one of its mother's two chromosomes and one of its
// father's. That makes 4^4 outcomes, which are equally likely.
pub const outcomes = 256

// `share` is how many of the outcomes give this genotype.
pub data Class { genotype: Genotype, share: Int }

// The low bit of `choice` picks the mother's chromosome, and the next bit picks the father's.
fn inherit(mother: Pair, father: Pair, choice: Int) -> Pair {
  Pair(
    if choice % 2 == 0 { mother.first } else { mother.second },
    if choice / 2 % 2 == 0 { father.first } else { father.second },
  )
}

fn child(mother: Genotype, father: Genotype, outcome: Int) -> Genotype {
  Genotype {
    sex_pair: inherit(mother.sex_pair, father.sex_pair, outcome / 64),
    second: inherit(mother.second, father.second, outcome / 16),
    third: inherit(mother.third, father.third, outcome / 4),
    fourth: inherit(mother.fourth, father.fourth, outcome),
  }
}

// How many of the four boxes in the parents' Punnett square hold a pair.
pub spec fn boxes(mother: Pair, father: Pair, pair: Pair) -> Int {
  opaque
  box(mother.first, father.first, pair)
    + box(mother.second, father.first, pair)
    + box(mother.first, father.second, pair)
    + box(mother.second, father.second, pair)
}

spec fn box(egg: Chromosome, sperm: Chromosome, pair: Pair) -> Int {
  if Pair(egg, sperm) == pair { 1 } else { 0 }
}

// Mendel's laws: a genotype's chance, in 256ths, is the product of four independent squares.
pub spec fn chance(mother: Genotype, father: Genotype, fly: Genotype) -> Int {
  opaque
  boxes(mother.sex_pair, father.sex_pair, fly.sex_pair)
    * boxes(mother.second, father.second, fly.second) * boxes(mother.third, father.third, fly.third)
    * boxes(mother.fourth, father.fourth, fly.fourth)
}

// Says that a list has each genotype that the parents can give, once, with its exact chance.
pub spec fn are_offspring(all: [Class], mother: Genotype, father: Genotype) -> Bool {
  opaque
  (every class in all {
    class.share > 0 and class.share == chance(mother, father, class.genotype)
  })
    and (every fly: Genotype {
      if chance(mother, father, fly) > 0 { all.any(class => class.genotype == fly) }
    })
    and (every i in 0..all.size {
      every j in 0..i { all[i].genotype != all[j].genotype }
    })
}

// Returns every class, including those that die.
pub fn classes(mother: Genotype, father: Genotype) -> List<Class> {
  // The fractions add up to one.
  claim result.sum(class => class.share) == outcomes

  // Each is exactly the part of the outcomes that give its genotype.
  claim every class in result {
    class.share == range_list(0, outcomes)
      .map(outcome => child(mother, father, outcome))
      .count(each => each == class.genotype)
  }

  // They're the ones that Punnett squares give, and no class is missing.
  claim are_offspring(result, mother, father)

  children = List.filled_by(outcomes, outcome => child(mother, father, outcome))
  prove every fly: Genotype {
    children.count(each => each == fly) == chance(mother, father, fly)
  } by {
    outcomes_follow_mendel(mother, father, fly)
  }

  tally(children)
}

fn tally(children: [Genotype]) -> List<Class> {
  claim result.sum(class => class.share) == children.size

  // Each child is in a class, no genotype is in two, and a class's share is its number of children.
  claim every each in children { result.any(class => class.genotype == each) }
  claim every i in 0..result.size {
    every j in 0..i { result[i].genotype != result[j].genotype }
  }

  claim every class in result {
    class.share > 0 and class.share == children.count(each => each == class.genotype)
  }

  var found = List<Class>()
  for at, each in children {
    invariant every seen in children[..at] { found.any(class => class.genotype == seen) }
    invariant every i in 0..found.size {
      every j in 0..i { found[i].genotype != found[j].genotype }
    }

    invariant every class in found {
      class.share > 0 and class.share == children[..at].count(seen => seen == class.genotype)
    }

    if found.find_where(class => class.genotype == each) is some(index) {
      found[index].share += 1
    } else {
      found.push(Class { genotype: each, share: 1 })
    }
  }

  found
}

// The number of outcomes in which the fly lives.
pub fn living_share(all: [Class]) -> Int {
  claim result == all.sum(class => if class.genotype.is_viable() { class.share } else { 0 })

  all.filter(class => class.genotype.is_viable()).sum(class => class.share)
}

pub data Fraction { numerator: Int, denominator: Int }

pub fn Fraction.new(part: Int, whole: Int) -> Fraction {
  require 0 <= part <= whole and 0 < whole <= outcomes

  // Reducing a fraction doesn't round it.
  claim result.denominator > 0 and result.numerator * whole == part * result.denominator

  divisor = part.gcd(whole)
  Fraction { numerator: part / divisor, denominator: whole / divisor }
}

pub Fraction is Shown {
  fn text(self) -> Text { "{@numerator}/{@denominator}" }
}
