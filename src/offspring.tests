import ./samples { Fly, fly }

fn fractions(mother: Str, father: Str) -> List<Text> {
  classes(fly(mother), fly(father))
    .map(class => "{Fraction(class.share, outcomes)} {class.genotype}")
    .sorted()
}

test "a balanced stock gives 1:2:1 in each sex, and a quarter dies" {
  expect fractions("w; UAS/CyO", "w/Y; UAS/CyO") == [
    "1/4 w/Y; UAS/CyO; +",
    "1/4 w; UAS/CyO; +",
    "1/8 w/Y; CyO; +",
    "1/8 w/Y; UAS; +",
    "1/8 w; CyO; +",
    "1/8 w; UAS; +",
  ]

  expect living_share(classes(fly("w; UAS/CyO"), fly("w/Y; UAS/CyO"))) == 192
}

test "sons get their mother's X" {
  expect fractions("w", "+/Y") == ["1/2 +/w; +; +", "1/2 w/Y; +; +"]
}

test "the four pairs sort independently" {
  all = classes(fly("w/+; Sp/CyO; TM3/TM6B; ey/+"), fly("FM7/Y; UAS/+; GAL4/Sb; ey/+"))
  expect all.size == 4 * 4 * 4 * 3
}

// Of the four ways to take one chromosome from each parent, counts those that give this pair.
fn ways(mother: Pair, father: Pair, pair: Pair) -> Int {
  var count = 0
  for egg in [mother.first.name, mother.second.name] {
    for sperm in [father.first.name, father.second.name] {
      if [egg, sperm].sorted() == [pair.first.name, pair.second.name].sorted() { count += 1 }
    }
  }

  count
}

test "each share is the product of four Punnett squares" (her: Fly, him: Fly) {
  mother = her.female()
  father = him.male()
  all = classes(mother, father)
  expect all.sum(class => class.share) == 256
  for class in all {
    expect class.share
      == ways(mother.sex_pair, father.sex_pair, class.genotype.sex_pair)
        * ways(mother.second, father.second, class.genotype.second)
        * ways(mother.third, father.third, class.genotype.third)
        * ways(mother.fourth, father.fourth, class.genotype.fourth)
  }
}
