// Why counting the 256 outcomes gives the product of four Punnett squares.
part of offspring

proof fn outcomes_follow_mendel(mother: Genotype, father: Genotype, fly: Genotype) {
  claim range_list(0, 256).map(n => child(mother, father, n)).count(each => each == fly)
    == chance(mother, father, fly)

  spec x = square(mother.sex_pair, father.sex_pair, fly.sex_pair)
  spec second = square(mother.second, father.second, fly.second)
  spec third = square(mother.third, father.third, fly.third)
  spec fourth = square(mother.fourth, father.fourth, fly.fourth)
  spec all = four_squares(x, second, third, fourth)
  prove every n in 0..256 { all[n] == (child(mother, father, n) == fly) }

  same_count(all, range_list(0, 256).map(n => child(mother, father, n)), fly)
}

proof fn same_count(hits: [Bool], children: [Genotype], fly: Genotype) {
  require hits.size == children.size
  require every n in 0..hits.size { hits[n] == (children[n] == fly) }
  claim hits.count(hit => hit) == children.count(each => each == fly)
}

spec fn four_squares(a: [Bool], b: [Bool], c: [Bool], d: [Bool]) -> [Bool] {
  opaque

  require a.size == 4 and b.size == 4 and c.size == 4 and d.size == 4
  claim result.size == 256
  claim every n in 0..256 {
    result[n] == (a[n / 64] and b[n / 16 % 4] and c[n / 4 % 4] and d[n % 4])
  }

  claim result.count(hit => hit)
    == a.count(hit => hit) * b.count(hit => hit) * c.count(hit => hit) * d.count(hit => hit)

  split(split(split(a, b), c), d)
}

// Says, for each choice of chromosomes, whether it gives the pair.
spec fn square(mother: Pair, father: Pair, pair: Pair) -> [Bool] {
  opaque

  claim result.size == 4 and result.count(hit => hit) == boxes(mother, father, pair)
  claim every n in 0..256 { (inherit(mother, father, n) == pair) == result[n % 4] }

  [
    Pair(mother.first, father.first) == pair,
    Pair(mother.second, father.first) == pair,
    Pair(mother.first, father.second) == pair,
    Pair(mother.second, father.second) == pair,
  ]
}

// Each further pair splits every outcome into four, which are the boxes of its square.
spec fn split(before: [Bool], hits: [Bool]) -> [Bool] {
  opaque

  require hits.size == 4
  claim result.size == 4 * before.size
  claim every n in 0..result.size { result[n] == (before[n / 4] and hits[n % 4]) }
  claim result.count(hit => hit) == before.count(hit => hit) * hits.count(hit => hit)

  last = before.last() else return []
  split(before[..before.size - 1], hits) + if last { hits } else { [false, false, false, false] }
}
