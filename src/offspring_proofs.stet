// Why counting the 256 outcomes gives the product of four Punnett squares.
part of offspring

proof fn outcomes_follow_mendel(mother: Genotype, father: Genotype, fly: Genotype) {
  claim range_list(0, 256).count(n => child(mother, father, n) == fly)
    == chance(mother, father, fly)

  spec x = square(mother.sex_pair, father.sex_pair, fly.sex_pair)
  spec second = square(mother.second, father.second, fly.second)
  spec third = square(mother.third, father.third, fly.third)
  spec fourth = square(mother.fourth, father.fourth, fly.fourth)
  spec all = split(split(split(x, second), third), fourth)
  prove every n in 0..256 {
    all[n] == (x[n / 64] and second[n / 16 % 4] and third[n / 4 % 4] and fourth[n % 4])
  }

  prove every n in 0..256 { all[n] == (child(mother, father, n) == fly) }
  prove all == range_list(0, 256).map(n => child(mother, father, n) == fly)
}

// Says, for each choice of chromosomes, whether it gives the pair.
spec fn square(mother: Pair, father: Pair, pair: Pair) -> [Bool] {
  opaque

  claim result.size == 4 and result.count(hit => hit) == boxes(mother, father, pair)
  claim every n in 0..256 { (inherit(mother, father, n) == pair) == result[n % 4] }

  [
    Pair(mother.first, father.first) == pair,
    Pair(mother.second, father.first) == pair,
    Pair(mother.first, father.second) == pair,
    Pair(mother.second, father.second) == pair,
  ]
}

// Each further pair splits every outcome into four, which are the boxes of its square.
spec fn split(before: [Bool], hits: [Bool]) -> [Bool] {
  opaque

  require hits.size == 4
  claim result.size == 4 * before.size
  claim every n in 0..result.size { result[n] == (before[n / 4] and hits[n % 4]) }
  claim result.count(hit => hit) == before.count(hit => hit) * hits.count(hit => hit)

  last = before.last() else return []
  split(before[..before.size - 1], hits) + if last { hits } else { [false, false, false, false] }
}
