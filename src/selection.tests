import ./samples { Fly, fly }

fn guide(mother: Str, father: Str, wanted: Str) -> Text {
  "{select(offspring.classes(fly(mother), fly(father)), fly(wanted)).guide}"
}

test "the guide names only the markers that vary" {
  expect guide("w; Sp/CyO; TM3/TM6B", "w/Y; +; GAL4", "w/Y; +/CyO; GAL4/TM6B")
    == "males that are Curly, Humeral, not Sternopleural, not Stubble"
  expect guide("w; UAS", "w/Y; +; GAL4", "w; UAS/+; GAL4/+") == "all females"
}

test "a transgene that can't be seen can't be selected" {
  expect guide("+", "+/Y; UAS/+", "+; UAS/+") fails Obstacle.looks_like(_)
  expect guide("w", "w/Y; UAS/+", "w; UAS/+") == "females that are not white"
}

test "one mini-white looks like two" {
  expect guide("w; UAS", "w/Y; +; GAL4/+", "w; UAS/+; GAL4/+") fails Obstacle.looks_like(_)
}

test "a class that dies isn't mistaken for one that lives" {
  expect guide("w; UAS/CyO", "w/Y; UAS/CyO", "w; UAS/CyO") == "females that are Curly"
  expect guide("+; +/CyO", "+/Y; +/CyO", "+; +/CyO") == "females that are Curly"
  expect guide("+; +/CyO", "+/Y; +/CyO", "+; CyO") fails Obstacle.dies
}

test "a class that the cross doesn't give can't be selected" {
  expect guide("w", "+/Y", "+/Y") fails Obstacle.never_born
}

test "a living class is refused only if another really looks the same" (her: Fly, him: Fly) {
  all = offspring.classes(her.female(), him.male())
  living = all.filter(class => class.genotype.is_viable())
  looks = living.map(class => class.genotype.look())
  for at, class in living.first_items(8) {
    if looks.count(look => look == looks[at]) == 1 {
      expect select(all, class.genotype).class == class
    } else {
      expect select(all, class.genotype) fails Obstacle.looks_like(_)
    }
  }
}
