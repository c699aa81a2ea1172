// Compares the plan with others that the researcher could get from the same program, by waiting or
// by starting a vial unasked. The schemes have a lab's usual numbers, and yields that don't come to
// whole flies a day.
import random
import ./plan { Plan }
import ./sample_bench { Bench }
import ./samples { day }

fn one_of(edit rng: random.Rng, choices: [Int]) -> Int { choices[rng.below(choices.size)] }

// Each cross but the first takes a parent from the one before, and maybe one from any earlier
// cross. The last has a goal, and with `many_goals`, so does each whose males are spare.
fn drawn_scheme(edit rng: random.Rng, many_goals: Bool) -> Text {
  crosses = 2 + rng.below(3)
  var mothers: List<Int?> = [none], fathers: List<Int?> = [none]
  for index in 1..crosses {
    other: Int? = if rng.below(2) == 0 { rng.below(index) } else { none }
    is_mother = rng.below(2) == 0
    mothers.push(if is_mother { index - 1 } else { other })
    fathers.push(if is_mother { other } else { index - 1 })
  }

  var text = "hold {one_of(edit rng, [2, 3, 3, 5, 10])}\n"
  for index in 0..crosses {
    virgins = if mothers[index] is some(cross) { "from her{cross}" } else { "stock +" }
    males = if fathers[index] is some(cross) { "from him{cross}" } else { "stock +/Y" }
    degrees = one_of(edit rng, [18, 22, 25, 25, 29])
    text.add("cross c{index} at={degrees} yield={one_of(edit rng, [16, 20, 30, 40, 60])}\n")
    text.add("virgins {one_of(edit rng, [3, 5, 5, 8])} {virgins}\n")
    text.add("males {one_of(edit rng, [1, 3, 3, 5])} {males}\n")
    if mothers.has(index) { text.add("keep her{index}: +\n") }
    if fathers.has(index) {
      text.add("keep him{index}: +/Y\n")
    } else if many_goals or index == crosses - 1 {
      text.add("keep {one_of(edit rng, [5, 10, 20, 40])} him{index}: +/Y\n")
    }
  }

  text
}

fn Bench.plan(self, today: Int) -> Plan { plan.make(@scheme, @lab, day(today)) }

// The day on which a list expects each goal, which is its own day for one that's met.
fn Bench.dates(self, planned: Plan, today: Int) -> List<Int> {
  var dates = List<Int>()
  for index, keep in @scheme.keeps {
    if keep.goal is none { continue }
    dates.push(today + (planned.needs.first_where(need => need.keep == index)?.day else 0))
  }

  dates
}

// With nothing in the log, a later day's plan can just as well be made today.
test "with weekends off, waiting to begin never saves a vial within 14 days of the finish" {
  set_time_limit(120s)
  var rng = random.new(u64(each(0..300)))
  lab = Bench("off Sat Sun\n{drawn_scheme(edit rng, many_goals: false)}")
  plans = List.filled_by(12, today => lab.plan(today))
  for today in 0..5 {
    finish = lab.dates(plans[today], today)[0]
    for later in today + 1..plans.size {
      if finish < lab.dates(plans[later], later)[0] <= finish + 14 {
        expect plans[later].vials() >= plans[today].vials()
      }
    }
  }
}
