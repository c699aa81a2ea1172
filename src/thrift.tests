// Compares the plan with others that the researcher could get from the same program, by waiting or
// by starting a vial unasked. The schemes have a lab's usual numbers, and yields that don't come to
// whole flies a day.
import random
import ./plan { Plan }
import ./sample_bench { Bench }
import ./samples { day }

fn one_of(edit rng: random.Rng, choices: [Int]) -> Int { choices[rng.below(choices.size)] }

// Each cross but the first takes a parent from the one before, and maybe one from any earlier
// cross. The last has a goal, and with `many_goals`, so does each whose males are spare.
fn drawn_scheme(edit rng: random.Rng, many_goals: Bool) -> Text {
  crosses = 2 + rng.below(3)
  var mothers: List<Int?> = [none], fathers: List<Int?> = [none]
  for index in 1..crosses {
    other: Int? = if rng.below(2) == 0 { rng.below(index) } else { none }
    is_mother = rng.below(2) == 0
    mothers.push(if is_mother { index - 1 } else { other })
    fathers.push(if is_mother { other } else { index - 1 })
  }

  var text = "hold {one_of(edit rng, [2, 3, 3, 5, 10])}\n"
  for index in 0..crosses {
    virgins = if mothers[index] is some(cross) { "from her{cross}" } else { "stock +" }
    males = if fathers[index] is some(cross) { "from him{cross}" } else { "stock +/Y" }
    degrees = one_of(edit rng, [18, 22, 25, 25, 29])
    text.add("cross c{index} at={degrees} yield={one_of(edit rng, [16, 20, 30, 40, 60])}\n")
    text.add("virgins {one_of(edit rng, [3, 5, 5, 8])} {virgins}\n")
    text.add("males {one_of(edit rng, [1, 3, 3, 5])} {males}\n")
    if mothers.has(index) { text.add("keep her{index}: +\n") }
    if fathers.has(index) {
      text.add("keep him{index}: +/Y\n")
    } else if many_goals or index == crosses - 1 {
      text.add("keep {one_of(edit rng, [5, 10, 20, 40])} him{index}: +/Y\n")
    }
  }

  text
}

// The day on which a list expects each goal, which is its own day for one that's met.
fn Bench.dates(self, planned: Plan, today: Int) -> List<Int> {
  var dates = List<Int>()
  for index, keep in @scheme.keeps {
    if keep.goal is none { continue }
    dates.push(today + (planned.needs.first_where(need => need.keep == index)?.day else 0))
  }

  dates
}

// With nothing in the log, a later day's plan can just as well be made today.
test "with weekends off, waiting to begin never saves a vial within 14 days of the finish" {
  set_time_limit(120s)
  var rng = random.new(u64(each(0..300)))
  bench = Bench("off Sat Sun\n{drawn_scheme(edit rng, many_goals: false)}")
  plans = List.filled_by(12, today => bench.plan(today))
  for today in 0..5 {
    finish = bench.dates(plans[today], today)[0]
    for later in today + 1..plans.size {
      if finish < bench.dates(plans[later], later)[0] <= finish + 14 {
        expect plans[later].vials() >= plans[today].vials()
      }
    }
  }
}

// Collects what the list says to. By each day, a vial has given what the scheme expects of it,
// rounded to the nearest fly. Males wait over days off, and virgins don't.
fn Bench.collect_as_listed(edit self, today: Int) {
  for visit in @visits(today) {
    temperature = visit.vial.start.temperature
    age = visit.vial.age(day(today))
    for index in visit.keeps {
      keep = @scheme.keeps[index]
      var before = age - 1
      while not keep.is_virgins() and not @scheme.calendar.is_working(visit.vial.day_at(before)) {
        before -= 1
      }

      days = temperature.yielding_days()
      totals = [before, age].map(by => {
        (max(by - temperature.usual_day + 1, 0) * @scheme.crosses[keep.cross].flies_per_vial + days)
          / (2 * days)
      })

      @collect(today, visit.vial.start.vial, keep.name, totals[1] - totals[0])
    }
  }
}

// Logs each combination of starts that the flies in hand allow, of the crosses from `first` on, and
// expects none to take fewer than so many vials without missing one of the dates.
fn Bench.expect_no_better_start(self, today: Int, first: Int, vials: Int, dates: [Int]) {
  for cross in first..@scheme.crosses.size {
    var unasked = copy self
    unasked.start(today, @scheme.crosses[cross].name) catch _ { continue }
    rest = unasked.plan(today)
    other_dates = unasked.dates(rest, today)
    is_later = List.filled_by(dates.size, at => other_dates[at] > dates[at]).has(true)
    expect is_later or 1 + rest.vials() >= vials
    if vials > 2 {
      unasked.expect_no_better_start(today, cross, vials - 1, dates)
    }
  }
}

test "no list plans a backup if a start from flies in hand would save a vial, and cost no time" {
  set_time_limit(120s)
  var rng = random.new(u64(each(0..200)))
  days_off = if rng.below(2) == 0 { "off Sat Sun" } else { "" }
  many_goals = rng.below(3) == 0
  var bench = Bench("{days_off}\n{drawn_scheme(edit rng, many_goals)}")
  for today in 0..70 {
    if not bench.scheme.calendar.is_working(day(today).day_number()) { continue }
    bench.collect_as_listed(today)
    listed = bench.plan(today)
    if bench.on(today).contains("backup") {
      bench.expect_no_better_start(today, 1, listed.vials(), bench.dates(listed, today))
    }

    bench.start_as_planned(today, listed)
  }
}
