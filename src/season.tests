// Follows the bench list day by day, through generated schemes, as a researcher would.
import random
import ./holding
import ./sample_bench { Bench }
import ./samples { day }
import ./temperature { Temperature }

type Few = Int where 1 <= it <= 6
type Hold = Int where 2 <= it <= 14

// A parent comes from the earlier cross that its number picks, or else from a stock.
data Sketch {
  temperature: Temperature,
  mother: u8?,
  father: u8?,
  virgins: Few,
  males: Few,
  goal: Few,
}

type Sketches = List<Sketch> where 1 <= it.size <= 5

fn source(pick: u8?, index: Int) -> Int? {
  if index == 0 { none } else { Int(try pick) % index }
}

// Each vial should give two flies of each sex a day. The last cross has a goal, and with
// `many_goals`, so does each one whose females no other cross uses.
fn scheme_text(sketches: Sketches, hold: Hold, many_goals: Bool) -> Text {
  mothers = List.filled_by(sketches.size, index => source(sketches[index].mother, index))
  fathers = List.filled_by(sketches.size, index => source(sketches[index].father, index))
  var text = "hold {hold}\n"
  for index, sketch in sketches {
    virgins = if mothers[index] is some(cross) { "from her{cross}" } else { "stock +" }
    males = if fathers[index] is some(cross) { "from him{cross}" } else { "stock +/Y" }
    text.add("""
      cross c{index} at={sketch.temperature} yield={4 * sketch.temperature.yielding_days()}
      virgins {sketch.virgins} {virgins}
      males {sketch.males} {males}

      """)

    if mothers.has(index) {
      text.add("keep her{index}: +\n")
    } else if many_goals or index == sketches.size - 1 {
      text.add("keep {4 * sketch.goal} her{index}: +\n")
    }

    if fathers.has(index) { text.add("keep him{index}: +/Y\n") }
  }

  text
}

// Collects what the list says to, and then starts what it says to. The log would refuse a vial that
// was too old, or a parent that wasn't in hand. `flies` says what a vial gives on a yielding day.
fn Bench.work(edit self, today: Int, flies: fn(Int) -> Int) {
  for visit in @visits(today) {
    number = visit.vial.start.vial
    is_yielding = visit.vial.age(day(today)) >= visit.vial.start.temperature.usual_day
    for keep in visit.keeps {
      @collect(today, number, @scheme.keeps[keep].name, if is_yielding { flies(number) } else { 0 })
    }
  }

  @start_as_planned(today, @plan(today))
}

fn Bench.has_met_goals(self, today: Int) -> Bool {
  @scheme.keeps.all(keep => {
    holding.total(holding.in_hand(@scheme, @lab, keep, day(today))) >= (keep.goal else 0)
  })
}

// Allows time for the present vials to run out, and then to begin again.
fn Bench.finishes_from(edit self, first_day: Int) -> Bool {
  for today in first_day..=first_day + 34 * (@scheme.crosses.size + 1) {
    @work(today, _ => 2)
    if @has_met_goals(today) { return true }
  }

  false
}

// Says whether any cross serves two later crosses, or one and a goal of its own.
fn Bench.has_rivals(self) -> Bool {
  @scheme.crosses.any(cross => {
    users = @scheme.crosses.count(later => {
      later.parents().any(parent => parent.keep is some(keep) and cross.keeps.has(keep))
    })

    users + cross.keeps.count(keep => @scheme.keeps[keep].goal is not none) > 1
  })
}

test "when vials give what they should, the first day's forecast holds" (
  sketches: Sketches,
  hold: Hold,
  many_goals: Bool,
) {
  set_time_limit(120s)
  var season = Bench(scheme_text(sketches, hold, many_goals))
  first = season.plan(0)
  promised = first.needs.map(need => need.day).max() else panic("there's a goal")
  for today in 0..=promised { season.work(today, _ => 2) }

  // Rival uses of a cross are served one after another, so one may take the flies that the first
  // plan had given to another. And a later plan may save a vial by waiting for flies.
  if not season.has_rivals() {
    vials = season.lab.vials.size + season.plan(promised).vials()
    expect vials <= first.vials()
    expect season.has_met_goals(promised) or vials < first.vials()
  }

  expect season.finishes_from(promised + 1)
}

// No plan is sure to finish while vials keep dying, so the troubles end on day 70.
test "after uneven yields, dead vials and missed days, the goals are still met" (
  sketches: Sketches,
  hold: Hold,
  many_goals: Bool,
  seed: u8,
) {
  set_time_limit(120s)
  var season = Bench(scheme_text(sketches, hold, many_goals)), rng = random.new(u64(seed))
  for today in 0..70 {
    if today % 7 == 6 { continue }
    season.work(today, vial => if (vial + seed) % 5 == 0 { 0 } else { rng.below(5) })
  }

  expect season.finishes_from(70)
}

// Waiting for the first cool vial's males alone once put this off by 11 days.
test "a second vial is started when the first one's flies come too slowly" {
  var season = Bench(
    scheme_text(
      [
        Sketch {
          temperature: :standard,
          mother: none,
          father: none,
          virgins: 1,
          males: 1,
          goal: 1,
        },
        Sketch { temperature: :cool, mother: 0, father: none, virgins: 2, males: 1, goal: 1 },
        Sketch { temperature: :cool, mother: none, father: 1, virgins: 1, males: 5, goal: 1 },
        Sketch { temperature: :warm, mother: none, father: 2, virgins: 1, males: 5, goal: 4 },
      ],
      2,
      false,
    )
  )

  for today in 0..=64 { season.work(today, _ => 2) }
  expect season.has_met_goals(64)
}
