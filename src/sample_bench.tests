// A researcher's scheme and log, for tests that work through several days without a machine.
// Day 0 is Monday, 5 January 2026.
import ./bench
import ./commands { Logged, Overrides }
import ./journal { Tally }
import ./lab { Lab }
import ./plan { Plan }
import ./samples { day, scheme_of }
import ./scheme { Scheme }
import ./temperature { Temperature }
import ./visits { Visit }

pub data Bench { scheme: Scheme, lab: Lab }

pub fn Bench.new(text: Str) -> Bench { Bench { scheme: scheme_of(text), lab: Lab([]) } }

fn Bench.log(edit self, logged: Logged) { @lab.apply(logged.entry) }

pub fn Bench.start(edit self, on: Int, cross: Str) {
  @log(commands.start(@scheme, @lab, day(on), cross, Overrides {}))
}

pub fn Bench.flip(edit self, on: Int, vial: Int, at: Temperature? = none) {
  @log(commands.flip(@scheme, @lab, day(on), vial, at))
}

pub fn Bench.collect(edit self, on: Int, vial: Int, name: Str, count: Tally) {
  @log(commands.collect(@scheme, @lab, day(on), vial, name, count))
}

pub fn Bench.discard(edit self, on: Int, vial: Int) { @log(commands.discard(day(on), vial)) }

// The bench list for a day.
pub fn Bench.on(self, today: Int) -> Text { bench.list(@scheme, @lab, day(today)).trim_end() }

pub fn Bench.plan(self, today: Int) -> Plan { plan.make(@scheme, @lab, day(today)) }

// The batches of a day's plan, each as in "2 driver on 10".
pub fn Bench.starts(self, today: Int) -> List<Text> {
  @plan(today).batches.map(batch => {
    "{batch.vials} {@scheme.crosses[batch.cross].name} on {today + batch.day}"
  })
}

pub fn Bench.visits(self, today: Int) -> List<Visit> {
  visits.on_day(@scheme, @lab, @plan(today), day(today))
}

// Logs the vials that today's plan has for today.
pub fn Bench.start_as_planned(edit self, today: Int, planned: Plan) {
  for batch in planned.batches.filter(each => each.day == 0) {
    for _ in 0..batch.vials { @start(today, @scheme.crosses[batch.cross].name) }
  }
}

// Returns the days, of the first 25, on which the list has some words.
pub fn Bench.days_with(self, words: Str) -> List<Int> {
  List.filled_by(25, today => today).filter(today => @on(today).contains(words))
}

// A vial should give 5 sons a day.
pub fn sons(days_off: Str, goal: Int) -> Bench {
  Bench("""
    {days_off}
    cross a yield=80
      virgins 5 stock +
      males 3 stock +/Y
      keep {goal} sons: +/Y
    """)
}

// A vial of `a` should give 2 virgins a day, and one of `b` 5 sons.
pub fn two_generations(days_off: Str, virgins: Int, goal: Int) -> Bench {
  Bench("""
    {days_off}
    cross a yield=32
      virgins 5 stock +
      males 3 stock +/Y
      keep mothers: +
    cross b yield=80
      virgins {virgins} from mothers
      males 3 stock +/Y
      keep {goal} sons: +/Y
    """)
}

// Starts vial 1, of cross `a`, on day 0, and collects `count` flies from it on each of some days.
pub fn collected(take empty: Bench, name: Str, count: Tally, days: [Int]) -> Bench {
  var logged = empty
  logged.start(0, "a")
  for on in days { logged.collect(on, 1, name, count) }
  logged
}
