// A researcher's scheme and log, for tests that work through several days without a machine.
import ./commands { Logged, Overrides }
import ./journal { Tally }
import ./lab { Lab }
import ./samples { day, scheme_of }
import ./scheme { Scheme }
import ./temperature { Temperature }

pub data Bench { scheme: Scheme, lab: Lab }

pub fn Bench.new(text: Str) -> Bench { Bench { scheme: scheme_of(text), lab: Lab([]) } }

fn Bench.log(edit self, logged: Logged) { @lab.apply(logged.entry) }

pub fn Bench.start(edit self, on: Int, cross: Str) {
  @log(commands.start(@scheme, @lab, day(on), cross, Overrides {}))
}

pub fn Bench.flip(edit self, on: Int, vial: Int, at: Temperature? = none) {
  @log(commands.flip(@scheme, @lab, day(on), vial, at))
}

pub fn Bench.collect(edit self, on: Int, vial: Int, name: Str, count: Tally) {
  @log(commands.collect(@scheme, @lab, day(on), vial, name, count))
}

pub fn Bench.discard(edit self, on: Int, vial: Int) { @log(commands.discard(day(on), vial)) }
