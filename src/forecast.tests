import ./sample_bench { Bench }
import ./samples { day }

// A third of the living flies are wanted, so a vial should give 2 a day from day 10 to day 17.
fn started() -> Bench {
  var bench = Bench("""
    chromosome CyO on 2 dominant=Curly lethal
    cross a yield=48
      virgins 5 stock +; +/CyO
      males 3 stock +/Y; +/CyO
      keep 16 curly: +; +/CyO
    """)
  bench.start(0, "a")
  bench
}

fn Bench.expected_in_all(self, today: Int) -> Int {
  supply_of(@scheme, @lab, @scheme.keeps[0], day(today)).peak_from(0)
}

fn Bench.is_behind(self, today: Int) -> Bool {
  is_spent_or_behind(@scheme.crosses[0], @scheme.keeps[0], @lab.vial(1), day(today))
}

test "a new vial is expected to give its class's part of the living flies" {
  bench = started()
  expected = supply_of(bench.scheme, bench.lab, bench.scheme.keeps[0], day(0))
  expect [9, 10, 11, 17, 18].map(on => expected.usable_on(on)) == [0, 2000, 4000, 16_000, 16_000]
}

test "a vial that keeps pace keeps its forecast" {
  var bench = started()
  bench.collect(9, 1, "curly", 0)
  for today in 10..=17 {
    expect bench.expected_in_all(today) == 16_000
    bench.collect(today, 1, "curly", 2)
    expect bench.expected_in_all(today) == 16_000
    expect not bench.is_behind(today)
  }
}

test "a vial's own record takes over from the scheme's yield" {
  var bench = started()
  bench.collect(11, 1, "curly", 0)
  expect bench.expected_in_all(11) == 6 * 1000
  expect bench.is_behind(11)
  bench.collect(15, 1, "curly", 0)
  expect bench.expected_in_all(15) == 2 * 500
}

test "nothing is expected of missed days, or of a vial that's too old or discarded" {
  var bench = started()
  expect bench.expected_in_all(17) == 2000
  expect bench.expected_in_all(18) == 0
  bench.discard(4, 1)
  expect bench.expected_in_all(4) == 0
  expect bench.is_behind(4)
}
