// Which finishing day wins, when the first that works isn't the best.
import ./sample_bench { Bench, sons, two_generations }
import ./samples { day }

test "a holiday is waited out to save a vial, unless both vials are started anyway" {
  var bench = sons("off {day(14)} to {day(60)}", 40)
  expect bench.starts(0) == ["1 a on 61"]
  expect bench.on(0) == """
    Bench list for Mon 2026-01-05

    Nothing to do today.

    Coming up
      Sat 2026-03-07  start 1 vial of a at 25°C

    Goals
      sons: 0 of 40, expected by Tue 2026-03-24
    """
  bench.start(0, "a")
  bench.start(0, "a")
  expect bench.starts(0) == []
}

test "a finish that's a day later is taken if it saves a vial" {
  bench = Bench("""
    hold 3
    off Sat Sun
    cross a
      virgins 5 stock +
      males   3 stock +/Y
      keep fa: +
    cross b yield=10
      virgins 5 stock +
      males   3 stock +/Y
      keep mb: +/Y
    cross c at=22
      virgins 5 from fa
      males   3 from mb
      keep 5 sons: +/Y
    """)
  expect bench.on(2) == """
    Bench list for Wed 2026-01-07

    Collect
      Stock +; +; +: 5 virgins for a by Fri 2026-01-09

    Start
      1 vial of b at 25°C, with
        5 virgins from stock +; +; +
        3 males from stock +/Y; +; +

    Coming up
      Fri 2026-01-09  start 1 vial of a at 25°C
      Wed 2026-01-21  start 1 vial of c at 22°C

    Goals
      sons: 0 of 5, expected by Wed 2026-02-04
    """
}

test "a flip doesn't bring on more vials to finish before the weekend" {
  var bench = Bench("""
    hold 3
    off Sat Sun
    cross a yield=40
      virgins 5 stock +
      males   3 stock +/Y
      keep fa: +
      keep ma: +/Y
    cross b yield=20
      virgins 8 from fa
      males   3 from ma
      keep fb: +
      keep mb: +/Y
    cross c yield=30
      virgins 5 from fb
      males   3 from mb
      keep 50 sons: +/Y
    """)
  for _ in 0..4 { bench.start(4, "a") }
  expect bench.plan(7).vials() == 8
  bench.flip(7, 1)
  expect bench.plan(7).vials() <= 8
}

// With no start possible before today, two vials of `a` were once hurried to save a day.
test "a holiday that's just over doesn't change the plan" {
  text = """
    hold 3
    cross a at=29 yield=12
      virgins 8 stock +
      males 6 stock +/Y
      keep her: +
    cross b at=29 yield=24
      virgins 2 from her
      males 6 stock +/Y
      keep him: +/Y
    cross c yield=32
      virgins 1 from her
      males 1 from him
      keep 28 product: +
    """
  expect Bench("off {day(-35)} to {day(-1)}\n{text}").starts(0) == Bench(text).starts(0)
}

test "a day that needs too many vials is passed over if days off are why" {
  bench = Bench("""
    off Sat Sun
    cross a yield=2
      virgins 5 stock +
      males 3 stock +/Y
      keep 100000 sons: +/Y
    """)
  expect bench.starts(2) == ["100000 a on 4"]
}

test "a scheme is refused if days off make every day need too many vials" {
  expect two_generations("off Sat Sun", 100_000, 600).starts(0) fails Refusal {
    message: "a would need over 100000 vials, so check the yields",
  }
}
