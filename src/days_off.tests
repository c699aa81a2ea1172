// Whole bench lists around days off.
import ./sample_bench { Bench }

const one_cross = """
  off Sat Sun

  cross a yield=80
    virgins 5 stock +
    males   3 stock +/Y
    keep 12 sons: +/Y
  """

const two_crosses = """
  off Sat Sun

  cross a yield=32
    virgins 5 stock +
    males   3 stock +/Y
    keep mothers: +

  cross b yield=80
    virgins 8 from mothers
    males   3 stock +/Y
    keep 5 sons: +/Y
  """

// Vial 1 is started on day 0, and gives `count` flies on each of some days.
fn collected(text: Str, name: Str, count: u8, days: [Int]) -> Bench {
  var bench = Bench(text)
  bench.start(0, "a")
  for on in days { bench.collect(on, 1, name, count) }
  bench
}

test "a goal that would be met at the weekend is expected on Monday" {
  expect Bench(one_cross).on(0) == """
    Bench list for Mon 2026-01-05

    Collect
      Stock +; +; +: 5 virgins for a by Wed 2026-01-07

    Coming up
      Wed 2026-01-07  start 1 vial of a at 25°C

    Goals
      sons: 0 of 12, expected by Mon 2026-01-19
    """
}

test "reminders and checks go by working days" {
  var bench = Bench(two_crosses)
  bench.start(0, "a")
  bench.start(3, "a")
  expect bench.on(4) == """
    Bench list for Fri 2026-01-09

    Tidy
      Vial 1 (a, day 4): take the parents out, since offspring can emerge on Wed 2026-01-14.

    Coming up
      Wed 2026-01-14  check vial 1 (a) for its first flies
      Mon 2026-01-19  check vial 2 (a) for its first flies
      Mon 2026-01-19  start 1 vial of b at 25°C

    Goals
      sons: 0 of 5, expected by Thu 2026-01-29
    """
}

test "Monday's virgins come with a warning, and the weekend hasn't slowed their vial" {
  expect collected(two_crosses, "mothers", 2, [10, 11]).on(14) == """
    Bench list for Mon 2026-01-19

    Collect
      Vial 1 (a, day 14), until Thu 2026-01-22
        mothers (virgins only): all females
          4 in hand, 8 needed. This vial has given 4.
          Females that emerged on a day off may have mated. Clear them out, and keep only newer ones.

    Coming up
      Tue 2026-01-20  start 1 vial of b at 25°C

    Goals
      sons: 0 of 5, expected by Fri 2026-01-30
    """
}

test "the warning goes once Monday's collection is logged" {
  expect collected(two_crosses, "mothers", 2, [10, 11, 14]).on(14) == """
    Bench list for Mon 2026-01-19

    Collect
      Vial 1 (a, day 14), until Thu 2026-01-22
        mothers (virgins only): all females
          6 in hand, 8 needed. This vial has given 6.

    Coming up
      Tue 2026-01-20  start 1 vial of b at 25°C

    Goals
      sons: 0 of 5, expected by Fri 2026-01-30
    """
}

test "a day off's list shows what to collect, and starts nothing" {
  expect collected(two_crosses, "mothers", 4, [10, 11]).on(12) == """
    Bench list for Sat 2026-01-17 (day off)

    Collect
      Vial 1 (a, day 12), until Thu 2026-01-22
        mothers (virgins only): all females
          8 in hand, 8 needed. This vial has given 8.

    Coming up
      Mon 2026-01-19  start 1 vial of b at 25°C

    Goals
      sons: 0 of 5, expected by Thu 2026-01-29
    """
}

test "flies that a holiday loses don't make the next vial a backup" {
  expect collected("{one_cross}\noff 2026-01-19 to 2026-01-30", "sons", 5, [10, 11]).on(11) == """
    Bench list for Fri 2026-01-16

    Collect
      Vial 1 (a, day 11), until Thu 2026-01-22
        sons: all males
          10 in hand, 12 needed. This vial has given 10.

    Coming up
      Mon 2026-02-02  start 1 vial of a at 25°C

    Goals
      sons: 10 of 12, expected by Thu 2026-02-12
    """
}

test "a vial can be left over a holiday if its last day is the first day back" {
  bench = Bench("""
    chromosome CyO on 2 dominant=Curly lethal
    off Sat Sun

    cross a yield=160
      virgins 5 stock +
      males   3 stock +/Y; +/CyO
      keep 30 curly: +; +/CyO

    off 2026-01-19 to 2026-01-30
    """)
  expect bench.on(11) == """
    Bench list for Fri 2026-01-16

    Start
      1 vial of a at 25°C, with
        5 virgins from stock +; +; +
        3 males from stock +/Y; +/CyO; +

    Goals
      curly: 0 of 30, expected by Mon 2026-02-02
    """
}

test "a finish that's a day later is taken if it saves a vial" {
  bench = Bench("""
    hold 3
    off Sat Sun
    cross a
      virgins 5 stock +
      males   3 stock +/Y
      keep fa: +
    cross b yield=10
      virgins 5 stock +
      males   3 stock +/Y
      keep mb: +/Y
    cross c at=22
      virgins 5 from fa
      males   3 from mb
      keep 5 sons: +/Y
    """)
  expect bench.on(2) == """
    Bench list for Wed 2026-01-07

    Collect
      Stock +; +; +: 5 virgins for a by Fri 2026-01-09

    Start
      1 vial of b at 25°C, with
        5 virgins from stock +; +; +
        3 males from stock +/Y; +; +

    Coming up
      Fri 2026-01-09  start 1 vial of a at 25°C
      Wed 2026-01-21  start 1 vial of c at 22°C

    Goals
      sons: 0 of 5, expected by Wed 2026-02-04
    """
}

test "a flip doesn't bring on more vials to finish before the weekend" {
  var bench = Bench("""
    hold 3
    off Sat Sun
    cross a yield=40
      virgins 5 stock +
      males   3 stock +/Y
      keep fa: +
      keep ma: +/Y
    cross b yield=20
      virgins 8 from fa
      males   3 from ma
      keep fb: +
      keep mb: +/Y
    cross c yield=30
      virgins 5 from fb
      males   3 from mb
      keep 50 sons: +/Y
    """)
  for _ in 0..4 { bench.start(4, "a") }
  expect bench.plan(7).vials() == 8
  bench.flip(7, 1)
  expect bench.plan(7).vials() <= 8
}
