import ./sample_bench { Bench }

fn collected_on_thursday() -> Bench {
  var bench = Bench("""
    cross a yield=32
      virgins 5 stock +
      males   3 stock +/Y
      keep fa: +
    cross b
      virgins 10 from fa
      males   3 stock +/Y
      keep 10 sons: +/Y
    """)
  bench.start(0, "a")
  bench.collect(10, 1, "fa", 2)
  bench
}

test "Saturday's virgins come with a warning if Friday was missed" {
  expect collected_on_thursday().on(12) == """
    Bench list for Sat 2026-01-17

    Collect
      Vial 1 (a, day 12), until Thu 2026-01-22
        fa (virgins only): all females
          2 in hand, 10 needed. This vial has given 2.
          Nothing was logged yesterday, so females may have mated. Clear them out, and keep only newer ones.

    Coming up
      Tue 2026-01-20  start 1 vial of b at 25°C

    Goals
      sons: 0 of 10, expected by Sun 2026-02-01
    """
}

test "Friday's virgins need no warning after Thursday's collection" {
  expect collected_on_thursday().on(11) == """
    Bench list for Fri 2026-01-16

    Collect
      Vial 1 (a, day 11), until Thu 2026-01-22
        fa (virgins only): all females
          2 in hand, 10 needed. This vial has given 2.

    Coming up
      Mon 2026-01-19  start 1 vial of b at 25°C

    Goals
      sons: 0 of 10, expected by Sat 2026-01-31
    """
}

// There are 2 virgins from each of days 10, 11 and 12, and the males won't be ready until day 15.
fn waiting_for_males(hold: Int) -> Bench {
  var bench = Bench("""
    hold {hold}
    cross a yield=32
      virgins 5 stock +
      males   3 stock +/Y
      keep fa: +
    cross m yield=48
      virgins 5 stock +
      males   3 stock +/Y
      keep mm: +/Y
    cross b
      virgins 4 from fa
      males   3 from mm
      keep 10 sons: +/Y
    """)
  bench.start(0, "a")
  bench.start(5, "m")
  for on in 10..=12 { bench.collect(on, 1, "fa", 2) }
  bench
}

test "a count says how many more to collect if some will be too old for their start" {
  (hold, caution) = each((3, " Some will be too old, so collect 2 more."), (4, ""))
  expect waiting_for_males(hold).on(12) == """
    Bench list for Sat 2026-01-17

    Collect
      Vial 1 (a, day 12), until Thu 2026-01-22
        fa (virgins only): all females
          6 in hand, 4 needed. This vial has given 6.{caution}

    Tidy
      Vial 2 (m, day 7): take the parents out, since offspring can emerge on Mon 2026-01-19.

    Coming up
      Mon 2026-01-19  check vial 2 (m) for its first flies
      Tue 2026-01-20  start 1 vial of b at 25°C

    Goals
      sons: 0 of 10, expected by Sun 2026-02-01
    """
}
