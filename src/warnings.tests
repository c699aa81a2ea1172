// Whole bench lists with warnings about parents, as the owner gave them. Day 0 is Monday, 5 January
// 2026.
import ./bench
import ./sample_bench { Bench }
import ./samples { day }

fn Bench.on(self, today: Int) -> Text { bench.list(@scheme, @lab, day(today)).trim_end() }

fn collected_on_thursday() -> Bench {
  var lab = Bench("""
    cross a yield=32
      virgins 5 stock +
      males   3 stock +/Y
      keep fa: +
    cross b
      virgins 10 from fa
      males   3 stock +/Y
      keep 10 sons: +/Y
    """)
  lab.start(0, "a")
  lab.collect(10, 1, "fa", 2)
  lab
}

test "Saturday's virgins come with a warning if Friday was missed" {
  expect collected_on_thursday().on(12) == """
    Bench list for Sat 2026-01-17

    Collect
      Vial 1 (a, day 12), until Thu 2026-01-22
        fa (virgins only): all females
          2 in hand, 10 needed. This vial has given 2.
          Nothing was logged yesterday, so females may have mated. Clear them out, and keep only newer ones.

    Coming up
      Tue 2026-01-20  start 1 vial of b at 25°C

    Goals
      sons: 0 of 10, expected by Sun 2026-02-01
    """
}

test "Friday's virgins need no warning after Thursday's collection" {
  expect collected_on_thursday().on(11) == """
    Bench list for Fri 2026-01-16

    Collect
      Vial 1 (a, day 11), until Thu 2026-01-22
        fa (virgins only): all females
          2 in hand, 10 needed. This vial has given 2.

    Coming up
      Mon 2026-01-19  start 1 vial of b at 25°C

    Goals
      sons: 0 of 10, expected by Sat 2026-01-31
    """
}
