// Lists that have to use the parents in hand, as the owner gave them. Day 0 is Monday, 5 January
// 2026.
import ./bench
import ./plan
import ./sample_bench { Bench }
import ./samples { day }

fn Bench.on(self, today: Int) -> Text { bench.list(@scheme, @lab, day(today)).trim_end() }

test "with weekends off, 8 virgins go into the next cross, and the first isn't restarted" {
  var lab = Bench("""
    hold 3
    off Sat Sun
    cross a at=29 yield=16
      virgins 5 stock +
      males   1 stock +/Y
      keep fa: +
    cross b at=22 yield=30
      virgins 5 from fa
      males   3 stock +/Y
      keep mb: +/Y
    cross c yield=40
      virgins 8 stock +
      males   5 from mb
      keep fc: +
      keep mc: +/Y
    cross d at=18 yield=40
      virgins 3 from fc
      males   1 from mc
      keep 40 sons: +/Y
    """)
  lab.start(0, "a")
  lab.start(0, "a")
  for (on, count) in [(7, 0), (8, 1), (9, 1), (10, 2)] {
    for vial in 1..=2 { lab.collect(on, vial, "fa", count) }
  }

  list = lab.on(10)
  expect list.contains("Start\n  1 vial of b at 22°C, with\n    5 virgins from fa (8 in hand)\n")
  expect list.ends_with("sons: 0 of 40, expected by Mon 2026-03-23")
  expect plan.make(lab.scheme, lab.lab, day(10)).vials() == 4
}

const three_crosses = """
  hold 5
  cross a
    virgins 5 stock +
    males   3 stock +/Y
    keep fa: +
  cross b yield=30
    virgins 5 from fa
    males   3 stock +/Y
    keep fb: +
  cross c
    virgins 6 from fb
    males   3 stock +/Y
    keep 40 sons: +/Y
  """

test "virgins from a vial's last day are used, though their offspring won't all be ready at once" {
  var lab = Bench(three_crosses)
  lab.start(0, "a")
  lab.collect(17, 1, "fa", 5)
  expect lab.on(17) == """
    Bench list for Thu 2026-01-22

    Collect
      Vial 1 (a, day 17), until Thu 2026-01-22
        fa (virgins only): all females
          5 in hand, 5 needed. This vial has given 5.

    Start
      1 vial of b at 25°C, with
        5 virgins from fa (5 in hand)
        3 males from stock +/Y; +; +

    Coming up
      Wed 2026-02-04  start 1 vial of c at 25°C
      Sat 2026-02-07  start 1 vial of c at 25°C

    Goals
      sons: 0 of 40, expected by Fri 2026-02-20
    """
}
