// Lists that have to use the parents in hand.
import ./sample_bench { Bench }
import ./samples { day }

const four_crosses = """
  hold 3
  off Sat Sun
  cross a at=29 yield=16
    virgins 5 stock +
    males   1 stock +/Y
    keep fa: +
  cross b at=22 yield=30
    virgins 5 from fa
    males   3 stock +/Y
    keep mb: +/Y
  cross c yield=40
    virgins 8 stock +
    males   5 from mb
    keep fc: +
    keep mc: +/Y
  cross d at=18 yield=40
    virgins 3 from fc
    males   1 from mc
    keep 40 sons: +/Y
  """

test "with weekends off, 8 virgins go into the next cross, and the first isn't restarted" {
  var bench = Bench(four_crosses)
  bench.start(0, "a")
  bench.start(0, "a")
  for (on, count) in [(7, 0), (8, 1), (9, 1), (10, 2)] {
    for vial in 1..=2 { bench.collect(on, vial, "fa", count) }
  }

  expect bench.on(10) == """
    Bench list for Thu 2026-01-15

    Collect
      Vial 1 (a, day 10), until Sun 2026-01-18
        fa (virgins only): all females
          8 in hand, 5 needed. This vial has given 4.
      Vial 2 (a, day 10), until Sun 2026-01-18
        fa (virgins only): all females
          8 in hand, 5 needed. This vial has given 4.

    Start
      1 vial of b at 22°C, with
        5 virgins from fa (8 in hand)
        3 males from stock +/Y; +; +

    Coming up
      Wed 2026-02-04  start 1 vial of c at 25°C
      Wed 2026-02-18  start 2 vials of d at 18°C

    Goals
      sons: 0 of 40, expected by Mon 2026-03-23
    """
  expect bench.plan(10).vials() == 4
}

// Each vial of `a` gives its yield in whole flies, as above, and the others a little more than
// theirs.
test "following the list from there meets the goal by that date, with no restart of the first cross" {
  var bench = Bench(four_crosses)
  for today in 0..=77 {
    if today % 7 >= 5 { continue }
    for visit in bench.visits(today) {
      vial = visit.vial
      is_yielding = vial.age(day(today)) >= vial.start.temperature.usual_day
      count = if vial.start.cross == "a" {
        [0, 1, 1, 2, 1][today % 7]
      } else if is_yielding {
        3
      } else {
        0
      }

      for keep in visit.keeps {
        bench.collect(today, vial.start.vial, bench.scheme.keeps[keep].name, count)
      }
    }

    bench.start_as_planned(today, bench.plan(today))
  }

  expect bench.lab.vials_of(bench.scheme.crosses[0]).size == 2
  expect bench.on(77).ends_with(", done")
}

const three_crosses = """
  hold 5
  cross a
    virgins 5 stock +
    males   3 stock +/Y
    keep fa: +
  cross b yield=30
    virgins 5 from fa
    males   3 stock +/Y
    keep fb: +
  cross c
    virgins 6 from fb
    males   3 stock +/Y
    keep 40 sons: +/Y
  """

test "virgins from a vial's last day are used, though their offspring won't all be ready at once" {
  expect with_five_virgins(three_crosses).on(17) == """
    Bench list for Thu 2026-01-22

    Collect
      Vial 1 (a, day 17), until Thu 2026-01-22
        fa (virgins only): all females
          5 in hand, 5 needed. This vial has given 5.

    Start
      1 vial of b at 25°C, with
        5 virgins from fa (5 in hand)
        3 males from stock +/Y; +; +

    Coming up
      Wed 2026-02-04  start 1 vial of c at 25°C
      Sat 2026-02-07  start 1 vial of c at 25°C

    Goals
      sons: 0 of 40, expected by Fri 2026-02-20
    """
}

fn with_five_virgins(text: Str) -> Bench {
  var bench = Bench(text)
  bench.start(0, "a")
  bench.collect(17, 1, "fa", 5)
  bench
}

test "a start from parents in hand says what's falling short, if it's a backup itself" {
  var bench = Bench(three_crosses)
  bench.start(0, "a")
  bench.collect(10, 1, "fa", 5)
  bench.start(10, "b")
  bench.discard(15, 2)
  bench.collect(17, 1, "fa", 5)
  expect bench.on(17) == """
    Bench list for Thu 2026-01-22

    Collect
      Vial 1 (a, day 17), until Thu 2026-01-22
        fa (virgins only): all females
          5 in hand, 5 needed. This vial has given 10.

    Start
      1 backup vial of b at 25°C, with
        5 virgins from fa (5 in hand)
        3 males from stock +/Y; +; +
        fb is falling short: 6 needed by Wed 2026-02-04, and 0 expected.

    Coming up
      Wed 2026-02-04  start 1 vial of c at 25°C
      Sat 2026-02-07  start 1 vial of c at 25°C

    Goals
      sons: 0 of 40, expected by Fri 2026-02-20
    """
}

test "parents in hand aren't started on a day off, or if they couldn't be taken out again" {
  days_off = each("off {day(17)}", "off {day(20)} to {day(25)}")
  expect not with_five_virgins("{days_off}\n{three_crosses}").starts(17).has("1 b on 17")
}

test "once a start from parents in hand is logged, the rest of its plan stands" {
  var bench = with_five_virgins(three_crosses)
  expect bench.starts(17) == ["1 b on 17", "1 c on 30", "1 c on 33"]
  bench.start(17, "b")
  expect bench.starts(17) == ["1 c on 30", "1 c on 33"]
}

test "two goals that share parents don't both start from the same five" {
  bench = with_five_virgins("""
    {three_crosses}
    cross d yield=30
      virgins 5 from fa
      males   3 stock +/Y
      keep fd: +
    cross e
      virgins 6 from fd
      males   3 stock +/Y
      keep 40 nephews: +/Y
    """)
  expect bench.starts(17).filter(start => start.ends_with(" on 17")) == ["1 a on 17", "1 b on 17"]
}
