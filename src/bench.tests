// What the bench list says to do, and how it's laid out. Its warnings are in warnings.tests.
import ./sample_bench { Bench, collected, two_generations }
import ./samples { day, example_text, scheme_of }

fn both_sides_started() -> Bench {
  var bench = Bench(example_text())
  bench.start(0, "reporter")
  bench.start(0, "reporter")
  bench.start(10, "driver")
  bench
}

test "the first day starts the slow side, and shows what follows" {
  expect Bench(example_text()).on(0) == """
    Bench list for Mon 2026-01-05

    Start
      2 vials of reporter at 18°C, each with
        5 virgins from stock w; CyO/Sp; TM3/TM6B
        3 males from stock w/Y; UAS-GFP; +

    Coming up
      Thu 2026-01-15  start 1 vial of driver at 25°C
      Sat 2026-01-31  start 2 vials of combine at 25°C

    Goals
      labeled: 0 of 4, expected by Mon 2026-02-16
    """
}

test "a side that falls short gets a backup, and the list says why" {
  var bench = both_sides_started()
  bench.collect(23, 1, "reporter-virgins", 5)
  bench.discard(23, 2)
  bench.collect(23, 3, "driver-males", 3)
  bench.collect(25, 3, "driver-males", 0)
  expect bench.on(25) == """
    Bench list for Fri 2026-01-30

    Collect
      Vial 1 (reporter, day 25), until Sat 2026-02-07
        reporter-virgins (virgins only): females that are Curly, Stubble, not Humeral, not Sternopleural
          5 in hand, 8 needed. This vial has given 5. Some will be too old, so collect 4 more.
          Nothing was logged yesterday, so females may have mated. Clear them out, and keep only newer ones.
      Vial 3 (driver, day 15), until Sun 2026-02-01
        driver-males: males that are Humeral, Sternopleural, not Curly, not Stubble
          3 in hand, 6 needed. This vial has given 3.

    Start
      1 backup vial of driver at 25°C, with
        5 virgins from stock w; CyO/Sp; TM3/TM6B
        3 males from stock w/Y; +; GAL4
        driver-males is falling short: 3 needed by Tue 2026-02-10, and 1 expected.
      1 vial of combine at 25°C, with
        4 virgins from reporter-virgins (5 in hand)
        3 males from driver-males (3 in hand)

    Coming up
      Tue 2026-02-10  start 1 vial of combine at 25°C

    Goals
      labeled: 0 of 4, expected by Tue 2026-02-24
    """
}

test "a start that counts on today's flies says so" {
  var bench = both_sides_started()
  bench.collect(20, 1, "reporter-virgins", 4)
  bench.collect(20, 3, "driver-males", 2)
  expect bench.on(21)
    .contains("3 males from driver-males (2 in hand, if today's collecting makes that 3)")
}

test "a vial is cleared of its parents, collected from, and then thrown out" {
  var bench = Bench(example_text())
  bench.start(0, "driver")
  for today in 0..25 {
    text = bench.on(today)
    expect text.contains("take the parents out") == (6 <= today <= 8)
    expect text.contains("offspring can emerge on Wed 2026-01-14.") == (6 <= today <= 8)
    expect text.contains("Wed 2026-01-14  check vial 1 (driver) for its first") == (today <= 8)
    expect text.contains("Vial 1 (driver, day {today}), until Thu 2026-01-22") == (9 <= today <= 17)
    expect text.contains("discard it") == (today >= 18)
  }

  bench.discard(25, 1)
  expect not bench.on(25).contains("Vial 1")
}

test "a stock's virgins are collected in the days before their cross" {
  var bench = Bench(example_text())
  bench.start(0, "reporter")
  bench.start(0, "reporter")
  expect bench.on(6).contains("Nothing to do today.")
  expect bench.on(7).contains("Stock w; CyO/Sp; TM3/TM6B: 5 virgins for driver by Thu 2026-01-15")
}

test "a stock's virgins are enough for all the vials of their day" {
  var bench = Bench(example_text().replace("cross driver", "cross driver yield=20"))
  bench.start(0, "reporter")
  bench.start(0, "reporter")
  expect bench.on(7).contains("Thu 2026-01-15  start 3 vials of driver")
  expect bench.on(7).contains("15 virgins for driver by Thu 2026-01-15")
}

test "spare parents are kept until the goal is met" {
  var bench = both_sides_started()
  bench.collect(20, 1, "reporter-virgins", 8)
  bench.collect(20, 3, "driver-males", 6)
  bench.start(20, "combine")
  bench.start(20, "combine")
  expect bench.on(30).contains("0 in hand, as spares for a restart.")

  bench.collect(30, 4, "labeled", 5)
  expect not bench.on(30).contains("Collect")
  expect bench.on(300).ends_with("labeled: 5 of 4, done")
}

test "no markers are given for a vial whose cross has since been changed" {
  var bench = both_sides_started()
  bench.scheme = scheme_of(example_text().replace("w/Y; +; GAL4", "+/Y; +; GAL4"))
  expect bench.on(20).contains("Vial 3 (driver, day 10): not followed")
  expect not bench.on(20).contains("driver-males: males")
}

test "a scheme with no goal says why there's nothing to do" {
  var bench = Bench(example_text().cut_text("  keep 4 labeled").0)
  bench.start(0, "driver")
  expect bench.on(11) == """
    Bench list for Fri 2026-01-16

    Nothing to do today.

    Not planned
      reporter, driver, combine: no goal needs their flies. Set one with `keep NUMBER NAME: GENOTYPE`.
    """
}

fn driver_started(days_off: Str) -> Bench {
  var bench = Bench("{days_off}\n{example_text()}")
  bench.start(0, "driver")
  bench
}

test "the parents are taken out from the third working day before the first flies, or day 3" {
  expect driver_started("off Sat Sun").days_with("take the parents out") == [4, 5, 6, 7, 8]
  expect driver_started("off Fri Sat Sun Mon").days_with("take the parents out")
    == [3, 4, 5, 6, 7, 8]
}

test "reminders and checks go by working days" {
  var bench = two_generations("off Sat Sun", 8, 5)
  bench.start(0, "a")
  bench.start(3, "a")
  expect bench.on(4) == """
    Bench list for Fri 2026-01-09

    Tidy
      Vial 1 (a, day 4): take the parents out, since offspring can emerge on Wed 2026-01-14.

    Coming up
      Wed 2026-01-14  check vial 1 (a) for its first flies
      Mon 2026-01-19  check vial 2 (a) for its first flies
      Mon 2026-01-19  start 1 vial of b at 25°C

    Goals
      sons: 0 of 5, expected by Thu 2026-01-29
    """
}

test "a vial is checked on the first working day that it can be collected from, if there's one" {
  bench = driver_started("off {day(8)} to {day(16)}")
  expect bench.days_with("Thu 2026-01-22  check vial 1") == [0, 1, 2, 3, 4, 5, 6, 7, 8]
  expect bench.on(12).contains("Vial 1 (driver, day 12), until Thu 2026-01-22")
  expect driver_started("off {day(9)} to {day(17)}").days_with("check vial 1") == []
}

test "a stock's virgins are listed from the third working day before, if they'll last" {
  (hold, first) = each((10, 9), (5, 9), (4, 10), (3, 11), (0, 11))
  var bench = Bench("""
    off Sat Sun
    hold {hold}
    cross a yield=80
      virgins 5 stock +
      males 3 stock +/Y
      keep him: +/Y
    cross b
      virgins 7 stock +
      males 1 from him
      keep 1 son: +/Y
    """)
  bench.start(3, "a")
  for today in 3..=14 {
    expect bench.on(today).contains("7 virgins for b by Mon 2026-01-19") == (first <= today < 14)
  }
}

test "a day off's list says that it's one" {
  bench = Bench("off Sat")
  expect bench.on(11) == "Bench list for Fri 2026-01-16\n\nNothing to do today."
  expect bench.on(12) == "Bench list for Sat 2026-01-17 (day off)\n\nNothing to do today."
}

test "a day off's list shows what to collect, and starts nothing" {
  bench = collected(two_generations("off Sat Sun", 8, 5), "mothers", 4, [10, 11])
  expect bench.on(12) == """
    Bench list for Sat 2026-01-17 (day off)

    Collect
      Vial 1 (a, day 12), until Thu 2026-01-22
        mothers (virgins only): all females
          8 in hand, 8 needed. This vial has given 8.

    Coming up
      Mon 2026-01-19  start 1 vial of b at 25°C

    Goals
      sons: 0 of 5, expected by Thu 2026-01-29
    """
}

test "from the day of a flip, the parents are taken out of the fresh vial and not the old one" {
  var bench = driver_started("")
  bench.flip(7, 1)
  expect bench.days_with("take the parents out, since offspring can emerge on Wed 2026-01-14")
    == [6]
  expect bench.days_with("take the parents out, since offspring can emerge on Wed 2026-01-21")
    == [13, 14, 15]
  expect bench.days_with("Wed 2026-01-14  check vial 1") == [0, 1, 2, 3, 4, 5, 6, 7, 8]
  expect bench.days_with("until Thu 2026-01-22") == [9, 10, 11, 12, 13, 14, 15, 16, 17]
  expect bench.days_with("discard it") == [18, 19, 20, 21, 22, 23, 24]
}

test "a flip is listed like a second start, apart from the old vial's reminder" {
  var flipped = driver_started("off Sat Sun"), started = driver_started("off Sat Sun")
  flipped.flip(4, 1)
  started.start(4, "driver")
  for today in 9..30 { expect flipped.on(today) == started.on(today) }
}
