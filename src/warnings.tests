// The bench list's warnings: about parents that are still in, females that may have mated, and
// parents that will be too old.
import ./sample_bench { Bench, collected, two_generations }
import ./samples { both_crosses, day }

test "markers that fit a parent come with a warning" {
  var bench = Bench(both_crosses())
  bench.start(0, "balance")
  expect bench.on(9) == """
    Bench list for Wed 2026-01-14

    Collect
      Vial 1 (balance, day 9), until Thu 2026-01-22
        mothers (virgins only): females that are Curly
          0 in hand, 5 needed. This vial has given 0.
          These markers fit a parent too. If the parents are still in, empty the vial and keep none today.
        fathers: males that are Curly
          0 in hand, 3 needed. This vial has given 0.

    Coming up
      Sat 2026-01-17  start 1 vial of siblings at 25°C

    Goals
      homozygous: 0 of 10, expected by Tue 2026-02-03
    """
}

test "a vial's warning lasts until the day of its first collection, of whatever class or number" {
  var bench = Bench(both_crosses())
  bench.start(0, "balance")
  bench.start(0, "balance")
  bench.collect(12, 1, each("mothers", "fathers"), each(0, 2))
  expect [9, 11, 12, 17].map(today => bench.on(today).count("fit a parent too")) == [2, 2, 1, 1]
}

test "the warning about parents moves with them, and the one about days off stays" {
  var bench = Bench("off {day(11)}\n{both_crosses()}")
  bench.start(0, "balance")
  bench.flip(3, 1)
  expect bench.on(12).split_text("\n\n").get(1) == """
    Collect
      Vial 1 (balance, day 12), until Thu 2026-01-22
        mothers (virgins only): females that are Curly
          0 in hand, 5 needed. This vial has given 0.
          Females that emerged on a day off may have mated. Clear them out, and keep only newer ones.
        fathers: males that are Curly
          0 in hand, 3 needed. This vial has given 0.
      Vial 2 (balance, day 9), until Sun 2026-01-25
        mothers (virgins only): females that are Curly
          0 in hand, 5 needed. This vial has given 0.
          These markers fit a parent too. If the parents are still in, empty the vial and keep none today.
        fathers: males that are Curly
          0 in hand, 3 needed. This vial has given 0.
    """
}

test "a flip just before a holiday brings the warning, since its parents are still in" {
  var bench =
    Bench("off {day(4)} to {day(19)}\n{both_crosses().replace("balance", "balance at=18")}")
  bench.start(0, "balance")
  bench.flip(3, 1)
  (old_vial, fresh_vial) = bench.on(20).cut_text("Vial 2 (balance, day 17)")
  expect not old_vial.contains("fit a parent too")
  expect fresh_vial?.count("fit a parent too") == 1
}

test "Monday's virgins come with a warning, and the weekend hasn't slowed their vial" {
  bench = collected(two_generations("off Sat Sun", 8, 5), "mothers", 2, [10, 11])
  expect bench.on(14) == """
    Bench list for Mon 2026-01-19

    Collect
      Vial 1 (a, day 14), until Thu 2026-01-22
        mothers (virgins only): all females
          4 in hand, 8 needed. This vial has given 4.
          Females that emerged on a day off may have mated. Clear them out, and keep only newer ones.

    Coming up
      Tue 2026-01-20  start 1 vial of b at 25°C

    Goals
      sons: 0 of 5, expected by Fri 2026-01-30
    """
}

test "the warning goes once Monday's collection is logged" {
  bench = collected(two_generations("off Sat Sun", 8, 5), "mothers", 2, [10, 11, 14])
  expect bench.on(14) == """
    Bench list for Mon 2026-01-19

    Collect
      Vial 1 (a, day 14), until Thu 2026-01-22
        mothers (virgins only): all females
          6 in hand, 8 needed. This vial has given 6.

    Coming up
      Tue 2026-01-20  start 1 vial of b at 25°C

    Goals
      sons: 0 of 5, expected by Fri 2026-01-30
    """
}

test "virgins come with a warning after a day off, until the vial is collected from" {
  (logged, warned) = each((11, "13 14 15 16 17"), (12, "14 15 16 17"), (13, ""), (15, "13 14"))

  var bench = Bench("off Sat Sun\n{both_crosses()}")
  bench.start(0, "balance")
  bench.collect(logged, 1, each("mothers", "fathers"), each(0, 2))
  expect bench.days_with("day off may have mated").map(on => "{on}").join(" ") == warned
}

test "a day off before flies can emerge brings no warning" {
  (off, warned) = each((8, false), (9, true))
  var bench = Bench("off {day(off)}\n{both_crosses()}")
  bench.start(0, "balance")
  expect bench.on(10).contains("day off may have mated") == warned
}

test "only virgins get the warning, and it comes before the one about parents" {
  var bench = Bench("off Wed\n{both_crosses()}")
  bench.start(0, "balance")
  expect bench.on(10).split_text("\n\n").get(1) == """
    Collect
      Vial 1 (balance, day 10), until Thu 2026-01-22
        mothers (virgins only): females that are Curly
          0 in hand, 5 needed. This vial has given 0.
          Females that emerged on a day off may have mated. Clear them out, and keep only newer ones.
          These markers fit a parent too. If the parents are still in, empty the vial and keep none today.
        fathers: males that are Curly
          0 in hand, 3 needed. This vial has given 0.
    """
}

fn collected_on_thursday() -> Bench {
  var bench = Bench("""
    cross a yield=32
      virgins 5 stock +
      males   3 stock +/Y
      keep fa: +
    cross b
      virgins 10 from fa
      males   3 stock +/Y
      keep 10 sons: +/Y
    """)
  bench.start(0, "a")
  bench.collect(10, 1, "fa", 2)
  bench
}

test "Saturday's virgins come with a warning if Friday was missed" {
  expect collected_on_thursday().on(12) == """
    Bench list for Sat 2026-01-17

    Collect
      Vial 1 (a, day 12), until Thu 2026-01-22
        fa (virgins only): all females
          2 in hand, 10 needed. This vial has given 2.
          Nothing was logged yesterday, so females may have mated. Clear them out, and keep only newer ones.

    Coming up
      Tue 2026-01-20  start 1 vial of b at 25°C

    Goals
      sons: 0 of 10, expected by Sun 2026-02-01
    """
}

test "Friday's virgins need no warning after Thursday's collection" {
  expect collected_on_thursday().on(11) == """
    Bench list for Fri 2026-01-16

    Collect
      Vial 1 (a, day 11), until Thu 2026-01-22
        fa (virgins only): all females
          2 in hand, 10 needed. This vial has given 2.

    Coming up
      Mon 2026-01-19  start 1 vial of b at 25°C

    Goals
      sons: 0 of 10, expected by Sat 2026-01-31
    """
}

test "virgins come with a warning if yesterday's flies were left, and it's never a second one" {
  (days_off, logged, warned) = each(
    ("", 9, "11 12 13 14 15 16 17"),
    ("", 13, "10 11 12 15 16 17"),
    ("off Sat Sun", 11, "10"),
    ("off Sat Sun", 14, "10 11 12 16 17"),
  )

  var bench = Bench("{days_off}\n{both_crosses()}")
  bench.start(0, "balance")
  bench.collect(logged, 1, each("mothers", "fathers"), each(0, 2))
  expect bench.days_with("Nothing was logged yesterday").map(on => "{on}").join(" ") == warned
}

test "only virgins get the warning about yesterday, and it comes before the one about parents" {
  var bench = Bench(both_crosses())
  bench.start(0, "balance")
  expect bench.on(10).split_text("\n\n").get(1) == """
    Collect
      Vial 1 (balance, day 10), until Thu 2026-01-22
        mothers (virgins only): females that are Curly
          0 in hand, 5 needed. This vial has given 0.
          Nothing was logged yesterday, so females may have mated. Clear them out, and keep only newer ones.
          These markers fit a parent too. If the parents are still in, empty the vial and keep none today.
        fathers: males that are Curly
          0 in hand, 3 needed. This vial has given 0.
    """
}

// There are 2 virgins from each of days 10, 11 and 12, and the males won't be ready until day 15.
fn waiting_for_males(hold: Int) -> Bench {
  var bench = Bench("""
    hold {hold}
    cross a yield=32
      virgins 5 stock +
      males   3 stock +/Y
      keep fa: +
    cross m yield=48
      virgins 5 stock +
      males   3 stock +/Y
      keep mm: +/Y
    cross b
      virgins 4 from fa
      males   3 from mm
      keep 10 sons: +/Y
    """)
  bench.start(0, "a")
  bench.start(5, "m")
  for on in 10..=12 { bench.collect(on, 1, "fa", 2) }
  bench
}

test "a count says how many more to collect if some will be too old for their start" {
  (hold, caution) = each((3, " Some will be too old, so collect 2 more."), (4, ""))
  expect waiting_for_males(hold).on(12) == """
    Bench list for Sat 2026-01-17

    Collect
      Vial 1 (a, day 12), until Thu 2026-01-22
        fa (virgins only): all females
          6 in hand, 4 needed. This vial has given 6.{caution}

    Tidy
      Vial 2 (m, day 7): take the parents out, since offspring can emerge on Mon 2026-01-19.

    Coming up
      Mon 2026-01-19  check vial 2 (m) for its first flies
      Tue 2026-01-20  start 1 vial of b at 25°C

    Goals
      sons: 0 of 10, expected by Sun 2026-02-01
    """
}
