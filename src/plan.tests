// Which vials the plan starts, and when. finishing_day.tests has the choice between days, and
// head_start.tests has the starts that do better than a backup.
import ./sample_bench { Bench, collected, sons, two_generations }
import ./samples { day }

// Each of these vials should give one wanted fly a day: slow's from day 19 to day 33, and the
// others' from day 10 to day 17.
const two_sides = """
  cross slow at=18 yield=30
    virgins 5 stock +
    males 3 stock +/Y
    keep her: +
  cross quick yield=16
    virgins 5 stock +
    males 3 stock +/Y
    keep him: +/Y
  cross both yield=16
    virgins 4 from her
    males 2 from him
    keep 8 product: +
  """

test "the slow side starts first, so that both parents are ready together" {
  var bench = Bench(two_sides)
  expect bench.starts(0) == ["1 slow on 0", "1 quick on 11", "1 both on 22"]
  bench.start(0, "slow")
  expect bench.starts(each(0, 5, 11)) == ["1 quick on 11", "1 both on 22"]
  expect bench.starts(13) == ["1 quick on 13", "1 both on 24"]
}

test "logging one of several vials leaves the rest to start" {
  var bench = Bench(two_sides.replace("keep 8", "keep 60"))
  expect bench.starts(0)[0] == "3 slow on 0"
  bench.start(0, "slow")
  expect bench.starts(0)[0] == "2 slow on 0"
}

test "a vial that falls short gets a backup, and the other side is restarted to meet it" {
  var bench = Bench(two_sides)
  bench.start(0, "slow")
  bench.start(11, "quick")
  bench.collect(19, 1, "her", 0)
  expect bench.starts(19) == ["1 both on 25"]

  // The backup gives its fourth virgin at the age of 22, when vial 1's flies are all too old.
  bench.collect(23, 1, "her", 0)
  expect bench.starts(23) == ["1 slow on 23", "1 quick on 34", "1 both on 45"]
}

test "a failed cross is restarted from spare parents, or else from the beginning" {
  var bench = Bench(two_sides)
  bench.start(0, "slow")
  bench.start(11, "quick")
  bench.collect(22, 1, "her", 8)
  bench.collect(22, 2, "him", 4)
  bench.start(22, "both")
  expect bench.starts(22) == []

  bench.discard(25, 3)
  expect bench.starts(25) == ["1 both on 25"]
  expect bench.starts(40) == ["1 slow on 40", "1 quick on 51", "1 both on 62"]
}

test "parents for one vial are used now, while a backup makes the rest" {
  var bench = Bench(two_sides.replace("keep 8", "keep 16"))
  bench.start(0, "slow")
  bench.start(16, "quick")
  bench.collect(33, 1, "her", 7)
  bench.collect(33, 2, "him", 4)
  expect bench.starts(33) == ["1 slow on 33", "1 both on 33", "1 quick on 44", "1 both on 55"]
}

test "two crosses don't count on the same parents" {
  bench = Bench("""
    {two_sides}
    cross again yield=16
      virgins 9 from her
      males 2 stock +/Y
      keep 8 more: +
    """)
  expect bench.starts(0) == ["1 slow on 0", "1 quick on 11", "1 both on 22", "1 again on 31"]
}

test "one vial can give both parents" {
  bench = Bench("""
    cross first yield=16
      virgins 5 stock +
      males 3 stock +/Y
      keep her: +
      keep him: +/Y
    cross siblings yield=16
      virgins 4 from her
      males 6 from him
      keep 8 product: +
    """)
  expect bench.starts(0) == ["1 first on 0", "1 siblings on 15"]
}

test "a scheme whose vials multiply out of hand is refused" {
  bench = Bench(two_sides.replace("keep 8", "keep 100000").replace("virgins 4", "virgins 100000"))
  expect bench.starts(0) fails Refusal {
    message: "slow would need over 100000 vials, so check the yields",
  }
}

test "a vial that starts early still gets the second vial that its goal needs" {
  var bench = Bench("""
    cross a at=18 yield=60
      virgins 5 stock +
      males 3 stock +/Y
      keep 50 product: +
    """)

  // It gives the 2 a day that it should, which makes 34 in all.
  bench.start(0, "a")
  bench.collect(17, 1, "product", 2)
  bench.collect(18, 1, "product", 2)
  expect bench.starts(18) == ["1 a on 18"]
}

test "a cross starts as late as it can for flies that wait until Monday" {
  expect sons("off Sat Sun", 12).starts(0) == ["1 a on 2"]
}

test "a goal that would be met at the weekend is expected on Monday" {
  expect sons("off Sat Sun", 12).on(0) == """
    Bench list for Mon 2026-01-05

    Collect
      Stock +; +; +: 5 virgins for a by Wed 2026-01-07

    Coming up
      Wed 2026-01-07  start 1 vial of a at 25°C

    Goals
      sons: 0 of 12, expected by Mon 2026-01-19
    """
}

test "days off cost a vial when no start gives enough virgins" {
  expect two_generations("", 14, 5).starts(0) == ["1 a on 0", "1 b on 16"]
  expect two_generations("off Sat Sun", 14, 5).starts(0) == ["2 a on 0", "1 b on 15"]
}

// Only a vial from Monday, Tuesday or Friday gives all of its 40 sons, or 12 virgins.
test "no vial is added just to beat a better day of the week" {
  expect sons("off Sat Sun", 40).starts(0) == ["1 a on 0"]
  expect sons("off Sat Sun", 40).starts(each(2, 3, 4)) == ["1 a on 4"]
  expect two_generations("off Sat Sun", 12, 5).starts(2) == ["1 a on 4", "1 b on 21"]
}

test "no vial is added just to make up for a holiday" {
  bench = sons("off {day(-30)} to {day(20)}", 40)
  expect bench.starts(each(0, 20, 21)) == ["1 a on 21"]
}

test "a vial isn't started if its virgins would all emerge in a holiday" {
  bench = two_generations("off {day(5)} to {day(370)}", 8, 5)
  expect bench.starts(0) == ["1 a on 371", "1 b on 384"]
}

test "virgins are held over a holiday if they last" {
  bench = two_generations("off {day(18)} to {day(23)}\noff {day(28)} to {day(35)}", 8, 40)
  expect bench.starts(0) == ["1 a on 4", "1 b on 24"]
}

test "a vial can be left over a holiday if its last day is the first day back" {
  bench = Bench("""
    chromosome CyO on 2 dominant=Curly lethal
    off Sat Sun

    cross a yield=160
      virgins 5 stock +
      males   3 stock +/Y; +/CyO
      keep 30 curly: +; +/CyO

    off 2026-01-19 to 2026-01-30
    """)
  expect bench.on(11) == """
    Bench list for Fri 2026-01-16

    Start
      1 vial of a at 25°C, with
        5 virgins from stock +; +; +
        3 males from stock +/Y; +/CyO; +

    Goals
      curly: 0 of 30, expected by Mon 2026-02-02
    """
}

test "flies that a holiday loses don't make the next vial a backup" {
  bench = collected(sons("off Sat Sun\noff 2026-01-19 to 2026-01-30", 12), "sons", 5, [10, 11])
  expect bench.on(11) == """
    Bench list for Fri 2026-01-16

    Collect
      Vial 1 (a, day 11), until Thu 2026-01-22
        sons: all males
          10 in hand, 12 needed. This vial has given 10.

    Coming up
      Mon 2026-02-02  start 1 vial of a at 25°C

    Goals
      sons: 10 of 12, expected by Thu 2026-02-12
    """
}

test "parents in hand wait for a day that saves a vial, but only while they last" {
  var bench = two_generations("off Sat Sun", 4, 40)
  bench.start(-10, "a")
  bench.collect(1, 1, "mothers", 8)
  bench.discard(1, 1)
  expect bench.starts(2) == ["1 b on 4"]
  bench.scheme.hold_days = 1
  expect bench.starts(2) == ["2 b on 2"]
}

test "days off that the plan doesn't reach change nothing" {
  days_off = each("off {day(-40)} to {day(-1)}", "off {day(60)} to {day(90)}")
  expect Bench("{days_off}\n{two_sides}").starts(0) == Bench(two_sides).starts(0)
}

// A vial from day 0 can have flies on day 9, and gives all of them on day 17.
test "if a kept class looks like a parent, there's a working day for taking the parents out" {
  holiday = "off {day(10)} to {day(16)}"
  expect sons("{holiday}\noff {day(1)} to {day(7)}", 40).starts(0) == ["1 a on 0"]
  expect sons("{holiday}\noff {day(1)}\noff {day(4)} to {day(9)}", 40).starts(0) == ["1 a on 0"]
  expect sons("{holiday}\noff {day(3)} to {day(8)}", 40).starts(0) == ["1 a on 1"]
}

test "parents can stay in if no kept class looks like one" {
  text = """
    chromosome CyO on 2 dominant=Curly lethal
    off {day(1)} to {day(16)}
    cross a yield=160
      virgins 5 stock +
      males 3 stock +/Y; +/CyO
      keep 40 curly: +; +/CyO
    """
  expect Bench(text).starts(0) == ["1 a on 0"]
  expect Bench("{text}\nkeep 1 brothers: +/Y; +/CyO").starts(0) == ["1 a on 17"]
}
