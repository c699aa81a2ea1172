import ./commands { Overrides }
import ./sample_bench { Bench }
import ./samples { day, scheme_of }

// A third of the living flies are wanted, so a vial should give 2 a day from day 10 to day 17.
const curly_cross = """
  chromosome CyO on 2 dominant=Curly lethal
  cross a yield=48
    virgins 5 stock +; +/CyO
    males 3 stock +/Y; +/CyO
    keep 16 curly: +; +/CyO
  """

fn started() -> Bench {
  var bench = Bench(curly_cross)
  bench.start(0, "a")
  bench
}

fn Bench.expected_in_all(self, today: Int) -> Int {
  supply_of(@scheme, @lab, @scheme.keeps[0], day(today)).peak_from(0)
}

fn Bench.is_behind(self, today: Int) -> Bool {
  is_spent_or_behind(
    @scheme.calendar,
    @scheme.crosses[0],
    @scheme.keeps[0],
    @lab.vial(1),
    day(today),
  )
}

test "a new vial is expected to give its class's part of the living flies" {
  bench = started()
  expected = supply_of(bench.scheme, bench.lab, bench.scheme.keeps[0], day(0))
  expect [9, 10, 11, 17, 18].map(on => expected.usable_on(on)) == [0, 2000, 4000, 16_000, 16_000]
}

test "a vial that keeps pace keeps its forecast" {
  var bench = started()
  bench.collect(9, 1, "curly", 0)
  for today in 10..=17 {
    expect bench.expected_in_all(today) == 16_000
    bench.collect(today, 1, "curly", 2)
    expect bench.expected_in_all(today) == 16_000
    expect not bench.is_behind(today)
  }
}

test "a vial's own record takes over from the scheme's yield" {
  var bench = started()
  bench.collect(11, 1, "curly", 0)
  expect bench.expected_in_all(11) == 6 * 1000
  expect bench.is_behind(11)
  bench.collect(15, 1, "curly", 0)
  expect bench.expected_in_all(15) == 2 * 500
}

test "nothing is expected of missed days, or of a vial that's too old or discarded" {
  var bench = started()
  expect bench.expected_in_all(17) == 2000
  expect bench.expected_in_all(18) == 0
  bench.discard(4, 1)
  expect bench.expected_in_all(4) == 0
  expect bench.is_behind(4)
}

test "collections count the same in whatever order they're logged" {
  var bench = started()
  for on in each([11, 15], [15, 11]) { bench.collect(on, 1, "curly", 0) }
  expect bench.expected_in_all(15) == 2 * 500
}

test "logging one class doesn't write off another's flies" {
  var bench = started()
  bench.scheme = scheme_of("{curly_cross}\nkeep 1 straight: +")
  bench.collect(12, 1, "straight", 0)
  expect bench.expected_in_all(12) == 6 * 2000
}

test "a vial is forecast at its own temperature, and not at its cross's" {
  var bench = Bench(curly_cross)
  bench.lab.apply(
    commands.start(bench.scheme, bench.lab, day(0), "a", Overrides { temperature: :warm }).entry
  )
  expected = supply_of(bench.scheme, bench.lab, bench.scheme.keeps[0], day(0))
  expect [7, 8, 12, 13, 14].map(on => expected.usable_on(on) / fly) == [0, 2, 13, 16, 16]
}

test "flies that come early don't make a vial seem faster than it is" {
  var bench = started()
  bench.collect(9, 1, "curly", 2)
  expect bench.expected_in_all(9) == 2000 + 16_000
}

// A vial of `a` should give 2 of each class a day. One from day 0 does so from Thursday to
// Thursday.
fn started_with(days_off: Str) -> Bench {
  var bench = Bench("""
    {days_off}
    cross a yield=32
      virgins 5 stock +
      males 3 stock +/Y
      keep her: +
      keep him: +/Y
    cross b
      virgins 5 from her
      males 3 from him
      keep 5 product: +
    """)
  bench.start(0, "a")
  bench
}

// The flies of a class that vial 1 has yet to give, by the day on which they're expected.
fn Bench.coming(self, name: Str, today: Int) -> List<(Int, Int)> {
  keep = @scheme.keeps[@scheme.find_keep(name) else panic("the sample keeps it")]
  var days = Map<Int, Int>()
  for (on, amount) in still_to_come(
    @scheme.calendar,
    @scheme.crosses[keep.cross],
    keep,
    @lab.vial(1),
    day(today),
  ) {
    days.get_or_insert(today + on, 0) += amount
  }

  days.map((on, amount) => (on, amount / fly))
}

test "virgins that emerge on a day off are lost, and males wait for a working day" {
  bench = started_with("off Sat Sun")
  expect bench.coming("her", 0) == [(10, 2), (11, 2), (14, 2), (15, 2), (16, 2), (17, 2)]
  expect bench.coming("him", 0) == [(10, 2), (11, 2), (14, 6), (15, 2), (16, 2), (17, 2)]
}

test "a goal's females wait too, but not past the vial's last day" {
  var bench = Bench("off Sat Sun\n{curly_cross}")
  bench.start(3, "a")
  expect bench.coming("curly", 3) == [(14, 4), (15, 2), (16, 2), (17, 2), (18, 2)]
}

test "a missed working day is written off, with all that waited for it" {
  bench = started_with("off Sat Sun")
  expect bench.coming("him", each(12, 13, 14)) == [(14, 6), (15, 2), (16, 2), (17, 2)]
  expect bench.coming("him", 15) == [(15, 2), (16, 2), (17, 2)]
}

test "males that were collected on a day off aren't expected again" {
  var bench = started_with("off Sat Sun")
  bench.collect(12, 1, "him", 6)
  expect bench.coming("him", 12)[0] == (14, 4)
}

test "the pace for virgins leaves out days off, unless their class was logged then" {
  var bench = started_with("off Sat Sun")
  for on in [10, 11, 14] {
    for name in ["her", "him"] { bench.collect(on, 1, name, 2) }
  }

  bench.collect(12, 1, "him", 0)
  expect bench.coming("her", 14) == [(15, 2), (16, 2), (17, 2)]
  expect bench.coming("him", 14) == [(15, 1), (16, 1), (17, 1)]

  bench.collect(13, 1, "her", 8)
  expect bench.coming("her", 14) == [(15, 3), (16, 3), (17, 3)]
}

test "a vial that gives what it should on working days is never behind" (is_off: [Bool; 9]) {
  lines = List.filled_by(9, at => if is_off[at] { "off {day(9 + at)}" } else { "" })
  var bench = started_with(lines.join("\n")), waiting = 0
  for today in 9..=17 {
    emerged = if today >= 10 { 2 } else { 0 }
    waiting += emerged
    if not is_off[today - 9] {
      bench.collect(today, 1, "her", emerged)
      bench.collect(today, 1, "him", waiting)
      waiting = 0
    }

    for keep in bench.scheme.keeps[..2] {
      expect not is_spent_or_behind(
        bench.scheme.calendar,
        bench.scheme.crosses[0],
        keep,
        bench.lab.vial(1),
        day(today),
      )
    }
  }
}

test "days off don't excuse a poor day or a missed one" {
  var bench = started_with("off Sat Sun")
  bench.collect(10, 1, "her", 2)
  bench.collect(11, 1, "her", 2)
  expect not bench.is_behind(14) and bench.is_behind(15)
  bench.collect(each(12, 14), 1, "her", 1)
  expect bench.is_behind(14)
}

type Few = Int where 0 <= it <= 6

// What was logged on each day from the first on which a vial may be collected from.
type Record = List<Few?> where it.size <= 16

test "a vial is expected to do no better than its best day, and no worse than its worst" (
  temperature: Temperature,
  record: Record,
) {
  // The scheme's yield counts as a day too, and comes to 2 flies.
  var bench = Bench(
    curly_cross.replace("yield=48", "at={temperature} yield={6 * temperature.yielding_days()}")
  )

  bench.start(0, "a")
  var days: List<Int> = [2]
  for at, logged in record.first_items(temperature.last_day() - temperature.earliest_day) {
    today = temperature.earliest_day + at
    if logged is some(count) { bench.collect(today, 1, "curly", count) }
    days.push(logged else 0)

    expected = supply_of(bench.scheme, bench.lab, bench.scheme.keeps[0], day(today))
    last = temperature.last_day() - today
    on_last_day = expected.usable_on(last) - expected.usable_on(last - 1)
    expect days.any(flies => flies * fly >= on_last_day)
    expect days.any(flies => flies * fly <= on_last_day)
  }
}
