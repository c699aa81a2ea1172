import ./sample_bench { Bench }
import ./samples { day }

// Each of these vials should give one wanted fly a day: slow's from day 19 to day 33, and the
// others' from day 10 to day 17.
const two_sides = """
  cross slow at=18 yield=30
    virgins 5 stock +
    males 3 stock +/Y
    keep her: +
  cross quick yield=16
    virgins 5 stock +
    males 3 stock +/Y
    keep him: +/Y
  cross both yield=16
    virgins 4 from her
    males 2 from him
    keep 8 product: +
  """

fn Bench.starts(self, today: Int) -> List<Text> {
  make(@scheme, @lab, day(today)).batches.map(batch => {
    "{batch.vials} {@scheme.crosses[batch.cross].name} on {today + batch.day}"
  })
}

test "the slow side starts first, so that both parents are ready together" {
  var bench = Bench(two_sides)
  expect bench.starts(0) == ["1 slow on 0", "1 quick on 11", "1 both on 22"]
  bench.start(0, "slow")
  expect bench.starts(each(0, 5, 11)) == ["1 quick on 11", "1 both on 22"]
  expect bench.starts(13) == ["1 quick on 13", "1 both on 24"]
}

test "logging one of several vials leaves the rest to start" {
  var bench = Bench(two_sides.replace("keep 8", "keep 60"))
  expect bench.starts(0)[0] == "3 slow on 0"
  bench.start(0, "slow")
  expect bench.starts(0)[0] == "2 slow on 0"
}

test "a vial that falls short gets a backup, and the other side is restarted to meet it" {
  var bench = Bench(two_sides)
  bench.start(0, "slow")
  bench.start(11, "quick")
  bench.collect(19, 1, "her", 0)
  expect bench.starts(19) == ["1 both on 25"]

  // The backup gives its fourth virgin at the age of 22, when vial 1's flies are all too old.
  bench.collect(23, 1, "her", 0)
  expect bench.starts(23) == ["1 slow on 23", "1 quick on 34", "1 both on 45"]
}

test "a failed cross is restarted from spare parents, or else from the beginning" {
  var bench = Bench(two_sides)
  bench.start(0, "slow")
  bench.start(11, "quick")
  bench.collect(22, 1, "her", 8)
  bench.collect(22, 2, "him", 4)
  bench.start(22, "both")
  expect bench.starts(22) == []

  bench.discard(25, 3)
  expect bench.starts(25) == ["1 both on 25"]
  expect bench.starts(40) == ["1 slow on 40", "1 quick on 51", "1 both on 62"]
}

test "parents for one vial are used now, while a backup makes the rest" {
  var bench = Bench(two_sides.replace("keep 8", "keep 16"))
  bench.start(0, "slow")
  bench.start(16, "quick")
  bench.collect(33, 1, "her", 7)
  bench.collect(33, 2, "him", 4)
  expect bench.starts(33) == ["1 slow on 33", "1 both on 33", "1 quick on 44", "1 both on 55"]
}

test "two crosses don't count on the same parents" {
  bench = Bench("""
    {two_sides}
    cross again yield=16
      virgins 9 from her
      males 2 stock +/Y
      keep 8 more: +
    """)
  expect bench.starts(0) == ["1 slow on 0", "1 quick on 11", "1 both on 22", "1 again on 31"]
}

test "one vial can give both parents" {
  bench = Bench("""
    cross first yield=16
      virgins 5 stock +
      males 3 stock +/Y
      keep her: +
      keep him: +/Y
    cross siblings yield=16
      virgins 4 from her
      males 6 from him
      keep 8 product: +
    """)
  expect bench.starts(0) == ["1 first on 0", "1 siblings on 15"]
}

test "a scheme whose vials multiply out of hand is refused" {
  bench = Bench(two_sides.replace("keep 8", "keep 100000").replace("virgins 4", "virgins 100000"))
  expect bench.starts(0) fails Refusal {
    message: "slow would need over 100000 vials, so check the yields",
  }
}

test "a vial that starts early still gets the second vial that its goal needs" {
  var bench = Bench("""
    cross a at=18 yield=60
      virgins 5 stock +
      males 3 stock +/Y
      keep 50 product: +
    """)

  // It gives the 2 a day that it should, which makes 34 in all.
  bench.start(0, "a")
  bench.collect(17, 1, "product", 2)
  bench.collect(18, 1, "product", 2)
  expect bench.starts(18) == ["1 a on 18"]
}
