// These tests run the real main on a simulated machine, one example at a time. logging.tests and
// saving.tests do so too, with the helpers that are here.
import server/scenarios { CommandResult, run_command, write_file }
import ./samples { balance_alone, both_crosses, day, example_text }

// The machine's date is day 100, so that the days before it can be logged.
pub fn with_example(scene: fn()) {
  scenarios.run(main, autostart: false, files: [("crosses.txt", example_text().bytes)], () => {
    scenarios.move_clock(day(100).start_of_day() + 12h - Clock.now())
    scene()
  })
}

pub fn on(offset: Int, command: Str) -> CommandResult {
  run_command("--date {day(offset)} {command}")
}

pub fn log_all(commands: List<(Int, Str)>) {
  for (offset, command) in commands { expect on(offset, command).stderr == "" }
}

// Leaves 5 virgins and 4 males in hand on day 20.
pub fn collect_both_parents() {
  log_all([
    (0, "start reporter"),
    (9, "start driver"),
    (19, "collect 1 reporter-virgins 2"),
    (20, "collect 1 reporter-virgins 3"),
    (20, "collect 2 driver-males 4"),
  ])
}

pub fn printed(text: Str) -> CommandResult { CommandResult { stdout: "{text}\n" } }

pub fn refused(text: Str) -> CommandResult {
  CommandResult { exit_code: 1, stderr: "flies: {text}\n" }
}

pub fn entries_in(saved: Text?) -> List<Entry> { decode_journal(saved?.bytes).entries }

pub fn write_entries(entries: [Entry]) {
  write_file("vials.json", encode_journal(Journal { entries }))
}

const sibling_cross = """
  chromosome CyO on 2 dominant=Curly lethal
  chromosome UAS on 2
  cross sibs
    virgins 5 stock +; UAS/CyO
    males 3 stock +/Y; +/CyO
  """

test "classes shows each fraction, and what can be selected" with scenarios {
  with_example(() => {
    write_file("crosses.txt", "{sibling_cross}\nkeep 9 carriers: +; UAS/+")
    expect run_command(each("classes", "classes sibs")) == printed("""
      Cross sibs: virgins +; UAS/CyO; +  x  males +/Y; +/CyO; +
      #  genotype         of all  of living  looks               selectable
      1  +; +/CyO; +      1/8     1/6        female, Curly       no, looks like #3
      2  +; +/UAS; +      1/8     1/6        female, no markers  yes, kept as carriers
      3  +; UAS/CyO; +    1/8     1/6        female, Curly       no, looks like #1
      4  +/Y; +/CyO; +    1/8     1/6        male, Curly         no, looks like #6
      5  +/Y; +/UAS; +    1/8     1/6        male, no markers    yes
      6  +/Y; UAS/CyO; +  1/8     1/6        male, Curly         no, looks like #4
      7  +; CyO; +        1/8     dies
      8  +/Y; CyO; +      1/8     dies
      Keep carriers: females that are not Curly
      """)
    expect run_command("classes x") == refused("the scheme has no cross named x")
  })
}

test "classes shows a class that dies of a lethal on two chromosomes" with scenarios {
  with_example(() => {
    write_file(
      "crosses.txt",
      """
        chromosome Sb on 3 dominant=Stubble lethal
        chromosome TM3 on 3 dominant=Stubble lethal=Sb
        chromosome GAL4 on 3
        cross a
          virgins 5 stock +; +; GAL4/TM3
          males   3 stock +/Y; +; +/Sb
          keep 5 plain: +; +; +/GAL4
        """,
    )
    expect run_command("classes") == printed("""
      Cross a: virgins +; +; GAL4/TM3  x  males +/Y; +; +/Sb
      #  genotype         of all  of living  looks               selectable
      1  +; +; +/GAL4     1/8     1/6        female, no markers  yes, kept as plain
      2  +; +; +/TM3      1/8     1/6        female, Stubble     no, looks like #3
      3  +; +; GAL4/Sb    1/8     1/6        female, Stubble     no, looks like #2
      4  +/Y; +; +/GAL4   1/8     1/6        male, no markers    yes
      5  +/Y; +; +/TM3    1/8     1/6        male, Stubble       no, looks like #6
      6  +/Y; +; GAL4/Sb  1/8     1/6        male, Stubble       no, looks like #5
      7  +; +; Sb/TM3     1/8     dies
      8  +/Y; +; Sb/TM3   1/8     dies
      Keep plain: females that are not Stubble
      """)
  })
}

test "a class that can't be selected is refused, with the classes to choose from" with scenarios {
  with_example(() => {
    write_file("crosses.txt", "{sibling_cross}\nkeep 9 k: +; UAS/CyO")
    ran = run_command("classes")
    expect ran.exit_code == 1 and ran.stdout == ""
    expect ran.stderr.lines()[0]
      == "flies: crosses.txt:6: k can't be selected: +; UAS/CyO; + looks the same as +; +/CyO; +"
    expect ran.stderr.lines().size == 10
  })
}

test "a cross may have no living offspring of one sex, or a scheme no file" with scenarios {
  with_example(() => {
    write_file(
      "crosses.txt",
      """
        chromosome a on X lethal
        chromosome b on X lethal
        cross c
        virgins 1 stock a/b
        males 1 stock +/Y
        """,
    )
    expect run_command("classes").stdout.count("dies") == 2

    scenarios.remove_file("crosses.txt")
    expect run_command("classes")
      == refused("this folder has no crosses.txt to describe your crosses")
  })
}

test "the bench list is for today, unless a date is given" with scenarios {
  with_example(() => {
    expect run_command(each("", "today")).stdout.starts_with("Bench list for Wed 2026-04-15\n")
    expect on(200, "today").stdout.starts_with("Bench list for Fri 2026-07-24\n")
    expect scenarios.read_file("vials.json") is none
  })
}

test "a new vial gets a label, and the dates for collecting" with scenarios {
  with_example(() => {
    expect on(0, "start driver") == printed("""
      Label vial 1: driver, started 2026-01-05 at 25°C.
      Collect from 2026-01-14 through 2026-01-22.
      """)
    expect run_command("start driver --at 29") == printed("""
      Label vial 2: driver, started 2026-04-15 at 29°C.
      Collect from 2026-04-22 through 2026-04-28.
      """)
    expect run_command("TZ=LINT-14 start driver").stdout.contains("started 2026-04-16")
  })
}

test "a collection has to fit its vial" with scenarios {
  with_example(() => {
    log_all([(0, "start driver")])
    expect on(17, "collect 1 driver-males 2")
      == printed("Collected 2 of driver-males from vial 1. You have 2 in hand.")

    saved = scenarios.read_file("vials.json")
    expect on(18, "collect 1 driver-males 2")
      == refused("vial 1 may hold the following generation after 2026-01-22")
    expect on(12, "collect 1 labeled 2")
      == refused("labeled comes from combine, and vial 1 had other parents")
    expect on(12, "collect 1 males 2") == refused("no cross keeps males")
    expect on(12, "collect 2 driver-males 2") == refused("there's no vial 2")
    expect on(101, "start driver") == refused("2026-04-16 hasn't come yet, so it can't be logged")
    for bad in [
      "collect 1 driver-males -1",
      "start driver --at 30",
      "start driver --date 0226-01-05",
    ] {
      expect run_command(bad).exit_code == 2
    }

    expect scenarios.read_file("vials.json") == saved
  })
}

test "starting a vial uses up its parents, oldest first" with scenarios {
  with_example(() => {
    collect_both_parents()
    expect on(19, "start combine")
      == refused("that takes 4 of reporter-virgins, and you have 2 in hand")
    log_all([(20, "start combine")])
    expect on(20, "start combine")
      == refused("that takes 4 of reporter-virgins, and you have 1 in hand")

    // The virgin that's left is from day 20, so she keeps through day 30.
    expect on(31, "start combine --virgins 1 --males 1")
      == refused("that takes 1 of reporter-virgins, and you have 0 in hand")
    log_all([(30, "start combine --virgins 1 --males 1")])
  })
}

test "a vial with other numbers of parents uses up those numbers" with scenarios {
  with_example(() => {
    collect_both_parents()
    log_all([(20, "start combine --virgins 2 --males 1")])
    expect on(20, "lose reporter-virgins 1").stdout.ends_with("You have 2 in hand.\n")
    expect on(20, "lose driver-males 1").stdout.ends_with("You have 2 in hand.\n")
  })
}

test "a flip labels a fresh vial, at the old one's temperature unless it's given another"
    with scenarios {
  with_example(() => {
    log_all([(0, "start driver --at 18")])
    expect on(12, "flip 1") == printed("""
      Label vial 2: driver, started 2026-01-17 at 18°C.
      Collect from 2026-02-03 through 2026-02-19.
      """)
    expect on(15, "flip 2 --at 29") == printed("""
      Label vial 3: driver, started 2026-01-20 at 29°C.
      Collect from 2026-01-27 through 2026-02-02.
      """)
    log_all([(22, "collect 1 driver-males 1"), (22, "collect 3 driver-males 2")])
    expect on(22, "vials") == printed("""
      vial  cross   started     at    day  state                       yield
         1  driver  2026-01-05  18°C   22  collect through 2026-02-07  1 driver-males
         2  driver  2026-01-17  18°C   10  collect from 2026-02-03     0 driver-males
         3  driver  2026-01-20  29°C    7  collect through 2026-02-02  2 driver-males
      """)
  })
}

const mothers_and_sons = """
  hold 2

  cross a yield=32
    virgins 5 stock +
    males   3 stock +/Y
    keep mothers: +

  cross b yield=80
    virgins 4 from mothers
    males   3 stock +/Y
    keep 50 sons: +/Y
  """

// This was saved before there were flips.
const mothers_used = `
  {"entries": [
  {"event": "started", "vial": 1, "date": "2026-01-05", "cross": "a", "temperature": "25",
    "mother": "+/+; +/+; +/+; +/+", "father": "+/Y; +/+; +/+; +/+", "parents": []},
  {"event": "collected", "vial": 1, "date": "2026-01-15", "genotype": "+/+; +/+; +/+; +/+",
    "count": 4},
  {"event": "started", "vial": 2, "date": "2026-01-15", "cross": "b", "temperature": "25",
    "mother": "+/+; +/+; +/+; +/+", "father": "+/Y; +/+; +/+; +/+", "parents":
    [{"vial": 1, "date": "2026-01-15", "genotype": "+/+; +/+; +/+; +/+", "count": 4}]},
  {"event": "discarded", "vial": 1, "date": "2026-01-15"}
  ]}
  `

test "a second brood meets the goal without new virgins" with scenarios {
  with_example(() => {
    write_file("crosses.txt", mothers_and_sons)
    write_file("vials.json", mothers_used)
    expect on(17, "flip 2") == printed("""
      Label vial 3: b, started 2026-01-22 at 25°C.
      Collect from 2026-01-31 through 2026-02-08.
      """)
    expect on(17, "today") == printed("""
      Bench list for Thu 2026-01-22

      Nothing to do today.

      Coming up
        Sat 2026-01-24  check vial 2 (b) for its first flies
        Sat 2026-01-31  check vial 3 (b) for its first flies

      Goals
        sons: 0 of 50, expected by Mon 2026-02-02
      """)
    expect on(15, "flip 2") == refused("vial 2 was already flipped into vial 3 on 2026-01-22")
    expect on(19, "flip 3") == refused("vial 3 can't be flipped before 2026-01-25")
    expect on(20, "flip 3 --at 18") == printed("""
      Label vial 4: b, started 2026-01-25 at 18°C.
      Collect from 2026-02-11 through 2026-02-27.
      """)
    expect on(20, "undo") == printed("Took back the flip of vial 3 on 2026-01-25.")
    expect on(23, "today") == printed("""
      Bench list for Wed 2026-01-28

      Collect
        Vial 2 (b, day 13), until Sun 2026-02-01
          sons: all males
            0 in hand, 50 needed. This vial has given 0.

      Tidy
        Vial 3 (b, day 6): take the parents out, since offspring can emerge on Sat 2026-01-31.

      Coming up
        Sat 2026-01-31  check vial 3 (b) for its first flies

      Goals
        sons: 0 of 50, expected by Thu 2026-02-05
      """)
  })
}

test "a vial that's cooler than its scheme says can be flipped later" with scenarios {
  with_example(() => {
    write_file("crosses.txt", mothers_and_sons)
    log_all([(0, "start a --at 18")])
    expect on(12, "flip 1") == printed("""
      Label vial 2: a, started 2026-01-17 at 18°C.
      Collect from 2026-02-03 through 2026-02-19.
      """)
  })
}

test "a flip that's refused says why, and logs nothing" with scenarios {
  with_example(() => {
    log_all([(0, "start driver"), (0, "start driver"), (0, "start driver"), (0, "start reporter")])
    log_all([(5, "flip 2"), (5, "discard 3")])
    write_file("crosses.txt", example_text().replace("cross reporter", "cross renamed"))
    saved = scenarios.read_file("vials.json")
    expect on(5, "flip 6") == refused("there's no vial 6")
    expect on(2, "flip 1") == refused("vial 1 can't be flipped before 2026-01-08")
    expect on(9, "flip 1")
      == refused("vial 1 can't be flipped from 2026-01-14 on, since its offspring could go in too")
    expect on(4, "flip 2") == refused("vial 2 was already flipped into vial 5 on 2026-01-10")
    expect on(5, "flip 3") == refused("vial 3 has been discarded")
    expect on(5, "flip 4") == refused(
      "vial 4 can't be flipped, since the scheme no longer has its cross with its parents"
    )
    expect on(101, "flip 1") == refused("2026-04-16 hasn't come yet, so it can't be logged")
    expect on(5, "flip 1 --at 30").exit_code == 2
    expect scenarios.read_file("vials.json") == saved
  })
}

test "a flip takes no flies in hand, and its parents may be past their hold" with scenarios {
  with_example(() => {
    collect_both_parents()
    log_all([(20, "start combine"), (28, "flip 3")])
    expect on(28, "collect 1 reporter-virgins 0").stdout.ends_with("You have 1 in hand.\n")
    expect on(28, "lose driver-males 1").stdout.ends_with("You have 0 in hand.\n")
    expect on(36, "flip 4").stdout.starts_with("Label vial 5: combine, started 2026-02-10")
  })
}

test "a vial isn't relabeled when its cross is given other parents" with scenarios {
  with_example(() => {
    log_all([(0, "start driver")])
    write_file("crosses.txt", example_text().replace("w/Y; +; GAL4", "+/Y; +; GAL4"))
    expect on(10, "collect 1 driver-males 2")
      == refused("driver-males comes from driver, and vial 1 had other parents")
  })
}

test "vials shows each one's age and yield, as of any day" with scenarios {
  with_example(() => {
    expect on(0, "vials") == printed("No vial has been started.")
    collect_both_parents()
    log_all([(20, "start combine"), (21, "start driver")])
    expect on(22, "discard 4") == printed("Discarded vial 4.")
    expect on(27, "vials") == printed("""
      vial  cross     started     at    day  state                       yield
         1  reporter  2026-01-05  18°C   27  collect through 2026-02-07  5 reporter-virgins
         2  driver    2026-01-14  25°C   18  too old                     4 driver-males
         3  combine   2026-01-25  25°C    7  collect from 2026-02-03     0 labeled
         4  driver    2026-01-26  25°C    6  discarded                   0 driver-males
      """)
    expect on(19, "vials") == printed("""
      vial  cross     started     at    day  state                       yield
         1  reporter  2026-01-05  18°C   19  collect through 2026-02-07  2 reporter-virgins
         2  driver    2026-01-14  25°C   10  collect through 2026-01-31  0 driver-males
      """)
  })
}

const mixed_crosses = """
  cross a yield=32
    virgins 5 stock +
    males   3 stock +/Y
    keep fa: +
  cross b yield=80
    virgins 4 from fa
    males   3 stock +/Y
    keep 10 sons: +/Y
  cross c
    virgins 5 stock +
    males   3 stock +/Y
    keep 2 daughters: +
  cross idle
    virgins 5 stock +
    males   3 stock +/Y
  """

test "the list and vials show what's done, too old, no longer followed or not planned"
    with scenarios {
  with_example(() => {
    write_file("crosses.txt", mixed_crosses.replace("cross idle", "cross gone"))
    log_all([
      (-4, "start c"),
      (0, "start a"),
      (7, "collect 1 daughters 3"),
      (10, "start gone"),
      (14, "collect 2 fa 5"),
      (14, "start b"),
    ])

    write_file("crosses.txt", mixed_crosses)
    expect on(15, "today") == printed("""
      Bench list for Tue 2026-01-20

      Collect
        Vial 2 (a, day 15), until Thu 2026-01-22
          fa (virgins only): all females
            1 in hand, as spares for a restart. This vial has given 5.

      Tidy
        Vial 1 (c, day 19): discard it, since the following generation could emerge.
        Vial 3 (gone, day 5): not followed, since the scheme no longer has this cross with these parents.

      Coming up
        Wed 2026-01-28  check vial 4 (b) for its first flies

      Goals
        sons: 0 of 10, expected by Fri 2026-01-30
        daughters: 3 of 2, done

      Not planned
        idle: no goal needs its flies. Set one with `keep NUMBER NAME: GENOTYPE`.
      """)
    expect on(15, "start b --at 29 --virgins 1") == printed("""
      Label vial 5: b, started 2026-01-20 at 29°C.
      Collect from 2026-01-27 through 2026-02-02.
      """)
    expect on(15, "discard 4") == printed("Discarded vial 4.")
    expect on(15, "vials") == printed("""
      vial  cross  started     at    day  state                       yield
         1  c      2026-01-01  25°C   19  too old                     3 daughters
         2  a      2026-01-05  25°C   15  collect through 2026-01-22  5 fa
         3  gone   2026-01-15  25°C    5  not in the scheme
         4  b      2026-01-19  25°C    1  discarded                   0 sons
         5  b      2026-01-20  29°C    0  collect from 2026-01-27     0 sons
      """)
  })
}

test "vials shows the yield of each class that a vial gives" with scenarios {
  with_example(() => {
    write_file("crosses.txt", "{sibling_cross}\nkeep 9 her: +; UAS/+\nkeep 9 him: +/Y; UAS/+")
    log_all([(0, "start sibs"), (10, "collect 1 him 3"), (11, "collect 1 her 2")])
    expect on(11, "vials").stdout.ends_with("  2 her, 3 him\n")
  })
}

test "flies that are lost can't be parents" with scenarios {
  with_example(() => {
    collect_both_parents()
    expect on(20, "lose driver-males 5")
      == refused("that takes 5 of driver-males, and you have 4 in hand")
    expect on(20, "lose driver-males 2") == printed("Lost 2 of driver-males. You have 2 in hand.")
    expect on(20, "start combine")
      == refused("that takes 3 of driver-males, and you have 2 in hand")
  })
}

test "a day's flies from one vial can add up to more than one entry holds" with scenarios {
  with_example(() => {
    log_all([(0, "start driver"), (10, "collect 1 driver-males 1")])
    log_all([(11, "collect 1 driver-males 100000"), (11, "collect 1 driver-males 100000")])
    expect on(11, "collect 1 driver-males 2").stdout.ends_with("You have 200003 in hand.\n")
    for (left, taken) in [(100_003, "1 99999"), (3, "100000")] {
      expect on(11, "lose driver-males 100000").stdout.ends_with("You have {left} in hand.\n")
      expect entries_in(scenarios.read_file("vials.json")).last() is some(:lost(loss))
        and loss.flies.map(flies => "{flies.count}").join(" ") == taken
    }
  })
}

test "females that were logged toward a goal aren't virgins once they're bred from" with scenarios {
  with_example(() => {
    write_file("crosses.txt", balance_alone())
    log_all([(0, "start balance"), (11, "collect 1 fathers 3")])
    expect on(12, "collect 1 mothers 6")
      == printed("Collected 6 of mothers from vial 1. You have 6 in hand.")

    write_file("crosses.txt", both_crosses())
    expect on(12, "start siblings") == refused("that takes 5 of mothers, and you have 0 in hand")
    expect on(12, "lose mothers 1") == refused("that takes 1 of mothers, and you have 0 in hand")
    list = on(12, "today").stdout
    expect list.contains("0 in hand, 5 needed. This vial has given 6.")
    expect list.contains("3 in hand, 3 needed. This vial has given 3.")

    // The plan waits for new virgins, which come at the pace that the six have set.
    expect list.contains("Tue 2026-01-20  start 1 vial of siblings")
    expect on(12, "collect 1 mothers 2")
      == printed("Collected 2 of mothers from vial 1. You have 2 in hand.")

    write_file("crosses.txt", balance_alone())
    expect on(12, "today").stdout.contains("mothers: 8 of 6, done")
  })
}

// This is what was saved before the log said which females may have mated.
const older_journal = `
  {"entries": [
  {"event": "started", "vial": 1, "date": "2026-01-05", "cross": "balance", "temperature": "25",
    "mother": "w/w; +/CyO; +/+; +/+", "father": "Y/w; UAS/UAS; +/+; +/+", "parents": []},
  {"event": "collected", "vial": 1, "date": "2026-01-16", "genotype": "Y/w; CyO/UAS; +/+; +/+",
    "count": 3},
  {"event": "collected", "vial": 1, "date": "2026-01-16", "genotype": "w/w; CyO/UAS; +/+; +/+",
    "count": 6},
  {"event": "lost", "date": "2026-01-17", "flies":
    [{"vial": 1, "date": "2026-01-16", "genotype": "w/w; CyO/UAS; +/+; +/+", "count": 1}]}
  ]}
  `

test "the females in an older journal count toward a goal, or as virgins" with scenarios {
  with_example(() => {
    write_file("vials.json", older_journal)
    write_file("crosses.txt", balance_alone())
    expect on(12, "today").stdout.contains("mothers: 5 of 6")
    log_all([(12, "collect 1 mothers 1")])

    write_file("crosses.txt", both_crosses())
    expect on(12, "today").stdout.contains("5 virgins from mothers (5 in hand)")
    log_all([(12, "start siblings")])
  })
}

// Leaves five mothers from day 10 and five from day 17, which came from two vials.
fn collect_old_and_young() {
  write_file("crosses.txt", both_crosses())
  log_all([
    (0, "start balance"),
    (0, "start balance"),
    (10, "collect 1 mothers 5"),
    (17, "collect 1 mothers 2"),
    (17, "collect 2 mothers 3"),
    (17, "collect 1 fathers 3"),
  ])
}

test "when the young flies escape, the old ones don't count for longer" with scenarios {
  with_example(() => {
    collect_old_and_young()
    expect on(18, "lose mothers 5 --collected 2026-01-22")
      == printed("Lost 5 of mothers. You have 5 in hand.")
    expect on(21, "start siblings") == refused("that takes 5 of mothers, and you have 0 in hand")
    expect not on(26, "today").stdout.contains("virgins from mothers")
  })
}

test "a loss of one day's flies is refused if too few of those are in hand" with scenarios {
  with_example(() => {
    collect_old_and_young()
    log_all([(19, "start siblings --virgins 2")])
    saved = scenarios.read_file("vials.json")
    expect on(18, "lose mothers 6 --collected 2026-01-22")
      == refused("that takes 6 of mothers collected on 2026-01-22, and you have 5 in hand")
    expect on(18, "lose mothers 4 --collected 2026-01-15") == refused("""
      that takes 4 of mothers collected on 2026-01-15, and you have 5 in hand, but later days have used 2 of them.
      Undo back to those entries, and log the days in order.
      """)

    // None were collected that day, they're past their hold, or they haven't been collected yet.
    for (today, collected) in [(18, day(11)), (21, day(10)), (16, day(17))] {
      expect on(today, "lose mothers 1 --collected {collected}")
        == refused("that takes 1 of mothers collected on {collected}, and you have 0 in hand")
    }

    expect on(18, "lose mothers 1 --collected yesterday").exit_code == 2
    expect scenarios.read_file("vials.json") == saved
  })
}

test "a command for an earlier day gives that day's count, though flies were used since"
    with scenarios {
  with_example(() => {
    collect_both_parents()
    log_all([(22, "collect 1 reporter-virgins 4"), (22, "start combine")])
    expect on(21, "collect 2 driver-males 1").stdout.ends_with("You have 5 in hand.\n")
    expect on(21, "lose driver-males 1").stdout.ends_with("You have 4 in hand.\n")
    expect on(21, "start combine") == refused("""
      that takes 4 of reporter-virgins, and you have 5 in hand, but later days have used 4 of them.
      Undo back to those entries, and log the days in order.
      """)
  })
}

test "undo takes back the last entry, and only that" with scenarios {
  with_example(() => {
    expect run_command("undo") == refused("nothing has been logged")
    collect_both_parents()
    saved = scenarios.read_file("vials.json")
    (command, what) = each(
      ("start combine", "the start of vial 3"),
      ("collect 2 driver-males 40", "the collection of 40 from vial 2"),
      ("discard 1", "the discarding of vial 1"),
      ("lose reporter-virgins 3", "the loss of 3"),
    )

    log_all([(21, command)])
    expect run_command("undo") == printed("Took back {what} on 2026-01-26.")
    expect scenarios.read_file("vials.json") == saved
  })
}

test "a flip that's taken back can be logged again" with scenarios {
  with_example(() => {
    log_all([(0, "start driver")])
    saved = scenarios.read_file("vials.json")
    log_all([(4, "flip 1")])
    expect run_command("undo") == printed("Took back the flip of vial 1 on 2026-01-09.")
    expect scenarios.read_file("vials.json") == saved
    expect on(5, "flip 1").stdout.starts_with("Label vial 2: driver, started 2026-01-10")
  })
}

test "a journal reads back as it was saved" (saved: Journal) {
  expect decode_journal(encode_journal(saved)) == saved
}

test "anything can be logged on a day off, and counts as usual" with scenarios {
  with_example(() => {
    write_file("crosses.txt", "off Sat Sun\n{example_text()}")
    collect_both_parents()
    expect on(20, "today").stdout.starts_with("Bench list for Sun 2026-01-25 (day off)\n")
    log_all([(20, "lose driver-males 1"), (20, "start combine"), (20, "discard 1")])
  })
}

test "a week with too few working days is a mistake in the file" with scenarios {
  with_example(() => {
    write_file("crosses.txt", "off Sat Sun\n\noff Mon Tue Fri\n{example_text()}")
    expect on(0, "today")
      == refused("crosses.txt:3: that leaves fewer than 3 working days in the week")
  })
}
