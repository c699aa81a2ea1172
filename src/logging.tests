// Runs generated series of commands through the real main, and compares each answer with a model's.
import server/scenarios { write_file }
import ./journal { Entry }
import ./main { collect_both_parents, entries_in, log_all, on, printed, with_example }
import ./model_jar { Jar }
import ./samples { day }

type Handful = Int where 1 <= it <= 3
type FirstVial = Int where 1 <= it <= 2

// Each round writes the scheme and collects, and then may take flies. Two of them share a day.
data Round { is_goal: Bool, vial: FirstVial, found: Handful, taken: Taking? }
type Rounds = List<Round> where 4 <= it.size <= 12
type Taking = breed(Handful) | lose(Handful, DaysAgo?)
type DaysAgo = Int where 0 <= it <= 3

fn take_flies(edit jar: Jar, today: Int, taking: Taking) {
  saved = scenarios.read_file("vials.json")
  match taking {
    :breed(count) => {
      ran = on(today, "start second --{if jar.is_female { "virgins" } else { "males" }} {count}")
      if not jar.is_goal and jar.remove(count, today) {
        expect ran.exit_code == 0
        return
      }

      expect ran.exit_code == 1
    }
    :lose(count, days_ago) => {
      only = days_ago.map(days => today - days)
      option = if only is some(offset) { " --collected {day(offset)}" } else { "" }
      ran = on(today, "lose kept {count}{option}")
      if jar.remove(count, today, only) {
        expect ran == printed("Lost {count} of kept. You have {jar.in_hand(today)} in hand.")
        return
      }

      expect ran.exit_code == 1
    }
  }

  expect scenarios.read_file("vials.json") == saved
}

test "the flies in hand are those in a model jar, whatever their class has been kept for" (
  rounds: Rounds,
) with scenarios {
  set_time_limit(120s)
  with_example(() => {
    var jar = Jar { is_female: each(true, false), is_goal: false }
    write_file("crosses.txt", jar.scheme())
    log_all([(0, "start first"), (0, "start first")])
    for at, round in rounds {
      today = 20 + at / 2
      jar.is_goal = round.is_goal
      write_file("crosses.txt", jar.scheme())
      jar.add(round.found, today)
      said = on(today, "collect {round.vial} kept {round.found}").stdout
      expect said.ends_with("You have {jar.in_hand(today)} in hand.\n")

      if round.taken is some(taking) { take_flies(edit jar, today, taking) }
      in_hand = jar.in_hand(today)
      count = if jar.is_goal { "kept: {in_hand} of 100" } else { " {in_hand} in hand, " }
      expect on(today, "today").stdout.contains(count)
    }
  })
}

table Errand      | command: Str {
  start_stock     | "start driver"
  start_cross     | "start combine --virgins 2 --males 1"
  flip_third      | "flip 3"
  flip_fourth     | "flip 4 --at 29"
  collect_virgins | "collect 1 reporter-virgins 2"
  collect_males   | "collect 2 driver-males 1"
  collect_goal    | "collect 3 labeled 2"
  lose_virgins    | "lose reporter-virgins 3"
  lose_males      | "lose driver-males 2"
  discard_first   | "discard 1"
  discard_third   | "discard 3"
  take_back       | "undo"
}

type BusyDay = Int where 18 <= it <= 35
type Errands = List<(BusyDay, Errand)> where it.size <= 12

// Counts a vial's flies that are at most 10 days old and still there, at the end of a day.
fn parents_in_hand(entries: [Entry], vial: Int, offset: Int) -> Int {
  var count = 0
  for entry in entries.filter(each => each.date() <= day(offset)) {
    (sign, moved) = match entry {
      :collected(flies) => (1, List.filled(1, flies))
      :started(start) => (-1, start.parents)
      :lost(loss) => (-1, loss.flies)
      :flipped(_) | :discarded(_) => continue
    }

    for flies in moved {
      if flies.vial == vial and flies.date >= day(offset - 10) { count += sign * flies.count }
    }
  }

  count
}

test "entries for earlier days, in any order, lose nothing and give each day's own counts" (
  errands: Errands,
) with scenarios {
  set_time_limit(120s)
  with_example(() => {
    collect_both_parents()
    var earlier = List<Text?>()
    for (offset, errand) in errands {
      if errand == :take_back and earlier.is_empty() { continue }
      before = scenarios.read_file("vials.json")
      ran = on(offset, errand.command)
      after = scenarios.read_file("vials.json")
      if errand == :take_back {
        expect ran.exit_code == 0 and earlier.pop() == some(after)
      } else if ran.exit_code == 0 {
        expect entries_in(after)[..entries_in(after).size - 1] == entries_in(before)
        earlier.push(before)
      } else {
        expect ran.exit_code == 1 and not ran.stderr.contains("damaged") and after == before
      }

      said = ran.stdout + ran.stderr
      for (name, vial) in [("reporter-virgins", 1), ("driver-males", 2)] {
        if said.contains(name) and said.contains("in hand") {
          expect said.contains("have {parents_in_hand(entries_in(after), vial, offset)} in hand")
        }
      }
    }

    for (offset, _) in errands { expect on(offset, "today").stderr == "" }
  })
}

// What decides whether a vial can be flipped or discarded. Its flies can emerge when it's `first`
// days old.
data Label { started: Int, first: Int, flipped: Int? = none, discarded: Int? = none }

type EarlyVial = Int where 1 <= it <= 4
type Age = Int where -1 <= it <= 10
type Handling = flip | flip_to_warm | discard
type Handlings = List<(Handling, EarlyVial, Age)> where it.size <= 12

test "flips and discards, in any order, are accepted just when a model allows them" (
  handlings: Handlings,
) with scenarios {
  set_time_limit(120s)
  with_example(() => {
    log_all([(0, "start driver"), (0, "start reporter")])
    var labels: List<Label> = [Label { started: 0, first: 9 }, Label { started: 0, first: 17 }]
    for (handling, pick, age) in handlings {
      at = (pick - 1) % labels.size
      label = labels[at]
      today = label.started + age
      if handling == :discard {
        is_allowed = label.discarded is none and today >= (label.flipped else label.started)
        expect on(today, "discard {at + 1}").exit_code == if is_allowed { 0 } else { 1 }
        if is_allowed { labels[at].discarded = today }
        continue
      }

      ran = on(today, "flip {at + 1}{if handling == :flip_to_warm { " --at 29" } else { "" }}")
      is_gone = label.discarded is some(last) and last <= today
      if label.flipped is not none or is_gone or age < 3 or age >= label.first {
        expect ran.exit_code == 1
        expect ran.stderr.contains("already flipped") == (label.flipped is not none)
        continue
      }

      first = if handling == :flip_to_warm { 7 } else { label.first }
      labels[at].flipped = today
      labels.push(Label { started: today, first })
      expect ran.stdout.starts_with("Label vial {labels.size}: ")
      expect ran.stdout.contains("Collect from {day(today + first)} ")
    }

    for label in labels {
      expect on(label.started, "vials").stdout.lines().size
        == 1 + labels.count(each => each.started <= label.started)
    }
  })
}
