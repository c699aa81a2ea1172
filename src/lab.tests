import ./journal { Discard, Flip, Loss, Start, Tally }
import ./samples { day }
import ./temperature { Temperature }

fn started(vial: Int, on: Int, temperature: Temperature, parents: List<Flies> = []) -> Entry {
  :started(Start { vial, date: day(on), cross: "a", temperature, mother: "", father: "", parents })
}

fn flipped(vial: Int, on: Int, fresh: Int, temperature: Temperature = :standard) -> Entry {
  :flipped(Flip { vial, date: day(on), fresh, temperature })
}

fn discarded(vial: Int, on: Int) -> Entry { :discarded(Discard { vial, date: day(on) }) }

fn flies(on: Int, count: Tally) -> Flies { Flies { vial: 1, date: day(on), genotype: "g", count } }

fn outcome(entries: List<Entry>) -> Text {
  _ = Lab(entries) catch e { return e.message }
  "ok"
}

test "flies are collected from the first possible day until before the following generation" {
  (temperature, first, last) = each(
    (Temperature.cool, 17, 33),
    (Temperature.room, 12, 23),
    (Temperature.standard, 9, 17),
    (Temperature.warm, 7, 13),
  )

  for age in -1..40 {
    expected = if age < first {
      "vial 1 can't have offspring before {day(first)}"
    } else if age > last {
      "vial 1 may hold the following generation after {day(last)}"
    } else {
      "ok"
    }

    expect outcome([started(1, 0, temperature), :collected(flies(age, 3))]) == expected
  }
}

test "a vial's yield adds up over its collections" {
  lab = Lab([
    started(1, 0, :standard),
    :collected(flies(10, 3)),
    :collected(flies(12, 0)),
    :collected(flies(10, 2)),
  ])

  expect lab.vial(1).yield_of("g") == 5
  expect lab.vial(1).yield_of("other") == 0
}

test "a fly is used once, and not before it's collected" {
  five: List<Entry> = [started(1, 0, :standard), :collected(flies(10, 5))]
  three_used = five + [started(2, 11, :standard, [flies(10, 3)])]
  expect outcome(three_used + [:lost(Loss { date: day(11), flies: [flies(10, 2)] })]) == "ok"
  expect outcome(three_used + [started(3, 11, :standard, [flies(10, 3)])])
    == "vial 1 hadn't given those flies by 2026-01-16"
  expect outcome(five + [started(2, 9, :standard, [flies(10, 1)])])
    == "vial 1 hadn't given those flies by 2026-01-14"
}

test "a discarded vial gives nothing more" {
  gone: List<Entry> = [started(1, 0, :standard), :discarded(Discard { vial: 1, date: day(12) })]
  expect outcome(gone + [:collected(flies(11, 1))]) == "ok"
  expect outcome(gone + [:collected(flies(13, 1))]) == "vial 1 has been discarded"
  expect outcome(gone + [gone[1]]) == "vial 1 has been discarded"
  expect outcome([gone[0], :collected(flies(13, 1)), gone[1]])
    == "vial 1 has later entries than 2026-01-17"
}

test "each vial has a number of its own" {
  expect outcome([started(1, 0, :warm), started(1, 0, :warm)]) == "1 can't be a new vial's number"
  expect outcome([:collected(flies(10, 1))]) == "there's no vial 1"
  expect Lab([started(2, 0, :warm)]).next_number() == 3
}

test "a flip starts a fresh vial of the same cross, and takes no flies" {
  lab = Lab([
    started(1, 0, :standard),
    :collected(flies(10, 5)),
    started(2, 11, :standard, [flies(10, 3)]),
    flipped(2, 14, 3, :cool),
  ])

  expect :started(lab.vial(3).start) == started(3, 14, :cool)
  expect lab.vial(2).first_date() == day(20) and lab.vial(2).last_date() == day(28)
  expect lab.vial(1).lots.map(lot => lot.gone) == [3]
  expect lab.as_of(day(13)).vials.size == 2 and lab.as_of(day(13)).vial(2).flipped is none
}

test "a vial is flipped from its day 3, and so is the fresh one" {
  first = started(1, 0, :standard)
  expect outcome([first, flipped(1, each(-1, 0, 2), 2)])
    == "vial 1 can't be flipped before 2026-01-08"
  expect outcome([first, flipped(1, 3, 2), flipped(2, 5, 3)])
    == "vial 2 can't be flipped before 2026-01-11"
  expect outcome([first, flipped(1, 3, 2), flipped(2, 6, 3)]) == "ok"
}

test "a vial is flipped once, whatever day is given for the second time" {
  once = [started(1, 0, :standard), flipped(1, 5, 2), discarded(1, 20)]
  expect outcome(once + [flipped(1, each(1, 4, 5, 6, 12, 25), 3)])
    == "vial 1 was already flipped into vial 2 on 2026-01-10"
}

test "no vial is flipped after it's discarded, whichever is logged first" {
  first = started(1, 0, :standard)
  expect outcome([first, discarded(1, each(4, 5)), flipped(1, 5, 2)]) == "vial 1 has been discarded"
  expect outcome([first, discarded(1, 6), flipped(1, 5, 2)]) == "ok"
  expect outcome([first, flipped(1, 5, 2), discarded(1, 4)])
    == "vial 1 has later entries than 2026-01-09"
  expect outcome([first, flipped(1, 5, 2), discarded(1, 5)]) == "ok"
}

test "a flip is from a vial that's there, into one that isn't" {
  first = started(1, 0, :standard)
  expect outcome([first, flipped(2, 5, 2)]) == "there's no vial 2"
  expect outcome([first, flipped(1, 5, 1)]) == "1 can't be a new vial's number"
}

test "a vial isn't flipped once its own offspring could be among the adults" {
  (temperature, first) = each(
    (Temperature.cool, 17),
    (Temperature.room, 12),
    (Temperature.standard, 9),
    (Temperature.warm, 7),
  )

  fresh = each(Temperature.all)
  for age in 3..40 {
    expected = if age < first {
      "ok"
    } else {
      "vial 1 can't be flipped from {day(first)} on, since its offspring could go in too"
    }

    expect outcome([started(1, 0, temperature), flipped(1, age, 2, fresh)]) == expected
  }
}
