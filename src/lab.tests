import ./journal { Discard, Loss, Start, Tally }
import ./samples { day }
import ./temperature { Temperature }

fn started(vial: Int, on: Int, temperature: Temperature, parents: List<Flies> = []) -> Entry {
  :started(Start { vial, date: day(on), cross: "a", temperature, mother: "", father: "", parents })
}

fn flies(on: Int, count: Tally) -> Flies { Flies { vial: 1, date: day(on), genotype: "g", count } }

fn outcome(entries: List<Entry>) -> Text {
  _ = Lab(entries) catch e { return e.message }
  "ok"
}

test "flies are collected from the first possible day until before the following generation" {
  (temperature, first, last) = each(
    (Temperature.cool, 17, 33),
    (Temperature.room, 12, 23),
    (Temperature.standard, 9, 17),
    (Temperature.warm, 7, 13),
  )

  for age in -1..40 {
    expected = if age < first {
      "vial 1 can't have offspring before {day(first)}"
    } else if age > last {
      "vial 1 may hold the following generation after {day(last)}"
    } else {
      "ok"
    }

    expect outcome([started(1, 0, temperature), :collected(flies(age, 3))]) == expected
  }
}

test "a vial's yield adds up over its collections" {
  lab = Lab([
    started(1, 0, :standard),
    :collected(flies(10, 3)),
    :collected(flies(12, 0)),
    :collected(flies(10, 2)),
  ])

  expect lab.vial(1).yield_of("g") == 5
  expect lab.vial(1).yield_of("other") == 0
}

test "a fly is used once, and not before it's collected" {
  five: List<Entry> = [started(1, 0, :standard), :collected(flies(10, 5))]
  three_used = five + [started(2, 11, :standard, [flies(10, 3)])]
  expect outcome(three_used + [:lost(Loss { date: day(11), flies: [flies(10, 2)] })]) == "ok"
  expect outcome(three_used + [started(3, 11, :standard, [flies(10, 3)])])
    == "vial 1 hadn't given those flies by 2026-01-16"
  expect outcome(five + [started(2, 9, :standard, [flies(10, 1)])])
    == "vial 1 hadn't given those flies by 2026-01-14"
}

test "a discarded vial gives nothing more" {
  gone: List<Entry> = [started(1, 0, :standard), :discarded(Discard { vial: 1, date: day(12) })]
  expect outcome(gone + [:collected(flies(11, 1))]) == "ok"
  expect outcome(gone + [:collected(flies(13, 1))]) == "vial 1 has been discarded"
  expect outcome(gone + [gone[1]]) == "vial 1 has been discarded"
  expect outcome([gone[0], :collected(flies(13, 1)), gone[1]])
    == "vial 1 has later entries than 2026-01-17"
}

test "each vial has a number of its own" {
  expect outcome([started(1, 0, :warm), started(1, 0, :warm)]) == "1 can't be a new vial's number"
  expect outcome([:collected(flies(10, 1))]) == "there's no vial 1"
  expect Lab([started(2, 0, :warm)]).next_number() == 3
}
