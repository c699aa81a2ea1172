// Tests that vials.json survives damage, failures and commands that run at once, through the real
// main.
import server/scenarios { write_file }
import ./main {
  collect_both_parents, entries_in, log_all, on, refused, with_example, write_entries,
}
import ./samples { day }

test "a journal that was edited to flip a vial twice is refused" with scenarios {
  with_example(() => {
    log_all([(0, "start driver"), (0, "start driver"), (4, "flip 1"), (5, "flip 2")])
    var edited = entries_in(scenarios.read_file("vials.json"))
    if edit edited[3] is :flipped(flip) { flip.vial = 1 }
    write_entries(edited)
    expect on(0, "today")
      == refused("vials.json is damaged: vial 1 was already flipped into vial 3 on 2026-01-09")
  })
}

test "a damaged journal is reported by each command on any day, and left as it is" with scenarios {
  with_example(() => {
    collect_both_parents()
    saved = scenarios.read_file("vials.json") else panic("it was just saved")
    damaged = each("", saved.first_bytes(300), saved.replace("2026-01-24", "2026-03-24"))
    write_file("vials.json", damaged)
    command = each(
      "today",
      "vials",
      "start driver",
      "collect 2 driver-males 1",
      "lose driver-males 1",
      "discard 2",
    )

    expect on(each(0, 20, 100), command).stderr.starts_with("flies: vials.json is damaged: ")
    expect scenarios.read_file("vials.json") == damaged
  })
}

test "a year that's mistyped in the journal doesn't just drop an entry from the list"
    with scenarios {
  with_example(() => {
    collect_both_parents()
    saved = scenarios.read_file("vials.json") else panic("it was just saved")
    write_file("vials.json", saved.replace("2026-01-24", "2062-01-24"))
    expect on(20, "today")
      == refused("vials.json is damaged: vial 1 may hold the following generation after 2026-02-07")
  })
}

test "two commands at once act as if one ran after the other" with scenarios {
  with_example(() => {
    collect_both_parents()
    other = each("start combine", "collect 2 driver-males 1", "undo", "vials")
    scenarios.check_concurrent("--date {day(20)} start combine", "--date {day(20)} {other}")
  })
}

test "a vial that's flipped by two commands at once gets one fresh vial" with scenarios {
  with_example(() => {
    log_all([(0, "start driver")])
    other = each("flip 1", "discard 1", "start driver")
    scenarios.check_concurrent("--date {day(5)} flip 1", "--date {day(4)} {other}")
  })
}

test "whatever fails, the journal is the old one or the new one" with scenarios {
  with_example(() => {
    collect_both_parents()
    scenarios.check_all_or_nothing("--date {day(20)} start combine")
  })
}
