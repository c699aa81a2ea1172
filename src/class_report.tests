import ./model_flies { Sibling, brood, declarations, in_full, sorted_out }
import ./samples { Fly, fly, scheme_of }

fn lowest_terms(part: Int, whole: Int) -> Text {
  "{part / part.gcd(whole)}/{whole / part.gcd(whole)}"
}

// Columns are at least two spaces apart.
fn cells(row: Str) -> List<Str> {
  row.split_text("  ").map(cell => cell.trim()).filter(cell => not cell.is_empty())
}

fn expected_cells(class: Sibling, all: [Sibling]) -> List<Text> {
  of_all = lowest_terms(class.share, 256)
  if not class.lives { return [of_all, "dies"] }

  markers = if class.traits.size == 1 { "no markers" } else { class.traits[1..].join(" ") }
  living = all.filter(each => each.lives).sum(each => each.share)
  [of_all, lowest_terms(class.share, living), "{class.traits[0]}, {markers}"]
}

test "the printed classes are those of the hand-written model" (her: Fly, him: Fly, choice: u8) {
  set_time_limit(120s)

  // A fly that would die can't be a parent, so a balanced stock stands in for it.
  mother = if model_flies.lives("{her.female()}") {
    "{her.female()}"
  } else {
    "w; Sp/CyO; TM3/TM6B"
  }

  father = if model_flies.lives("{him.male()}") { "{him.male()}" } else { "w/Y; UAS/CyO" }
  all = brood(mother, father)
  selectable = all.filter(class => class.stands_out(all))
  kept = selectable.get(Int(choice) % max(selectable.size, 1))
  keep_line = if kept is some(class) { "keep 1 k: {class.fly}" } else { "" }
  scheme = scheme_of(
    "{declarations}\ncross c\nvirgins 1 stock {mother}\nmales 1 stock {father}\n{keep_line}"
  )

  report = of_cross(scheme, 0)
  rows = report.lines()[2..].filter(line => not line.starts_with("Keep")).map(cells)
  flies = rows.map(row => in_full(row[1]))
  expect flies.sorted() == all.map(class => class.fly).sorted()
  for at, row in rows {
    class = all.first_where(each => each.fly == flies[at]) else panic("the flies are the same")
    expected = expected_cells(class, all)
    expect row[2..2 + expected.size].join("|") == expected.join("|")
    if class.stands_out(all) {
      expect row[5] == if kept?.fly == class.fly { "yes, kept as k" } else { "yes" }
    } else if class.lives {
      twin = row[5].strip_prefix("no, looks like #")?.to_int() else panic("it isn't selectable")
      expect twin != at + 1 and rows[twin - 1][4] == row[4]
    }
  }

  if kept is some(class) {
    expect sorted_out(all, report.cut_text("Keep k: ").1?.trim() else "") == [class]
  }
}

// The log and the claims about a vial know its parents only by their keys.
test "a key names one genotype" (one: Fly) {
  genotype = each(one.female(), one.male())
  expect fly(genotype.key()) == genotype
  expect genotype.key() == in_full("{genotype}")
}
