// Shows each vial's age and yield as a table.
import time { Date }
import unicode
import ./lab { Lab }
import ./scheme { Scheme }
import ./vial { Vial, has_only_offspring, is_first_day, is_last_day }

pub fn of_lab(scheme: Scheme, lab: Lab, date: Date) -> Text {
  if lab.vials.is_empty() { return "No vial has been started.\n" }

  var rows: List<List<Text>> = [["vial", "cross", "started", "at", "day", "state", "yield"]]
  for number, vial in lab.vials {
    var row: List<Text> = [
      "{number}",
      vial.start.cross,
      "{vial.start.date}",
      "{vial.start.temperature}°C",
      "{vial.age(date)}",
    ]

    if vial.cross_in(scheme) is some(cross) {
      yields = scheme.keeps
        .filter(keep => keep.cross == cross)
        .map(keep => { "{vial.yield_of(keep.genotype().key())} {keep.name}" })

      row += [state(vial, date), yields.join(", ")]
    } else {
      row.push("not in the scheme")
    }

    rows.push(row)
  }

  unicode.format_table(rows, [:right, :left, :left, :left, :right])
}

fn state(vial: Vial, date: Date) -> Text {
  // A vial that's past its last day is never shown as one to collect from.
  claim if vial.is_discarded_by(date) {
    result == "discarded"
  } else if has_only_offspring(vial.start, date) {
    any last: Date {
      is_last_day(vial.start, last) and result == "collect through {last}"
    }
  } else {
    result == "too old" or any first: Date {
      is_first_day(vial.start, first)
        and date.day_number() < first.day_number()
        and result == "collect from {first}"
    }
  }

  match vial.stage(date) {
    :developing => "collect from {vial.first_date()}"
    :emerging => "collect through {vial.last_date()}"
    :too_old => "too old"
    :discarded => "discarded"
  }
}
