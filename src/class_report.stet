// Shows the offspring classes of a cross as a table.
import unicode
import ./genotype { Look }
import ./offspring { Class, Fraction }
import ./scheme { Keep, Scheme }
import ./selection

pub fn of_cross(scheme: Scheme, index: Int) -> Text {
  cross = scheme.crosses[index]
  keeps = scheme.keeps.filter(keep => keep.cross == index)
  heading = "Cross {cross.name}: virgins {cross.virgins.genotype}  x  males {cross.males.genotype}"

  var report = "{heading}\n{of_classes(cross.classes, keeps)}"
  for keep in keeps { report.add("Keep {keep.name}: {keep.selection.guide}\n") }
  report
}

pub fn of_classes(classes: [Class], keeps: [Keep]) -> Text {
  living_share = offspring.living_share(classes)
  ordered = classes.sorted_by(class => {
    fly = class.genotype
    (not fly.is_viable(), fly.sex().name, "{fly}")
  })

  var rows: List<List<Text>> = [["#", "genotype", "of all", "of living", "looks", "selectable"]]
  for index, class in ordered {
    var row: List<Text> = [
      "{index + 1}",
      "{class.genotype}",
      "{Fraction(class.share, offspring.outcomes)}",
    ]

    if class.genotype.is_viable() {
      row.push("{Fraction(class.share, living_share)}")
      row.push(describe(class.genotype.look()))
      row.push(verdict(ordered, class, keeps))
    } else {
      row.push("dies")
    }

    rows.push(row)
  }

  unicode.format_table(rows, [:right])
}

fn describe(look: Look) -> Text {
  markers = if look.markers.is_empty() { "no markers" } else { look.markers.join(" ") }
  "{look.sex.name}, {markers}"
}

fn verdict(classes: [Class], class: Class, keeps: [Keep]) -> Text {
  _ = selection.select(classes, class.genotype) catch obstacle {
    :looks_like(twin) = obstacle else panic("this class is born and lives")
    row = classes.find_where(each => each.genotype == twin) else panic("the twin is a class")
    return "no, looks like #{row + 1}"
  }

  kept = keeps.first_where(keep => keep.genotype() == class.genotype) else return "yes"
  "yes, kept as {kept.name}"
}
