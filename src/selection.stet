// Decides whether a class can be picked out of a vial by eye, and by which markers.
import ./genotype { Genotype, Look, Sex }
import ./offspring { Class }

// What the bench list tells a person to look for.
pub data Guide { sex: Sex, present: List<Text>, absent: List<Text> }

pub fn Guide.fits(self, look: Look) -> Bool {
  look.sex == @sex
    and @present.all(marker => look.markers.has(marker))
    and not @absent.any(marker => look.markers.has(marker))
}

// Says whether someone who follows a guide would keep a fly.
pub spec fn Guide.keeps(self, fly: Genotype) -> Bool {
  fly.sex() == @sex
    and (every marker in @present { fly.shows(marker) })
    and (every marker in @absent { not fly.shows(marker) })
}

pub spec fn look_alike(one: Genotype, other: Genotype) -> Bool {
  one.sex() == other.sex() and every marker: Text { one.shows(marker) == other.shows(marker) }
}

pub Guide is Shown {
  fn text(self) -> Text {
    flies = if @sex == :female { "females" } else { "males" }
    traits = @present + @absent.map(marker => "not {marker}")
    if traits.is_empty() { "all {flies}" } else { "{flies} that are {traits.join(", ")}" }
  }
}

// A class that can be told from all others in its vial. Only this module can make one, and nothing
// else is ever presented as selectable.
pub type Selection {
  pub readonly class: Class,
  pub readonly guide: Guide,
  pub readonly among: List<Class>,
}
  claim @among.has(@class) and @class.genotype.is_viable()

  // No other living class looks the same.
  claim every other in @among {
    if other.genotype.is_viable() and look_alike(other.genotype, @class.genotype) {
      other.genotype == @class.genotype
    }
  }

  // Someone who follows the guide keeps the wanted flies, and no others.
  claim every other in @among {
    if other.genotype.is_viable() {
      @guide.keeps(other.genotype) == (other.genotype == @class.genotype)
    }
  }

// Says that, of all the living flies that two parents can give, the guide keeps just the wanted
// ones.
pub spec fn Selection.sorts(self, mother: Genotype, father: Genotype) -> Bool {
  opaque
  offspring.chance(mother, father, @class.genotype) == @class.share
    and @class.share > 0
    and every fly: Genotype {
      if offspring.chance(mother, father, fly) > 0 and fly.is_viable() {
        @guide.keeps(fly) == (fly == @class.genotype)
      }
    }
}

pub proof fn sorts_its_cross(selection: Selection, mother: Genotype, father: Genotype) {
  require offspring.are_offspring(selection.among, mother, father)

  claim selection.sorts(mother, father)
}

pub type Obstacle = never_born | dies | looks_like(Genotype)

pub fn select(all: [Class], wanted: Genotype) -> Selection {
  claim if succeeds { result.class.genotype == wanted and result.among == all }

  // A living class is only refused if another really looks the same.
  claim fails
    == (not wanted.is_viable()
      or not all.any(class => class.genotype == wanted)
      or any other in all {
        other.genotype != wanted
          and other.genotype.is_viable()
          and look_alike(other.genotype, wanted)
      })

  class = all.first_where(each => each.genotype == wanted) else fail Obstacle.never_born
  if not wanted.is_viable() { fail Obstacle.dies }

  others = all.filter(each => each.genotype.is_viable() and each.genotype != wanted)
  guide = guide_to(wanted.look(), others.map(each => each.genotype.look()))
  if others.first_where(each => guide.fits(each.genotype.look())) is some(twin) {
    fail Obstacle.looks_like(twin.genotype)
  }

  prove guide.keeps(wanted)
  prove every other in others { not guide.keeps(other.genotype) }
  prove every other in others { not look_alike(other.genotype, wanted) }
  Selection { class, guide, among: all }
}

// Names just the markers that vary among the flies of the wanted sex.
fn guide_to(wanted: Look, others: [Look]) -> Guide {
  claim result.fits(wanted)
  claim every other in others {
    if result.fits(other) {
      every marker: Text { other.markers.has(marker) == wanted.markers.has(marker) }
    }
  }

  rivals = others.filter(look => look.sex == wanted.sex)
  var seen = rivals.flat_map(look => copy look.markers).sorted()

  seen.dedup()
  prove every look in rivals {
    every marker in look.markers { seen.has(marker) }
  }

  Guide {
    sex: wanted.sex,
    present: wanted.markers.filter(marker => rivals.any(look => not look.markers.has(marker))),
    absent: seen.filter(marker => not wanted.markers.has(marker)),
  }
}
