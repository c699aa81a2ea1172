// Decides which vials to collect from on a day, and which classes to look for in each.
import time { Date }
import ./lab { Lab }
import ./plan { Plan }
import ./scheme { Scheme }
import ./vial { Vial, has_only_offspring, own_markers_sort_it }

// A vial to collect from, and the kept classes to look for in it.
pub data Visit { vial: Vial, keeps: List<Size> }

// Nobody is sent to a vial that could hold the following generation, or given markers that would
// pick the wrong flies out of it.
pub spec fn Visit.is_safe(self, scheme: Scheme, date: Date) -> Bool {
  opaque
  has_only_offspring(@vial.start, date) and every keep in @keeps {
    keep < scheme.keeps.size and @vial.can_be_sorted_for(scheme, scheme.keeps[keep])
  }
}

pub fn on_day(scheme: Scheme, lab: Lab, plan: Plan, date: Date) -> List<Visit> {
  claim every visit in result { visit.is_safe(scheme, date) }

  wanted = wanted_keeps(scheme, plan)
  var found = List<Visit>()
  for _, vial in lab.vials {
    keeps = worth_sorting(scheme, wanted, vial, date)
    if not keeps.is_empty() { found.push(Visit { vial, keeps }) }
  }

  found
}

// Parents are worth collecting until all that descends from them is done, since spare ones save a
// generation when a later cross fails.
fn wanted_keeps(scheme: Scheme, plan: Plan) -> Set<Size> {
  var wanted = Set<Size>()
  for need in plan.needs {
    keep = scheme.keeps[need.keep]
    if keep.goal is none { continue }
    wanted.add(need.keep)
    for cross in scheme.lineage(keep.cross) {
      wanted.extend(scheme.crosses[cross].parents().filter_map(parent => parent.keep))
    }
  }

  wanted
}

fn worth_sorting(scheme: Scheme, wanted: Set<Size>, vial: Vial, date: Date) -> List<Size> {
  claim result.is_empty() or Visit { vial, keeps: result }.is_safe(scheme, date)

  // No wanted class is passed over in a vial that's giving it.
  claim every index, keep in scheme.keeps {
    if wanted.has(index)
        and vial.stage(date) == :emerging
        and vial.is_of(scheme.crosses[keep.cross]) {
      result.has(index)
    }
  }

  if vial.stage(date) != :emerging { return [] }
  cross = vial.cross_in(scheme) else return []
  keeps = scheme.crosses[cross].keeps
  prove every keep in keeps { vial.can_be_sorted_for(scheme, scheme.keeps[keep]) } by {
    own_markers_sort_it(vial, scheme, keep)
  }

  keeps.filter(keep => wanted.has(keep))
}
