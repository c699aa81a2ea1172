// The terms in which the planner's steps say what they do. budget.stet has those of the plan
// itself.
part of plan

// Says that there's one supply for each kept class.
spec fn are_for(scheme: Scheme, supplies: [Supply]) -> Bool {
  supplies.size == scheme.keeps.size
    and every index, supply in supplies { supply.hold_days == scheme.max_age(scheme.keeps[index]) }
}

// Says that each need is for the offspring of one of these crosses.
spec fn are_from(scheme: Scheme, needs: [Need], crosses: [Size]) -> Bool {
  every need in needs {
    scheme.keeps.get(need.keep) is some(keep) and crosses.has(keep.cross)
  }
}

// Says that no two needs are for the same class.
spec fn are_apart(needs: [Need]) -> Bool {
  every i in 0..needs.size {
    every j in 0..i { needs[i].keep != needs[j].keep }
  }
}

spec fn are_on_working_days(scheme: Scheme, today: Int, needs: [Need]) -> Bool {
  every need in needs { scheme.calendar.works_on(today + need.day) }
}

spec fn Draft.spares_days_off(self) -> Bool {
  @plan.spares_days_off(@scheme, @today) and are_on_working_days(@scheme, @today, @unmet)
}

spec fn can_meet(supplies: Map<Int, Supply>, need: Need) -> Bool {
  supplies.get(need.keep) is some(supply)
    and fly * need.flies <= supply.usable_within(need.day, need.day)
}

spec fn left(supplies: Map<Int, Supply>, span: Span) -> Int {
  supply = supplies.get(span.keep) else return 0
  supply.usable_within(span.first, span.last)
}

// The flies that a draft has spoken for or has left, less those that its own batches give. No step
// makes that grow, since no step makes flies out of nothing.
spec fn Draft.drawn(self, span: Span) -> Int {
  left(@supplies, span)
    + fly * needed(@plan.needs, span)
    - given(@scheme, @today, @plan.batches, span)
}

// The flies that a draft needs, met or not, other than as parents of its own batches.
spec fn Draft.owed(self, span: Span) -> Int {
  needed(@plan.needs, span) + needed(@unmet, span) - taken(@scheme, @plan.batches, span)
}

// Says that a draft has gone on from an earlier one without making up any flies, or going back in
// time.
spec fn Draft.follows(self, earlier: Draft) -> Bool {
  identical(@scheme, earlier.scheme)
    and @today == earlier.today
    and (every keep: Int { @supplies.has(keep) == earlier.supplies.has(keep) })
    and (every span: Span { @drawn(span) <= earlier.drawn(span) })
    and if earlier.plan.batches.all(batch => batch.day >= 0) {
      @plan.batches.all(batch => batch.day >= 0)
    }
}

// Says that a draft has gone on to meet some needs from a cross, and that whatever more it needs
// for that is a parent of that cross.
spec fn Draft.has_provided(self, earlier: Draft, cross: Size, needs: [Need]) -> Bool {
  @follows(earlier)
    and (every span: Span { @owed(span) == earlier.owed(span) + needed(needs, span) })
    and every need in @unmet {
      earlier.unmet.has(need) or @scheme.has_parent(cross, need.keep)
    }
}

// Says that a draft meets some goals from the supplies, and has parents for all its batches.
spec fn Draft.is_complete(
  self,
  scheme: Scheme,
  today: Int,
  supplies: [Supply],
  goals: [Goal],
) -> Bool {
  opaque
  identical(@scheme, scheme)
    and @today == today
    and @plan.has_parents(scheme)
    and @plan.spares_days_off(scheme, today)
    and (every goal in goals { needed(@plan.needs, all_days(goal.keep)) >= goal.flies })
    and every span: Span {
      if span.keep < supplies.size {
        @drawn(span)
          <= if @supplies.has(span.keep) {
            supplies[span.keep].usable_within(span.first, span.last)
          } else {
            0
          }
      }
    }
}

// Says that a plan can meet its needs from the supplies `before`, and still leave those `after`.
spec fn Plan.leaves(self, scheme: Scheme, today: Int, before: [Supply], after: [Supply]) -> Bool {
  before.size == after.size and every span: Span {
    if span.keep < before.size {
      fly * needed(@needs, span) + after[span.keep].usable_within(span.first, span.last)
        <= given(scheme, today, @batches, span)
          + before[span.keep].usable_within(span.first, span.last)
    }
  }
}

// Says that an aim's lineage is whole, and gives all of its goals.
spec fn Aim.is_sound(self, scheme: Scheme) -> Bool {
  scheme.is_lineage(@lineage) and every goal in @goals {
    scheme.keeps.get(goal.keep) is some(keep) and @lineage.has(keep.cross)
  }
}

spec fn are_sound(scheme: Scheme, aims: [Aim]) -> Bool {
  every aim in aims { aim.is_sound(scheme) }
}

spec fn Search.is_met_by(self, finish: Finish) -> Bool {
  finish.draft.is_complete(@scheme, @today, @supplies, @aim.goals)
}

spec fn Plan.meets(self, aims: [Aim]) -> Bool {
  every aim in aims {
    every goal in aim.goals { needed(@needs, all_days(goal.keep)) >= goal.flies }
  }
}

// Says that a plan meets some aims from the supplies, on working days, and has all its parents.
spec fn Plan.is_complete(
  self,
  scheme: Scheme,
  today: Int,
  supplies: [Supply],
  aims: [Aim],
) -> Bool {
  @has_parents(scheme) and @spares_days_off(scheme, today) and @meets(aims) and every span: Span {
    if span.keep < supplies.size {
      fly * needed(@needs, span)
        <= given(scheme, today, @batches, span)
          + supplies[span.keep].usable_within(span.first, span.last)
    }
  }
}
