// Chooses the day on which an aim's goals are to be met, by trying a draft for one day after
// another. `Search.winner` says which day wins, and why.
part of plan

// How many more days are tried, when days off may be in the way. That covers a week's pattern of
// days off, and the time that a slow vial takes to give its flies.
const days_to_compare = 14

// What stays the same from one day's draft to the next.
type Search { scheme: read Scheme, today: Int, supplies: [Supply], aim: read Aim }
  claim are_for(@scheme, @supplies) and @aim.is_sound(@scheme)

// A day on which the goals can be met, and how.
type Finish { day: Int, draft: Draft }

fn Finish.vials(self) -> Int { @draft.plan.vials() }

type Attempt = works(Finish) | impossible | too_many_vials(Refusal)

// Fewer vials win, and between equals the earlier day does. But only some days are compared, and
// each step goes on from the winner of the one before.
fn Search.winner(self) -> Finish {
  from self
  claim if succeeds { @is_met_by(result) }

  // No vial is added just to be quicker, so begin by waiting for the flies that are on their way.
  var best = @first_with_waiting()

  // If days off make a batch larger, a later day may fit around them, even after a long holiday.
  best = @later_around_days_off(best)

  // Waiting is meant to save vials, but doesn't when flies come too slowly to be used together.
  best = @earlier_without_waiting(best)

  // Even if each batch is as small as it can be, the total depends on where the days off fall among
  // all of the crosses.
  if @reaches_a_day_off(best) { best = @later_with_fewer_vials(best) }

  best
}

// Drafts a plan for one day. If it takes too many vials, and there are no days off to blame, the
// scheme is refused. With days off, another day may do.
fn Search.attempt(self, day: Int, may_wait: Bool) -> Attempt {
  from self
  claim if succeeds and result is :works(finish) { @is_met_by(finish) }

  found = draft_for(@scheme, @today, @supplies, @aim, day, may_wait) catch refusal {
    if not @scheme.calendar.has_days_off() { fail refusal }
    return :too_many_vials(refusal)
  }

  draft = found else return :impossible
  :works(Finish { day, draft })
}

// The first day that works. This ends, since a day that's far enough off leaves time to start the
// whole lineage afresh, and it gives up once enough days have taken too many vials.
fn Search.first_with_waiting(self) -> Finish {
  from self
  claim if succeeds { @is_met_by(result) }

  var day = 0, refusals = 0
  loop {
    match @attempt(day, may_wait: true) {
      :works(finish) => return finish
      :impossible => {}
      :too_many_vials(refusal) => {
        refusals += 1
        if refusals > days_to_compare { fail refusal }
      }
    }

    day += 1
  }
}

// Looks for fewer vials for as long as the best has extra ones. A day that's impossible isn't
// counted as a try, which is how this gets past a holiday.
fn Search.later_around_days_off(self, take first: Finish) -> Finish {
  from self, first
  proved require @is_met_by(first)
  claim if succeeds { @is_met_by(result) }

  var day = first.day, best = first, tries = 0
  while best.draft.has_extra_vials and tries < days_to_compare {
    day += 1
    match @attempt(day, may_wait: true) {
      :works(later) if later.vials() < best.vials() => {
        best = later
        tries = 0
      }
      :works(_) | :too_many_vials(_) => tries += 1
      :impossible => {}
    }
  }

  best
}

// The first earlier day that takes no more vials, if there is one.
fn Search.earlier_without_waiting(self, take best: Finish) -> Finish {
  from self, best
  proved require @is_met_by(best)
  claim if succeeds { @is_met_by(result) }

  for day in 0..best.day {
    if @attempt(day, may_wait: false) is :works(earlier) and earlier.vials() <= best.vials() {
      return earlier
    }
  }

  best
}

fn Search.reaches_a_day_off(self, finish: Finish) -> Bool {
  @scheme.calendar.working_days(@today, @today + finish.day) <= finish.day
}

// Looks for fewer vials in the calendar days after the best so far. If waiting and not waiting tie
// on a day, waiting wins.
fn Search.later_with_fewer_vials(self, take first: Finish) -> Finish {
  from self, first
  proved require @is_met_by(first)
  claim if succeeds { @is_met_by(result) }

  var day = first.day, best = first
  while day < best.day + days_to_compare {
    invariant @is_met_by(best)

    day += 1
    for may_wait in [true, false] {
      if @attempt(day, may_wait) is :works(later) and later.vials() < best.vials() { best = later }
    }
  }

  best
}
