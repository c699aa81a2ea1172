// What a plan takes and gives, for its claims. Nothing here is built, or shared with the planner.
//
// A fly can be used on several days, so comparing each day's needs with that day's flies would
// count it twice. Instead, the needs of every span of days are compared with all the flies that
// could be used in that span. If none falls short, each need can be given flies of its own.
import ./forecast
import ./plan { Batch, Need }
import ./scheme { Keep, Scheme }
import ./supply { lasts_into }

// A kept class, and the days from `first` through `last`.
pub data Span { keep: Size, first: Int, last: Int }

pub spec fn Span.covers(self, keep: Int, day: Int) -> Bool {
  keep == @keep and @first <= day <= @last
}

// The flies that some needs call for in a span.
pub spec fn needed(needs: [Need], span: Span) -> Int {
  claim result >= 0

  needs.sum(need => if span.covers(need.keep, need.day) { Int(need.flies) } else { 0 })
}

// The flies that go into some batches as parents in a span.
pub spec fn taken(scheme: Scheme, batches: [Batch], span: Span) -> Int {
  batches.sum(batch => batch.vials * one_vial_takes(scheme, batch.cross, batch.day, span))
}

pub spec fn one_vial_takes(scheme: Scheme, index: Int, day: Int, span: Span) -> Int {
  opaque
  cross = scheme.crosses.get(index) else return 0
  virgins = if cross.virgins.keep is some(keep) and span.covers(keep, day) {
    Int(cross.virgins.count)
  } else {
    0
  }

  males = if cross.males.keep is some(keep) and span.covers(keep, day) {
    Int(cross.males.count)
  } else {
    0
  }

  virgins + males
}

// The offspring of some batches that can be used in a span, in a Supply's units. `today` is the
// number of the day that the others count from.
pub spec fn given(scheme: Scheme, today: Int, batches: [Batch], span: Span) -> Int {
  batches.sum(batch => batch.vials * one_vial_gives(scheme, today, batch.cross, batch.day, span))
}

// A vial gives flies from its usual first day, until the following generation could emerge.
pub spec fn one_vial_gives(scheme: Scheme, today: Int, index: Int, day: Int, span: Span) -> Int {
  opaque
  cross = scheme.crosses.get(index) else return 0
  keep = scheme.keeps.get(span.keep) else return 0
  if keep.cross != index { return 0 }

  ages = range_list(cross.temperature.usual_day, 2 * cross.temperature.earliest_day)
  last = day + 2 * cross.temperature.earliest_day - 1
  days = ages.count(age => is_collected_for(scheme, today, keep, day + age, last, span))
  days * forecast.daily_yield(cross, keep, cross.temperature)
}

// Says that the flies that emerge on a day are collected on a working day, and can then be used in
// a span. Virgins have to be collected that same day, and other flies by their vial's `last` day.
pub spec fn is_collected_for(
  scheme: Scheme,
  today: Int,
  keep: Keep,
  emerged: Int,
  last: Int,
  span: Span,
) -> Bool {
  opaque
  is_mother = keep.goal is none and keep.genotype().sex() == :female
  any day in emerged..last + 1 {
    scheme.calendar.works_on(today + day)
      and not scheme.calendar.works_between(today + emerged, today + day - 1)
      and (day == emerged or not is_mother)
      and lasts_into(scheme.max_age(keep), day, span.first, span.last)
  }
}

pub spec fn all_days(keep: Size) -> Span {
  Span { keep, first: Int.min_value(), last: Int.max_value() }
}
