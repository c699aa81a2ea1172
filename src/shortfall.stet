// How many new vials a cross takes to make up what's missing on a day. With days off, that depends
// on when they start. Days count from today, which is 0, and amounts are in a Supply's units.
import ./forecast
import ./holding { is_usable }
import ./scheme { Scheme }
import ./temperature { Temperature }

// `missing` is what a class lacks on the day. `wanted` is less if flies that are on their way are
// to be waited for.
data Gap { is_virgins: Bool, hold_days: Int?, rate: Int, missing: Int, wanted: Int }

pub type Shortfall {
  pub readonly scheme: read Scheme,
  pub readonly cross: Size,
  pub readonly today: Int,
  temperature: Temperature,
  due: Int,
  gaps: List<Gap> = [],
}
  claim every method {
    identical(@scheme, old @scheme) and @cross == old @cross and @today == old @today
  }

// So many vials of the cross, started on one day.
pub data NewVials { day: Size, vials: Size }

pub fn Shortfall.new(scheme: Scheme, cross: Size, today: Int, due: Int) -> Shortfall {
  from scheme

  Shortfall { scheme, cross, today, temperature: scheme.crosses[cross].temperature, due }
}

pub fn Shortfall.add(edit self, index: Size, missing: Int, wanted: Int) {
  keep = @scheme.keeps[index]
  @gaps.push(Gap {
    is_virgins: keep.is_virgins(),
    hold_days: @scheme.max_age(keep),
    rate: forecast.planned_rate(@scheme.crosses[@cross], keep, @temperature),
    missing,
    wanted,
  })
}

pub fn Shortfall.wants_vials(self) -> Bool { @gaps.any(gap => gap.wanted > 0) }

pub fn Shortfall.count_on(edit self, start: NewVials) {
  for at in 0..@gaps.size {
    @gaps[at].missing -= start.vials * @gives(@gaps[at], start.day, @due)
    @gaps[at].wanted -= start.vials * @peak(@gaps[at], start.day)
  }
}

// How much of a class from one new vial is usable on a day.
fn Shortfall.gives(self, gap: Gap, start: Int, used: Int) -> Int {
  last = @today + start + @temperature.last_day()
  var amount = 0
  for emerged in @today + start + @temperature.usual_day..=min(last, @today + used) {
    collected =
      forecast.collection_day(@scheme.calendar, gap.is_virgins, emerged, last) else continue
    if is_usable(gap.hold_days, collected, @today + used) { amount += gap.rate }
  }

  amount
}

// The most of a class from one new vial that's ever usable at once.
fn Shortfall.peak(self, gap: Gap, start: Int) -> Int {
  var peak = 0
  for age in @temperature.usual_day..=@temperature.last_day() {
    peak = max(peak, @gives(gap, start, start + age))
  }

  peak
}

// Returns none if no number of vials will do.
fn Shortfall.vials_for(self, amount: fn(Gap) -> Int, per_vial: fn(Gap) -> Int) -> Int? {
  var vials = 0
  for gap in @gaps {
    if amount(gap) <= 0 { continue }
    each_gives = per_vial(gap)
    if each_gives == 0 { return none }
    vials = max(vials, amount(gap).ceil_div(each_gives))
  }

  vials
}

// How many vials it takes if they start on a day, and are given all the time that they need.
pub fn Shortfall.unhurried_vials(self, start: Int) -> Int? {
  @vials_for(gap => gap.wanted, gap => @peak(gap, start))
}

// How many days the flies stay fit, or none for a goal's. A day's needs are all of one kind.
fn Shortfall.hold_days(self) -> Int? { @gaps[0].hold_days }

// A vial that's past its last day can still have left parents that are fit.
fn Shortfall.oldest_age(self) -> Int { @temperature.last_day() + (@hold_days() else 0) }

// The first day that's worth trying as a start. A goal's flies can come as early as they like.
pub fn Shortfall.first_start(self) -> Int {
  if @hold_days() is none { 0 } else { max(@due - @oldest_age(), 0) }
}

// Offspring that have to stay young mustn't come long before they're due: the vial isn't finished
// on an earlier working day, and the first flies that are collected from it aren't too old.
pub fn Shortfall.is_too_early(self, start: Int) -> Bool {
  hold_days = @hold_days() else return false
  first = @today + start + @temperature.usual_day
  last = @today + start + @temperature.last_day()
  @scheme.calendar.first_working(last, @today + @due - 1) is not none
    or @scheme.calendar.first_working(first, @today + @due - hold_days - 1) is not none
}

// The fewest vials that any start could do it with, even one in the past or in a holiday, since
// those only rule it out for now.
fn Shortfall.fewest_vials(self) -> Int? {
  usual_week = @scheme.calendar.without_holidays()
  var fewest: Int? = none
  for age in @temperature.usual_day..=@oldest_age() {
    start = @due - age
    if not @scheme.can_start(usual_week, @cross, @today + start) { continue }
    vials = @vials_for(gap => gap.wanted, gap => @gives(gap, start, @due)) else continue
    if vials == 1 { return vials }
    fewest = min(fewest else vials, vials)
  }

  fewest
}

// Returns the start that takes the fewest vials, and the latest of those, so that the flies wait as
// little as they can. It's none if the day is too soon.
//
// No vial is added just to be quicker. So a start has to take no more vials than it would with more
// time, unless no other start could do better for this day. That exception is why there's always a
// plan, since days off can keep a vial's best day from ever being the one that's needed.
pub fn Shortfall.best_start(self) -> NewVials? {
  claim if result is some(start) { @scheme.is_workable(@cross, @today + start.day) }

  if @due < @temperature.usual_day { return none }

  fewest = try @fewest_vials()
  var best: NewVials? = none
  for age in @temperature.usual_day..=min(@oldest_age(), @due) {
    day = @due - age
    if not @scheme.can_start(@scheme.calendar, @cross, @today + day) { continue }
    vials = @vials_for(gap => gap.missing, gap => @gives(gap, day, @due)) else continue
    if vials == fewest { return NewVials { day, vials } }
    if not (best is some(later) and later.vials <= vials) and @unhurried_vials(day) == vials {
      best = NewVials { day, vials }
    }
  }

  best
}
