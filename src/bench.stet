// The daily bench list.
import time { Date }
import zone
import ./holding { is_within_hold }
import ./journal { Flies }
import ./lab { Lab }
import ./plan { Batch, Need, Plan }
import ./scheme { Cross, Parent, Scheme, laying_days }
import ./vial { Vial, has_only_offspring, is_last_day, own_markers_sort_it }

// How many working days ahead to mention work that takes more than a day, or can be done on any of
// them.
const days_of_notice = 3

const parent_warning =
  "These markers fit a parent too. If the parents are still in, empty the vial and keep none today."

const day_off_warning =
  "Females that emerged on a day off may have mated. Clear them out, and keep only newer ones."

const missed_day_warning = "Nothing was logged yesterday, so females may have mated. Clear them out, and keep only newer ones."

type Day { scheme: read Scheme, lab: read Lab, date: Date, plan: Plan }

// A vial to collect from, and the kept classes to look for in it.
pub data Visit { vial: Vial, keeps: List<Size> }

// `lab` has no entries after `date`.
pub fn list(scheme: Scheme, lab: Lab, date: Date) -> Text {
  day = Day { scheme, lab, date, plan: plan.make(scheme, lab, date) }
  work = section("Collect", day.collecting())
    + section("Start", day.starting())
    + section("Tidy", day.tidying())

  is_working = scheme.calendar.is_working(date.day_number())
  "Bench list for {day.name(0)}{if is_working { "" } else { " (day off)" }}\n"
    + (if work.is_empty() { "\nNothing to do today.\n" } else { work })
    + section("Coming up", day.coming_up())
    + section("Goals", day.goals())
    + section("Not planned", aimless(scheme))
}

// A cross may keep nothing yet, so that `classes` can show what there is to choose from.
fn aimless(scheme: Scheme) -> List<Text> {
  goals = scheme.keeps.filter(keep => keep.goal is not none)
  planned = Set.of(goals.flat_map(goal => scheme.lineage(goal.cross)))
  var names = List<Text>()
  for index, cross in scheme.crosses {
    if not planned.has(index) { names.push(cross.name) }
  }

  if names.is_empty() { return [] }
  whose = if names.size == 1 { "its" } else { "their" }
  ["{names.join(", ")}: no goal needs {whose} flies. Set one with `keep NUMBER NAME: GENOTYPE`."]
}

// Parents are worth collecting until all that descends from them is done, since spare ones save a
// generation when a later cross fails.
fn wanted_keeps(scheme: Scheme, plan: Plan) -> Set<Size> {
  var wanted = Set<Size>()
  for need in plan.needs {
    keep = scheme.keeps[need.keep]
    if keep.goal is none { continue }
    wanted.add(need.keep)
    for cross in scheme.lineage(keep.cross) {
      wanted.extend(scheme.crosses[cross].parents().filter_map(parent => parent.keep))
    }
  }

  wanted
}

// Nobody is sent to a vial that could hold the following generation, or given markers that would
// pick the wrong flies out of it.
pub spec fn Visit.is_safe(self, scheme: Scheme, date: Date) -> Bool {
  opaque
  has_only_offspring(@vial.start, date) and every keep in @keeps {
    keep < scheme.keeps.size and @vial.can_be_sorted_for(scheme, scheme.keeps[keep])
  }
}

pub fn visits(scheme: Scheme, lab: Lab, plan: Plan, date: Date) -> List<Visit> {
  claim every visit in result { visit.is_safe(scheme, date) }

  wanted = wanted_keeps(scheme, plan)
  var found = List<Visit>()
  for _, vial in lab.vials {
    keeps = worth_sorting(scheme, wanted, vial, date)
    if not keeps.is_empty() { found.push(Visit { vial, keeps }) }
  }

  found
}

fn worth_sorting(scheme: Scheme, wanted: Set<Size>, vial: Vial, date: Date) -> List<Size> {
  claim result.is_empty() or Visit { vial, keeps: result }.is_safe(scheme, date)

  // No wanted class is passed over in a vial that's giving it.
  claim every index, keep in scheme.keeps {
    if wanted.has(index)
        and vial.stage(date) == :emerging
        and vial.is_of(scheme.crosses[keep.cross]) {
      result.has(index)
    }
  }

  if vial.stage(date) != :emerging { return [] }
  cross = vial.cross_in(scheme) else return []
  keeps = scheme.crosses[cross].keeps
  prove every keep in keeps { vial.can_be_sorted_for(scheme, scheme.keeps[keep]) } by {
    own_markers_sort_it(vial, scheme, keep)
  }

  keeps.filter(keep => wanted.has(keep))
}

fn section(title: Str, lines: [Text]) -> Text {
  if lines.is_empty() { "" } else { "\n{title}\n  {lines.join("\n  ")}\n" }
}

fn date_name(date: Date) -> Text { zone.format("%a %Y-%m-%d", date.start_of_day()) }

fn Day.name(self, offset: Int) -> Text {
  date_name(@date.plus_days(offset) else panic("a plan ends long before the calendar does"))
}

// Says whether a later day is near enough to give notice of.
fn Day.is_soon(self, offset: Int) -> Bool {
  today = Int(@date.day_number())
  offset > 0 and @scheme.calendar.working_days(today + 1, today + offset - 1) < days_of_notice
}

fn Day.title(self, vial: Vial) -> Text {
  "Vial {vial.start.vial} ({vial.start.cross}, day {vial.age(@date)})"
}

fn Day.in_hand(self, keep: Size) -> Int {
  holding.total(holding.in_hand(@scheme, @lab, @scheme.keeps[keep], @date))
}

fn Day.collecting(self) -> List<Text> {
  var lines = List<Text>()
  for visit in visits(@scheme, @lab, @plan, @date) { lines += @describe(visit) }

  furthest = max(Int(@scheme.hold_days), days_of_notice)
  for batch in @plan.batches {
    cross = @scheme.crosses[batch.cross]
    if cross.virgins.keep is none and batch.day <= furthest and @is_soon(batch.day) {
      virgins = (batch.vials * cross.virgins.count).with_noun("virgin", "virgins")
      lines.push("Stock {cross.virgins.genotype}: {virgins} for {cross.name} by {@name(batch.day)}")
    }
  }

  lines
}

fn Day.heading(self, vial: Vial) -> Text {
  claim any last: Date {
    is_last_day(vial.start, last) and result.ends_with(", until {date_name(last)}")
  }

  "{@title(vial)}, until {date_name(vial.last_date())}"
}

fn Day.describe(self, visit: Visit) -> List<Text> {
  proved require visit.is_safe(@scheme, @date)

  var lines: List<Text> = [@heading(visit.vial)]
  for index in visit.keeps { lines += @describe_class(visit.vial, index) }
  lines
}

// This is the only place where the bench list gives markers.
fn Day.describe_class(self, vial: Vial, index: Size) -> List<Text> {
  proved require index < @scheme.keeps.size
    and vial.can_be_sorted_for(@scheme, @scheme.keeps[index])

  // Markers that would pick out a parent come with a warning, until the vial is flipped or
  // collected from.
  claim if @scheme.would_keep_a_parent(@scheme.keeps[index])
      and not (vial.flipped is some(flip) and flip.date <= @date)
      and every lot in vial.lots { lot.date > @date } {
    result.last() is some(line) and line == "    {parent_warning}"
  }

  // Virgins come with one, straight after their count, just when a day off's females may be there.
  claim (result.get(2) is some(line) and line == "    {day_off_warning}")
    == (@scheme.keeps[index].is_virgins() and was_left_on_a_day_off(@scheme, vial, @date))

  // Whatever kept the researcher away, virgins never go without one if yesterday's may be there.
  claim if @scheme.keeps[index].is_virgins() and was_left_yesterday(vial, @date) {
    result.get(2) is some(line)
      and (line == "    {day_off_warning}" or line == "    {missed_day_warning}")
  }

  keep = @scheme.keeps[index]
  var lines: List<Text> = [
    "  {keep.name}{if keep.is_virgins() { " (virgins only)" } else { "" }}: {keep.selection.guide}",
    "    {@count(vial, index)}",
  ]

  if keep.is_virgins() {
    if @sat_through_a_day_off(vial) {
      lines.push("    {day_off_warning}")
    } else if @was_missed_yesterday(vial) {
      lines.push("    {missed_day_warning}")
    }
  }

  // Taking the parents out isn't logged, so only a flip or a collection shows that they're gone.
  if @scheme.crosses[keep.cross].has_parent_like(keep)
      and not vial.is_flipped_by(@date)
      and not vial.lots.any(lot => lot.date <= @date) {
    lines.push("    {parent_warning}")
  }

  lines
}

fn Day.count(self, vial: Vial, index: Size) -> Text {
  keep = @scheme.keeps[index]
  held = holding.in_hand(@scheme, @lab, keep, @date)
  needs = @plan.needs.filter(need => need.keep == index)
  needed = needs.sum(need => need.flies)
  purpose = if needed == 0 { "as spares for a restart" } else { "{needed} needed" }
  given = vial.yield_of(keep.genotype().key())
  line = "{holding.total(held)} in hand, {purpose}. This vial has given {given}."
  if keep.goal is not none { return line }
  more = hidden_lack(held, needs, @scheme.hold_days, @date) else return line
  "{line} Some will be too old, so collect {more} more."
}

// Returns how many parents the starts would lack if each, by date, took the oldest that are still
// fit. It's none unless that's more than the count already shows.
//
// A fly that's fit for a start is fit for all earlier ones. So the lack is the most by which the
// starts from any one day on outnumber the flies that last until that day.
fn hidden_lack(held: [Flies], needs: [Need], hold_days: Int, today: Date) -> Int? {
  // Collecting what the count asks for leaves no start with parents that are too old.
  claim every need in needs {
    lack_from(held, needs, hold_days, today, need.day)
      <= (result else max(needs.sum(each => each.flies) - held.sum(each => each.count), 0))
  }

  // It never asks for more than that takes.
  claim if result is some(more) {
    more > 0 and any need in needs { lack_from(held, needs, hold_days, today, need.day) == more }
  }

  shown = max(needs.sum(need => need.flies) - holding.total(held), 0)
  var lack = shown
  for at, first in needs {
    invariant every need in needs[..at] {
      lack_from(held, needs, hold_days, today, need.day) <= lack
    }

    later = needs.sum(need => if need.day >= first.day { Int(need.flies) } else { 0 })
    used = Int(today.day_number()) + first.day
    fit = held.sum(lot => if is_within_hold(hold_days, lot.date.day_number(), used) {
      Int(lot.count)
    } else {
      0
    })

    prove later - fit == lack_from(held, needs, hold_days, today, first.day)
    lack = max(lack, later - fit)
  }

  if lack > shown { lack } else { none }
}

// The flies that are needed from a day on, less those that won't be past their hold on that day.
spec fn lack_from(held: [Flies], needs: [Need], hold_days: Int, today: Date, day: Int) -> Int {
  opaque
  oldest = today.day_number() + day - hold_days
  needs.sum(need => if need.day >= day { Int(need.flies) } else { 0 })
    - held.sum(lot => if lot.date.day_number() >= oldest { Int(lot.count) } else { 0 })
}

fn Day.sat_through_a_day_off(self, vial: Vial) -> Bool {
  claim result == was_left_on_a_day_off(@scheme, vial, @date)

  for age in vial.start.temperature.earliest_day..vial.age(@date) {
    if not @scheme.calendar.is_working(vial.day_at(age))
        and not vial.lots.any(lot => age <= vial.age(lot.date) <= vial.age(@date)) {
      return true
    }
  }

  false
}

// Says that flies could emerge in a vial on an earlier day off, and that it hasn't been collected
// from on that day or since.
spec fn was_left_on_a_day_off(scheme: Scheme, vial: Vial, date: Date) -> Bool {
  any day in vial.start.date.day_number() + vial.start.temperature.earliest_day..date.day_number() {
    not scheme.calendar.works_on(day)
      and every lot in vial.lots { not (day <= lot.date.day_number() <= date.day_number()) }
  }
}

fn Day.was_missed_yesterday(self, vial: Vial) -> Bool {
  claim result == was_left_yesterday(vial, @date)

  age = vial.age(@date)
  age > vial.start.temperature.earliest_day
    and not vial.lots.any(lot => age - 1 <= vial.age(lot.date) <= age)
}

// Says that a vial could have had flies yesterday, and hasn't been collected from then or today.
spec fn was_left_yesterday(vial: Vial, date: Date) -> Bool {
  yesterday = date.day_number() - 1
  vial.start.date.day_number() + vial.start.temperature.earliest_day <= yesterday
    and every lot in vial.lots {
      lot.date.day_number() != yesterday and lot.date.day_number() != date.day_number()
    }
}

fn Day.starting(self) -> List<Text> {
  var lines = List<Text>()
  for batch in @plan.batches.filter(each => each.day == 0) {
    cross = @scheme.crosses[batch.cross]
    lines.push("{@batch_title(batch)}, {if batch.vials > 1 { "each " } else { "" }}with")
    lines.push("  {cross.virgins.count.with_noun("virgin", "virgins")} {@source(cross.virgins)}")
    lines.push("  {cross.males.count.with_noun("male", "males")} {@source(cross.males)}")
    if batch.is_backup(@scheme, @lab, @date) and batch.reason is some(reason) {
      need = reason.need
      outlook = "{need.flies} needed by {@name(need.day)}, and {reason.expected} expected"
      lines.push("  {@scheme.keeps[need.keep].name} is falling short: {outlook}.")
    }
  }

  lines
}

fn Day.source(self, parent: Parent) -> Text {
  keep = parent.keep else return "from stock {parent.genotype}"
  in_hand = @in_hand(keep)
  needed = @plan.needs.filter(need => need.keep == keep and need.day == 0).sum(need => need.flies)
  caution = if in_hand < needed { ", if today's collecting makes that {needed}" } else { "" }
  "from {@scheme.keeps[keep].name} ({in_hand} in hand{caution})"
}

fn Day.batch_title(self, batch: Batch) -> Text {
  cross = @scheme.crosses[batch.cross]
  noun = if batch.is_backup(@scheme, @lab, @date) { "backup vial" } else { "vial" }
  "{batch.vials.with_noun(noun, "{noun}s")} of {cross.name} at {cross.temperature}°C"
}

fn Day.tidying(self) -> List<Text> {
  var lines = List<Text>()
  for _, vial in @lab.vials {
    if @chore(vial) is some(chore) { lines.push("{@title(vial)}: {chore}") }
  }

  lines
}

fn Day.chore(self, vial: Vial) -> Text? {
  stage = vial.stage(@date)
  if stage == :discarded { return none }
  if stage == :too_old {
    return "discard it, since the following generation could emerge."
  }

  if vial.cross_in(@scheme) is none {
    return "not followed, since the scheme no longer has this cross with these parents."
  }

  if vial.is_flipped_by(@date) { return none }

  age = vial.age(@date)
  if age < laying_days or not @is_soon(vial.start.temperature.earliest_day - age) { return none }
  "take the parents out, since offspring can emerge on {date_name(vial.first_date())}."
}

fn Day.coming_up(self) -> List<Text> {
  var events = List<(Int, Text)>()
  for _, vial in @lab.vials {
    if vial.stage(@date) == :developing and vial.cross_in(@scheme) is not none {
      first = @scheme.calendar.first_working(
        vial.first_date().day_number(),
        vial.last_date().day_number(),
      ) else continue
      offset = first - @date.day_number()
      events.push((offset, "check vial {vial.start.vial} ({vial.start.cross}) for its first flies"))
    }
  }

  for batch in @plan.batches {
    if batch.day > 0 { events.push((batch.day, "start {@batch_title(batch)}")) }
  }

  events.sorted_by(event => event.0).map(((offset, what)) => "{@name(offset)}  {what}")
}

fn Day.goals(self) -> List<Text> {
  var lines = List<Text>()
  for index, keep in @scheme.keeps {
    goal = keep.goal else continue
    open = @plan.needs.first_where(need => need.keep == index)
    outlook = if open is some(need) { "expected by {@name(need.day)}" } else { "done" }
    lines.push("{keep.name}: {@in_hand(index)} of {goal}, {outlook}")
  }

  lines
}
