// Lays out the daily bench list. What's on it is decided by plan.stet, visits.stet and
// warnings.stet.
import time { Date }
import zone
import ./holding
import ./lab { Lab }
import ./plan { Batch, Plan }
import ./scheme { Parent, Scheme, laying_days }
import ./vial { Vial, is_last_day }
import ./visits { Visit }
import ./warnings { Warning, was_left_on_a_day_off, was_left_yesterday }

// How many working days ahead to mention work that takes more than a day, or can be done on any of
// them.
const days_of_notice = 3

const parent_warning =
  "These markers fit a parent too. If the parents are still in, empty the vial and keep none today."

const day_off_warning =
  "Females that emerged on a day off may have mated. Clear them out, and keep only newer ones."

const missed_day_warning = "Nothing was logged yesterday, so females may have mated. Clear them out, and keep only newer ones."

table words_for(warning: Warning) -> Str {
  :mated_on_a_day_off => day_off_warning
  :mated_yesterday    => missed_day_warning
  :fits_a_parent      => parent_warning
}

type Day { scheme: read Scheme, lab: read Lab, date: Date, plan: Plan }

// `lab` has no entries after `date`.
pub fn list(scheme: Scheme, lab: Lab, date: Date) -> Text {
  day = Day { scheme, lab, date, plan: plan.make(scheme, lab, date) }
  work = section("Collect", day.collecting())
    + section("Start", day.starting())
    + section("Tidy", day.tidying())

  is_working = scheme.calendar.is_working(date.day_number())
  "Bench list for {day.name(0)}{if is_working { "" } else { " (day off)" }}\n"
    + (if work.is_empty() { "\nNothing to do today.\n" } else { work })
    + section("Coming up", day.coming_up())
    + section("Goals", day.goals())
    + section("Not planned", aimless(scheme))
}

// A cross may keep nothing yet, so that `classes` can show what there is to choose from.
fn aimless(scheme: Scheme) -> List<Text> {
  goals = scheme.keeps.filter(keep => keep.goal is not none)
  planned = Set.of(goals.flat_map(goal => scheme.lineage(goal.cross)))
  var names = List<Text>()
  for index, cross in scheme.crosses {
    if not planned.has(index) { names.push(cross.name) }
  }

  if names.is_empty() { return [] }
  whose = if names.size == 1 { "its" } else { "their" }
  ["{names.join(", ")}: no goal needs {whose} flies. Set one with `keep NUMBER NAME: GENOTYPE`."]
}

fn section(title: Str, lines: [Text]) -> Text {
  if lines.is_empty() { "" } else { "\n{title}\n  {lines.join("\n  ")}\n" }
}

fn date_name(date: Date) -> Text { zone.format("%a %Y-%m-%d", date.start_of_day()) }

fn Day.name(self, offset: Int) -> Text {
  date_name(@date.plus_days(offset) else panic("a plan ends long before the calendar does"))
}

// Says whether a later day is near enough to give notice of.
fn Day.is_soon(self, offset: Int) -> Bool {
  today = Int(@date.day_number())
  offset > 0 and @scheme.calendar.working_days(today + 1, today + offset - 1) < days_of_notice
}

fn Day.title(self, vial: Vial) -> Text {
  "Vial {vial.start.vial} ({vial.start.cross}, day {vial.age(@date)})"
}

fn Day.in_hand(self, keep: Size) -> Int {
  holding.total(holding.in_hand(@scheme, @lab, @scheme.keeps[keep], @date))
}

fn Day.collecting(self) -> List<Text> {
  var lines = List<Text>()
  for visit in visits.on_day(@scheme, @lab, @plan, @date) { lines += @describe(visit) }

  furthest = max(Int(@scheme.hold_days), days_of_notice)
  for batch in @plan.batches {
    cross = @scheme.crosses[batch.cross]
    if cross.virgins.keep is none and batch.day <= furthest and @is_soon(batch.day) {
      virgins = (batch.vials * cross.virgins.count).with_noun("virgin", "virgins")
      lines.push("Stock {cross.virgins.genotype}: {virgins} for {cross.name} by {@name(batch.day)}")
    }
  }

  lines
}

fn Day.heading(self, vial: Vial) -> Text {
  claim any last: Date {
    is_last_day(vial.start, last) and result.ends_with(", until {date_name(last)}")
  }

  "{@title(vial)}, until {date_name(vial.last_date())}"
}

fn Day.describe(self, visit: Visit) -> List<Text> {
  proved require visit.is_safe(@scheme, @date)

  var lines: List<Text> = [@heading(visit.vial)]
  for index in visit.keeps { lines += @describe_class(visit.vial, index) }
  lines
}

// This is the only place where the bench list gives markers.
fn Day.describe_class(self, vial: Vial, index: Size) -> List<Text> {
  proved require index < @scheme.keeps.size
    and vial.can_be_sorted_for(@scheme, @scheme.keeps[index])

  // Markers that would pick out a parent come with a warning, until the vial is flipped or
  // collected from.
  claim if @scheme.would_keep_a_parent(@scheme.keeps[index])
      and not (vial.flipped is some(flip) and flip.date <= @date)
      and every lot in vial.lots { lot.date > @date } {
    result.last() is some(line) and line == "    {parent_warning}"
  }

  // Virgins come with one, straight after their count, just when a day off's females may be there.
  claim (result.get(2) is some(line) and line == "    {day_off_warning}")
    == (@scheme.keeps[index].is_virgins() and was_left_on_a_day_off(@scheme, vial, @date))

  // Whatever kept the researcher away, virgins never go without one if yesterday's may be there.
  claim if @scheme.keeps[index].is_virgins() and was_left_yesterday(vial, @date) {
    result.get(2) is some(line)
      and (line == "    {day_off_warning}" or line == "    {missed_day_warning}")
  }

  keep = @scheme.keeps[index]
  var lines: List<Text> = [
    "  {keep.name}{if keep.is_virgins() { " (virgins only)" } else { "" }}: {keep.selection.guide}",
    "    {@count(vial, index)}",
  ]

  for warning in warnings.for_class(@scheme, vial, keep, @date) {
    lines.push("    {words_for(warning)}")
  }

  lines
}

fn Day.count(self, vial: Vial, index: Size) -> Text {
  keep = @scheme.keeps[index]
  held = holding.in_hand(@scheme, @lab, keep, @date)
  needs = @plan.needs.filter(need => need.keep == index)
  needed = needs.sum(need => need.flies)
  purpose = if needed == 0 { "as spares for a restart" } else { "{needed} needed" }
  given = vial.yield_of(keep.genotype().key())
  line = "{holding.total(held)} in hand, {purpose}. This vial has given {given}."
  if keep.goal is not none { return line }
  more = warnings.hidden_lack(held, needs, @scheme.hold_days, @date) else return line
  "{line} Some will be too old, so collect {more} more."
}

fn Day.starting(self) -> List<Text> {
  var lines = List<Text>()
  for batch in @plan.batches.filter(each => each.day == 0) {
    cross = @scheme.crosses[batch.cross]
    lines.push("{@batch_title(batch)}, {if batch.vials > 1 { "each " } else { "" }}with")
    lines.push("  {cross.virgins.count.with_noun("virgin", "virgins")} {@source(cross.virgins)}")
    lines.push("  {cross.males.count.with_noun("male", "males")} {@source(cross.males)}")
    if batch.is_backup(@scheme, @lab, @date) and batch.reason is some(reason) {
      need = reason.need
      outlook = "{need.flies} needed by {@name(need.day)}, and {reason.expected} expected"
      lines.push("  {@scheme.keeps[need.keep].name} is falling short: {outlook}.")
    }
  }

  lines
}

fn Day.source(self, parent: Parent) -> Text {
  keep = parent.keep else return "from stock {parent.genotype}"
  in_hand = @in_hand(keep)
  needed = @plan.needs.filter(need => need.keep == keep and need.day == 0).sum(need => need.flies)
  caution = if in_hand < needed { ", if today's collecting makes that {needed}" } else { "" }
  "from {@scheme.keeps[keep].name} ({in_hand} in hand{caution})"
}

fn Day.batch_title(self, batch: Batch) -> Text {
  cross = @scheme.crosses[batch.cross]
  noun = if batch.is_backup(@scheme, @lab, @date) { "backup vial" } else { "vial" }
  "{batch.vials.with_noun(noun, "{noun}s")} of {cross.name} at {cross.temperature}°C"
}

fn Day.tidying(self) -> List<Text> {
  var lines = List<Text>()
  for _, vial in @lab.vials {
    if @chore(vial) is some(chore) { lines.push("{@title(vial)}: {chore}") }
  }

  lines
}

fn Day.chore(self, vial: Vial) -> Text? {
  stage = vial.stage(@date)
  if stage == :discarded { return none }
  if stage == :too_old {
    return "discard it, since the following generation could emerge."
  }

  if vial.cross_in(@scheme) is none {
    return "not followed, since the scheme no longer has this cross with these parents."
  }

  if vial.is_flipped_by(@date) { return none }

  age = vial.age(@date)
  if age < laying_days or not @is_soon(vial.start.temperature.earliest_day - age) { return none }
  "take the parents out, since offspring can emerge on {date_name(vial.first_date())}."
}

fn Day.coming_up(self) -> List<Text> {
  var events = List<(Int, Text)>()
  for _, vial in @lab.vials {
    if vial.stage(@date) == :developing and vial.cross_in(@scheme) is not none {
      first = @scheme.calendar.first_working(
        vial.first_date().day_number(),
        vial.last_date().day_number(),
      ) else continue
      offset = first - @date.day_number()
      events.push((offset, "check vial {vial.start.vial} ({vial.start.cross}) for its first flies"))
    }
  }

  for batch in @plan.batches {
    if batch.day > 0 { events.push((batch.day, "start {@batch_title(batch)}")) }
  }

  events.sorted_by(event => event.0).map(((offset, what)) => "{@name(offset)}  {what}")
}

fn Day.goals(self) -> List<Text> {
  var lines = List<Text>()
  for index, keep in @scheme.keeps {
    goal = keep.goal else continue
    open = @plan.needs.first_where(need => need.keep == index)
    outlook = if open is some(need) { "expected by {@name(need.day)}" } else { "done" }
    lines.push("{keep.name}: {@in_hand(index)} of {goal}, {outlook}")
  }

  lines
}
