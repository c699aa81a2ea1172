// A researcher who knows only what the bench list prints, with model flies in the vials. Each line
// is checked against those flies as it's followed.
import random
import time { Date }
import ./bench
import ./model_flies { fits, in_full, sorted_out }
import ./model_scheme { DaysOff, Design, Sketch }
import ./sample_bench { Bench }
import ./samples { day }

// Nothing tells the program that the parents are out until the vial is flipped or collected from.
data Tube {
  cross: Int,
  started: Int,
  may_hold_parents: Bool = true,
  has_parents: Bool = true,
  may_hold_mated: Bool = false,
  last_emptied: Int? = none,

  // The plan leaves a working day for taking the parents out, but a flip may not.
  is_stranded: Bool = false,
}

data FlyRoom {
  design: Design,
  days_off: DaysOff,
  tool: Bench,
  tubes: List<Tube> = [],

  // For each jar, the day on which each of its flies was collected, oldest first.
  flies: Map<Text, List<Int>> = Map(),

  // For each jar, the part of a fly that has yet to add up to a whole one.
  carried: Map<Text, Int> = Map(),
}

fn FlyRoom.new(design: Design, days_off: DaysOff = DaysOff {}) -> FlyRoom {
  FlyRoom { design, days_off, tool: Bench(days_off.text() + design.text()) }
}

fn FlyRoom.read(self, today: Int) -> Text { bench.list(@tool.scheme, @tool.lab, day(today)) }

fn section(list: Str, title: Str) -> List<Text> {
  part = list.split_text("\n\n").first_where(each => each.starts_with("{title}\n")) else return []
  part.lines()[1..].map(line => "{line.trim()}")
}

fn word(line: Str, index: Int) -> Str {
  line.words().get(index) else panic("the line is too short")
}

fn number(text: Str) -> Int { text.to_int() else panic("expected a number") }

fn offset(date: Str) -> Int {
  time.days_between(day(0), Date.parse(date) else panic("expected a date"))
}

// Reads "2 backup vials of c1 at 25°C" as the number of vials and the cross.
fn batch(line: Str) -> (Int, Int) {
  (number(word(line, 0)), number(word(line.cut_text(" of c").1 else "", 0)))
}

// Throws out the parents that are too old, and counts the rest.
fn FlyRoom.count(edit self, name: Str, today: Int) -> Int {
  oldest = if @design.jars[name].goal is none { today - @design.hold } else { 0 }
  edit flies = @flies.get_or_insert(name, [])
  flies.retain(collected => collected >= oldest)
  flies.size
}

// Gives each of a list's starts, by date, the oldest flies in a jar that are fit on its day, and
// returns what the jar's count should end with.
fn FlyRoom.caution(self, list: Str, name: Str, today: Int) -> Text {
  titles = section(list, "Start").filter(line => line.contains(" of c") and line.contains("°C"))
  var starts = titles.map(line => (today, batch(line)))
  for line in section(list, "Coming up") {
    if line.cut_text("start ").1 is some(rest) { starts.push((offset(word(line, 1)), batch(rest))) }
  }

  var jar = copy @flies[name], needed = 0, lacking = 0
  for (on, (vials, cross)) in starts {
    for side in @design.crosses[cross].sides.filter(each => each.jar == name) {
      jar.retain(collected => on - collected <= @design.hold)
      given = min(jar.size, vials * side.count)
      jar.remove_range(0, given)
      needed += vials * side.count
      lacking += vials * side.count - given
    }
  }

  if lacking == 0 or lacking <= needed - @flies[name].size { return "" }
  " Some will be too old, so collect {lacking} more."
}

fn FlyRoom.emerged(edit self, name: Str, age: Int) -> Int {
  jar = @design.jars[name]
  cross = @design.crosses[jar.cross]
  if age < cross.room.usual { return 0 }

  whole = cross.brood.sum(class => class.share) * (cross.room.last - cross.room.usual + 1)
  parts = (@carried.get(name) else 0) + cross.flies * jar.class.share
  @carried[name] = parts % whole
  parts / whole
}

// Today's flies, and unless they have to be virgins, those from the days off just before.
fn FlyRoom.waiting(edit self, name: Str, started: Int, today: Int) -> Int {
  var count = @emerged(name, today - started), earlier = today - 1
  jar = @design.jars[name]
  if jar.goal is none and jar.class.traits[0] == "female" { return count }

  while @days_off.has(earlier) {
    count += @emerged(name, earlier - started)
    earlier -= 1
  }

  count
}

fn FlyRoom.stay_home(edit self, today: Int) {
  list = @read(today)
  expect list.lines()[0].ends_with(" (day off)") and section(list, "Start").is_empty()
  for edit tube in @tubes {
    if today - tube.started >= @design.crosses[tube.cross].room.first { tube.may_hold_mated = true }
  }
}

// `luck` turns a vial's number, and what it should give, into what it does give.
fn FlyRoom.collect(edit self, today: Int, luck: fn(Int, Int) -> Int) {
  list = @read(today)
  var vial = 0, name = "", found = List<(Int, Text)>()
  var risky = List<(Int, Text)>(), warned = List<(Int, Text)>()
  var mated = List<(Int, Text)>(), cleared = List<(Int, Text)>()
  var missed = List<(Int, Text)>(), reminded = List<(Int, Text)>()
  for line in section(list, "Collect").filter(each => not each.starts_with("Stock")) {
    if line.starts_with("Vial") {
      vial = number(word(line, 1))
      tube = @tubes[vial - 1]
      room = @design.crosses[tube.cross].room
      expect room.first <= today - tube.started <= room.last
      expect offset(word(line, 7)) == tube.started + room.last
    } else if line.cut_text(": ") is (label, some(markers)) {
      name = "{word(label, 0)}"
      jar = @design.jars[name]
      expect sorted_out(@design.crosses[@tubes[vial - 1].cross].brood, markers) == [jar.class]
      expect label.contains("virgins only")
        == (jar.goal is none and jar.class.traits[0] == "female")
      expect jar.cross == @tubes[vial - 1].cross and not found.has((vial, name))
      found.push((vial, name))
      if @tubes[vial - 1].may_hold_parents
          and @design.crosses[jar.cross].sides.any(parent => fits(parent.fly, markers)) {
        risky.push((vial, name))
        expect @tubes[vial - 1].has_parents == @tubes[vial - 1].is_stranded
      }

      if label.contains("virgins only") {
        tube = @tubes[vial - 1]
        oldest = tube.last_emptied.map(on => on + 1)
          else (tube.started + @design.crosses[tube.cross].room.first)
        if tube.may_hold_mated {
          mated.push((vial, name))
        } else if oldest < today {
          missed.push((vial, name))
        }
      }
    } else if line.starts_with("Nothing was logged yesterday") {
      reminded.push((vial, name))
    } else if line.starts_with("Females that emerged on a day off") {
      cleared.push((vial, name))
    } else if line.starts_with("These markers fit a parent too.") {
      warned.push((vial, name))
    } else {
      expect number(word(line, 0)) == @count(name, today)
      expect line.cut_text("has given ").1?.cut('.').1 == @caution(list, name, today)
    }
  }

  expect warned == risky and cleared == mated and reminded == missed
  for (source, jar) in found {
    @tubes[source - 1].may_hold_parents = false
    @tubes[source - 1].may_hold_mated = false
    @tubes[source - 1].last_emptied = today
    given = luck(source, @waiting(jar, @tubes[source - 1].started, today))
    is_emptied = @tubes[source - 1].is_stranded and warned.any(each => each.0 == source)
    count = if is_emptied { 0 } else { given }
    @tool.collect(today, source, jar, count)
    @flies.get_or_insert(jar, []).grow_by(count, today)
  }

  for line in section(list, "Tidy").filter(each => each.contains("take the parents out")) {
    edit tube = @tubes[number(word(line, 1)) - 1]
    expect 3 <= today - tube.started < @design.crosses[tube.cross].room.first
    expect tube.may_hold_parents
    tube.has_parents = false
  }

  for line in section(list, "Tidy").filter(each => each.contains("discard it")) {
    spent = number(word(line, 1))
    tube = @tubes[spent - 1]
    expect today - tube.started > @design.crosses[tube.cross].room.last
    @tool.discard(today, spent)
  }
}

// Both parents have to be there, young enough, and not used before.
fn FlyRoom.start(edit self, today: Int, vials: Int, cross: Int) {
  expect vials > 0
  for _ in 0..vials {
    for side in copy @design.crosses[cross].sides {
      name = side.jar else continue
      expect @count(name, today) >= side.count
      @flies[name].remove_range(0, side.count)
    }

    @tool.start(today, "c{cross}")
    @tubes.push(Tube { cross, started: today })
  }
}

// The list never asks for this. It tips on the parents of some vials that have only eggs and
// larvae.
fn FlyRoom.flip_some(edit self, today: Int, edit rng: random.Rng) {
  for at, tube in copy @tubes {
    first = @design.crosses[tube.cross].room.first
    if not (tube.has_parents and 3 <= today - tube.started < first and rng.below(4) == 0) {
      continue
    }

    @tool.flip(today, at + 1)
    @tubes[at].has_parents = false
    @tubes[at].may_hold_parents = false
    is_stranded = List.filled_by(first - 3, days => today + 3 + days).all(on => @days_off.has(on))
    @tubes.push(Tube { cross: tube.cross, started: today, is_stranded })
  }
}

fn FlyRoom.start_as_listed(edit self, today: Int) {
  lines = section(@read(today), "Start").filter(line => not line.contains("falling short"))
  var batches = List<(Int, Int)>()
  for three in lines.chunks(3) {
    (vials, cross) = batch(three[0])
    expect three[0].contains(" at {@design.crosses[cross].room.degrees}°C")
    for at, side in copy @design.crosses[cross].sides {
      line = three[at + 1]
      expect number(word(line, 0)) == side.count
      if side.jar is some(name) {
        expect line.ends_with("from {name} ({@count(name, today)} in hand)")
      } else {
        expect in_full(line.cut_text("from stock ").1 else "") == side.fly
      }
    }

    batches.push((vials, cross))
  }

  for (vials, cross) in batches { @start(today, vials, cross) }
}

fn FlyRoom.has_met(self, name: Str) -> Bool {
  (@flies.get(name)?.size else 0) >= (@design.jars[name].goal else 0)
}

fn FlyRoom.has_met_goals(self) -> Bool { @design.jars.all((name, _) => @has_met(name)) }

// This holds even where several crosses and goals share one cross's flies.
fn keeps_its_first_dates(sketch: Sketch, days_off: DaysOff) {
  var room = FlyRoom(Design(sketch, is_whole: true), days_off)
  first = room.read(0)
  promises = section(first, "Goals").map(line => ("{line.cut(':').0}", offset(word(line, 7))))
  expect promises.size == room.design.jars.count((_, jar) => jar.goal is not none)

  expect promises.all(promise => not days_off.has(promise.1))
  expect section(first, "Coming up").all(line => not days_off.has(offset(word(line, 1))))

  for today in 0..=(promises.map(promise => promise.1).max() else 0) {
    if days_off.has(today) {
      room.stay_home(today)
      continue
    }

    if today == 0 { room.start_as_listed(0) }
    room.collect(today, (_, due) => due)
    for line in section(first, "Coming up").filter(each => offset(word(each, 1)) == today) {
      (vials, cross) = batch(line.cut_text("start ").1 else "")
      room.start(today, vials, cross)
    }

    for (name, promised) in promises {
      if today == promised { expect room.has_met(name) }
    }
  }
}

test "the first day's list, carried out as printed, meets each goal by its date" (sketch: Sketch) {
  set_time_limit(120s)
  keeps_its_first_dates(sketch, DaysOff {})
}

test "the first day's list keeps its dates on working days alone" (
  sketch: Sketch,
  days_off: DaysOff,
) {
  set_time_limit(120s)
  keeps_its_first_dates(sketch, days_off)
}

fn FlyRoom.work(edit self, today: Int, luck: fn(Int, Int) -> Int) {
  @collect(today, luck)
  @start_as_listed(today)
}

// From this day on, the lists are followed exactly, and the vials give what they should.
const troubles_end = 40

// Follows each day's list until the goals are met, and returns the day after. Before
// `troubles_end`, `troubled_day` does each working day's work. From `all_clear`, there's time for
// the vials to run out, and then for each cross to begin again.
fn FlyRoom.follow_to_goals(edit self, all_clear: Int, troubled_day: fn(edit FlyRoom, Int)) -> Int {
  var today = 0
  while not @has_met_goals() {
    expect today <= all_clear + 34 * (@design.crosses.size + 1)
    if @days_off.has(today) {
      @stay_home(today)
    } else if today < troubles_end {
      troubled_day(edit self, today)
    } else {
      @work(today, (_, due) => due)
    }

    today += 1
  }

  today
}

const holidays_end = 70

test "each working day's list can be followed, and meets the goals around days off" (
  sketch: Sketch,
  days_off: DaysOff,
  seed: u8,
) {
  set_time_limit(120s)
  var fly_room = FlyRoom(Design(sketch, is_whole: false), days_off), rng = random.new(u64(seed))
  _ = fly_room.follow_to_goals(holidays_end, (edit room, today) => {
    room.work(today, (_, due) => rng.below(2 * due + 1))
  })
}

test "each working day's list can be followed, and meets the goals, when vials are flipped" (
  sketch: Sketch,
  days_off: DaysOff,
  seed: u8,
) {
  set_time_limit(120s)
  var fly_room = FlyRoom(Design(sketch, is_whole: false), days_off), rng = random.new(u64(seed))
  _ = fly_room.follow_to_goals(holidays_end, (edit room, today) => {
    room.flip_some(today, edit rng)
    room.work(today, (_, due) => rng.below(2 * due + 1))
  })
}

// Sundays are missed, and every fifth vial gives nothing.
test "each day's list can be followed, and meets the goals after a bad start" (
  sketch: Sketch,
  seed: u8,
) {
  set_time_limit(120s)
  var fly_room = FlyRoom(Design(sketch, is_whole: false)), rng = random.new(u64(seed))
  day_after = fly_room.follow_to_goals(troubles_end, (edit room, today) => {
    if today % 7 == 6 { return }
    room.work(today, (vial, due) => if (vial + seed) % 5 == 0 { 0 } else { rng.below(2 * due + 1) })
  })

  expect section(fly_room.read(day_after), "Goals").all(line => line.ends_with(", done"))
}

test "the first day's list either starts a cross, or says that it isn't planned" (sketch: Sketch) {
  room = FlyRoom(Design(sketch, is_whole: false))
  list = room.read(0)
  starts = section(list, "Start") + section(list, "Coming up")
  left_out =
    section(list, "Not planned").join(" ").cut(':').0.split(',').map(name => "{name.trim()}")
  for cross in 0..room.design.crosses.size {
    expect starts.any(line => line.contains(" of c{cross} at ")) != left_out.has("c{cross}")
  }
}
