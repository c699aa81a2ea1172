// Generated schemes with markers, lethals and uneven yields, as the fly room's tests know them.
import ./model_flies { Sibling, brood, declarations, in_full }
import ./samples { day }

// The table in README.md.
pub table Room | degrees: Int | first: Int | usual: Int | last: Int {
  cool         | 18           | 17         | 19         | 33
  mild         | 22           | 12         | 13         | 23
  standard     | 25           | 9          | 10         | 17
  warm         | 29           | 7          | 8          | 13
}

type Few = Int where 1 <= it <= 4
type Quarters = Int where 2 <= it <= 12
type Hold = Int where 0 <= it <= 14

// `pick` chooses a class of the earlier cross that `cross` picks, or else a stock.
data Source { cross: u8?, pick: u8, count: Few }

// A vial gives `quarters` fourths of a fly of its rarest class each day.
data Step { room: Room, mother: Source, father: Source, quarters: Quarters, goal: Few, pick: u8 }

type Steps = List<Step> where 1 <= it.size <= 4
pub data Sketch { steps: Steps, hold: Hold, many_goals: Bool }

table Weekday | spelling: Str {
  monday      | "Mon"
  tuesday     | "Tue"
  wednesday   | "Wed"
  thursday    | "Thu"
  friday      | "Fri"
  saturday    | "Sat"
  sunday      | "Sun"
}

type Weekdays = List<Weekday> where it.size <= 4
type HolidayStart = Int where 0 <= it <= 50
type HolidayLength = Int where 1 <= it <= 20
data Holiday { first: HolidayStart, days: HolidayLength }
type Holidays = List<Holiday> where it.size <= 3

// The holidays are over by day 70.
pub data DaysOff { weekdays: Weekdays = [], holidays: Holidays = [] }

pub fn DaysOff.has(self, today: Int) -> Bool {
  @weekdays.any(weekday => Int(weekday) == today % 7)
    or @holidays.any(holiday => holiday.first <= today < holiday.first + holiday.days)
}

pub fn DaysOff.text(self) -> Text {
  lines = @weekdays.map(weekday => "off {weekday.spelling}\n") + @holidays.map(
    holiday => "off {day(holiday.first)} to {day(holiday.first + holiday.days - 1)}\n"
  )
  lines.join("")
}

// `jar` is none for a stock.
pub data Side { fly: Text, count: Int, jar: Text? }
pub data Mating { room: Room, flies: Int, sides: List<Side>, brood: List<Sibling> }
pub data Jar { cross: Int, class: Sibling, goal: Int? }

// Crosses are named c0, c1 and so on.
pub data Design { hold: Int, crosses: List<Mating>, jars: Map<Text, Jar> }

const mothers: List<Str> = ["w; Sp/CyO; TM3/TM6B", "w; UAS/CyO", "l(1)/FM7", "+; +; Sb/+; ey", "w"]
const fathers: List<Str> = ["w/Y; UAS", "w/Y; +; GAL4", "w/Y; Sp/CyO", "+/BsY; +; TM3/TM6B; ey/+"]

// With `is_whole`, every class gets a whole number of flies each day.
pub fn Design.new(sketch: Sketch, is_whole: Bool) -> Design {
  var design = Design { hold: sketch.hold, crosses: [], jars: Map() }
  for step in sketch.steps { design.add_cross(step, is_whole) }
  for cross, step in sketch.steps {
    if not sketch.many_goals and cross < sketch.steps.size - 1 { continue }
    spare = design.jars_of(cross).filter(((name, _)) => not design.jars.has(name))
    if spare.is_empty() { continue }
    (name, jar) = spare[Int(step.pick) % spare.size]
    design.jars[name] = Jar { ..jar, goal: 3 * step.goal }
  }

  design
}

// All that could be kept from a cross.
fn Design.jars_of(self, cross: Int) -> List<(Text, Jar)> {
  all = @crosses[cross].brood
  var found = List<(Text, Jar)>()
  for at, class in all {
    if class.stands_out(all) {
      found.push(("k{cross}-{at}", Jar { cross, class, goal: none }))
    }
  }

  found
}

fn Design.side(edit self, source: Source, sex: Str, stocks: [Str]) -> Side {
  if source.cross is some(cross) and not @crosses.is_empty() {
    choices = @jars_of(Int(cross) % @crosses.size).filter(((_, jar)) => jar.class.traits[0] == sex)
    if not choices.is_empty() {
      (name, jar) = choices[Int(source.pick) % choices.size]
      @jars[name] = jar
      return Side { fly: jar.class.fly, count: source.count, jar: name }
    }
  }

  Side { fly: in_full(stocks[Int(source.pick) % stocks.size]), count: source.count, jar: none }
}

fn Design.add_cross(edit self, step: Step, is_whole: Bool) {
  mother = @side(step.mother, "female", mothers)
  father = @side(step.father, "male", fathers)
  living = brood(mother.fly, father.fly).filter(class => class.lives)
  rarest = living.map(class => class.share).min() else panic("these crosses have living offspring")
  quarters = if is_whole { step.quarters.round_up(4) } else { Int(step.quarters) }
  days = step.room.last - step.room.usual + 1
  flies = (living.sum(class => class.share) / rarest * days * quarters).ceil_div(4)
  @crosses.push(Mating { room: step.room, flies, sides: [mother, father], brood: living })
}

pub fn Design.text(self) -> Text {
  var text = "{declarations}\nhold {@hold}\n"
  for index, cross in @crosses {
    text.add("cross c{index} at={cross.room.degrees} yield={cross.flies}\n")
    for at, side in cross.sides {
      source = if side.jar is some(name) { "from {name}" } else { "stock {side.fly}" }
      text.add("{["virgins", "males"][at]} {side.count} {source}\n")
    }

    for name, jar in @jars {
      number = if jar.goal is some(goal) { "{goal} " } else { "" }
      if jar.cross == index { text.add("keep {number}{name}: {jar.class.fly}\n") }
    }
  }

  text
}
