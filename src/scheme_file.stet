// Reads a scheme from the text that the researcher writes. README.md describes the format.
import time { Date }
import unicode
import ./calendar
import ./genotype { Chromosome, Genotype, Kind, Sex }
import ./journal { BenchDate }
import ./offspring { Class }
import ./scheme { Count, HoldDays, Parent, Scheme }
import ./temperature { Temperature }

// With fewer, some crosses could never be started and collected from on working days.
const min_working_weekdays = 3

const max_days_in_range = 366

const expected_days_off =
  "expected weekdays such as `Sat Sun`, one date such as `2026-04-03`, or `DATE to DATE`"

// If a class can't be kept, `classes` has what its cross gives instead.
pub data Mistake { line: Int, message: Text, classes: List<Class> = [] }

// A cross whose parents are still being read.
data PartialCross {
  name: Text,
  line: Int,
  temperature: Temperature,
  flies_per_vial: Count,
  virgins: Parent? = none,
  males: Parent? = none,
}

type Reader {
  scheme: Scheme = Scheme(),
  chromosomes: Map<Text, Chromosome> = Map(),
  partial: PartialCross? = none,
  hold_days: HoldDays? = none,
  line: Int = 0,

  // How each marker is spelled, by whether it's dominant and by its name without capitals.
  spellings: Map<(Bool, Text), Text> = Map(),

  // Some mistakes only show at the end of the file, and need the line that each name came from.
  chromosome_lines: Map<Text, Int> = Map(),
  keep_lines: List<Int> = [],
}
  claim if @partial is some(partial) {
    @scheme.crosses.all(cross => cross.name != partial.name)
      and (if partial.virgins is some(virgins) { @scheme.can_use(virgins, :female) })
      and if partial.males is some(males) { @scheme.can_use(males, :male) }
  }

pub fn parse(text: Str) -> Scheme {
  var reader = Reader {}
  for index, line in with_line_feeds(text).lines() {
    reader.line = index + 1
    reader.read_line(unicode.words(line.cut('#').0))
  }

  reader.check_no_partial_cross()
  reader.check_hidden_markers()
  reader.check_keeps_are_wanted()
  reader.scheme
}

// Whatever an editor shows as a new line has to end a comment.
fn with_line_feeds(text: Str) -> Text {
  var plain: Text = text
  for ending in ["\r\n", "\r", "\u{85}", "\u{2028}", "\u{2029}"] {
    plain = plain.replace(ending, "\n")
  }

  plain
}

// Markers and lethals are matched by name, so two names that look the same have to be equal.
fn as_seen(name: Str) -> Text {
  var visible = ""
  for char in name.chars {
    if not unicode.is_default_ignorable(char) { visible.push_char(char) }
  }

  unicode.nfc(visible)
}

fn Reader.mistake(self, message: Str) -> Mistake { Mistake { line: @line, message } }

fn Reader.read_line(edit self, words: [Str]) {
  keyword = words.first() else return
  rest = words[1..]
  match keyword {
    "chromosome" => @read_chromosome(rest)
    "cross" => @read_cross(rest)
    "virgins" => @read_parent(:female, rest)
    "males" => @read_parent(:male, rest)
    "keep" => @read_keep(rest.join(" "))
    "hold" => @read_hold(rest.join(" "))
    "off" => @read_off(rest)
    else => fail @mistake("expected chromosome, cross, virgins, males, keep, hold or off")
  }
}

fn Reader.read_hold(edit self, days: Str) {
  malformed = @mistake("expected a number of days from 0 to 100")
  number = days.to_int() else fail malformed
  given = HoldDays.of(number) else fail malformed
  @check_agrees("the whole file's hold", @hold_days, given)
  @hold_days = given
  @scheme.hold_days = given
}

fn Reader.read_off(edit self, words: [Str]) {
  weekdays = words.filter_map(word => calendar.weekday_named(word))
  if not words.is_empty() and weekdays.size == words.size {
    for weekday in weekdays { @scheme.calendar.add_weekday_off(weekday) }
    if @scheme.calendar.working_weekdays() < min_working_weekdays {
      fail @mistake("that leaves fewer than {min_working_weekdays} working days in the week")
    }

    return
  }

  (first, last) = match words {
    [date] => (@date_off(date), @date_off(date))
    [from, "to", through] => (@date_off(from), @date_off(through))
    else => fail @mistake(expected_days_off)
  }

  if last < first {
    fail @mistake("the range from {first} to {last} runs backwards")
  }

  if time.days_between(first, last) + 1 > max_days_in_range {
    fail @mistake("a range can't have over {max_days_in_range} days")
  }

  @scheme.calendar.add_dates_off(first, last)
}

fn Reader.date_off(self, word: Str) -> Date {
  date = Date.parse(word) else fail @mistake(expected_days_off)
  BenchDate.of(date) else fail @mistake("a date must be between 1900 and 2999")
}

// If the last of two values won, the first would be ignored without a word.
fn Reader.check_agrees<T: Equal + Shown>(self, what: Str, earlier: T?, given: T) {
  if earlier is some(value) and value != given { fail @mistake("{what} is already {value}") }
}

fn Reader.read_chromosome(edit self, words: [Str]) {
  [name, "on", label, ..] = words else fail @mistake("expected: chromosome NAME on X, Y, 2, 3 or 4")
  kind = Kind.all.first_where(each => each.label == label)
    else fail @mistake("a chromosome is on X, Y, 2, 3 or 4")
  if name == "+" or name == "Y" or name.has('/') or name.has(';') {
    fail @mistake("a chromosome's name can't be + or Y, or have a / or a ; in it")
  }

  if @chromosomes.has(name) { fail @mistake("there's already a chromosome named {name}") }

  var chromosome = Chromosome { name, kind }
  for word in words[3..] {
    match word.cut('=') {
      ("dominant", some(list)) => chromosome.dominant += @markers(list, is_dominant: true)
      ("recessive", some(list)) => chromosome.recessive += @markers(list, is_dominant: false)
      ("hides", some(list)) => chromosome.hides += @names(list)
      ("lethal", shared) => {
        // Another chromosome's `lethal=` may name this one, whatever else it shares.
        chromosome.lethals.push_unique(as_seen(name))
        if shared is some(list) { chromosome.lethals += @names(list) }
      }
      else => fail @mistake("expected dominant=, recessive=, hides= or lethal, and not {word}")
    }
  }

  if kind == :y and not (chromosome.recessive.is_empty() and chromosome.lethals.is_empty()) {
    fail @mistake("a Y has no partner, so it can only have dominant= and hides=")
  }

  @chromosomes[name] = chromosome
  @chromosome_lines[name] = @line
}

fn Reader.names(self, list: Str) -> List<Text> {
  names = list.split(',').map(name => as_seen(name))
  if names.has("") {
    fail @mistake("write a list with commas and no spaces, as in Stubble,Serrate")
  }

  names
}

// A slipped capital would make two markers of one. But B and b are both real, so dominant markers
// are only compared with dominant ones, and recessive with recessive.
fn Reader.markers(edit self, list: Str, is_dominant: Bool) -> List<Text> {
  names = @names(list)
  for name in names {
    first = @spellings.get_or_insert((is_dominant, unicode.name_key(name)), name)
    if first != name {
      fail @mistake("the markers {first} and {name} differ only in capitals")
    }
  }

  names
}

fn Reader.read_cross(edit self, words: [Str]) {
  @check_no_partial_cross()
  name = words.first() else fail @mistake("expected: cross NAME")
  if @scheme.find_cross(name) is not none { fail @mistake("there's already a cross named {name}") }

  var degrees: Temperature? = none, flies: Count? = none
  for word in words[1..] {
    match word.cut('=') {
      ("at", some(text)) => {
        given = Temperature.read(text) else fail @mistake("the temperature {temperature.choices}")
        @check_agrees("the temperature", degrees, given)
        degrees = given
      }
      ("yield", some(text)) => {
        given = @count(text)
        @check_agrees("the yield", flies, given)
        flies = given
      }
      else => fail @mistake("expected at= or yield=, and not {word}")
    }
  }

  @partial = PartialCross {
    name,
    line: @line,
    temperature: degrees else :standard,
    flies_per_vial: flies else 60,
  }
}

fn Reader.count(self, digits: Str) -> Count {
  if digits.to_int() is some(number) and Count.of(number) is some(count) { return count }
  fail @mistake("expected a number of flies from 1 to {scheme.max_flies}, and not {digits}")
}

fn Reader.genotype(self, text: Str) -> Genotype {
  genotype.parse(text, @chromosomes) catch e { fail @mistake(e.message) }
}

fn Reader.read_parent(edit self, sex: Sex, words: [Str]) {
  misplaced = @mistake("each cross has one line for its virgins and one for its males")
  var partial = @partial.take() else fail misplaced
  parent = @parent(words)
  if parent.genotype.sex() != sex {
    fail @mistake("{parent.genotype} isn't {sex.name}: a male has a Y, as in w/Y")
  }

  edit slot = if sex == :female { partial.virgins } else { partial.males }
  if slot is not none { fail misplaced }
  slot = parent

  if partial.virgins is some(virgins) and partial.males is some(males) {
    @scheme.add_cross(partial.name, partial.temperature, partial.flies_per_vial, virgins, males)
  } else {
    @partial = partial
  }
}

fn Reader.parent(self, words: [Str]) -> Parent {
  match words {
    [count, "stock", _, ..] => {
      fly = @genotype(words[2..].join(" "))
      if not fly.is_viable() { fail @mistake("{fly} dies, so it can't be a parent") }
      Parent { genotype: fly, count: @count(count), keep: none }
    }
    [count, "from", name] => {
      index = @scheme.find_keep(name) else fail @mistake("no cross above keeps {name}")
      keep = @scheme.keeps[index]
      if keep.goal is not none { fail @mistake("{name} is a parent, so leave out its number") }
      Parent { genotype: keep.genotype(), count: @count(count), keep: index }
    }
    else => fail @mistake("expected a number, and then `stock GENOTYPE` or `from NAME`")
  }
}

fn Reader.read_keep(edit self, text: Str) {
  @check_no_partial_cross()
  cross = Size.of(@scheme.crosses.size - 1) else fail @mistake("keep has to follow a cross")
  malformed = @mistake("expected `keep NAME: GENOTYPE`, or `keep NUMBER NAME: GENOTYPE`")
  (head, some(tail)) = text.cut(':') else fail malformed
  words = head.words().list()
  if not (1 <= words.size <= 2) { fail malformed }
  name = words[words.size - 1]
  goal: Count? = if words.size == 2 { @count(words[0]) } else { none }
  wanted = @genotype(tail)

  for other in @scheme.keeps {
    if other.name == name { fail @mistake("the name {name} is already taken") }
    if other.cross == cross and other.genotype() == wanted {
      fail @mistake("this class is already kept as {other.name}")
    }
  }

  @scheme.add_keep(name, cross, wanted, goal) catch obstacle {
    reason = match obstacle {
      :never_born => "this cross doesn't give {wanted}"
      :dies => "{wanted} dies"
      :looks_like(twin) => "{wanted} looks the same as {twin}"
    }

    classes = @scheme.crosses[cross].classes
    fail Mistake { line: @line, message: "{name} can't be selected: {reason}", classes }
  }

  @keep_lines.push(@line)
}

fn Reader.check_no_partial_cross(self) {
  if @partial is some(partial) {
    fail Mistake {
      line: partial.line,
      message: "{partial.name} needs virgins and males, before any keep",
    }
  }
}

// A misspelled marker would stay visible, and classes would seem to differ by it.
fn Reader.check_hidden_markers(self) {
  markers = Set.of(@chromosomes.values().flat_map(each => each.dominant + each.recessive))
  for name, line in @chromosome_lines {
    if @chromosomes[name].hides.first_where(marker => not markers.has(marker)) is some(unknown) {
      var message = "no chromosome has a marker named {unknown} to hide"
      key = unicode.name_key(unknown)
      if (@spellings.get((false, key)) else @spellings.get((true, key))) is some(known) {
        message.add(", but one has {known}")
      }

      fail Mistake { line, message }
    }
  }
}

// A class with no use and no number would never come up on the bench list.
fn Reader.check_keeps_are_wanted(self) {
  used = Set.of(@scheme.crosses.flat_map(cross => cross.parents().filter_map(each => each.keep)))
  for index, keep in @scheme.keeps {
    if keep.goal is none and not used.has(index) {
      fail Mistake {
        line: @keep_lines[index],
        message: "no cross uses {keep.name}, so say how many you want, as in: keep 20 {keep.name}",
      }
    }
  }
}
