import unicode
import zone
import ./samples { day, example_text }

const first_cross = """
  chromosome CyO on 2 dominant=Curly lethal
  chromosome UAS on 2
  cross a
    virgins 5 stock +; UAS/CyO
    males 3 stock +/Y; +/CyO
  """

// Adds lines after the five above, and says what's wrong with them.
fn mistake_in(lines: Str) -> Text {
  _ = parse("{first_cross}\n{lines}") catch e { return "{e.line}: {e.message}" }
  "none"
}

test "the example is read" {
  example = parse(example_text())
  expect example.crosses.map(cross => (cross.temperature.degrees, Int(cross.flies_per_vial)))
    == [(18, 60), (25, 60), (25, 80)]
  expect example.crosses[2].males.keep == 1
  expect "{example.crosses[2].males.genotype}" == "w/Y; +/Sp; GAL4/TM6B"
  expect example.keeps[2].goal == 4
  expect parse("\u{feff}" + example_text().replace("\n", "\r\n")).keeps.size == 3
}

test "hold sets how long parents keep" {
  expect parse("").hold_days == 10
  expect parse("hold 14 # at 18 degrees").hold_days == 14
  expect mistake_in(each("hold", "hold -1", "hold 101"))
    == "6: expected a number of days from 0 to 100"
}

// Lists the days off in the two weeks from Monday, 5 January 2026.
fn days_off(text: Str) -> List<Int> {
  read = parse(text).calendar
  List.filled_by(14, on => on).filter(on => not read.is_working(day(on).day_number()))
}

test "days off add up, and may overlap" {
  expect days_off("") == []
  expect days_off("off Sat Sun") == [5, 6, 12, 13]
  expect days_off("off 2026-01-07") == [2]
  expect days_off("off 2026-01-07 to 2026-01-07") == [2]
  expect days_off("off Sun Sun\noff 2026-01-09 to 2026-01-12\noff 2026-01-12\noff Tue Sun # why")
    == [1, 4, 5, 6, 7, 8, 13]
}

test "a weekday is spelled as the list spells it" {
  date = day(each(0..7) + each(0, -7 * 6000))
  read = parse("off {zone.format("%a", date.start_of_day())}").calendar
  expect not read.is_working(date.day_number()) and read.working_weekdays() == 6
}

test "days off can stand anywhere" {
  lines = example_text().lines()
  at = each(0..=lines.size)
  expect days_off("{lines[..at].join("\n")}\noff Wed\n{lines[at..].join("\n")}") == [2, 9]
}

test "an off line has weekdays, one date or a range, and nothing else" {
  words = each(
    "",
    "sat",
    "Saturday",
    "Sat,Sun",
    "Sat to Sun",
    "Sat 2026-04-03",
    "2026-04-03 2026-04-04",
    "2026-04-03 to",
    "2026-04-03 - 2026-04-04",
    "2026-04-03 to 2026-04-04 Sat",
    "2026-4-3",
    "2026-02-29",
  )

  expect mistake_in("off {words}") == "6: {expected_days_off}"
}

test "days off have limits" {
  (lines, expected) = each(
    ("off 2026-01-02 to 2026-01-01", "6: the range from 2026-01-02 to 2026-01-01 runs backwards"),
    ("off 2026-01-01 to 2027-01-01", "none"),
    ("off 2026-01-01 to 2027-01-02", "6: a range can't have over 366 days"),
    ("off 0226-04-03", "6: a date must be between 1900 and 2999"),
    ("off Sat Sun\noff Sun Mon Tue", "none"),
    ("off Sat Sun\noff Mon Tue Fri", "7: that leaves fewer than 3 working days in the week"),
  )

  expect mistake_in(lines) == expected
}

test "chromosomes that share a lethal can't be paired" {
  expect mistake_in("chromosome SM6 on 2 lethal=CyO\ncross b\nvirgins 5 stock +; SM6/CyO")
    == "8: +; CyO/SM6; + dies, so it can't be a parent"
}

test "a chromosome may list its markers in several parts" {
  scheme = parse("""
    chromosome m on 2 dominant=A,B dominant=C recessive=d recessive=e,f,g hides=f hides=g
    cross a
      virgins 1 stock +; m
      males 1 stock +/Y
    """)
  expect scheme.crosses[0].virgins.genotype.look().markers == ["A", "B", "C", "d", "e"]
}

test "a class that can't be selected can't be kept" {
  expect mistake_in("keep 5 k: +; UAS/+") == "none"
  expect mistake_in("keep 5 k: +; UAS/CyO")
    == "6: k can't be selected: +; UAS/CyO; + looks the same as +; +/CyO; +"
  expect mistake_in("keep 5 k: +; CyO") == "6: k can't be selected: +; CyO; + dies"
  expect mistake_in("keep 5 k: +; UAS")
    == "6: k can't be selected: this cross doesn't give +; UAS; +"
}

test "each mistake is reported with its line" {
  (lines, expected) = each(
    ("cros b", "6: expected chromosome, cross,"),
    ("chromosome TM3", "6: expected: chromosome NAME on"),
    ("chromosome TM3 on 5", "6: a chromosome is on"),
    ("chromosome a/b on 3", "6: a chromosome's name can't"),
    ("chromosome CyO on 2", "6: there's already a chromosome"),
    ("chromosome TM3 on 3 Stubble", "6: expected dominant="),
    ("chromosome TM3 on 3 dominant=Sb, Ser", "6: write a list with commas"),
    ("chromosome BsY on Y lethal", "6: a Y has no partner"),
    ("chromosome GAL4 on 3 hides=Curley", "6: no chromosome has a marker named Curley"),
    ("cross a", "6: there's already a cross"),
    ("cross b at=24", "6: the temperature must be"),
    ("cross b yield=0", "6: expected a number of flies"),
    ("cross b\nvirgins 5 stock +", "6: b needs virgins and males"),
    ("cross b\nvirgins 5 stock +\nkeep 1 k: +", "6: b needs virgins and males"),
    ("cross b\nvirgins 5 stock +\nvirgins 5 stock +", "8: each cross has one line"),
    ("males 3 stock +/Y", "6: each cross has one line"),
    ("cross b\nmales 3 stock +", "7: +; +; + isn't male"),
    ("cross b\nmales 3 +/Y", "7: expected a number, and then"),
    ("cross b\nmales 3 from k", "7: no cross above keeps k"),
    ("keep k: +; UAS/+\ncross b\nmales 3 from k", "8: +; +/UAS; + isn't male"),
    ("keep 5 k: +; UAS/+\ncross b\nvirgins 3 from k", "8: k is a parent"),
    ("keep k +; UAS/+", "6: expected `keep NAME: GENOTYPE`"),
    ("keep k: +; UAS/+", "6: no cross uses k"),
    ("keep 5 k: +; UAS/+\nkeep 5 k: +/Y; UAS/+", "7: the name k is already taken"),
    ("keep 5 k: +; UAS/+\nkeep 5 j: +; +/UAS", "7: this class is already kept as k"),
  )

  expect mistake_in(lines).first_bytes(expected.size) == expected
}

test "a damaged scheme is read or refused" (position: u16, new_byte: u8?) {
  var damaged = example_text().into_bytes()
  index = Int(position) % damaged.size
  if new_byte is some(byte) { damaged[index] = byte } else { damaged.truncate(index) }
  text = damaged.utf8_lossy()
  lines = text.replace("\r\n", "\n").replace("\r", "\n").lines()
  _ = parse(text) catch e { expect 1 <= e.line <= lines.size }
}

// Text that's pasted from a web page or a paper often has these.
test "a character that can't be seen doesn't make two markers of one" {
  (one, other) =
    each(("Curly\u{a0}", "Curly"), ("Curly\u{200b}", "Curly"), ("e\u{301}bony", "\u{e9}bony"))

  expect mistake_in("""
    chromosome A on 3 dominant={one}
    chromosome B on 3 dominant={other}
    cross b
      virgins 5 stock +; +; A/B
      males 3 stock +/Y
      keep 5 k: +; +; A/+
    """)
    == "11: k can't be selected: +; +; +/A looks the same as +; +; +/B"
}

test "a no-break space parts two words, and a carriage return ends a line" {
  expect mistake_in("chromosome A on 3 dominant=Sb\u{a0}lethal\ncross b\nvirgins 5 stock +; +; A")
    == "8: +; +; A dies, so it can't be a parent"
  expect parse(example_text().replace("\n", "\r")).crosses.size == 3
}

table Gap  | spelling: Str {
  space    | " "
  tab      | "\t"
  no_break | "\u{a0}"
  thin     | "\u{2009}"
  wide     | "\u{3000}"
  padded   | " \u{a0} "
}

table Ending | spelling: Str {
  unix       | "\n"
  windows    | "\r\n"
  old_mac    | "\r"
  next_line  | "\u{85}"
  line       | "\u{2028}"
  paragraph  | "\u{2029}"
}

table Accented | spelling: Str {
  composed     | "\u{e9}"
  decomposed   | "e\u{301}"
  zero_width   | "\u{e9}\u{200b}"
  soft_hyphen  | "\u{ad}\u{e9}"
  joined       | "e\u{2060}\u{301}"
}

// Each space, line ending and é is typed in the way that's drawn for it, or else in the plain way.
fn retyped(text: Str, gaps: [Gap], endings: [Ending], accents: [Accented]) -> Text {
  var typed = "", seen = Map<Char, Int>()
  for char in text.chars {
    at = seen.get(char) else 0
    seen[char] = at + 1
    match char {
      ' ' => typed.add((gaps.get(at % max(gaps.size, 1)) else Gap.space).spelling)
      '\n' => typed.add((endings.get(at % max(endings.size, 1)) else Ending.unix).spelling)
      '\u{e9}' =>
        typed.add((accents.get(at % max(accents.size, 1)) else Accented.composed).spelling)
      else => typed.push_char(char)
    }
  }

  typed
}

test "two files that look the same are the same scheme" (
  gaps: List<Gap>,
  endings: List<Ending>,
  accents: List<Accented>,
) {
  plain = example_text()
    .replace("=white", "=whit\u{e9}")
    .replace("=ebony", "=\u{e9}bony")
    .replace("=Stubble", "=Stubble lethal=l\u{e9}tal")
  expect parse(retyped(plain, gaps, endings, accents)) == parse(plain)
}

test "lethal=NAME kills over that chromosome, whatever its own lethal is called" {
  expect mistake_in("""
    chromosome TM3 on 3 lethal=Sb
    chromosome TM3-GFP on 3 lethal=TM3
    cross b
      virgins 5 stock +; +; TM3/TM3-GFP
    """)
    == "9: +; +; TM3/TM3-GFP dies, so it can't be a parent"
}

// Each way to say what kills a chromosome named A or B.
const lethal_words: List<Str> = ["", "lethal", "lethal=A", "lethal=B", "lethal=x", "lethal=y,B"]

fn named_in(word: Str) -> List<Str> { word.cut('=').1?.split(',').list() else [] }

test "a pair dies just when README.md says that it does" {
  a = each(lethal_words)
  b = each(lethal_words)
  scheme = parse("""
    chromosome A on 2 {a}
    chromosome B on 2 {b}
    cross c
      virgins 1 stock +; A/+
      males 1 stock +/Y; B/+
    """)

  dead = scheme.crosses[0].classes.filter(class => not class.genotype.is_viable())
  is_fatal = (named_in(a).has("B") and b != "")
    or (named_in(b).has("A") and a != "")
    or named_in(a).any(name => named_in(b).has(name))
  expect dead.map(class => class.genotype.key()).sorted()
    == if is_fatal { ["+/+; A/B; +/+; +/+", "+/Y; A/B; +/+; +/+"] } else { [] }
}

test "a second scheme's hold doesn't silently replace the first one's" {
  expect mistake_in("hold 3\nhold 30") == "7: the whole file's hold is already 3"
}

// Each thing that a file can set, with a place for two values, and some values that it may have.
table Setting | lines: Str                                        | values: List<Int> {
  hold        | "hold FIRST\ncross b\nPARENTS\nhold SECOND"       | [0, 10, 30]
  at          | "cross b at=FIRST yield=9 at=SECOND\nPARENTS"     | [18, 25, 29]
  flies       | "cross b yield=FIRST at=18 yield=SECOND\nPARENTS" | [1, 60, 80]
}

test "a file is refused just when it gives two values for one setting" {
  setting = each(Setting.all)
  first = each(setting.values)
  second = each(setting.values)
  lines = setting.lines
    .replace("FIRST", "{first}")
    .replace("SECOND", "{second}")
    .replace("PARENTS", "virgins 1 stock +\nmales 1 stock +/Y")
  expect (mistake_in(lines) == "none") == (first == second)
}

test "a slipped capital doesn't make two markers of one" {
  expect mistake_in("""
    chromosome SM6 on 2 dominant=curly lethal
    cross b
      virgins 5 stock +; CyO/SM6
      males 3 stock +/Y
      keep 5 wanted: +; +/CyO
    """)
    == "6: the markers Curly and curly differ only in capitals"
  expect mistake_in("chromosome GAL4 on 3 hides=curly")
    == "6: no chromosome has a marker named curly to hide, but one has Curly"
}

test "a dominant B and a recessive b are two markers" {
  scheme = parse("""
    chromosome FM7 on X dominant=B
    chromosome b1 on 2 recessive=b
    cross test
      virgins 5 stock +/FM7; b1
      males 3 stock +/Y; b1
      keep 5 wanted: FM7/Y; b1
    """)
  expect scheme.keeps[0].genotype().look().markers == ["B", "b"]
  expect "{scheme.keeps[0].selection.guide}" == "males that are B"
}

// The spellings of one word differ only in capitals. An accent makes another word.
table Marker | spelling: Str  | word: Int {
  lower      | "\u{e9}bony"   | 1
  title      | "E\u{301}bony" | 1
  upper      | "\u{c9}BONY"   | 1
  unaccented | "Ebony"        | 2
}

data Mention { marker: Marker, is_dominant: Bool, is_on_new_line: Bool }
type Mentions = List<Mention> where it.size <= 5

fn is_only(all: [Mention], marker: Marker, is_dominant: Bool) -> Bool {
  all.all(mention => mention.marker != marker or mention.is_dominant == is_dominant)
}

fn are_confused(all: [Mention], one: Marker, other: Marker) -> Bool {
  one != other
    and one.word == other.word
    and not (is_only(all, one, true) and is_only(all, other, false))
    and not (is_only(all, one, false) and is_only(all, other, true))
}

test "markers may differ only in capitals just if one is always dominant, and the other recessive" (
  mentions: Mentions,
) {
  var text = "chromosome c on 3"
  for at, mention in mentions {
    if mention.is_on_new_line { text.add("\nchromosome c{at} on 2") }
    text.add(
      " {if mention.is_dominant { "dominant" } else { "recessive" }}={mention.marker.spelling}"
    )
  }

  var right = List<Text>()
  for one in Set.of(mentions.map(mention => mention.marker)) {
    for other in Set.of(mentions.map(mention => mention.marker)) {
      if are_confused(mentions, one, other) {
        right.push(unicode.nfc("the markers {one.spelling} and {other.spelling} differ"))
      }
    }
  }

  said = mistake_in(text)
  expect if right.is_empty() { said == "none" } else { right.any(words => said.contains(words)) }
}
