// Whole chromosomes, the flies that carry them, and what can be seen of those flies.

pub table Kind | label: Str {
  x            | "X"
  y            | "Y"
  second       | "2"
  third        | "3"
  fourth       | "4"
}

pub type Sex = female | male

pub data Chromosome {
  name: Text,
  kind: Kind,
  dominant: List<Text> = [],   // These markers show with one copy.
  recessive: List<Text> = [],  // These show when the partner has them too, or is a Y.
  hides: List<Text> = [],      // These never show in a carrier, as white doesn't with a mini-white.
  lethals: List<Text> = [],    // These kill when the partner has them too, or is a Y.
}

pub fn wild_type(kind: Kind) -> Chromosome {
  Chromosome { name: if kind == :y { "Y" } else { "+" }, kind }
}

// A pair is kept in one order, whichever parent gave which, so that equal pairs are `==`.
pub type Pair { pub readonly first: Chromosome, pub readonly second: Chromosome }
  // A male's Y comes second.
  claim if @first.kind == :y { @second.kind == :y }

pub Pair is Equal

pub fn Pair.new(one: Chromosome, other: Chromosome) -> Pair {
  claim (result.first == one and result.second == other)
    or (result.first == other and result.second == one)

  if other.is_written_before(one) {
    Pair { first: other, second: one }
  } else {
    Pair { first: one, second: other }
  }
}

// It makes no difference which parent gave which. In a scheme, no two chromosomes share a name.
pub proof fn pair_is_unordered(one: Chromosome, other: Chromosome) {
  require one == other or one.name != other.name

  claim Pair(one, other) == Pair(other, one)
}

// Fly workers write the Y last, and a balancer after the chromosome that it balances.
fn Chromosome.is_written_before(self, other: Chromosome) -> Bool {
  (@kind == :y, not @lethals.is_empty(), @name[..])
    < (other.kind == :y, not other.lethals.is_empty(), other.name[..])
}

fn Pair.has_y(self) -> Bool { @second.kind == :y }

fn Pair.markers(self) -> List<Text> {
  claim every marker: Text { result.has(marker) == @shows(marker) }

  uncovered = @first.recessive.filter(marker => @has_y() or @second.recessive.has(marker))
  @first.dominant + @second.dominant + uncovered
}

fn Pair.is_lethal(self) -> Bool {
  @first.lethals.any(lethal => @has_y() or @second.lethals.has(lethal))
}

fn Pair.text(self) -> Text {
  if @first == @second { @first.name } else { "{@first.name}/{@second.name}" }
}

pub data Genotype { sex_pair: Pair, second: Pair, third: Pair, fourth: Pair }

// All that a person can tell about a fly under the microscope.
pub data Look { sex: Sex, markers: List<Text> }

fn Genotype.pairs(self) -> List<Pair> { [@sex_pair, @second, @third, @fourth] }

// A recessive trait is uncovered if both chromosomes have it, or one has it and faces a Y.
spec fn Pair.shows(self, marker: Text) -> Bool {
  @first.dominant.has(marker)
    or @second.dominant.has(marker)
    or (@first.recessive.has(marker) and (@second.recessive.has(marker) or @second.kind == :y))
}

spec fn Pair.hides(self, marker: Text) -> Bool {
  @first.hides.has(marker) or @second.hides.has(marker)
}

spec fn Pair.kills(self) -> Bool {
  any lethal in @first.lethals { @second.lethals.has(lethal) or @second.kind == :y }
}

// Says whether a marker can be seen on a fly.
pub spec fn Genotype.shows(self, marker: Text) -> Bool {
  opaque
  (@sex_pair.shows(marker)
      or @second.shows(marker)
      or @third.shows(marker)
      or @fourth.shows(marker))
    and not (@sex_pair.hides(marker)
      or @second.hides(marker)
      or @third.hides(marker)
      or @fourth.hides(marker))
}

pub fn Genotype.sex(self) -> Sex {
  claim (result == :male) == (@sex_pair.first.kind == :y or @sex_pair.second.kind == :y)

  if @sex_pair.has_y() { :male } else { :female }
}

pub fn Genotype.is_viable(self) -> Bool {
  claim result == not (@sex_pair.kills() or @second.kills() or @third.kills() or @fourth.kills())

  not @pairs().any(pair => pair.is_lethal())
}

pub fn Genotype.look(self) -> Look {
  claim result.sex == @sex()
  claim every marker: Text { result.markers.has(marker) == @shows(marker) }

  pairs = @pairs()
  hidden = pairs.flat_map(pair => pair.first.hides + pair.second.hides)
  prove every marker: Text {
    hidden.has(marker)
      == (@sex_pair.hides(marker)
        or @second.hides(marker)
        or @third.hides(marker)
        or @fourth.hides(marker))
  }

  carried = pairs.flat_map(pair => pair.markers())
  prove every marker: Text {
    carried.has(marker)
      == (@sex_pair.shows(marker)
        or @second.shows(marker)
        or @third.shows(marker)
        or @fourth.shows(marker))
  }

  var markers = carried.filter(marker => not hidden.has(marker))
  prove every marker: Text { markers.has(marker) == @shows(marker) }
  markers.sort()
  markers.dedup()
  Look { sex: @sex(), markers }
}

// A wild-type fourth chromosome is left out, as is the custom.
pub Genotype is Shown {
  fn text(self) -> Text {
    var parts = @pairs().map(pair => pair.text())
    if parts[3] == "+" { parts.truncate(3) }
    parts.join("; ")
  }
}

// Names a genotype in the log. Unlike its text, this depends on the chromosomes' names alone, so it
// stays the same when the researcher corrects what a chromosome carries.
pub fn Genotype.key(self) -> Text {
  @pairs().map(pair => [pair.first.name, pair.second.name].sorted().join("/")).join("; ")
}

pub data BadGenotype { message: Text }

// Reads a genotype such as "w/Y; GAL4/CyO; +". One name stands for two copies, and pairs that are
// left off the end are wild type.
pub fn parse(text: Str, known: Map<Text, Chromosome>) -> Genotype {
  var parts = text.split(';').map(part => part.trim())
  if parts.size > 4 {
    fail BadGenotype { message: "a fly has only four pairs of chromosomes" }
  }

  parts.grow_to(4, "+")

  Genotype {
    sex_pair: parse_pair(parts[0], :x, known),
    second: parse_pair(parts[1], :second, known),
    third: parse_pair(parts[2], :third, known),
    fourth: parse_pair(parts[3], :fourth, known),
  }
}

fn parse_pair(text: Str, kind: Kind, known: Map<Text, Chromosome>) -> Pair {
  (left, right) = text.cut('/')
  pair = Pair(look_up(left.trim(), kind, known), look_up((right else left).trim(), kind, known))
  if pair.first.kind == :y { fail BadGenotype { message: "a fly needs an X, as in +/Y" } }
  pair
}

fn look_up(name: Str, kind: Kind, known: Map<Text, Chromosome>) -> Chromosome {
  if name == "+" { return wild_type(kind) }
  if name == "" {
    fail BadGenotype { message: "chromosome {kind.label} is missing: write + for wild type" }
  }

  found = if name == "Y" {
    wild_type(:y)
  } else {
    known.get(name)
      else fail BadGenotype { message: "no chromosome named {name} is declared above" }
  }

  if found.kind != kind and not (kind == :x and found.kind == :y) {
    fail BadGenotype {
      message: "{name} is chromosome {found.kind.label}, but is written where {kind.label} goes",
    }
  }

  found
}
