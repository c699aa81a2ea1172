// Chromosomes and flies that several modules' tests use.
import time { Date }
import ./genotype { Chromosome, Genotype }
import ./scheme { Scheme }
import ./scheme_file

pub fn chromosomes() -> Map<Text, Chromosome> {
  all: List<Chromosome> = [
    Chromosome { name: "w", kind: :x, recessive: ["white"] },
    Chromosome { name: "FM7", kind: :x, dominant: ["Bar"], recessive: ["white"] },
    Chromosome { name: "l(1)", kind: :x, lethals: ["l(1)"] },
    Chromosome { name: "BsY", kind: :y, dominant: ["Bar"] },
    Chromosome { name: "CyO", kind: :second, dominant: ["Curly"], lethals: ["CyO"] },
    Chromosome { name: "Sp", kind: :second, dominant: ["Sternopleural"], lethals: ["Sp"] },
    Chromosome { name: "UAS", kind: :second, hides: ["white"] },
    Chromosome { name: "GAL4", kind: :third, hides: ["white"] },
    Chromosome { name: "Sb", kind: :third, dominant: ["Stubble"], lethals: ["Sb"] },
    Chromosome {
      name: "TM3",
      kind: :third,
      dominant: ["Stubble"],
      recessive: ["ebony"],
      lethals: ["TM3", "Sb"],
    },
    Chromosome {
      name: "TM6B",
      kind: :third,
      dominant: ["Humeral"],
      recessive: ["ebony"],
      lethals: ["TM6B"],
    },
    Chromosome { name: "ey", kind: :fourth, recessive: ["eyeless"] },
  ]

  Map.of(all, each => (each.name, each))
}

pub fn fly(text: Str) -> Genotype {
  genotype.parse(text, chromosomes()) catch e { panic("a sample is well formed") }
}

// A generated fly. Each number picks one of the chromosomes that could go in its place.
pub data Fly { picks: [u8; 8] }

fn Fly.pick(self, place: Int, names: [Str]) -> Text { names[Int(@picks[place]) % names.size] }

const x_names: List<Str> = ["+", "w", "FM7", "l(1)"]

fn Fly.with_partner(self, partner: Str) -> Genotype {
  second: List<Str> = ["+", "CyO", "Sp", "UAS"]
  third: List<Str> = ["+", "GAL4", "Sb", "TM3", "TM6B"]
  fourth: List<Str> = ["+", "ey"]
  var text = "{@pick(0, x_names)}/{partner}"
  for at, names in [second, third, fourth] {
    text.add("; {@pick(2 * at + 2, names)}/{@pick(2 * at + 3, names)}")
  }

  fly(text)
}

pub fn Fly.female(self) -> Genotype { @with_partner(@pick(1, x_names)) }
pub fn Fly.male(self) -> Genotype { @with_partner(@pick(1, ["Y", "BsY"])) }

const example_bytes: [u8] = embed "../example/crosses.txt"

pub fn example_text() -> Text { example_bytes.utf8() else panic("the example is UTF-8") }

// The first cross in README.md, before anything is kept from it.
const balance = """
  chromosome w on X recessive=white
  chromosome CyO on 2 dominant=Curly lethal
  chromosome UAS on 2 hides=white
  cross balance
    virgins 5 stock w; +/CyO
    males 3 stock w/Y; UAS
  """

// README.md's scheme as it's written a generation at a time: first this, and then both_crosses.
pub fn balance_alone() -> Text {
  """
    {balance}
      keep 6 mothers: w; UAS/CyO
      keep 3 fathers: w/Y; UAS/CyO
    """
}

pub fn both_crosses() -> Text {
  """
    {balance}
      keep mothers: w; UAS/CyO
      keep fathers: w/Y; UAS/CyO
    cross siblings
      virgins 5 from mothers
      males 3 from fathers
      keep 10 homozygous: w; UAS
    """
}

pub fn scheme_of(text: Str) -> Scheme {
  scheme_file.parse(text) catch e { panic("a sample is well formed") }
}

// Day 0 is Monday, 5 January 2026.
pub fn day(offset: Int) -> Date {
  Date.of(2026, 1, 5)?.plus_days(offset) else panic("a sample's day is in range")
}
