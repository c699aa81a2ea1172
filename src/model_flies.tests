// The genetics of the sample chromosomes, written out by hand. It shares no code with the program.
// A fly is its genotype in full, with each pair in alphabetical order: "Y/w; +/CyO; +/+; +/+".

// The same chromosomes, as a researcher would declare them.
pub const declarations = """
  chromosome w on X recessive=white
  chromosome FM7 on X dominant=Bar recessive=white
  chromosome l(1) on X lethal
  chromosome BsY on Y dominant=Bar
  chromosome CyO on 2 dominant=Curly lethal
  chromosome Sp on 2 dominant=Sternopleural lethal
  chromosome UAS on 2 hides=white
  chromosome GAL4 on 3 hides=white
  chromosome Sb on 3 dominant=Stubble lethal
  chromosome TM3 on 3 dominant=Stubble recessive=ebony lethal lethal=Sb
  chromosome TM6B on 3 dominant=Humeral recessive=ebony lethal
  chromosome ey on 4 recessive=eyeless
  """

// `share` is in 256ths. `traits` has the sex, and then the markers in alphabetical order.
pub data Sibling { fly: Text, share: Int, lives: Bool, traits: List<Text> }

fn pairs(fly: Str) -> List<List<Text>> {
  var found = List<List<Text>>()
  for pair in fly.split(';') {
    (one, other) = pair.trim().cut('/')
    found.push(["{one}", "{other else one}"])
  }

  found.grow_to(4, ["+", "+"])
  found
}

pub fn in_full(fly: Str) -> Text { pairs(fly).map(pair => pair.sorted().join("/")).join("; ") }

fn sibling(fly: Str, share: Int) -> Sibling {
  names = pairs(fly).flat_map(pair => copy pair)
  males = copies(names, ["Y", "BsY"])
  var traits: List<Text> = [if males == 1 { "male" } else { "female" }]
  for (marker, shows) in [
    ("Bar", copies(names, ["FM7", "BsY"]) > 0),
    ("Curly", names.has("CyO")),
    ("Humeral", names.has("TM6B")),
    ("Sternopleural", names.has("Sp")),
    ("Stubble", copies(names, ["Sb", "TM3"]) > 0),
    ("ebony", copies(names, ["TM3", "TM6B"]) == 2),
    ("eyeless", copies(names, ["ey"]) == 2),
    ("white", copies(names, ["w", "FM7"]) + males == 2 and copies(names, ["UAS", "GAL4"]) == 0),
  ] {
    if shows { traits.push(marker) }
  }

  dies = copies(names, ["l(1)"]) + males == 2
    or copies(names, ["Sb", "TM3"]) == 2
    or ["CyO", "Sp", "TM6B"].any(name => copies(names, [name]) == 2)
  Sibling { fly, share, lives: not dies, traits }
}

fn copies(names: [Text], among: [Str]) -> Int { names.count(name => among.has(name)) }

pub fn lives(fly: Str) -> Bool { sibling(fly, 0).lives }

pub fn fits(fly: Str, words: Str) -> Bool { not sorted_out([sibling(fly, 0)], words).is_empty() }

// Multiplies the four Punnett squares out, one after another.
pub fn brood(mother: Str, father: Str) -> List<Sibling> {
  var shares = Map<Text, Int>()
  shares[""] = 1
  for at, eggs in pairs(mother) {
    var next = Map<Text, Int>()
    for egg in eggs {
      for sperm in pairs(father)[at] {
        pair = [egg, sperm].sorted().join("/")
        for start, share in shares {
          next.get_or_insert(if at == 0 { pair } else { "{start}; {pair}" }, 0) += share
        }
      }
    }

    shares = next
  }

  shares.map((fly, share) => sibling(fly, share))
}

pub fn Sibling.stands_out(self, all: [Sibling]) -> Bool {
  @lives and all.count(other => other.lives and other.traits == @traits) == 1
}

// Sorts the living flies by words such as "all males" or "females that are Curly, not Stubble".
pub fn sorted_out(all: [Sibling], words: Str) -> List<Sibling> {
  (flies, markers) = words.cut_text(" that are ")
  var tests: List<Str> = [flies.trim_prefix("all ").trim_suffix("s")]
  if markers is some(list) { tests += list.split(',').map(each => each.trim()) }
  all.filter(one => {
    one.lives and tests.all(wanted => {
      one.traits.has(wanted.trim_prefix("not ")) != wanted.starts_with("not ")
    })
  })
}
