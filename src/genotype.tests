import ./samples { chromosomes, fly }

fn markers(text: Str) -> Text { fly(text).look().markers.join(" ") }

fn refusal(text: Str) -> Text {
  _ = parse(text, chromosomes()) catch e { return e.message }
  "accepted"
}

test "a genotype is the same however it's written" {
  expect fly("Y/w; CyO / UAS") == fly("w/Y; UAS/CyO; +/+; +")
  expect "{fly("Y/w; CyO/UAS; GAL4/GAL4")}" == "w/Y; UAS/CyO; GAL4"
  expect "{fly("+; +; +; ey/+")}" == "+; +; +; +/ey"
  expect fly("w/Y; UAS/CyO").key() == "Y/w; CyO/UAS; +/+; +/+"
}

test "a Y makes a male" {
  expect fly("w").sex() == :female
  expect fly(each("w/Y", "BsY/+")).sex() == :male
}

test "a dominant marker shows with one copy, and a recessive one needs both" {
  expect markers("+/w; CyO/+; TM3/+") == "Curly Stubble"
  expect markers("w/FM7; +; TM3/TM6B; ey") == "Bar Humeral Stubble ebony eyeless white"
}

test "a male shows all that's on his X" {
  expect markers("w/Y") == "white"
  expect markers("FM7/BsY") == "Bar white"
}

test "a mini-white hides white, however many copies there are" {
  expect markers(each("w; UAS/+", "w; UAS; GAL4", "+; UAS", "+")) == ""
}

test "a lethal kills when nothing covers it" {
  expect not fly(each("+; CyO", "l(1)/Y", "l(1)", "+; +; Sb/TM3")).is_viable()
  expect fly(each("+; Sp/CyO; TM3/TM6B", "l(1)/FM7", "w/Y; UAS; GAL4")).is_viable()
}

test "a genotype that no fly could have is refused" {
  expect refusal("w; TM3") == "TM3 is chromosome 3, but is written where 2 goes"
  expect refusal("w; Y/CyO") == "Y is chromosome Y, but is written where 2 goes"
  expect refusal("w; Cy0") == "no chromosome named Cy0 is declared above"
  expect refusal("w;; TM3/+") == "chromosome 2 is missing: write + for wild type"
  expect refusal(each("Y", "Y/BsY")) == "a fly needs an X, as in +/Y"
  expect refusal("+; +; +; +; +") == "a fly has only four pairs of chromosomes"
}
