// How fast flies develop, in days from the start of a vial. The first adults usually emerge on
// `usual_day`, and none does before `earliest_day`.

pub table Temperature | degrees: Int | earliest_day: Int | usual_day: Int {
  cool                | 18           | 17                | 19
  room                | 22           | 12                | 13
  standard            | 25           | 9                 | 10
  warm                | 29           | 7                 | 8
}

pub const choices = "must be 18, 22, 25 or 29"

pub Temperature is Shown {
  fn text(self) -> Text { "{@degrees}" }
}

pub Temperature is FromText {
  misfit = choices

  fn read(text: Str) -> Temperature? {
    degrees = try text.to_int()
    Temperature.all.first_where(each => each.degrees == degrees)
  }
}

// The last day on which all the flies in a vial are sure to be the parents' own offspring.
pub fn Temperature.last_day(self) -> Int { 2 * @earliest_day - 1 }

// The number of days over which a vial is expected to give its flies.
pub fn Temperature.yielding_days(self) -> Int { @last_day() - @usual_day + 1 }

expect Temperature.all.map(each => each.last_day()) == [33, 23, 17, 13]
expect Temperature.read("25") == Temperature.standard
expect Temperature.read("24") is none
