// The flies of one class that are in hand or expected, by the day on which they're collected.
// Days count from today, which is 0. Amounts are in thousandths of a fly, since a vial may be
// expected to give less than one fly of a class in a day.
import ./holding { is_usable }

pub const fly = 1000

data Portion { day: Int, amount: Int }

// `hold_days` is none for flies that never grow too old. The portions are in order of day.
pub type Supply { pub readonly hold_days: Int?, portions: List<Portion> = [] }
  claim every portion in @portions { portion.amount >= 0 }
  claim every method { @hold_days == old @hold_days }

pub spec fn Supply.collected_on(self, day: Int) -> Int {
  @portions.sum(portion => if portion.day == day { portion.amount } else { 0 })
}

// Says whether flies that are collected on a day can be used on any day from `first` to `last`.
pub spec fn lasts_into(hold_days: Int?, collected: Int, first: Int, last: Int) -> Bool {
  collected <= last and (not (hold_days is some(days) and collected + days < first))
}

// All that can be used on one day or another from `first` to `last`.
pub spec fn Supply.usable_within(self, first: Int, last: Int) -> Int {
  claim result >= 0

  @portions.sum(portion => if lasts_into(@hold_days, portion.day, first, last) {
    portion.amount
  } else {
    0
  })
}

pub fn Supply.new(hold_days: Int?) -> Supply { Supply { hold_days } }

pub fn Supply.add(edit self, day: Int, amount: Int) {
  require amount >= 0
  claim every other: Int {
    @collected_on(other) == (old self).collected_on(other) + if other == day { amount } else { 0 }
  }

  claim every first: Int {
    every last: Int {
      @usable_within(first, last)
        == (old self).usable_within(first, last)
          + if lasts_into(@hold_days, day, first, last) { amount } else { 0 }
    }
  }

  at = @portions.partition_point(portion => portion.day < day)
  if at < @portions.size and @portions[at].day == day {
    @portions[at].amount += amount
  } else {
    @portions.insert(at, Portion { day, amount })
  }
}

pub fn Supply.usable_on(self, day: Int) -> Int {
  claim result == @usable_within(day, day)

  @portions.sum(portion => if is_usable(@hold_days, portion.day, day) { portion.amount } else { 0 })
}

// The most that will be usable at once, on this day or on any later one.
pub fn Supply.peak_from(self, day: Int) -> Int {
  var peak = @usable_on(day)
  for portion in @portions {
    if portion.day > day { peak = max(peak, @usable_on(portion.day)) }
  }

  peak
}

// Sets flies aside for use on a day, oldest first.
pub fn Supply.reserve(edit self, day: Int, amount: Int) {
  proved require 0 <= amount <= @usable_within(day, day)

  // What's set aside is young enough on that day, and is no longer there for any other.
  claim every first: Int {
    every last: Int {
      if first <= day <= last {
        @usable_within(first, last) == (old self).usable_within(first, last) - amount
      } else {
        @usable_within(first, last) <= (old self).usable_within(first, last)
      }
    }
  }

  var missing = amount
  for at in 0..@portions.size {
    invariant 0
      <= missing
      <= @portions[at..].sum(portion => if lasts_into(@hold_days, portion.day, day, day) {
        portion.amount
      } else {
        0
      })

    invariant every portion in @portions { portion.amount >= 0 }
    invariant every first: Int {
      every last: Int {
        if first <= day <= last {
          @usable_within(first, last) == (old self).usable_within(first, last) - amount + missing
        } else {
          @usable_within(first, last) <= (old self).usable_within(first, last)
        }
      }
    }

    if not is_usable(@hold_days, @portions[at].day, day) { continue }
    taken = min(missing, @portions[at].amount)
    @portions[at].amount -= taken
    missing -= taken
  }
}

test "flies are usable from the day they're collected until they're too old" {
  var supply = Supply(2)
  supply.add(3, 20)
  supply.add(1, 4)
  supply.add(1, 6)
  expect List.filled_by(7, day => supply.usable_on(day)) == [0, 10, 10, 30, 20, 20, 0]
  expect List.filled_by(7, day => supply.peak_from(day)) == [30, 30, 30, 30, 20, 20, 0]

  supply.reserve(3, 15)
  expect List.filled_by(7, day => supply.usable_on(day)) == [0, 0, 0, 15, 15, 15, 0]
}
