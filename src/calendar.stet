// Which days the researcher works. A day is given by its number, as in `Date.day_number`.
import time { Date }

// Day 0 was a Thursday.
const weekday_names: List<Str> = ["Thu", "Fri", "Sat", "Sun", "Mon", "Tue", "Wed"]

pub type Weekday = Int where 0 <= it < 7

pub fn weekday_named(name: Str) -> Weekday? { Weekday.of(try weekday_names.find(name)) }

pub type Calendar { is_weekday_off: [Bool; 7] = [false; 7], dates_off: Set<Int> = Set() }

pub fn Calendar.new() -> Calendar { Calendar {} }

pub fn Calendar.add_weekday_off(edit self, weekday: Weekday) { @is_weekday_off[weekday] = true }

pub fn Calendar.add_dates_off(edit self, first: Date, last: Date) {
  for day in first.day_number()..=last.day_number() { @dates_off.add(day) }
}

pub fn Calendar.without_holidays(self) -> Calendar { Calendar { is_weekday_off: @is_weekday_off } }

pub fn Calendar.working_weekdays(self) -> Int { @is_weekday_off.count(is_off => not is_off) }

pub fn Calendar.has_days_off(self) -> Bool { @working_weekdays() < 7 or not @dates_off.is_empty() }

pub spec fn Calendar.works_on(self, day: Int) -> Bool {
  not (@is_weekday_off[day.floor_mod(7)] or @dates_off.has(day))
}

pub fn Calendar.is_working(self, day: Int) -> Bool {
  claim result == @works_on(day)

  not @is_weekday_off[day.floor_mod(7)] and not @dates_off.has(day)
}

// Counts the working days from `first` through `last`.
pub fn Calendar.working_days(self, first: Int, last: Int) -> Int {
  var count = 0
  for day in first..=last {
    if @is_working(day) { count += 1 }
  }

  count
}

pub spec fn Calendar.works_between(self, first: Int, last: Int) -> Bool {
  any day in first..last + 1 { @works_on(day) }
}

// The earliest working day from `first` through `last`.
pub fn Calendar.first_working(self, first: Int, last: Int) -> Int? {
  claim (result is not none) == @works_between(first, last)
  claim if result is some(day) {
    first <= day <= last and @works_on(day) and not @works_between(first, day - 1)
  }

  for day in first..=last {
    if @is_working(day) { return day }
  }

  none
}
