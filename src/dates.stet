// A range of days, written as FIRST..LAST.
import time { Date, DayNumber }

// Both ends are included.
pub data Range { first: DayNumber, last: DayNumber } where first <= last

// The claims about windows call these two, so each has a claim of its own.
pub fn Range.size(self) -> Size {
  claim @first + result == @last + 1

  @last - @first + 1
}

pub fn Range.has(self, day: Int) -> Bool {
  claim result == not (day < @first or day > @last)

  @first <= day <= @last
}

pub fn Range.has_end(self, day: Int) -> Bool { day == @first or day == @last }

pub fn date_text(day: DayNumber) -> Text { "{Date.from_day_number(day)}" }

pub Range is Shown {
  fn text(self) -> Text { "{date_text(@first)}..{date_text(@last)}" }
}

pub Range is FromText {
  misfit = "must be a date, or two in order, as in 2028-09-01..2029-03-31"

  fn read(text: Str) -> Range? {
    (start, end) = text.cut_text("..")
    first = (try Date.parse(start)).day_number()
    last = (try Date.parse(end else start)).day_number()
    if first <= last { Range { first, last } } else { none }
  }
}

expect Range.read("1970-01-02..1970-02-01") == Range { first: 1, last: 31 }
expect Range.read("1969-12-31") == Range { first: -1, last: -1 }
expect Range.read(each("", "..", "2028-01-01..", "2027-02-29", "2028-01-02..2028-01-01")) is none
expect Range.read("0000-01-01..9999-12-31")?.size() == 3_652_425
expect Range.read(each("-0001-12-31..2028-01-01", "2028-01-01..10000-01-01")) is none

test "a range reads back from its text" (range: Range) { expect Range.read("{range}") == range }
