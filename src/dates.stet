// Dates as a burial register has them, where the day or the month may be unknown.
import time

pub type PartialDate = year(Year) | month(time.YearMonth) | day(time.Date)

// This leaves out 0000 and 0001, which databases write for a missing date.
pub type Year = Int where 1000 <= it <= 9999

pub PartialDate is Shown {
  fn text(self) -> Text {
    match self {
      :year(year) => "{year}"
      :month(month) => "{month}"
      :day(day) => "{day}"
    }
  }
}

pub PartialDate is FromText {
  misfit = "must be a date such as 1980, 1980-03 or 1980-03-02, in the year 1000 or later"

  fn read(text: Str) -> PartialDate? {
    year = try Year.of(try (try text.bytes.slice(0, 4)).parse_digits(10))
    match text.size {
      4 => :year(year)
      7 => :month(try time.YearMonth.parse(text))
      10 => :day(try time.Date.parse(text))
      else => none
    }
  }
}

pub fn PartialDate.year_number(self) -> Int {
  claim result == @parts().0

  @earliest().0
}

// Returns true if this date is the earlier one, whatever the unknown parts of both may be.
pub fn PartialDate.is_surely_before(self, other: PartialDate) -> Bool {
  claim result == precedes(self, other)

  @latest() < other.earliest()
}

// Returns true if the dates are the same as far as both go.
pub fn PartialDate.agrees_with(self, other: PartialDate) -> Bool {
  claim result == agree(self, other)

  not @is_surely_before(other) and not other.is_surely_before(self)
}

pub spec fn agree(a: PartialDate, b: PartialDate) -> Bool {
  (a_year, a_month, a_day) = a.parts()
  (b_year, b_month, b_day) = b.parts()
  a_year == b_year
    and (a_month is none or b_month is none or a_month == b_month)
    and (a_day is none or b_day is none or a_day == b_day)
}

// Returns the numbers that the date is written with, beginning with its year.
pub fn PartialDate.numbers(self) -> List<Text> {
  claim result.size > 0 and result[0] == signed_decimal(@parts().0)

  match self {
    :year(year) => ["{year}"]
    :month(known) => ["{known.year}", known.month.zero_pad(2)]
    :day(known) => ["{known.year}", known.month.zero_pad(2), known.day.zero_pad(2)]
  }
}

// The first part in which the dates differ is known in both, and it's smaller in `a`.
pub spec fn precedes(a: PartialDate, b: PartialDate) -> Bool {
  (a_year, a_month, a_day) = a.parts()
  (b_year, b_month, b_day) = b.parts()
  if a_year != b_year { return a_year < b_year }
  if a_month != b_month { return a_month is some(x) and b_month is some(y) and x < y }
  a_day is some(x) and b_day is some(y) and x < y
}

// The year, and the month and the day if they're known.
pub spec fn PartialDate.parts(self) -> (Int, Int?, Int?) {
  match self {
    :year(year) => (year, none, none)
    :month(known) => (known.year, known.month, none)
    :day(known) => (known.year, known.month, known.day)
  }
}

// These two return a year, a month and a day, which are only for comparing.
fn PartialDate.earliest(self) -> (Int, Int, Int) { @filled_with(1, 1) }
fn PartialDate.latest(self) -> (Int, Int, Int) { @filled_with(12, 31) }

fn PartialDate.filled_with(self, month: Int, day: Int) -> (Int, Int, Int) {
  match self {
    :year(year) => (year, month, day)
    :month(known) => (known.year, known.month, day)
    :day(known) => (known.year, known.month, known.day)
  }
}
