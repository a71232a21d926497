// Dates as a burial register has them, where the day or the month may be unknown.
import time

pub type PartialDate = year(Year) | month(time.YearMonth) | day(time.Date)

// This leaves out 0000 and 0001, which databases write for a missing date.
pub type Year = Int where 1000 <= it <= 9999

pub PartialDate is Shown {
  fn text(self) -> Text {
    match self {
      :year(year) => "{year}"
      :month(month) => "{month}"
      :day(day) => "{day}"
    }
  }
}

pub PartialDate is FromText {
  misfit = "must be a date such as 1980, 1980-03 or 1980-03-02, in the year 1000 or later"

  fn read(text: Str) -> PartialDate? {
    year = try Year.of(try (try text.bytes.slice(0, 4)).parse_digits(10))
    match text.size {
      4 => :year(year)
      7 => :month(try time.YearMonth.parse(text))
      10 => :day(try time.Date.parse(text))
      else => none
    }
  }
}

pub fn PartialDate.year_number(self) -> Int { @earliest().0 }

// Returns true if this date is the earlier one, whatever the unknown parts of both may be.
pub fn PartialDate.is_surely_before(self, other: PartialDate) -> Bool {
  @latest() < other.earliest()
}

// These two return a year, a month and a day, which are only for comparing.
fn PartialDate.earliest(self) -> (Int, Int, Int) { @filled_with(1, 1) }
fn PartialDate.latest(self) -> (Int, Int, Int) { @filled_with(12, 31) }

fn PartialDate.filled_with(self, month: Int, day: Int) -> (Int, Int, Int) {
  match self {
    :year(year) => (year, month, day)
    :month(known) => (known.year, known.month, day)
    :day(known) => (known.year, known.month, known.day)
  }
}
