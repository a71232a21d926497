fn date(text: Str) -> PartialDate { PartialDate.read(text) else panic("that's a date") }

test "a date prints as it was written" {
  text = each("1000", "1980", "1980-03", "1980-02-29", "9999-12-31")
  expect "{date(text)}" == text and date(text).numbers().join("-") == text
}

expect PartialDate.read(each("", "80", "+980", "1980-3", "1980-13", "1981-02-29", "1980é")) is none
expect PartialDate.read(each("0000", "0001-01-01", "unknown", "1980-03-02T00:00:00Z")) is none
expect date(each("1980", "1980-03", "1980-03-02")).year_number() == 1980

test "dates that could be the same day are in no order" {
  a = date(each("1980", "1980-03", "1980-03-31"))
  b = date(each("1980", "1980-03", "1980-03-31"))
  expect not a.is_surely_before(b)
}

test "dates that can't overlap are in order" {
  earlier = date(each("1979", "1980-02", "1980-02-29"))
  later = date(each("1980-03-01", "1980-03", "1981"))
  expect earlier.is_surely_before(later) and not later.is_surely_before(earlier)
}
