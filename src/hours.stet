// The period that a table covers.
import time

// A whole UTC hour, counted from the start of 1970.
pub type Hour = distinct Int

// Reads an hour such as 2027-01-06T05:00Z. No other spelling is accepted.
pub fn parse(text: Str) -> Hour? {
  start = try time.parse("{try text.strip_suffix(":00Z")}:00:00Z")
  hour = containing(start)
  if start >= Moment.epoch() and hour.text() == text { hour } else { none }
}

pub fn containing(moment: Moment) -> Hour { Hour(moment.seconds().floor_div(3600)) }

pub fn Hour.previous(self) -> Hour {
  claim Int(result) == Int(self) - 1

  Hour(Int(self) - 1)
}

pub fn Hour.next(self) -> Hour {
  claim Int(result) == Int(self) + 1

  Hour(Int(self) + 1)
}

pub fn Hour.text(self) -> Text {
  (date_and_hour, _) = time.format(Moment.from_seconds(Int(self) * 3600)).cut(':')
  "{date_and_hour}:00Z"
}

expect parse("1970-01-02T01:00Z") == Hour(25)
expect parse("2028-02-29T23:00Z")?.text() == "2028-02-29T23:00Z"
expect parse("9999-12-31T23:00Z")?.text() == "9999-12-31T23:00Z"

test "anything but a whole UTC hour is refused" {
  text = each(
    "",
    "2027-01-06T05:30Z",
    "2027-01-06T05:00+01:00",
    "2027-01-06t05:00Z",
    "2027-01-06T24:00Z",
    "2027-02-29T05:00Z",
    "1969-12-31T23:00Z",
  )
  expect parse(text) is none
}
