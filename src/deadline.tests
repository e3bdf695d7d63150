fn is_late(days: Deadline, ordered_on: Str, today: Str) -> Bool {
  has_passed(days, date(ordered_on), date(today))
}

fn date(text: Str) -> Date { Date.parse(text) else panic("that's a date") }

test "the deadline's last day is in time, and the next is late" {
  (days, ordered_on, last_day, next_day) = each(
    (1, "1969-12-31", "1970-01-01", "1970-01-02"),
    (30, "2028-01-31", "2028-03-01", "2028-03-02"),
    (3_660, "2017-01-01", "2027-01-09", "2027-01-10"),
  )

  expect not is_late(days, ordered_on, last_day)
  expect is_late(days, ordered_on, next_day)
}

test "nothing is late without a deadline, or before it was ordered" {
  expect not is_late(0, "0001-01-01", "9999-12-31")
  expect not is_late(1, "9999-12-31", "0001-01-01")
}
