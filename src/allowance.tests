fn date(text: Str) -> Date { Date.parse(text) else panic("that's a date") }

test "the allowance is rounded down, and what's left is never negative" {
  expect usual.balance(9, 0).remaining == 0
  expect usual.balance(10, 0).remaining == 1
  expect usual.balance(39, 1) == Balance { orders: 39, earned: 3, used: 1, remaining: 2 }
  expect usual.balance(10, 2).remaining == 0
}

test "today is one of the days that count" {
  expect usual.first_day(date("2027-03-31")) == date("2027-01-01")
  expect Policy { ..usual, days: 1 }.first_day(date("2027-03-31")) == date("2027-03-31")
}
