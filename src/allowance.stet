// Works out how many free remakes a shop has left.
import json { Json }
import time { Date }
import ./tolerances { Percent }

pub type Days = Int where 1 <= it <= 3_660

// A shop may remake `percent` of the orders that it placed in the last `days` days.
pub data Policy is Json { percent: Percent, days: Days }

pub const usual = Policy { percent: 10, days: 90 }

// The earliest day whose orders and remakes still count. Today is one of the `days`.
pub fn Policy.first_day(self, today: Date) -> Date {
  claim today.day_number() - result.day_number() + 1 == @days

  today.plus_days(1 - @days) else panic("the clock is set to a real date")
}

// Whether an order or a remake of that day counts today. One that's dated after today does, since
// that only happens if the clock is set back, which mustn't give a shop its allowance again.
pub spec fn Policy.counts(self, day: Date, today: Date) -> Bool {
  today.day_number() - day.day_number() < @days
}

pub data Balance is Json { orders: Size, earned: Size, used: Size, remaining: Size }

// `used` can be more than was earned, since an order stops counting before its remake does.
pub fn Policy.balance(self, orders: Size, used: Size) -> Balance {
  claim result.orders == orders and result.used == used
  claim 100 * result.earned <= orders * @percent < 100 * (result.earned + 1)
  claim result.remaining == max(result.earned - used, 0)

  // One is left just when using it would keep the shop within its share.
  claim (result.remaining > 0) == (100 * (used + 1) <= orders * @percent)

  earned = orders * @percent / 100
  Balance { orders, earned, used, remaining: max(earned - used, 0) }
}
