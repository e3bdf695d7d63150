// Works out whether a job's cover has run out.
import time { Date }

// The number of days after its order in which a job's remakes may use allowance. 0 means that
// there's no deadline.
pub type Deadline = Int where 0 <= it <= 3_660

// Whether a remake that's submitted today is late, for a job that was ordered on that day.
pub fn has_passed(days: Deadline, ordered_on: Date, today: Date) -> Bool {
  // A job is covered up to and including its last day, even if the clock is set back to before it
  // was ordered.
  claim (not result) == (days == 0 or today.day_number() <= ordered_on.day_number() + days)

  days > 0 and today.day_number() - ordered_on.day_number() > days
}
