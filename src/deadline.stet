// How long a job's cover lasts.

// The number of days after its order in which a job's remakes may use allowance. 0 means that
// there's no deadline.
pub type Deadline = Int where 0 <= it <= 3_660
