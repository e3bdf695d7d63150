// What's saved of a remake, and the indexes by which it's found.
part of state

// A pair's place in its job. The original is 0, and remake n + 1 replaces pair n. Older data
// may have up to 1,000 remakes of a job.
pub type Sequence = Int where 0 <= it <= 1_000

// `measured` is of the pair that came back, and `pair` is the one that replaces it.
pub data Remake {
  shop: Text,
  submitted_at: Moment,
  measured: Lenses,
  pair: Pair,
  decision: Decision,

  // Its place among its shop's remakes, from 1. Times can't order them, since two may be the same
  // and the clock may be set back. It's 0 in a remake that was saved before they had places.
  place: Int = 0,

  // The same among every shop's remakes. Only the lab's list goes by this, since a shop could read
  // it in a cursor, and so count the others' remakes.
  lab_place: Int = 0,

  // This is none in a remake that was saved before there were inspections, which is closed.
  review: Review? = none,
}

pub fn Remake.status(self) -> Status { @review?.status() else :closed }

// The measurements that count: the lab's latest, or until it has any, the shop's.
fn Remake.latest_measured(self) -> Lenses { @review?.inspections.last()?.measured else @measured }

// The decision that those lead to, whether or not the shop has agreed to it.
fn Remake.latest_decision(self) -> Decision { @review?.proposed else @decision }

// The date of its use of the allowance, if it uses any now.
fn Remake.current_use_date(self) -> Moment? {
  if @decision.outcome == :allowance { @review?.used_at else @submitted_at } else { none }
}

// The time only orders the remakes whose place is 0.
type ShopAndPlace = (Text, Int, Moment)
type ShopAndStatus = (Text, Text, Int, Moment)

// Remakes whose `lab_place` is 0 go by time, and then by their place in their shop.
type StatusAndPlace = (Text, Int, Moment, Int)

data RemakeIndexes {
  shop_and_place: store.Index<ShopAndPlace>,
  shop_and_status: store.Index<ShopAndStatus>,
  status_and_place: store.Index<StatusAndPlace>,
  allowance_used: store.Index<ShopAndDay>,
  held_in_job: store.Index<Int>,
}

RemakeIndexes is store.Indexes<(Int, Int), Remake> {
  fn add_keys(edit self, key: (Int, Int), remake: Remake) {
    status = remake.status().name
    @shop_and_place.add((remake.shop, remake.place, remake.submitted_at))
    @shop_and_status.add((remake.shop, status, remake.place, remake.submitted_at))
    @status_and_place.add((status, remake.lab_place, remake.submitted_at, remake.place))
    if remake.status() == :held { @held_in_job.add(key.0) }
    if remake.current_use_date() is some(used_at) {
      @allowance_used.add((remake.shop, time.date(used_at).day_number()))
    }
  }
}

type RemakeWalk<Key: store.SavedKey> =
  store.Iter<(Int, Int), Remake, store.InMemory, store.ByIndex<Key>>

fn State.pair(self, number: Int, sequence: Int) -> Pair? {
  // The rules and the code both call this, so only these claims would notice a mistake in it.
  claim if sequence == 0 { result == @jobs.row(number)?.pair }
  claim if sequence != 0 { result == @remakes.row((number, sequence))?.pair }

  if sequence == 0 { @jobs.get(number)?.pair } else { @remakes.get((number, sequence))?.pair }
}
