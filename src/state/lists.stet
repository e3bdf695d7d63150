// Pages of shops, jobs and remakes. Each public method checks who is asking. The `unchecked_` walks
// that they use don't, so they stay private.
part of state

pub fn State.list_shops(self, _lab: http.Staff<Text>, wanted: Wanted) -> store.Page<(Text, Shop)> {
  @shops.all().page(wanted.from, wanted.limit, (id, shop) => (id, shop))
}

// ## Jobs

// The newest come first.
pub fn State.jobs_of_shop(
  self,
  viewer: Viewer,
  shop: Str,
  wanted: Wanted,
) -> store.Page<(Int, Job)> {
  claim succeeds == @shows_shop(viewer, shop)

  // A proof only learns which rows an index has from `keys`, so this supposes that they can be
  // listed.
  claim if succeeds and @unchecked_job_walk(shop).keys() returns _ {
    every (number, job) in result.items { @jobs.row(number) == job and job.shop == shop }
  }

  @check_visible(viewer, shop)
  @unchecked_job_walk(shop).page(wanted.from, wanted.limit, (number, job) => (number, job))
}

fn State.unchecked_job_walk(self, shop: Str) -> JobWalk {
  claim not result.has_started
  claim if result.keys() returns _ {
    every number: Int {
      if result.plan.rows.get(number) is some(job) { @jobs.row(number) == job and job.shop == shop }
    }
  }

  rows = @jobs.all_by(it => it.shop_and_day).under(shop).reversed()
  prove if rows.keys() returns numbers {
    every number: Int {
      if rows.plan.rows.has(number) { numbers.has(number) }
    }
  }

  prove if rows.keys() returns numbers {
    every number in numbers { @jobs.row(number) is some(job) and job.shop == shop }
  }

  rows
}

// ## Remakes

// Remakes, each with its job number and sequence.
pub type RemakePage = store.Page<((Int, Int), Remake)>

// The oldest come first.
pub fn State.remakes_of_job(self, viewer: Viewer, number: JobNumber, wanted: Wanted) -> RemakePage {
  claim succeeds == @shows_job(viewer, number)
  claim if @job(viewer, number) fails expected { fails failure and identical(failure, expected) }
  claim if succeeds {
    every (key, remake) in result.items { @remakes.row(key) == remake and key.0 == number }
  }

  _ = @job(viewer, number)
  @remakes.all().under(number).page(wanted.from, wanted.limit, (key, remake) => (key, remake))
}

// The newest come first.
pub fn State.remakes_of_shop(
  self,
  viewer: Viewer,
  shop: Str,
  wanted: Wanted,
  status: Status? = none,
) -> RemakePage {
  claim succeeds == @shows_shop(viewer, shop)
  claim if succeeds and status is none and @unchecked_remake_walk(shop).keys() returns _ {
    every (key, remake) in result.items { @remakes.row(key) == remake and remake.shop == shop }
  }

  claim if succeeds
      and status is some(only)
      and @unchecked_status_walk(shop, only).keys() returns _ {
    every (key, remake) in result.items {
      @remakes.row(key) == remake and remake.shop == shop and remake.status() == only
    }
  }

  @check_visible(viewer, shop)
  if status is some(only) {
    return @unchecked_status_walk(shop, only)
      .page(wanted.from, wanted.limit, (key, remake) => (key, remake))
  }

  @unchecked_remake_walk(shop).page(wanted.from, wanted.limit, (key, remake) => (key, remake))
}

fn State.unchecked_remake_walk(self, shop: Str) -> RemakeWalk<ShopAndPlace> {
  claim not result.has_started
  claim if result.keys() returns _ {
    every key: (Int, Int) {
      if result.plan.rows.get(key) is some(remake) {
        @remakes.row(key) == remake and remake.shop == shop
      }
    }
  }

  rows = @remakes.all_by(it => it.shop_and_place).under(shop).reversed()
  prove if rows.keys() returns keys {
    every key: (Int, Int) {
      if rows.plan.rows.has(key) { keys.has(key) }
    }
  }

  prove if rows.keys() returns keys {
    every key in keys { @remakes.row(key) is some(remake) and remake.shop == shop }
  }

  rows
}

fn State.unchecked_status_walk(self, shop: Str, status: Status) -> RemakeWalk<ShopAndStatus> {
  claim not result.has_started
  claim if result.keys() returns _ {
    every key: (Int, Int) {
      if result.plan.rows.get(key) is some(remake) {
        @remakes.row(key) == remake and remake.shop == shop and remake.status() == status
      }
    }
  }

  @remakes.all_by(it => it.shop_and_status).under((shop, status.name)).reversed()
}

// Every shop's remakes of this status. The first that were submitted come first.
pub fn State.all_remakes_with_status(
  self,
  viewer: Viewer,
  status: Status,
  wanted: Wanted,
) -> RemakePage {
  claim succeeds == viewer.is_lab

  if not viewer.is_lab {
    fail error.forbidden("Only the lab can list every shop's remakes.")
  }

  @remakes
    .all_by(it => it.status_and_place)
    .under(status.name)
    .page(wanted.from, wanted.limit, (key, remake) => (key, remake))
}
