// The shops, and who may see each one.
part of state

pub data Shop { name: Text }

pub fn State.add_shop(edit self, id: Str, take shop: Shop) { @shops.insert(id, shop) }

spec fn State.shows_shop(self, viewer: Viewer, shop: Str) -> Bool {
  @shops.row(shop) is not none and (viewer.is_lab or viewer.id == shop)
}

// Another shop gets 404, as if it didn't exist.
fn State.check_visible(self, viewer: Viewer, shop: Str) {
  claim succeeds == @shows_shop(viewer, shop)

  if not (viewer.may_see(shop) and @shops.has(shop)) { fail error.not_found() }
}
