// The routes for shops, whose accounts the lab manages.
import json { Json }
import time
import server/http { Created, Reply, Request, Response, SignedIn, Staff }
import server/members
import server/verbs { Verbs }
import ./access
import ./allowance { Balance }
import ./paging { Page, Wanted }
import ./state { database, Shop }

pub fn add_routes(edit router: http.Router<Text>) {
  router.read("GET /shops", list)
  router.read("GET /shops/:shop/allowance", show_allowance)
  router.with(members.slow, group => {
    group.write("POST /shops", open)
    group.write("PUT /shops/:shop/password", reset_password)
  })
}

data NewShop is Json { name: Text, password: Text }
data ShopResponse is Json { id: Text, name: Text }

fn open(caller: Staff<Text>, request: Request, new: NewShop) -> Response {
  password = members.hash_password(new.password, database)
  database.write(request, caller, (state, tx) => {
    member = members.add_account(edit tx, new.name, password, database)
    state.add_shop(member.id, Shop { name: member.name })
    Created(ShopResponse { id: member.id, name: member.name }).respond()
  })
}

data NewPassword is Json { password: Text }

// For a password that's lost or stolen. This ends the shop's sessions.
fn reset_password(caller: Staff<Text>, request: Request, shop: Str, new: NewPassword) -> Response {
  password = members.hash_password(new.password, database)
  database.write(request, caller, (_, tx) => {
    members.set_password(edit tx, shop, password, members.as_staff(caller), database)
    http.empty(204)
  })
}

fn list(caller: Staff<Text>, request: Request, wanted: Wanted) -> Page<ShopResponse> {
  page = database.read(request, state => state.list_shops(caller, wanted))
  paging.respond(page, ((id, shop)) => ShopResponse { id, name: shop.name })
}

fn show_allowance(caller: SignedIn<Text>, request: Request, shop: Str) -> Balance {
  today = time.date(Clock.now())
  database.read(request, state => state.balance(access.viewer_for(caller), shop, today))
}
