// The routes by which the lab manages its shops.
import json { Json }
import server/http { Created, Reply, Request, Response, Staff }
import server/members
import server/verbs { Verbs }
import ./state { database, Shop }

pub fn add_routes(edit router: http.Router<Text>) {
  router.with(members.slow, group => group.write("POST /shops", open))
}

data NewShop is Json { name: Text, password: Text }
data ShopResponse is Json { id: Text, name: Text }

fn open(caller: Staff<Text>, request: Request, new: NewShop) -> Response {
  password = members.hash_password(new.password, database)
  database.write(request, caller, (state, tx) => {
    member = members.add_account(edit tx, new.name, password, database)
    state.add_shop(member.id, Shop { name: member.name })
    Created(ShopResponse { id: member.id, name: member.name }).respond()
  })
}
