// The routes for the lab's terms, which the lab sets and every shop may read.
import server/http { Request, Response, SignedIn, Staff }
import server/verbs { Verbs }
import ./state { database, Terms, TermsChange }

pub fn add_routes(edit router: http.Router<Text>) {
  router.read("GET /terms", show)
  router.write("PUT /terms", set)
}

fn show(_: SignedIn<Text>, request: Request) -> Terms {
  database.read(request, state => state.current_terms())
}

fn set(caller: Staff<Text>, request: Request, sent: TermsChange) -> Response {
  database.write(request, caller, (state, _) => {
    state.change_terms(sent)
    http.json_of(200, state.current_terms())
  })
}
