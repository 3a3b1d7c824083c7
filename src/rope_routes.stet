// The routes that register ropes and describe them.
import error
import json { Json }
import server/http { Created, Reply, Request, Response }
import server/verbs { Verbs }
import ./access { Crew, Foreman }
import ./rope { Rope }
import ./state { database, RopeId }
import ./units { Length, pieces_in }
import ./views { Summary, summary }

pub fn add_routes(edit router: http.Router<Text>) {
  router.read("GET /ropes", list)
  router.read("GET /ropes/:id", show)
  router.write("POST /ropes", register)
}

data Wanted is http.Query { from: Text = "" }
data Ropes is Json { ropes: List<Summary>, next: Text? }

fn list(_: Crew, request: Request, wanted: Wanted) -> Ropes {
  database.read(request, state => {
    page = state.ropes.all().page(wanted.from, 100, (id, rope) => some(summary(id, rope)))
    Ropes { ropes: page.items, next: page.next }
  })
}

fn show(_: Crew, request: Request, id: Str) -> Summary {
  database.read(request, state => summary(id, error.found(state.ropes.get(id))))
}

data NewRope is Json { id: RopeId, length_m: Length }

fn register(caller: Foreman, request: Request, new: NewRope) -> Response {
  database.write(request, caller, (state, _) => {
    if state.ropes.has(new.id) { fail error.conflict("A rope has that id.", code: "id_taken") }
    rope = Rope(pieces_in(new.length_m))
    state.ropes.insert(new.id, rope)
    Created(summary(new.id, rope)).respond()
  })
}
