// The routes that register ropes and describe them.
import error
import json { Json }
import server/http { Created, Reply, Request, Response }
import server/verbs { Verbs }
import ./access { Crew, Foreman }
import ./rope { Rope }
import ./state { database, RopeId }
import ./units { Length, Metres, metres, pieces_in }

pub fn add_routes(edit router: http.Router<Text>) {
  router.read("GET /ropes", list)
  router.read("GET /ropes/:id", show)
  router.write("POST /ropes", register)
}

data RopeView is Json { id: Text, original_m: Metres }

fn view(id: Str, rope: Rope) -> RopeView { RopeView { id, original_m: metres(rope.pieces.size) } }

data Wanted is http.Query { from: Text = "" }
data Ropes is Json { ropes: List<RopeView>, next: Text? }

fn list(_: Crew, request: Request, wanted: Wanted) -> Ropes {
  database.read(request, state => {
    page = state.ropes.all().page(wanted.from, 100, (id, rope) => some(view(id, rope)))
    Ropes { ropes: page.items, next: page.next }
  })
}

fn show(_: Crew, request: Request, id: Str) -> RopeView {
  database.read(request, state => view(id, error.found(state.ropes.get(id))))
}

data NewRope is Json { id: RopeId, length_m: Length }

fn register(caller: Foreman, request: Request, new: NewRope) -> Response {
  database.write(request, caller, (state, _) => {
    if state.ropes.has(new.id) { fail error.conflict("A rope has that id.", code: "id_taken") }
    rope = Rope(pieces_in(new.length_m))
    state.ropes.insert(new.id, rope)
    Created(view(new.id, rope)).respond()
  })
}
