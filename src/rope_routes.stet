// The routes that register ropes and describe them.
import error
import json { Json }
import server/http { Anyone, Created, NoLimit, Reply, Request, Response }
import server/rules
import server/verbs { Verbs }
import ./rope { Rope }
import ./state { database, RopeId }
import ./units { Length, Metres, metres, pieces_in }

pub fn add_routes(edit router: http.Router<()>) { router.write("POST /ropes", register) }

data RopeView is Json { id: Text, original_m: Metres }

fn view(id: Str, rope: Rope) -> RopeView { RopeView { id, original_m: metres(rope.pieces.size) } }

data NewRope is Json { id: RopeId, length_m: Length }

fn register(_: Anyone<NoLimit>, request: Request, new: NewRope) -> Response {
  database.write(request, rules.no_caller(), (state, _) => {
    if state.ropes.has(new.id) { fail error.conflict("A rope has that id.", code: "id_taken") }
    rope = Rope(pieces_in(new.length_m))
    state.ropes.insert(new.id, rope)
    Created(view(new.id, rope)).respond()
  })
}
