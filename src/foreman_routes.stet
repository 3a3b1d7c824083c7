// The routes by which the foreman says what was done to a rope.
import error
import json { Json }
import server/http { Request, Response }
import server/verbs { Verbs }
import ./access { Foreman }
import ./lay { Side }
import ./rope { NothingLeft, Rope }
import ./state { database }
import ./units { Length, pieces_in }
import ./views

pub fn add_routes(edit router: http.Router<Text>) {
  router.write("POST /ropes/:id/cuts", cut)
  router.write("POST /ropes/:id/reversals", reverse_rope)
}

data NewCut is Json { end: Side, length_m: Length }

fn cut(caller: Foreman, request: Request, id: Str, new: NewCut) -> Response {
  database.write(request, caller, (state, _) => {
    var rope = error.found(state.ropes.get(id))
    rope.cut(new.end, pieces_in(new.length_m)) catch NothingLeft {} {
      fail error.conflict("A cut has to leave some rope.", code: "nothing_left")
    }

    state.ropes.put(id, rope)
    http.json_of(201, views.summary(id, rope))
  })
}

fn reverse_rope(caller: Foreman, request: Request, id: Str) -> Response {
  database.write(request, caller, (state, _) => {
    var rope = error.found(state.ropes.get(id))
    rope.reverse()
    state.ropes.put(id, rope)
    http.json_of(201, views.summary(id, rope))
  })
}
