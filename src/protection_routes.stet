// The routes by which engineers protect their experiments.
import error
import json { Json }
import server/http { Created, Reply, Request, Response, Staff }
import server/verbs { Verbs }
import ./access
import ./board { Protection }
import ./names { Name, Remark }
import ./refusals { remedy_under_way }
import ./state { database }

const max_protections = 50

pub fn add_routes(edit router: http.Router<Text>) {
  router.write("POST /boards/:name/protections", protect)
  router.write("DELETE /boards/:name/protections/:id", release)
}

data NewProtection is Json { reason: Remark }

fn protect(engineer: Staff<Text>, request: Request, name: Name, new: NewProtection) -> Response {
  database.write(request, engineer, (state, tx) => {
    access.require_engineer(tx)
    var board = error.found(state.boards.get(name))
    if board.protections.size >= max_protections {
      fail error.conflict("This board has too many protections.", code: "too_many_protections")
    }

    if refusals.is_too_late_to_protect(state, board) { fail remedy_under_way() }

    protection = Protection { id: tx.new_id(), by: tx.user_id, since: tx.now, reason: new.reason }
    board.protect(protection)
    state.boards.put(name, board)
    Created(protection).respond()
  })
}

fn release(engineer: Staff<Text>, request: Request, name: Name, id: Str) -> Response {
  database.write(request, engineer, (state, tx) => {
    access.require_engineer(tx)
    var board = error.found(state.boards.get(name))
    _ = error.found(board.protections.find_where(protection => protection.id == id))
    board.release(id)
    state.boards.put(name, board)
    http.empty(204)
  })
}
