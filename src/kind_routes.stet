// The routes by which engineers describe kinds of board.
import error
import format
import json { Json }
import server/http { Request, Response, Staff }
import server/verbs { Verbs }
import ./access
import ./board { Board, Setup, with_setup }
import ./kind { Kind }
import ./names { Name }
import ./paging { Page, Paging }
import ./refusals { remedy_under_way }
import ./state { State, database }

const max_kinds = 100

pub fn add_routes(edit router: http.Router<Text>) {
  router.read("GET /kinds", list)
  router.read("GET /kinds/:name", show)

  // The largest kind is over 64 KiB as JSON, where a control character takes six bytes.
  router.with(http.Options { max_body: 128 << 10 }, group => {
    // allow(mass-assignment): an engineer sets every field of a kind.
    group.write("PUT /kinds/:name", put)
  })

  router.write("DELETE /kinds/:name", remove)
}

data KindView is Json { name: Text, kind: format.Flat<Kind> }

fn view(name: Str, kind: Kind) -> KindView { KindView { name, kind: format.Flat(kind) } }

fn list(_: Staff<Text>, request: Request, paging: Paging) -> Page<KindView> {
  database.read(request, state => {
    page = state.kinds.all().page(paging.from, paging.limit, (name, kind) => view(name, kind))
    Page { items: page.items, next: page.next }
  })
}

fn show(_: Staff<Text>, request: Request, name: Name) -> KindView {
  database.read(request, state => view(name, error.found(state.kinds.get(name))))
}

fn put(engineer: Staff<Text>, request: Request, name: Name, kind: Kind) -> Response {
  database.write(request, engineer, (state, tx) => {
    access.require_engineer(tx)
    is_new = not state.kinds.has(name)
    if is_new and state.kinds.size() >= max_kinds {
      fail error.conflict("There are too many kinds.", code: "too_many_kinds")
    }

    save(edit state, name, kind)
    http.json_of(if is_new { 201 } else { 200 }, view(name, kind))
  })
}

// Saves the kind, and copies what it forbids to each of its boards.
fn save(edit state: State, name: Str, kind: Kind) {
  claim if succeeds and (old state).is_safe() { state.is_safe() }

  // Nothing else about any board changes.
  claim if succeeds {
    every key: Text {
      identical(state.boards.row(key), updated((old state).boards.row(key), name, kind))
    }
  }

  state.kinds.put(name, kind)
  keys = state.boards.all_with_key(it => it.kind, name).keys()
  for at, key in keys {
    invariant every other: Text {
      spec was = (old state).boards.row(other)
      identical(
        state.boards.row(other),
        if keys[..at].has(other) { updated(was, name, kind) } else { was },
      )
    }

    invariant if (old state).is_safe() { state.has_only_safe_instructions() }

    var board = state.boards.get(key) else panic("the index has the board")
    if board.setup.forbids == kind.forbids { continue }
    setup = Setup { ..board.setup, forbids: kind.forbids }
    if refusals.is_too_late_to_set_up(state, board, setup) {
      fail remedy_under_way("a board of this kind")
    }

    board.set_up(setup)
    state.boards.put(key, board)
  }
}

spec fn updated(before: Board?, name: Str, kind: Kind) -> Board? {
  was = try before
  if was.setup.kind != name { return was }
  with_setup(was, Setup { ..was.setup, forbids: kind.forbids })
}

fn remove(engineer: Staff<Text>, request: Request, name: Name) -> Response {
  database.write(request, engineer, (state, _) => {
    _ = error.found(state.kinds.get(name))
    if state.boards.count_by(it => it.kind, name) > 0 {
      fail error.conflict("A board has this kind.", code: "in_use")
    }

    state.kinds.remove(name)
    http.empty(204)
  })
}
