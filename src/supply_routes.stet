// The routes by which engineers describe the bench's power strips and hubs.
import error
import json { Json }
import server/http { Created, Reply, Request, Response, Staff }
import server/verbs { Verbs }
import ./access
import ./names { Name }
import ./paging { Page, Paging }
import ./refusals { remedy_under_way, unknown_supply }
import ./state { database, State, Supply }
import ./wiring

const max_upstream = 15

pub fn add_routes(edit router: http.Router<Text>) {
  router.read("GET /supplies", list)
  router.write("POST /supplies", add)
  router.write("PUT /supplies/:name", put)
  router.write("DELETE /supplies/:name", remove)
}

data NewSupply is Json { name: Name, fed_by: Text? = none }

data SupplyView { name: Text, fed_by: Text? }
SupplyView is Json { writes_null = true }

fn view(name: Str, supply: Supply) -> SupplyView {
  SupplyView { name, fed_by: supply.upstream.first() }
}

fn list(_: Staff<Text>, request: Request, paging: Paging) -> Page<SupplyView> {
  database.read(request, state => {
    page = state.supplies.all().page(paging.from, paging.limit, (name, row) => view(name, row))
    Page { items: page.items, next: page.next }
  })
}

fn chain_too_long() -> error.Error {
  error.bad_request("Too many supplies are chained together.", code: "chain_too_long")
}

fn add(engineer: Staff<Text>, request: Request, new: NewSupply) -> Response {
  database.write(request, engineer, (state, _) => {
    if state.supplies.has(new.name) { fail error.conflict("That name is in use.", code: "exists") }
    upstream = state.feeds_through(new.fed_by) else fail unknown_supply()
    if upstream.size > max_upstream { fail chain_too_long() }

    supply = Supply { upstream }
    state.supplies.insert(new.name, supply)
    Created(view(new.name, supply)).respond()
  })
}

// This has to be sent, even as null, or leaving it out would unplug a protected board on paper.
data Move is Json { fed_by: Text?? }

fn put(engineer: Staff<Text>, request: Request, name: Name, sent: Move) -> Response {
  database.write(request, engineer, (state, tx) => {
    access.require_engineer(tx)
    supply = error.found(state.supplies.get(name))
    fed_by = error.check_field("fed_by", sent.fed_by, "is needed, and may be null")
    if fed_by != supply.upstream.first() { move(edit state, name, fed_by) }
    http.json_of(200, SupplyView { name, fed_by })
  })
}

fn move(edit state: State, name: Str, fed_by: Text?) {
  proved require state.supplies.has(name)
  claim if fails { identical(state, old state) }
  claim if (old state).is_wired() { state.is_wired() }
  claim if (old state).is_safe() { state.is_safe() }

  // It's plugged in as asked. Every other plug stays where it was, and nothing else changes.
  claim if succeeds {
    state.supplies.row(name) is some(supply) and supply.upstream.first() == fed_by
  }

  claim every key: Text {
    spec was = (old state).supplies.row(key)
    spec supply = state.supplies.row(key)
    key == name
      or ((supply is none) == (was is none) and supply?.upstream.first() == was?.upstream.first())
  }

  claim every key: Text {
    match ((old state).boards.row(key), state.boards.row(key)) {
      (some(was), some(board)) => board.setup.feeds.first() == was.setup.feeds.first()
        and wiring.is_same_but_for_feeds(was, board)
      (was, board) => was is none and board is none
    }
  }

  claim identical(state.history, (old state).history)

  upstream = state.feeds_through(fed_by) else fail unknown_supply()
  if upstream.has(name) {
    fail error.bad_request("A supply can't feed itself.", code: "loop")
  }

  if wiring.longest_upstream(state, name, upstream) > max_upstream { fail chain_too_long() }
  if refusals.is_too_late_to_move(state, name, upstream) {
    fail remedy_under_way("a board that this supply feeds")
  }

  wiring.plug_in(edit state, name, upstream)
}

fn remove(engineer: Staff<Text>, request: Request, name: Name) -> Response {
  database.write(request, engineer, (state, _) => {
    _ = error.found(state.supplies.get(name))
    if state.is_supply_in_use(name) {
      fail error.conflict("Something is plugged into this supply.", code: "in_use")
    }

    state.supplies.remove(name)
    http.empty(204)
  })
}
