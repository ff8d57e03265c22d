// The routes by which engineers read about recoveries.
import error
import format
import json { Json }
import server/http { Request, Staff }
import server/verbs { Verbs }
import ./boot { Stage }
import ./events { Event, Outcome }
import ./history { Summary }
import ./names { Name }
import ./paging { Page, PageSize, Paging }
import ./state { database }

pub fn add_routes(edit router: http.Router<Text>) {
  router.read("GET /recoveries", list)
  router.read("GET /recoveries/:id", show)
  router.read("GET /recoveries/:id/events", list_events)
}

data RecoveryView {
  id: Text,
  board: Text,
  stage: Stage,
  began_at: Moment,
  ended_at: Moment?,
  outcome: Outcome?,
}

RecoveryView is Json { writes_null = true }

fn view(id: Str, summary: Summary) -> RecoveryView {
  Summary { board, stage, began_at, ended_at, outcome } = summary
  RecoveryView { id, board, stage, began_at, ended_at, outcome }
}

type OutcomeName = Text
  where it == "open" or Outcome.from_name(it) is not none, "must be an outcome, or open"

data Search is http.Query {
  board: Name? = none,
  outcome: OutcomeName? = none,
  from: Text = "",
  limit: PageSize = 100,
}

fn list(_: Staff<Text>, request: Request, search: Search) -> Page<RecoveryView> {
  board: Text = search.board else ""
  outcome: Text = search.outcome else ""
  database.read(request, state => {
    newest_first =
      state.history.recoveries.all_with_key(it => it.filter, (board, outcome)).reversed()
    page = newest_first.page(search.from, search.limit, (id, summary) => view(id, summary))
    Page { items: page.items, next: page.next }
  })
}

fn show(_: Staff<Text>, request: Request, id: Str) -> RecoveryView {
  database.read(request, state => view(id, error.found(state.history.recoveries.get(id))))
}

data EventView is Json { at: Moment, event: format.Flat<Event> }

fn list_events(_: Staff<Text>, request: Request, id: Str, paging: Paging) -> Page<EventView> {
  database.read(request, state => {
    _ = error.found(state.history.recoveries.get(id))
    page = state.history.events.all().under(id).page(paging.from, paging.limit, (_, row) => {
      EventView { at: row.at, event: format.Flat(row.event) }
    })

    Page { items: page.items, next: page.next }
  })
}
