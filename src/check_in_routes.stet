// The one route that console agents use.
import json { Json }
import server/http { Request, Response }
import server/jobs
import server/rules
import server/verbs { Verbs }
import ./access { Agent }
import ./bench
import ./boot
import ./check_in { take_reports }
import ./reports { Reports }
import ./state { database }

pub fn add_routes(edit router: http.Router<Text>) {
  // The worst check-in that these sizes allow takes under half a second.
  limits = http.Options { max_body: 1 << 20, cpu: 5s }
  router.with(limits, group => group.write("POST /check-ins", check_in))
  router.background(
    () => jobs.when_due(database, s => s.boards.times(it => it.lapses), bench.lapse)
  )
}

data CheckIn is Json { boards: Reports }

fn check_in(agent: Agent, request: Request, sent: CheckIn) -> Response {
  // A stored reply could hand out a power cut again after a neighbor had been protected.
  author = rules.caller(agent.caller).ignore_idempotency_key()
  database.write(request, author, (state, tx) => {
    messages = boot.built_in + state.messages.all().values()
    http.json_of(200, take_reports(edit state, edit tx, messages, sent.boards))
  })
}
