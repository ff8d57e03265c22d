// The one route that console agents use.
import format
import json { Json }
import server/http { Request, Response }
import server/jobs
import server/rules
import server/verbs { Verbs }
import ./access { Agent }
import ./bench { Report }
import ./boot
import ./events { Instruction }
import ./state { database }

pub fn add_routes(edit router: http.Router<Text>) {
  // The worst check-in that these sizes allow takes about a quarter of a second.
  limits = http.Options { max_body: 1 << 20, cpu: 5s }
  router.with(limits, group => group.write("POST /check-ins", check_in))
  router.background(
    () => jobs.when_due(database, s => s.boards.times(it => it.lapses), bench.lapse)
  )
}

type Reports = List<Report>
  where it.size <= 500 and Set.of(it.map(report => report.board)).size == it.size,
    "must be at most 500, and name each board once"

data CheckIn is Json { boards: Reports }

data BoardInstruction { board: Text, instruction: format.Flat<Instruction> }

// `unknown_boards` are those that aren't this agent's. They don't spoil the rest of the check-in.
data CheckedIn is Json {
  instructions: List<BoardInstruction> = [],
  unknown_boards: List<Text> = [],
}

fn check_in(agent: Agent, request: Request, sent: CheckIn) -> Response {
  // A stored reply could hand out a power cut again after a neighbor had been protected.
  author = rules.caller(agent.caller).ignore_idempotency_key()
  database.write(request, author, (state, tx) => {
    messages = boot.built_in + state.messages.all().values()
    var reply = CheckedIn {}, heard = List<Text>()
    for report in sent.boards {
      if state.boards.get(report.board)?.setup.agent == tx.user_id {
        bench.hear(edit state, edit tx, messages, report)
        heard.push(report.board)
      } else {
        reply.unknown_boards.push(report.board)
      }
    }

    for name in heard {
      bench.escalate(edit state, edit tx, name)
      if state.boards.get(name)?.instruction_to_send(tx.now) is some(instruction) {
        reply.instructions.push(BoardInstruction {
          board: name,
          instruction: format.Flat(instruction),
        })
      }
    }

    http.json_of(200, reply)
  })
}
