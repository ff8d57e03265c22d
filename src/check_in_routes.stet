// The one route that console agents use.
import json { Json }
import server/http { Request, Response }
import server/verbs { Verbs }
import ./access { Agent }
import ./boot
import ./events { Entry }
import ./state { database }

pub fn add_routes(edit router: http.Router<Text>) {
  router.with(http.Options { max_body: 1 << 20 }, group => group.write("POST /check-ins", check_in))
}

// `text` is what the board has printed since the last check-in, or none if its port can't be read.
data Report is Json { board: Text, text: Text? = none }

type Reports = List<Report>
  where it.size <= 500 and Set.of(it.map(report => report.board)).size == it.size,
    "must be at most 500, and name each board once"

data CheckIn is Json { boards: Reports }

// `unknown_boards` are those that aren't this agent's. They don't spoil the rest of the check-in.
data CheckedIn is Json { unknown_boards: List<Text> = [] }

fn check_in(agent: Agent, request: Request, sent: CheckIn) -> Response {
  database.write(request, agent.caller, (state, tx) => {
    messages = boot.built_in + state.messages.all().values()
    var reply = CheckedIn {}, log = List<Entry>()
    for report in sent.boards {
      var board = state.board_of(tx.user_id, report.board) else {
        reply.unknown_boards.push(report.board)
        continue
      }

      board.hear(messages, report.text, none, tx.now, edit log)
      state.boards.put(report.board, board)
    }

    http.json_of(200, reply)
  })
}
