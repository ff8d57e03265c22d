// Moves a board's recovery along, minding the other boards that share its power.
import ./board { Board, Power, Result }
import ./boot { Message }
import ./events { Entry, Neighbor }
import ./state { State }

// `text` is what the board has printed since the last check-in, or none if its port can't be read.
pub data Report { board: Text, text: Text? = none, result: Result? = none }

pub fn hear(
  edit state: State,
  messages: [Message],
  report: Report,
  now: Moment,
  edit log: List<Entry>,
) {
  var board = state.boards.get(report.board) else panic("the caller has found the board")
  was_cutting = board.cutting()
  board.hear(messages, report.text, report.result, now, edit log)
  state.boards.put(report.board, board)
  if was_cutting is some(supply) and board.cutting() is none and report.result?.done == true {
    share_cut(edit state, supply, report.board, edit log)
  }
}

pub fn escalate(edit state: State, name: Str, new_id: Str, now: Moment, edit log: List<Entry>) {
  var board = state.boards.get(name) else panic("the caller has found the board")
  if not board.is_overdue(now) { return }
  board.escalate(power_of(state, name, board, now), new_id, now, edit log)
  state.boards.put(name, board)
}

pub fn lapse(edit state: State, name: Str, edit log: List<Entry>) {
  var board = state.boards.get(name) else panic("the caller has found the board")
  was_cutting = board.cutting()
  board.lapse(edit log)
  state.boards.put(name, board)
  if was_cutting is some(supply) { share_cut(edit state, supply, name, edit log) }
}

fn power_of(state: State, name: Str, board: Board, now: Moment) -> Power {
  if state.is_being_cut(board.setup.feeds) { return :being_cut }
  supply = board.setup.feeds.first() else return :free
  for row in state.boards.all_with_key(it => it.relies_on, supply) {
    if row.key() != name and row.value().needs_power(now) {
      return :needed_by(Neighbor { board: row.key() })
    }
  }

  :free
}

// The other boards on the supply are booting too, and get the time to do so.
fn share_cut(edit state: State, supply: Str, cut_for: Str, edit log: List<Entry>) {
  for name in state.boards.all_with_key(it => it.fed_by, supply).keys() {
    if name == cut_for { continue }
    _ = state.boards.update(name, board => board.share_cut(Neighbor { board: cut_for }, edit log))
  }
}
