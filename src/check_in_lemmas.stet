// What follows from the two halves of a check-in.
part of check_in_spec

// A neighbor's cut, before the report or after it, doesn't change that it was taken.
pub proof fn took_report_allows_cuts(now: Moment) {
  claim every first: Board?, second: Board?, third: Board?, vocabulary: Vocabulary, report: Report {
    if is_only_disturbed(first, second, now)
        and took_report(second, third, vocabulary, report, now) {
      took_report(first, third, vocabulary, report, now)
    }
  }

  claim every first: Board?, second: Board?, third: Board?, vocabulary: Vocabulary, report: Report {
    if took_report(first, second, vocabulary, report, now)
        and is_only_disturbed(second, third, now) {
      took_report(first, third, vocabulary, report, now)
    }
  }
}

// A board that two neighbors' cuts reach is left as if one had.
pub proof fn cuts_disturb_once(now: Moment) {
  claim every first: Board?, second: Board?, third: Board? {
    if is_only_disturbed(first, second, now) and is_only_disturbed(second, third, now) {
      is_only_disturbed(first, third, now)
    }
  }
}

// Each board either takes both halves or is only disturbed, and keeps the rules either way.
pub proof fn check_in_keeps_rules(
  before: State,
  after: State,
  messages: [Message],
  reports: [Report],
  agent: Str,
  now: Moment,
) {
  require takes_new_reports(before, after, messages, reports, agent, now)
  require leaves_other_boards(before, after, reports, agent, now)
  claim keeps_board_rules(before, after, agent, now)

  both_halves_keep_rules(now)
  disturbance_keeps_rules(agent, now)
}

proof fn both_halves_keep_rules(now: Moment) {
  claim every was: Board, between: Board?, board: Board, vocabulary: Vocabulary, report: Report {
    every is_forbidden: Bool {
      if took_report(was, between, vocabulary, report, now)
          and took_step(between, board, is_forbidden, now) {
        keeps_rules(was, board, was.setup.agent, is_forbidden, now)
      }
    }
  }
}

proof fn disturbance_keeps_rules(agent: Str, now: Moment) {
  claim every was: Board, board: Board, is_forbidden: Bool {
    if is_only_disturbed(was, board, now) { keeps_rules(was, board, agent, is_forbidden, now) }
  }
}
