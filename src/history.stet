// The record of every recovery. It's on disk, since it only grows.
import server/store
import ./boot { Stage }
import ./events { Entry, Event, Outcome }

pub data Summary {
  board: Text,
  stage: Stage,
  began_at: Moment,
  ended_at: Moment? = none,
  outcome: Outcome? = none,
}

// The key is a board and an outcome's name, or "open". Either may be "", which stands for any.
pub data SummaryIndexes { filter: store.Index<(Text, Text)> }

pub SummaryIndexes is store.Indexes<Text, Summary> {
  fn add_keys(edit self, _id: Text, summary: Summary) {
    outcome: Text = summary.outcome?.name else "open"
    @filter.add(("", ""))
    @filter.add(("", outcome))
    @filter.add((summary.board, ""))
    @filter.add((summary.board, outcome))
  }
}

pub data Dated { at: Moment, event: Event }

pub type History {
  pub readonly recoveries: store.Table<Text, Summary, store.OnDisk, SummaryIndexes> = store.Table(),
  pub readonly events: store.Table<(Text, Text), Dated, store.OnDisk> = store.Table(),
}

pub History is store.Tables

pub fn History.new() -> History { History {} }

// `id` has to sort after those of the recovery's earlier events.
pub fn History.add(edit self, id: Str, board: Str, entry: Entry, now: Moment) {
  if entry.event is :stalled(sighting) {
    @recoveries.insert(entry.recovery, Summary { board, stage: sighting.stage, began_at: now })
  } else if entry.event is :ended(ending) {
    summary = @recoveries.get(entry.recovery) else panic("a recovery begins before it ends")
    @recoveries.put(entry.recovery, Summary { ..summary, ended_at: now, outcome: ending.outcome })
  }

  @events.insert((entry.recovery, id), Dated { at: now, event: entry.event })
}

// Whether the recovery has gained such an event since `earlier`.
pub fn History.has_lately(
  self,
  recovery: Str,
  earlier: History,
  is_wanted: fn(Event) -> Bool,
) -> Bool {
  gained = @events.count_under(recovery) - earlier.events.count_under(recovery)
  gained > 0
    and @events.all()
      .under(recovery)
      .reversed()
      .limit(gained)
      .values()
      .any(row => is_wanted(row.event))
}

// Whether all that was in `earlier` is still here as it was, apart from how recoveries have ended.
pub inline fn History.keeps_all_of(self, earlier: History) -> Bool {
  @events.all_old_rows(earlier.events, _ => false)
    and @recoveries.all_changes(earlier.recoveries, (_, old_summary, new_summary) => {
      was = old_summary else return true
      new_summary is some(summary)
        and was == Summary { ..summary, ended_at: was.ended_at, outcome: was.outcome }
    })
}

// Whether all that's new since `earlier` is dated `now`, and about a recovery that hadn't ended.
pub fn History.only_adds_present(self, earlier: History, now: Moment) -> Bool {
  @events.all_changes(earlier.events, ((recovery, _), _, row) => {
    row?.at == now
      and @recoveries.has(recovery)
      and earlier.recoveries.get(recovery)?.outcome is none
  })
    and @recoveries.all_changes(earlier.recoveries, (id, was, new_summary) => {
      summary = new_summary else return false
      if was?.outcome is not none or (was is none and summary.began_at != now) { return false }
      outcome = summary.outcome else return summary.ended_at is none
      summary.ended_at == now
        and @has_lately(id, earlier, event => event is :ended(ending) and ending.outcome == outcome)
    })
}

// What `keeps_all_of` tests, for proofs.
pub spec fn History.extends(self, earlier: History) -> Bool {
  keeps_events = every key: (Text, Text) {
    earlier.events.row(key) is none or identical(@events.row(key), earlier.events.row(key))
  }

  keeps_summaries = every id: Text {
    if earlier.recoveries.row(id) is some(was) {
      @recoveries.row(id) is some(summary)
        and summary.board == was.board
        and summary.stage == was.stage
        and summary.began_at == was.began_at
    }
  }

  keeps_events and keeps_summaries
}
