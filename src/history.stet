// The record of every recovery. It's on disk, since it only grows.
import server/store
import ./boot { Stage }
import ./events { Entry, Event, Outcome }

pub data Summary {
  board: Text,
  stage: Stage,
  began_at: Moment,
  ended_at: Moment? = none,
  outcome: Outcome? = none,
}

// The key is a board and an outcome's name, or "open". Either may be "", which stands for any.
pub data SummaryIndexes { filter: store.Index<(Text, Text)> }

pub SummaryIndexes is store.Indexes<Text, Summary> {
  fn add_keys(edit self, _id: Text, summary: Summary) {
    outcome: Text = summary.outcome?.name else "open"
    @filter.add(("", ""))
    @filter.add(("", outcome))
    @filter.add((summary.board, ""))
    @filter.add((summary.board, outcome))
  }
}

pub data Dated { at: Moment, event: Event }

pub type History {
  pub readonly recoveries: store.Table<Text, Summary, store.OnDisk, SummaryIndexes> = store.Table(),
  pub readonly events: store.Table<(Text, Text), Dated, store.OnDisk> = store.Table(),
}

pub History is store.Tables

pub fn History.new() -> History { History {} }

// `id` has to sort after those of the recovery's earlier events.
pub fn History.add(edit self, id: Str, board: Str, entry: Entry, now: Moment) {
  if entry.event is :stalled(sighting) {
    @recoveries.insert(entry.recovery, Summary { board, stage: sighting.stage, began_at: now })
  } else if entry.event is :ended(ending) {
    summary = @recoveries.get(entry.recovery) else panic("a recovery begins before it ends")
    @recoveries.put(entry.recovery, Summary { ..summary, ended_at: now, outcome: ending.outcome })
  }

  @events.insert((entry.recovery, id), Dated { at: now, event: entry.event })
}

// Whether the recovery has gained this event since `earlier`.
pub fn History.has_lately(self, recovery: Str, earlier: History, event: Event) -> Bool {
  gained = @events.count_under(recovery) - earlier.events.count_under(recovery)
  gained > 0
    and @events.all()
      .under(recovery)
      .reversed()
      .limit(gained)
      .values()
      .any(row => row.event == event)
}
