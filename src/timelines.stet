// Reads statistics' timelines. No status is ever stored, so none can be stale.
import sql { Row }
import server/db { Tx }
import server/row_ids { Id }
import ./access { Patches, Statistics }
import ./facts { Test, Timeline }
import ./items { Statistic }
import ./patches { History }
import ./values { Value }

data Found is Row { statistic_id: Id<Statistics>, patch_id: Id<Patches>, value: Value }

// This many statistics are read at once, so memory doesn't grow with the size of the wiki.
const batch_size = 50

// Calls `visit` for each of `statistics`, in order. `history` has to come from the same
// transaction.
pub fn each_of(
  edit tx: Tx,
  history: History,
  statistics: [Statistic],
  visit: fn(Statistic, Timeline),
) {
  positions = Map.of_pairs(List.filled_by(history.patches.size, at => (history.patches[at].id, at)))
  for batch in statistics.chunks(batch_size) {
    ids = batch.map(statistic => statistic.id)
    rows = tx.all<Found>("""
      select distinct statistic_id, patch_id, value from {access.reports()}
      where statistic_id = any({ids}) and state = 'standing'
      """)

    var tests = Map<Id<Statistics>, List<Test>>()
    for found in rows {
      patch = positions.get(found.patch_id) else panic("a report's patch is in the history")
      tests.get_or_insert(found.statistic_id, []).push(Test { patch, value: found.value })
    }

    for statistic in batch {
      visit(statistic, Timeline(history.patches.size, tests.get_or_insert(statistic.id, [])))
    }
  }
}

pub fn of(edit tx: Tx, history: History, statistic: Statistic) -> Timeline {
  var found: Timeline? = none
  each_of(edit tx, history, [statistic], (_, timeline) => found = timeline)
  found else panic("each statistic is visited")
}
