// Reads statistics' timelines. No status is ever stored, so none can be stale.
import sql { Row }
import server/db { Tx }
import server/row_ids { Id }
import ./access { Patches, Statistics }
import ./facts { Change, Test, Timeline }
import ./items { Statistic }
import ./patches { History, Patch }
import ./values { Value }

// What the standing reports say of one statistic on one patch. If they disagree, `rival` is a
// second value. That shows the dispute, so no more are read, however many there are.
data Found is Row {
  statistic_id: Id<Statistics>,
  patch_id: Id<Patches>,
  value: Value,
  rival: Value?,
}

data Noted is Row { statistic_id: Id<Statistics>, patch_id: Id<Patches>, value: Value? }

// This many statistics are read at once, so memory doesn't grow with the size of the wiki.
const batch_size = 50

// Calls `visit` for each of `statistics`, in order. `history` has to come from the same
// transaction.
pub fn each_of(
  edit tx: Tx,
  history: History,
  statistics: [Statistic],
  visit: fn(Statistic, Timeline),
) {
  positions = Positions(history)
  for batch in statistics.chunks(batch_size) {
    ids = batch.map(statistic => statistic.id)

    // The order has Postgres group the rows as it reads an index, which halves the time.
    rows = tx.all<Found>("""
      select statistic_id, patch_id, min(value) as value, nullif(max(value), min(value)) as rival
      from {access.reports()} where statistic_id = any({ids}) and state = 'standing'
      group by statistic_id, patch_id order by statistic_id, patch_id
      """)

    noted = tx.all<Noted>("select * from {access.changes()} where statistic_id = any({ids})")

    var tests = tests_by_statistic(rows, positions)
    var changes = changes_by_statistic(noted, positions)
    for statistic in batch {
      timeline = Timeline(
        history.patches.size,
        tests.get_or_insert(statistic.id, []),
        changes.get_or_insert(statistic.id, []),
      )

      visit(statistic, timeline)
    }
  }
}

// Where each patch comes in the order of release.
type Positions { by_id: Map<Id<Patches>, Size>, patches: ProofOnly<List<Patch>> }
  claim every id, at in @by_id { at < @patches.size and @patches[at].id == id }

fn Positions.new(history: History) -> Positions {
  claim result.patches == history.patches

  Positions {
    by_id: Map.of_pairs(List.filled_by(history.patches.size, at => (history.patches[at].id, at))),
    patches: proof_only(history.patches),
  }
}

spec fn stands_for(test: Test, found: Found, patches: [Patch]) -> Bool {
  (test.value == found.value or some(test.value) == found.rival)
    and test.patch < patches.size
    and patches[test.patch].id == found.patch_id
}

type TestsByStatistic = Map<Id<Statistics>, List<Test>>

spec fn is_counted(value: Value, found: Found, sorted: TestsByStatistic, patches: [Patch]) -> Bool {
  sorted.get(found.statistic_id) is some(tests)
    and any test in tests { test.value == value and stands_for(test, found, patches) }
}

fn tests_by_statistic(rows: [Found], positions: Positions) -> TestsByStatistic {
  // No value is left out.
  claim every found in rows { is_counted(found.value, found, result, positions.patches) }
  claim every found in rows {
    if found.rival is some(rival) { is_counted(rival, found, result, positions.patches) }
  }

  // None counts for another statistic or another patch.
  claim every id, tests in result {
    every test in tests {
      any found in rows {
        found.statistic_id == id and stands_for(test, found, positions.patches)
      }
    }
  }

  var by_statistic: TestsByStatistic = Map()
  for found in rows {
    patch = positions.by_id.get(found.patch_id) else panic("a report's patch is in the history")
    edit tests = by_statistic.get_or_insert(found.statistic_id, [])
    tests.push(Test { patch, value: found.value })
    if found.rival is some(value) { tests.push(Test { patch, value }) }
  }

  by_statistic
}

spec fn is_read_from(change: Change, noted: Noted, patches: [Patch]) -> Bool {
  change.value == noted.value
    and change.patch < patches.size
    and patches[change.patch].id == noted.patch_id
}

type ChangesByStatistic = Map<Id<Statistics>, List<Change>>

fn changes_by_statistic(rows: [Noted], positions: Positions) -> ChangesByStatistic {
  // No change is left out, and none counts for another statistic or another patch.
  claim every noted in rows {
    result.get(noted.statistic_id) is some(changes)
      and any change in changes { is_read_from(change, noted, positions.patches) }
  }

  claim every id, changes in result {
    every change in changes {
      any noted in rows {
        noted.statistic_id == id and is_read_from(change, noted, positions.patches)
      }
    }
  }

  var by_statistic: ChangesByStatistic = Map()
  for noted in rows {
    patch = positions.by_id.get(noted.patch_id) else panic("a change's patch is in the history")
    by_statistic.get_or_insert(noted.statistic_id, []).push(Change { patch, value: noted.value })
  }

  by_statistic
}

pub fn of(edit tx: Tx, history: History, statistic: Statistic) -> Timeline {
  var found: Timeline? = none
  each_of(edit tx, history, [statistic], (_, timeline) => found = timeline)
  found else panic("each statistic is visited")
}
