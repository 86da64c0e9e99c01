// Moderators retire junk and mistakes, which can't be removed once they have a report. What's
// retired keeps its page and its record, but leaves the lists and takes up no room. items.stet
// reads what's retired.
import error
import json { Json }
import sql
import server/db { Tx }
import server/http
import server/verbs { Verbs }
import ./access { Moderator, Writable }
import ./items { Statistic }
import ./quotas
import ./words { Reason, Slug }

pub fn add_routes(edit router: http.Router<Text>) {
  router.change("POST /items/:item/retire", retire_item)
  router.change("POST /items/:item/reinstate", reinstate_item)
  router.change("POST /items/:item/statistics/:statistic/retire", retire_statistic)
  router.change("POST /items/:item/statistics/:statistic/reinstate", reinstate_statistic)
}

data NewRetirement is Json { reason: Reason }

fn retire_item(moderator: Moderator, edit tx: Tx, item: Slug, new: NewRetirement) {
  found = items.find_item(edit tx, item)
  check_is_uncited(edit tx, items.statistics_not_retired_singly(edit tx, [found]))
  row = access.items_to_manage(moderator).where("id = {found.id}")
  set_retirement(moderator, edit tx, row, new.reason)
}

fn retire_statistic(
  moderator: Moderator,
  edit tx: Tx,
  item: Slug,
  statistic: Slug,
  new: NewRetirement,
) {
  found = items.find_statistic(edit tx, item, statistic)
  check_is_uncited(edit tx, [found])
  row = access.statistics_to_manage(moderator).where("id = {found.id}")
  set_retirement(moderator, edit tx, row, new.reason)
}

// `row` is an item's or a statistic's. If it's retired already, it keeps the first retirement.
fn set_retirement<T: sql.Named>(
  moderator: Moderator,
  edit tx: Tx,
  row: Writable<T>,
  reason: Reason,
) {
  tx.execute("""
    update {row}
    set retired_by = {access.account_id(moderator.id)}, retired_because = {reason}, retired_at = now()
    where retired_at is null
    """)
}

fn check_is_uncited(edit tx: Tx, statistics: [Statistic]) {
  ids = statistics.map(statistic => statistic.id)
  guide_id = tx.one<Int>(
    "select guide_id from {access.citations()} where statistic_id = any({ids}) limit 1"
  ) else return
  fail error.conflict("guide {guide_id} cites it", code: "cited")
}

fn reinstate_item(moderator: Moderator, edit tx: Tx, item: Slug) {
  found = items.find_item(edit tx, item)
  if items.retirement_of_item(edit tx, item) is none { return }

  returning = items.statistics_not_retired_singly(edit tx, [found]).size
  quotas.check_room(items.count_active_items(edit tx), quotas.items)
  items.count_active_statistics(edit tx, item).check_room(adding: returning)
  clear_retirement(edit tx, access.items_to_manage(moderator).where("id = {found.id}"))
}

fn reinstate_statistic(moderator: Moderator, edit tx: Tx, item: Slug, statistic: Slug) {
  found = items.find_statistic(edit tx, item, statistic)
  if items.retirement_of_statistic(edit tx, found) is none { return }

  // If its item is retired, it needs no room until that's reinstated.
  if items.retirement_of_item(edit tx, item) is none {
    items.count_active_statistics(edit tx, item).check_room(adding: 1)
  }

  clear_retirement(edit tx, access.statistics_to_manage(moderator).where("id = {found.id}"))
}

fn clear_retirement<T: sql.Named>(edit tx: Tx, row: Writable<T>) {
  tx.must_change("update {row} set retired_by = null, retired_because = null, retired_at = null")
}
