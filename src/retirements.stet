// Moderators retire junk and mistakes, which can't be removed once they have a report. What's
// retired keeps its page and its record, but leaves the lists and takes up no room.
import error
import json { Json }
import sql { Row }
import server/db { Tx }
import server/http
import server/verbs { Verbs }
import ./access { Moderator, Statistics }
import ./items { Item, Statistic }
import ./quotas
import ./words { Reason, Slug }

pub fn add_routes(edit router: http.Router<Text>) {
  router.change("POST /items/:item/retire", retire_item)
  router.change("POST /items/:item/reinstate", reinstate_item)
  router.change("POST /items/:item/statistics/:statistic/retire", retire_statistic)
  router.change("POST /items/:item/statistics/:statistic/reinstate", reinstate_statistic)
}

pub data Retirement is Json, Row { moderator: Text, reason: Text, retired_at: Moment }

pub fn of_item(edit tx: Tx, slug: Str) -> Retirement? {
  tx.one<Retirement>("""
    select moderator.name as moderator, retired_because as reason, retired_at
    from {access.items()} join {access.account_names()} moderator on moderator.id = item.retired_by
    where slug = {slug}
    """)
}

// Its own if it was retired singly, and otherwise its item's.
pub fn of_statistic(edit tx: Tx, statistic: Statistic) -> Retirement? {
  own = tx.one<Retirement>("""
    select moderator.name as moderator, retired_because as reason, retired_at
    from {access.statistics()}
    join {access.account_names()} moderator on moderator.id = statistic.retired_by
    where statistic.id = {statistic.id}
    """)
  own else of_item(edit tx, statistic.item)
}

data NewRetirement is Json { reason: Reason }

fn retire_item(moderator: Moderator, edit tx: Tx, item: Slug, new: NewRetirement) {
  found = items.find_item(edit tx, item)
  check_is_uncited(edit tx, items.statistics_not_retired_singly(edit tx, [found]))
  tx.execute("""
    update {access.items_to_manage(moderator)}
    set retired_by = {access.account_id(moderator.id)}, retired_because = {new.reason},
      retired_at = now()
    where id = {found.id} and retired_at is null
    """)
}

fn retire_statistic(
  moderator: Moderator,
  edit tx: Tx,
  item: Slug,
  statistic: Slug,
  new: NewRetirement,
) {
  found = items.find_statistic(edit tx, item, statistic)
  check_is_uncited(edit tx, [found])
  tx.execute("""
    update {access.statistics_to_manage(moderator)}
    set retired_by = {access.account_id(moderator.id)}, retired_because = {new.reason},
      retired_at = now()
    where id = {found.id} and retired_at is null
    """)
}

fn check_is_uncited(edit tx: Tx, statistics: [Statistic]) {
  ids = statistics.map(statistic => statistic.id)
  guide_id = tx.one<Int>(
    "select guide_id from {access.citations()} where statistic_id = any({ids}) limit 1"
  ) else return
  fail error.conflict("guide {guide_id} cites it", code: "cited")
}

fn reinstate_item(moderator: Moderator, edit tx: Tx, item: Slug) {
  found = items.find_item(edit tx, item)
  if of_item(edit tx, item) is none { return }

  returning = items.statistics_not_retired_singly(edit tx, [found]).size
  quotas.check_room(items.count_active_items(edit tx), quotas.items)
  items.count_active_statistics(edit tx, item).check_room(adding: returning)
  tx.must_change("""
    update {access.items_to_manage(moderator)}
    set retired_by = null, retired_because = null, retired_at = null where id = {found.id}
    """)
}

fn reinstate_statistic(moderator: Moderator, edit tx: Tx, item: Slug, statistic: Slug) {
  found = items.find_statistic(edit tx, item, statistic)
  if of_statistic(edit tx, found) is none { return }

  // If its item is retired, it needs no room until that's reinstated.
  if of_item(edit tx, item) is none {
    items.count_active_statistics(edit tx, item).check_room(adding: 1)
  }

  tx.must_change("""
    update {access.statistics_to_manage(moderator)}
    set retired_by = null, retired_because = null, retired_at = null where id = {found.id}
    """)
}
