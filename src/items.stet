// The game's items, and the statistics that each one has.
import error
import json { Json }
import sql { Row }
import server/db { Page, Tx }
import server/http { Anyone, Created }
import server/owned
import server/row
import server/row_ids { Id }
import server/verbs { Verbs }
import ./access { Editor, Items, Moderator, Statistics }
import ./quotas
import ./words { Name, Slug }

pub fn add_routes(edit router: http.Router<Text>) {
  router.read("GET /items", list_items)
  router.query("GET /items/:item", show_item)
  router.change("POST /items", add_item)
  router.change("PUT /items/:item", rename_item)
  router.change("DELETE /items/:item", remove_item)
  router.change("POST /items/:item/statistics", add_statistic)
  router.change("DELETE /items/:item/statistics/:statistic", remove_statistic)
}

pub data Item is Json, Row { id: Id<Items>, slug: Text, name: Text }
pub data Statistic is Row { id: Id<Statistics>, item: Slug, slug: Slug }

fn join_items(statistics: sql.Rows<Statistics>, items: sql.Rows<Items>) -> sql.Rows<Statistic> {
  """
    select statistic.id, item.slug as item, statistic.slug
    from {statistics} join {items} on item.id = statistic.item_id
    """
}

pub fn statistics() -> sql.Rows<Statistic> { join_items(access.statistics(), access.items()) }

// "Active" means not retired. A statistic is only active while its item is too.
pub fn active_items() -> sql.Rows<Items> { access.items().where("retired_at is null") }

pub fn active_statistics() -> sql.Rows<Statistic> {
  join_items(not_retired_singly(), active_items())
}

fn not_retired_singly() -> sql.Rows<Statistics> { access.statistics().where("retired_at is null") }

pub fn find_item(edit tx: Tx, slug: Str) -> Item {
  tx.one<Item>("select * from {access.items()} where slug = {slug}")
    else fail error.not_found("there's no such item")
}

pub fn find_statistic(edit tx: Tx, item: Str, slug: Str) -> Statistic {
  tx.one<Statistic>("select * from {statistics()} named where item = {item} and slug = {slug}")
    else fail error.not_found("there's no such item or statistic")
}

pub fn find_active_item(edit tx: Tx, slug: Str) -> Item {
  tx.one<Item>("select * from {active_items()} where slug = {slug}") else {
    _ = find_item(edit tx, slug)  // It's a 404 if there's none at all.
    fail error.conflict("a moderator has retired that item", code: "retired")
  }
}

pub fn find_active_statistic(edit tx: Tx, item: Str, slug: Str) -> Statistic {
  tx.one<Statistic>(
    "select * from {active_statistics()} named where item = {item} and slug = {slug}"
  ) else {
    _ = find_statistic(edit tx, item, slug)  // It's a 404 if there's none at all.
    fail error.conflict("a moderator has retired that statistic or its item", code: "retired")
  }
}

// The ids of the active statistics with these items and slugs, in order. The first that's missing,
// retired or repeated decides the refusal.
pub fn find_each_once(
  edit tx: Tx,
  names: [(Str, Str)],
  if_repeated: error.Error,
) -> List<Id<Statistics>> {
  var ids = Set<Id<Statistics>>()
  for (item, slug) in names {
    id = find_active_statistic(edit tx, item, slug).id
    if ids.has(id) { fail if_repeated }
    ids.add(id)
  }

  ids.keys()
}

// These items' statistics that are active, or would be if their item were reinstated.
pub fn statistics_not_retired_singly(edit tx: Tx, items: [Item]) -> List<Statistic> {
  chosen = access.items().where("id = any({items.map(item => item.id)})")
  in_order(edit tx, join_items(not_retired_singly(), chosen))
}

pub fn all_active_statistics(edit tx: Tx) -> List<Statistic> {
  in_order(edit tx, active_statistics())
}

fn in_order(edit tx: Tx, statistics: sql.Rows<Statistic>) -> List<Statistic> {
  tx.all<Statistic>("select * from {statistics} named order by item, slug")
}

pub data Retirement is Json, Row { moderator: Text, reason: Text, retired_at: Moment }

pub fn retirement_of_item(edit tx: Tx, slug: Str) -> Retirement? {
  retirement_in(edit tx, access.items().where("slug = {slug}"))
}

// Its own if it was retired singly, and otherwise its item's.
pub fn retirement_of_statistic(edit tx: Tx, statistic: Statistic) -> Retirement? {
  own = retirement_in(edit tx, access.statistics().where("id = {statistic.id}"))
  own else retirement_of_item(edit tx, statistic.item)
}

// Items and statistics keep a retirement in the same columns.
fn retirement_in<T: sql.Named>(edit tx: Tx, rows: sql.Rows<T>) -> Retirement? {
  tx.one<Retirement>("""
    select moderator.name as moderator, retired_because as reason, retired_at
    from {rows} join {access.account_names()} moderator on moderator.id = retired_by
    """)
}

pub fn count_active_items(edit tx: Tx) -> Int {
  row.required(tx.one<Int>("select count(*) from {active_items()}"))
}

pub data StatisticCounts is Row { of_item: Int, of_wiki: Int }

pub fn count_active_statistics(edit tx: Tx, item: Str) -> StatisticCounts {
  row.required(tx.one<StatisticCounts>("""
    select count(*) filter (where item = {item}) as of_item, count(*) as of_wiki
    from {active_statistics()} named
    """))
}

pub fn StatisticCounts.check_room(self, adding: Size) {
  quotas.check_room(@of_item, quotas.statistics_per_item, adding)
  quotas.check_room(@of_wiki, quotas.statistics, adding)
}

fn list_items(_: Anyone, paging: owned.Wanted<100>) -> Page<Item> {
  db.page<Item>(active_items(), "slug", paging.page())
}

data ItemPage is Json { slug: Text, name: Text, statistics: List<Text>, retired: Retirement? }

fn show_item(_: Anyone, edit tx: Tx, item: Slug) -> ItemPage {
  found = find_item(edit tx, item)
  statistics = statistics_not_retired_singly(edit tx, [found]).map(statistic => statistic.slug)
  ItemPage {
    slug: found.slug,
    name: found.name,
    statistics,
    retired: retirement_of_item(edit tx, item),
  }
}

type Slugs = List<Slug> where it.size <= quotas.statistics_per_item
data NewItem is Json { slug: Slug, name: Name, statistics: Slugs = [] }

fn add_item(editor: Editor, edit tx: Tx, new: NewItem) -> Created<Item> {
  quotas.check_room(count_active_items(edit tx), quotas.items)
  item = tx.execute_one<Item>("""
    insert into {access.items_to_add(editor)} (slug, name) values ({new.slug}, {new.name})
    on conflict (slug) do nothing returning *
    """)
    else fail error.conflict("another item has that slug", code: "slug_taken")

  if not new.statistics.is_empty() { _ = insert_statistics(editor, edit tx, item, new.statistics) }
  Created(item)
}

data NewName is Json { name: Name }

fn rename_item(moderator: Moderator, edit tx: Tx, item: Slug, new: NewName) {
  items = access.items_to_manage(moderator)
  tx.must_change("update {items} set name = {new.name} where slug = {item}")
}

// Its statistics go with it.
fn remove_item(moderator: Moderator, edit tx: Tx, item: Slug) {
  tx.must_change("delete from {access.items_to_manage(moderator)} where slug = {item}")
}

data NewStatistic is Json { slug: Slug }
data AddedStatistic is Json, Row { id: Id<Statistics>, slug: Text }

fn add_statistic(
  editor: Editor,
  edit tx: Tx,
  item: Slug,
  new: NewStatistic,
) -> Created<AddedStatistic> {
  parent = find_active_item(edit tx, item)
  Created(insert_statistics(editor, edit tx, parent, [new.slug])[0])
}

fn insert_statistics(
  editor: Editor,
  edit tx: Tx,
  item: Item,
  slugs: [Slug],
) -> List<AddedStatistic> {
  counts = count_active_statistics(edit tx, item.slug)
  var added = List<AddedStatistic>()
  for slug in slugs {
    counts.check_room(adding: added.size + 1)
    statistic = tx.execute_one<AddedStatistic>("""
      insert into {access.statistics_to_add(editor)} (item_id, slug) values ({item.id}, {slug})
      on conflict (item_id, slug) do nothing returning *
      """)
      else fail error.conflict("the item can only have that statistic once", code: "slug_taken")
    added.push(statistic)
  }

  added
}

fn remove_statistic(moderator: Moderator, edit tx: Tx, item: Slug, statistic: Slug) {
  id = find_statistic(edit tx, item, statistic).id
  tx.must_change("delete from {access.statistics_to_manage(moderator)} where id = {id}")
}
