// The game's items, and the statistics that each one has.
import error
import json { Json }
import sql { Row }
import server/db { Page, Tx }
import server/http { Anyone, Created }
import server/owned
import server/row
import server/row_ids { Id }
import server/verbs { Verbs }
import ./access { Editor, Items, Moderator, Statistics }
import ./quotas
import ./words { Name, Slug }

pub fn add_routes(edit router: http.Router<Text>) {
  router.read("GET /items", list_items)
  router.query("GET /items/:item", show_item)
  router.change("POST /items", add_item)
  router.change("PUT /items/:item", rename_item)
  router.change("DELETE /items/:item", remove_item)
  router.change("POST /items/:item/statistics", add_statistic)
  router.change("DELETE /items/:item/statistics/:statistic", remove_statistic)
}

pub data Item is Json, Row { id: Id<Items>, slug: Text, name: Text }
pub data Statistic is Row { id: Id<Statistics>, item: Slug, slug: Slug }

pub fn statistics() -> sql.Rows<Statistic> {
  """
    select statistic.id, item.slug as item, statistic.slug
    from {access.statistics()} join {access.items()} on item.id = statistic.item_id
    """
}

pub fn find_item(edit tx: Tx, slug: Str) -> Item {
  tx.one<Item>("select * from {access.items()} where slug = {slug}")
    else fail error.not_found("there's no such item")
}

pub fn find_statistic(edit tx: Tx, item: Str, slug: Str) -> Statistic {
  tx.one<Statistic>("select * from {statistics()} named where item = {item} and slug = {slug}")
    else fail error.not_found("there's no such item or statistic")
}

pub fn statistics_of(edit tx: Tx, items: [Item]) -> List<Statistic> {
  slugs = items.map(item => item.slug)
  tx.all<Statistic>(
    "select * from {statistics()} named where item = any({slugs}) order by item, slug"
  )
}

pub fn all_statistics(edit tx: Tx) -> List<Statistic> {
  tx.all<Statistic>("select * from {statistics()} named order by item, slug")
}

fn list_items(_: Anyone, paging: owned.Wanted<100>) -> Page<Item> {
  db.page<Item>(access.items(), "slug", paging.page())
}

data ItemPage is Json { slug: Text, name: Text, statistics: List<Text> }

fn show_item(_: Anyone, edit tx: Tx, item: Slug) -> ItemPage {
  found = find_item(edit tx, item)
  statistics = statistics_of(edit tx, [found]).map(statistic => statistic.slug)
  ItemPage { slug: found.slug, name: found.name, statistics }
}

type Slugs = List<Slug> where it.size <= quotas.statistics_per_item
data NewItem is Json { slug: Slug, name: Name, statistics: Slugs = [] }

fn add_item(editor: Editor, edit tx: Tx, new: NewItem) -> Created<Item> {
  items = access.items_to_add(editor)
  quotas.check_room(row.required(tx.one<Int>("select count(*) from {items}")), quotas.items)
  item = tx.execute_one<Item>("""
    insert into {items} (slug, name) values ({new.slug}, {new.name})
    on conflict (slug) do nothing returning *
    """)
    else fail error.conflict("another item has that slug", code: "slug_taken")

  for slug in new.statistics { _ = insert_statistic(editor, edit tx, item, slug) }
  Created(item)
}

data NewName is Json { name: Name }

fn rename_item(moderator: Moderator, edit tx: Tx, item: Slug, new: NewName) {
  items = access.items_to_manage(moderator)
  tx.must_change("update {items} set name = {new.name} where slug = {item}")
}

// Its statistics go with it.
fn remove_item(moderator: Moderator, edit tx: Tx, item: Slug) {
  tx.must_change("delete from {access.items_to_manage(moderator)} where slug = {item}")
}

data NewStatistic is Json { slug: Slug }
data AddedStatistic is Json, Row { id: Id<Statistics>, slug: Text }

fn add_statistic(
  editor: Editor,
  edit tx: Tx,
  item: Slug,
  new: NewStatistic,
) -> Created<AddedStatistic> {
  parent = find_item(edit tx, item)
  Created(insert_statistic(editor, edit tx, parent, new.slug))
}

fn insert_statistic(editor: Editor, edit tx: Tx, item: Item, slug: Str) -> AddedStatistic {
  rows = access.statistics_to_add(editor)
  of_item = row.required(tx.one<Int>("select count(*) from {rows} where item_id = {item.id}"))
  quotas.check_room(of_item, quotas.statistics_per_item)
  quotas.check_room(row.required(tx.one<Int>("select count(*) from {rows}")), quotas.statistics)

  tx.execute_one<AddedStatistic>("""
    insert into {rows} (item_id, slug) values ({item.id}, {slug})
    on conflict (item_id, slug) do nothing returning *
    """)
    else fail error.conflict("the item can only have that statistic once", code: "slug_taken")
}

fn remove_statistic(moderator: Moderator, edit tx: Tx, item: Slug, statistic: Slug) {
  id = find_statistic(edit tx, item, statistic).id
  tx.must_change("delete from {access.statistics_to_manage(moderator)} where id = {id}")
}
