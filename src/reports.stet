// Editors report what they found when they tested a statistic on a patch.
import error
import json { Json }
import sql { Row }
import server/db { Page, Tx }
import server/http { Anyone, Created }
import server/owned
import server/row
import server/verbs { Verbs }
import ./access { Editor, Reports }
import ./items
import ./patches
import ./quotas
import ./values { Value }
import ./words { Note, Slug }

pub fn add_routes(edit router: http.Router<Text>) {
  router.query("GET /items/:item/statistics/:statistic/reports", list_reports)
  router.change("POST /items/:item/statistics/:statistic/reports", add_report)
  router.change("POST /reports/:id/withdraw", withdraw)
}

// Only a standing report counts as a test. The others are kept for the record.
pub type State = standing | withdrawn | overruled
pub State is Row

data Report is Json, Row {
  id: Int,
  patch: Text,
  value: Value,
  state: State,
  note: Text,
  author: Text,
  reported_at: Moment,

  // This is either true or left out.
  patch_removed: Bool?,
}

data Filter is http.Query { patch: Slug? = none }

fn list_reports(
  _: Anyone,
  edit tx: Tx,
  item: Slug,
  statistic: Slug,
  filter: Filter,
  paging: owned.Wanted<100>,
) -> Page<Report> {
  statistic_id = items.find_statistic(edit tx, item, statistic).id
  var reports = access.reports().where("statistic_id = {statistic_id}")
  if filter.patch is some(version) {
    history = patches.history(edit tx)
    reports = reports.where("patch_id = {history.patches[history.position(version)].id}")
  }

  rows: sql.Rows<Report> = """
    select report.id, patch.version as patch, value, state, note, author.name as author, reported_at,
      patch_removed
    from {reports}
    join (
      select id, version, null as patch_removed from {access.patches()}
      union all select id, version, true from {access.removed_patches()}
    ) patch on patch.id = report.patch_id
    join {access.account_names()} author on author.id = report.author_id
    """
  tx.page<Report>(rows, "id", paging.page())
}

data NewReport is Json { patch: Slug, value: Value, note: Note = "" }
data Added is Json, Row { id: Int }

fn add_report(
  editor: Editor,
  edit tx: Tx,
  item: Slug,
  statistic: Slug,
  new: NewReport,
) -> Created<Added> {
  statistic_id = items.find_active_statistic(edit tx, item, statistic).id
  patch_id = patches.find(edit tx, new.patch).id
  own = access.own_reports(editor)
  quotas.check_room(
    row.required(tx.one<Int>("select count(*) from {own}")),
    quotas.reports_per_account,
  )

  // An overruled report still conflicts, so its author can't undo the ruling by sending it again.
  added = tx.execute_one<Added>("""
    insert into {own} (statistic_id, patch_id, author_id, value, note)
    values ({statistic_id}, {patch_id}, {access.account_id(editor.id)}, {new.value}, {new.note})
    on conflict do nothing returning id
    """)
    else fail error.conflict("you've reported that already", code: "already_reported")

  earlier = access.reports()
    .where("statistic_id = {statistic_id} and patch_id = {patch_id} and id <> {added.id}")
  check_respects_rulings(editor, edit tx, earlier, new.value)
  Created(added)
}

// An editor who's overruled among these reports has to agree with one that stands, if any does.
fn check_respects_rulings(editor: Editor, edit tx: Tx, earlier: sql.Rows<Reports>, value: Value) {
  is_overruled = row.required(tx.one<Bool>("""
    select exists (
      select 1 from {earlier} where author_id = {access.account_id(editor.id)} and state = 'overruled')
    """))
  if not is_overruled { return }

  standing = earlier.where("state = 'standing'")
  stands_alone = row.required(tx.one<Bool>("""
    select exists (select 1 from {standing}) and not exists (select 1 from {standing} where value = {value})
    """))
  if stands_alone {
    fail error.conflict(
      "a moderator has overruled you there, so you can only report a value that's standing",
      code: "overruled",
    )
  }
}

fn withdraw(editor: Editor, edit tx: Tx, id: Int) {
  own = access.own_reports(editor)
  state = tx.one<State>("select state from {own} where id = {id}")
    else fail error.not_found("you have no such report")
  match state {
    :standing => tx.must_change("update {own} set state = 'withdrawn' where id = {id}")
    :withdrawn => {}
    :overruled => fail error.conflict("a moderator has overruled it", code: "overruled")
  }
}
