// Editors report what they found when they tested a statistic on a patch.
import error
import json { Json }
import sql { Row }
import server/db { Page, Tx }
import server/http { Anyone, Created }
import server/owned
import server/row
import server/verbs { Verbs }
import ./access { Editor, Reports }
import ./items
import ./patches
import ./quotas
import ./replies { Added }
import ./values { Value }
import ./words { Note, Slug }

pub fn add_routes(edit router: http.Router<Text>) {
  router.query("GET /items/:item/statistics/:statistic/reports", list_reports)
  router.change("POST /items/:item/statistics/:statistic/reports", add_report)
  router.change("POST /reports/:id/withdraw", withdraw)
}

// Only a standing report counts as a test. The others are kept for the record.
pub type State = standing | withdrawn | overruled
pub State is Row

data Report is Json, Row {
  id: Int,
  patch: Text,
  value: Value,
  state: State,
  note: Text,
  author: Text,
  reported_at: Moment,

  // This is either true or left out.
  patch_removed: Bool?,
}

data Filter is http.Query { patch: Slug? = none }

fn list_reports(
  _: Anyone,
  edit tx: Tx,
  item: Slug,
  statistic: Slug,
  filter: Filter,
  paging: owned.Wanted<100>,
) -> Page<Report> {
  statistic_id = items.find_statistic(edit tx, item, statistic).id
  var reports = access.reports().where("statistic_id = {statistic_id}")
  if filter.patch is some(version) {
    history = patches.history(edit tx)
    reports = reports.where("patch_id = {history.patches[history.position(version)].id}")
  }

  rows: sql.Rows<Report> = """
    select report.id, patch.version as patch, value, state, note, author.name as author, reported_at,
      patch_removed
    from {reports}
    join (
      select id, version, null as patch_removed from {access.patches()}
      union all select id, version, true from {access.removed_patches()}
    ) patch on patch.id = report.patch_id
    join {access.account_names()} author on author.id = report.author_id
    """
  tx.page<Report>(rows, "id", paging.page())
}

data NewReport is Json { patch: Slug, value: Value, note: Note = "" }

fn add_report(
  editor: Editor,
  edit tx: Tx,
  item: Slug,
  statistic: Slug,
  new: NewReport,
) -> Created<Added> {
  statistic_id = items.find_active_statistic(edit tx, item, statistic).id
  patch_id = patches.find(edit tx, new.patch).id
  own = access.own_reports(editor)
  quotas.check_room(
    row.required(tx.one<Int>("select count(*) from {own}")),
    quotas.reports_per_account,
  )

  here = access.reports().where("statistic_id = {statistic_id} and patch_id = {patch_id}")
  check_may_report(editor, edit tx, here, new.value)
  Created(row.required(tx.execute_one<Added>("""
    insert into {own} (statistic_id, patch_id, author_id, value, note)
    values ({statistic_id}, {patch_id}, {access.account_id(editor.id)}, {new.value}, {new.note})
    returning id
    """)))
}

fn withdraw(editor: Editor, edit tx: Tx, id: Int) {
  own = access.own_reports(editor)
  state = tx.one<State>("select state from {own} where id = {id}")
    else fail error.not_found("you have no such report")
  match state {
    :standing => tx.must_change("update {own} set state = 'withdrawn' where id = {id}")
    :withdrawn => {}
    :overruled => fail error.conflict("a moderator has overruled it", code: "overruled")
  }
}

// ## Repeats, and editors who were overruled
//
// Only this code refuses a repeat, since no index could. `here` has all the reports for the new
// one's statistic and patch.

// What an editor has reported here before, apart from what they've withdrawn. The first that
// applies counts.
type Before = same_value | overruled | neither
Before is Row

fn check_may_report(editor: Editor, edit tx: Tx, here: sql.Rows<Reports>, value: Value) {
  own = here.where("author_id = {access.account_id(editor.id)}")
  same = own.where("value = {value} and state <> 'withdrawn'")

  // This looks for no other editor's report, so the usual one is quick however many there are.
  before = row.required(tx.one<Before>("""
    select case
      when exists (select 1 from {same}) then 'same_value'
      when exists (select 1 from {own} where state = 'overruled') then 'overruled'
      else 'neither' end
    """))

  match before {
    :same_value => if not may_send_again(edit tx, here, same) {
      fail error.conflict("you've reported that already", code: "already_reported")
    }
    :overruled => if would_contradict(edit tx, here, value) {
      fail error.conflict(
        "a moderator has overruled you there, so you can only report a value that's standing",
        code: "overruled",
      )
    }
    :neither => {}
  }
}

// Nobody can undo a ruling by sending their report again. But if it only lost to another, they may
// once nothing stands, and then there's nothing for it to contradict.
fn may_send_again(edit tx: Tx, here: sql.Rows<Reports>, same: sql.Rows<Reports>) -> Bool {
  ruled_out = same.where("""
    exists (select 1 from {access.rulings()} where report_id = report.id and verdict = 'overrule')
    """)
  row.required(tx.one<Bool>("""
    select not exists (select 1 from {here} where state = 'standing')
      and not exists (select 1 from {ruled_out})
    """))
}

// Some report stands, and none that does has this value.
fn would_contradict(edit tx: Tx, here: sql.Rows<Reports>, value: Value) -> Bool {
  standing = here.where("state = 'standing'")
  row.required(tx.one<Bool>("""
    select exists (select 1 from {standing})
      and not exists (select 1 from {standing} where value = {value})
    """))
}
