// Moderators settle contradictions: standing reports that disagree about one statistic on one
// patch. Reports on different patches never contradict each other, since the game may have changed.
import error
import json { Json }
import sql { Row }
import server/db { Page, Tx }
import server/http { Anyone, Created }
import server/owned
import server/row
import server/verbs { Verbs }
import ./access { Editor, Moderator }
import ./items
import ./patches
import ./replies { Added }
import ./reports { State }
import ./values { Value }
import ./words { Reason, Slug }

pub fn add_routes(edit router: http.Router<Text>) {
  router.read("GET /contradictions", list_contradictions)
  router.change("POST /reports/:id/rulings", add_ruling)
  router.query("GET /items/:item/statistics/:statistic/rulings", list_rulings)
}

// The statistic's list of reports has the details.
data Contradiction is Json, Row {
  item: Text,
  statistic: Text,
  patch: Text,
  report_count: Int,
  first_report_id: Int,
}

// Editors see these too, since another test helps a moderator to decide.
fn list_contradictions(_: Editor, paging: owned.Wanted<100>) -> Page<Contradiction> {
  // This doesn't join the active statistics. Until Postgres has sampled their tables it expects
  // just one, and would then group all of the reports again for each.
  rows: sql.Rows<Contradiction> = """
    select item.slug as item, statistic.slug as statistic, patch.version as patch,
      report_count, first_report_id
    from (
      select statistic_id, patch_id, count(*) as report_count, min(id) as first_report_id
      from {access.reports()} where state = 'standing'
      group by statistic_id, patch_id
      having min(value) <> max(value)
        and statistic_id in (select id from {items.active_statistics()} named)) disputed
    join {access.statistics()} on statistic.id = disputed.statistic_id
    join {access.items()} on item.id = statistic.item_id
    join {access.patches()} on patch.id = disputed.patch_id
    """
  db.page<Contradiction>(rows, "first_report_id", paging.page())
}

// To uphold a report overrules all that contradict it, and restores any overruled ones that agree.
// To overrule one leaves the rest alone.
type Verdict = uphold | overrule
Verdict is Row

data NewRuling is Json { verdict: Verdict, reason: Reason }
data Subject is Row { id: Int, statistic_id: Int, patch_id: Int, value: Value, state: State }

fn add_ruling(moderator: Moderator, edit tx: Tx, id: Int, new: NewRuling) -> Created<Added> {
  open = access.reports_to_rule_on(moderator)
  subject = error.found(tx.find<Subject>(access.reports(), id))
  if patches.is_removed(edit tx, subject.patch_id) {
    fail error.conflict("a moderator has removed its patch", code: "patch_removed")
  }

  if subject.state is :withdrawn {
    fail error.conflict("its author has withdrawn it", code: "withdrawn")
  }

  // Reading the end of the record makes overlapping rulings conflict, so that one is run again.
  // They then take effect in the order they're listed, even if they write no report in common.
  _ = tx.one<Int>("select id from {access.rulings()} order by id desc limit 1")

  // Only the reports that change are written, since the patch may have very many that were
  // overruled long ago.
  match new.verdict {
    :overrule =>
      tx.execute("update {open} set state = 'overruled' where id = {id} and state = 'standing'")
    :uphold => tx.execute("""
      update {open} set state = case when value = {subject.value} then 'standing' else 'overruled' end
      where statistic_id = {subject.statistic_id} and patch_id = {subject.patch_id}
        and (value = {subject.value}) <> (state = 'standing')
      """)
  }

  Created(row.required(tx.execute_one<Added>("""
    insert into {access.own_rulings(moderator)} (report_id, moderator_id, verdict, reason)
    values ({id}, {access.account_id(moderator.id)}, {new.verdict}, {new.reason}) returning id
    """)))
}

data Ruling is Json, Row {
  id: Int,
  report_id: Int,
  verdict: Verdict,
  reason: Text,
  moderator: Text,
  ruled_at: Moment,
}

fn list_rulings(
  _: Anyone,
  edit tx: Tx,
  item: Slug,
  statistic: Slug,
  paging: owned.Wanted<100>,
) -> Page<Ruling> {
  statistic_id = items.find_statistic(edit tx, item, statistic).id
  rows: sql.Rows<Ruling> = """
    select ruling.id, report_id, verdict, reason, moderator.name as moderator, ruled_at
    from {access.rulings()}
    join {access.reports()} on report.id = ruling.report_id
    join {access.account_names()} moderator on moderator.id = ruling.moderator_id
    where report.statistic_id = {statistic_id}
    """
  tx.page<Ruling>(rows, "id", paging.page())
}
