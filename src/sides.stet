// Finds out whether a value is one of those in a dispute. A timeline can't say, since it only reads
// two of them.
import server/db { Tx }
import ./access
import ./judging { Side }
import ./patches { History }

// Those of `asked` that a standing report has. `history` has to come from the same transaction.
pub fn taken(edit tx: Tx, history: History, asked: Set<Side>) -> Set<Side> {
  if asked.is_empty() { return Set() }

  Set.of(tx.all<Side>("""
    select statistic_id, patch, value
    from unnest(
      {asked.map(side => side.statistic_id)}::bigint[],
      {asked.map(side => side.patch)}::bigint[],
      {asked.map(side => history.patches[side.patch].id)}::bigint[],
      {asked.map(side => side.value)}::text[]) asked (statistic_id, patch, patch_id, value)
    where exists (
      select 1 from {access.reports()}
      where report.statistic_id = asked.statistic_id and report.patch_id = asked.patch_id
        and report.value = asked.value and report.state = 'standing')
    """))
}
