// Reads all that some citations are judged by, on one patch or on many. judging.stet has the rule.
import server/db { Tx }
import server/row_ids { Id }
import ./access { Statistics }
import ./guides { Citation }
import ./judging { Grounds, Side }
import ./patches { History }
import ./timelines

pub data Evidence {
  // Each cited statistic's grounds, on the patches from `first_patch` on.
  grounds: Map<Id<Statistics>, List<Grounds>>,
  first_patch: Size,

  // The citations' sides that a standing report is on too.
  taken: Set<Side>,
}

// Only the grounds on `patch_count` patches are kept, since a page of guides may cite 1,000
// statistics. `history` has to come from the same transaction.
pub fn gather(
  edit tx: Tx,
  history: History,
  citations: [Citation],
  first_patch: Size,
  patch_count: Size,
) -> Evidence {
  // Each is read once, though several guides may cite it.
  cited = Map.of(citations, citation => (citation.statistic.id, citation.statistic)).values()
  var grounds = Map<Id<Statistics>, List<Grounds>>()
  timelines.each_of(edit tx, history, cited, (statistic, timeline) => {
    all = judging.grounds_of(timeline)
    grounds[statistic.id] = copy all[first_patch..first_patch + patch_count]
  })

  sides = citations.flat_map(citation => {
    of_cited(grounds, citation).filter_map(each => judging.side_of(citation, each))
  })

  Evidence { grounds, first_patch, taken: taken_sides(edit tx, history, Set.of(sides)) }
}

pub fn Evidence.grounds_for(self, citation: Citation, patch: Size) -> read Grounds {
  claim @lookup(citation, patch) == some(result)

  of_cited(@grounds, citation)[patch - @first_patch]
}

// The same for claims. It's none for a statistic or a patch that wasn't gathered.
pub spec fn Evidence.lookup(self, citation: Citation, patch: Int) -> Grounds? {
  (try @grounds.get(citation.statistic.id)).get(patch - @first_patch)
}

fn of_cited(grounds: Map<Id<Statistics>, List<Grounds>>, citation: Citation) -> read List<Grounds> {
  grounds.get(citation.statistic.id) else panic("every cited statistic has been read")
}

// Those of `asked` that a standing report has. A timeline can't say, since it only reads two of a
// dispute's values.
fn taken_sides(edit tx: Tx, history: History, asked: Set<Side>) -> Set<Side> {
  if asked.is_empty() { return Set() }

  Set.of(tx.all<Side>("""
    select statistic_id, patch, value
    from unnest(
      {asked.map(side => side.statistic_id)}::bigint[],
      {asked.map(side => side.patch)}::bigint[],
      {asked.map(side => history.patches[side.patch].id)}::bigint[],
      {asked.map(side => side.value)}::text[]) asked (statistic_id, patch, patch_id, value)
    where exists (
      select 1 from {access.reports()}
      where report.statistic_id = asked.statistic_id and report.patch_id = asked.patch_id
        and report.value = asked.value and report.state = 'standing')
    """))
}
