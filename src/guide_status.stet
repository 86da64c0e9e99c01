// Tells readers where a guide holds, and flags those that rely on outdated values.
import format { Flat }
import json { Json }
import server/db { Page, Tx }
import server/http { Anyone }
import server/owned
import server/row_ids { Id }
import server/verbs { Verbs }
import ./access { Statistics }
import ./facts { Change, Entry, Fact, Test, Timeline }
import ./guides { Citation, Heading }
import ./items { Statistic }
import ./patches { History }
import ./periods
import ./reading { ChangeView, FactView }
import ./sides { Side }
import ./standings { Check, Standing }
import ./timelines
import ./values { Value }
import ./words { Slug }

pub fn add_routes(edit router: http.Router<Text>) {
  router.query("GET /guides/:id/releases", show_releases)
  router.query("GET /patches/:version/guides", list_guides)
}

data PeriodView { first: Text, last: Text, status: Standing }

// `is_outdated` is about the newest patch that's out.
data Releases is Json { is_outdated: Bool, holds_on: List<Text>, periods: List<PeriodView> }

fn show_releases(_: Anyone, edit tx: Tx, id: Int) -> Releases {
  _ = guides.find(edit tx, id)
  citations = guides.citations_of(edit tx, [id])
  history = patches.history(edit tx)

  var facts: CitedFacts = Map()
  timelines.each_of(edit tx, history, cited_statistics(citations), (statistic, timeline) => {
    facts[statistic.id] = timeline.entries()
  })

  asked = citations.flat_map(citation => {
    of_cited(facts, citation).filter_map(entry => side_of(citation, entry))
  })

  releases(history, citations, facts, sides.taken(edit tx, history, Set.of(asked)))
}

// The side that a citation is on, if a dispute speaks for the patch.
fn side_of(citation: Citation, entry: Entry) -> Side? {
  Side { statistic_id: citation.statistic.id, patch: try entry.dispute, value: citation.value }
}

// `taken` has the citations' sides that a standing report is on too.
fn check_of(citation: Citation, entry: Entry, taken: Set<Side>) -> Check {
  is_on_no_side = side_of(citation, entry) is some(side) and not taken.has(side)
  is_refuted = match entry.change {
    none => is_on_no_side
    some(change) => match change.value {
      some(announced) => announced != citation.value
      none => entry.follows_announcement or entry.without_notes is not :unknown or is_on_no_side
    }
  }

  Check { cited: citation.value, fact: entry.fact, is_refuted }
}

// The wiki shows another value, or it shows none because of a change that the citation hasn't
// followed, or of a dispute where nobody found this one.
spec fn is_wrong(citation: Citation, entry: Entry, taken: Set<Side>) -> Bool {
  if entry.fact is :confirmed(value) | :presumed(value) { return value != citation.value }
  change = entry.change else return is_missing_from_dispute(citation, entry, taken)
  if change.value is some(announced) { return announced != citation.value }

  // With no value announced, only a citation that would be unknown anyway is spared, and none is
  // after an announced value that's still to be tested.
  if entry.follows_announcement { return true }
  not (entry.without_notes is :unknown and not is_missing_from_dispute(citation, entry, taken))
}

spec fn is_missing_from_dispute(citation: Citation, entry: Entry, taken: Set<Side>) -> Bool {
  entry.dispute is some(patch)
    and not taken.has(Side { statistic_id: citation.statistic.id, patch, value: citation.value })
}

// Whatever the rule is, a citation is flagged on a patch where every tester found it wrong.
pub proof fn found_wrong_is_flagged(
  patch_count: Size,
  tests: [Test],
  changes: [Change],
  patch: Size,
  citation: Citation,
  taken: Set<Side>,
) {
  require tests.all(test => test.patch < patch_count)
  require changes.all(change => change.patch < patch_count)
  require any test in tests { test.patch == patch }
  require every test in tests { test.patch != patch or test.value != citation.value }
  require not taken.has(Side { statistic_id: citation.statistic.id, patch, value: citation.value })

  spec entry = Timeline(patch_count, tests, changes).entries()[patch]
  claim check_of(citation, entry, taken).is_outdated()
}

// Nor do notes have any say on a patch that's been tested.
pub proof fn tests_outrank_notes(
  patch_count: Size,
  tests: [Test],
  changes: [Change],
  patch: Size,
  citation: Citation,
  taken: Set<Side>,
) {
  require tests.all(test => test.patch < patch_count)
  require changes.all(change => change.patch < patch_count)
  require any test in tests { test.patch == patch }
  claim check_of(citation, Timeline(patch_count, tests, changes).entries()[patch], taken)
    == check_of(citation, Timeline(patch_count, tests, []).entries()[patch], taken)
}

// After the last test, a further change with no value never takes a flag away, on any patch.
pub proof fn a_change_with_no_value_keeps_flags(
  patch_count: Size,
  tests: [Test],
  changes: [Change],
  further: Change,
  with_further: [Change],
  patch: Size,
  citation: Citation,
  taken: Set<Side>,
) {
  require patch < patch_count and further.patch < patch_count and further.value is none
  require tests.all(test => test.patch < further.patch)
  require changes.all(change => change.patch < patch_count and change.patch != further.patch)
  require with_further == changes + [further]

  // A patch notes at most one change to a statistic.
  require every a in changes {
    every b in changes { a.patch != b.patch or a == b }
  }

  spec before = Timeline(patch_count, tests, changes)
  spec after = Timeline(patch_count, tests, with_further)
  claim if check_of(citation, before.entries()[patch], taken).is_outdated() {
    check_of(citation, after.entries()[patch], taken).is_outdated()
  }

  prove after.findings == before.findings and after.without_notes == before.without_notes
  prove every at in 0..patch_count {
    if before.noted[at] is not none { after.noted[at] == before.noted[at] }
  }

  prove after.speaking[patch] == before.speaking[patch] or after.speaking[patch] == further
  prove after.entries()[patch].dispute == before.entries()[patch].dispute
  prove if before.entries()[patch].follows_announcement {
    after.entries()[patch].follows_announcement
  }

  prove if before.speaking[patch] is some(change)
      and change.value is not none
      and after.speaking[patch] == further {
    change.patch < patch
      and after.noted[change.patch] == change
      and (every later in change.patch..patch_count { after.findings[later] is :untested })
      and after.entries()[patch].follows_announcement
  }
}

// Each cited statistic's entry on every patch.
type CitedFacts = Map<Id<Statistics>, List<Entry>>

spec fn entry_for(citation: Citation, facts: CitedFacts, patch: Int) -> Entry {
  blank = Entry {
    fact: :unknown,
    without_notes: :unknown,
    dispute: none,
    change: none,
    follows_announcement: false,
  }

  found = facts.get(citation.statistic.id) else return blank
  found.get(patch) else blank
}

spec fn fact_for(citation: Citation, facts: CitedFacts, patch: Int) -> Fact {
  entry_for(citation, facts, patch).fact
}

spec fn is_earned(
  status: Standing,
  citations: [Citation],
  facts: CitedFacts,
  taken: Set<Side>,
  patch: Int,
) -> Bool {
  (status is :confirmed) == all_confirmed(citations, facts, patch)
    and (status is :confirmed | :presumed) == all_shown(citations, facts, patch)
    and (status is :outdated) == any_wrong(citations, facts, taken, patch)
}

spec fn all_confirmed(citations: [Citation], facts: CitedFacts, patch: Int) -> Bool {
  every citation in citations {
    fact_for(citation, facts, patch) == :confirmed(citation.value)
  }
}

spec fn all_shown(citations: [Citation], facts: CitedFacts, patch: Int) -> Bool {
  every citation in citations {
    fact_for(citation, facts, patch) == :confirmed(citation.value)
      or fact_for(citation, facts, patch) == :presumed(citation.value)
  }
}

spec fn any_wrong(citations: [Citation], facts: CitedFacts, taken: Set<Side>, patch: Int) -> Bool {
  any citation in citations { is_wrong(citation, entry_for(citation, facts, patch), taken) }
}

fn releases(
  history: History,
  citations: [Citation],
  facts: CitedFacts,
  taken: Set<Side>,
) -> Releases {
  spec count = history.patches.size
  spec latest = history.out_count() - 1

  // Only the newest patch that's out decides the flag, so a guide for today's values never has it.
  claim result.is_outdated == (latest >= 0 and any_wrong(citations, facts, taken, latest))
  claim if all_shown(citations, facts, latest) { not result.is_outdated }

  // It holds on just those patches where the wiki shows every value that it cites.
  claim result.holds_on
    == range_list(0, count)
      .filter(patch => all_shown(citations, facts, patch))
      .map(patch => history.patches[patch].version)

  spec runs = periods.of(statuses_of(count, citations, facts, taken))
  claim result.periods == runs.map(run => PeriodView {
    first: history.patches[run.first].version,
    last: history.patches[run.last].version,
    status: run.status,
  })

  statuses = statuses_of(history.patches.size, citations, facts, taken)
  Releases {
    is_outdated: statuses[..history.out_count()].last() is some(:outdated),
    holds_on: history.versions_where(patch => statuses[patch].holds()),
    periods: periods.of(statuses).map(period => PeriodView {
      first: history.version(period.first),
      last: history.version(period.last),
      status: period.status,
    }),
  }
}

fn statuses_of(
  patch_count: Size,
  citations: [Citation],
  facts: CitedFacts,
  taken: Set<Side>,
) -> List<Standing> {
  claim result.size == patch_count
  claim every patch, status in result { is_earned(status, citations, facts, taken, patch) }

  List.filled_by(patch_count, patch => {
    standings.of(
      citations.map(citation => check_of(citation, of_cited(facts, citation)[patch], taken))
    )
  })
}

data CheckView {
  item: Text,
  statistic: Text,
  cited: Value,
  fact: Flat<FactView>,
  noted: ChangeView?,
  is_outdated: Bool,
}

data Listed is Json { heading: Flat<Heading>, status: Standing, citations: List<CheckView> }
data GuideList is Json { patch: Text, page: Flat<Page<Listed>> }
data Filter is http.Query { status: Standing? = none }

// The filter applies to each page, so that a request's work is bounded however few guides match.
fn list_guides(
  _: Anyone,
  edit tx: Tx,
  version: Slug,
  filter: Filter,
  paging: owned.Wanted<20>,
) -> GuideList {
  history = patches.history(edit tx)
  patch = history.position(version)
  page = tx.page<Heading>(guides.headings(), "id", paging.page())
  citations = guides.citations_of(edit tx, page.items.map(heading => heading.id))

  var facts = Map<Id<Statistics>, Entry>()
  timelines.each_of(edit tx, history, cited_statistics(citations), (statistic, timeline) => {
    facts[statistic.id] = timeline.entries()[patch]
  })

  asked = citations.filter_map(citation => side_of(citation, of_cited(facts, citation)))
  taken = sides.taken(edit tx, history, Set.of(asked))
  var items = page.items.map(heading => {
    own = citations.filter(citation => citation.guide_id == heading.id)
    listed(history, heading, own, facts, taken)
  })

  if filter.status is some(wanted) { items.retain(guide => guide.status == wanted) }
  GuideList { patch: history.version(patch), page: Flat(Page { items, next: page.next }) }
}

spec fn explains(sent: CheckView, citation: Citation, entry: Entry, taken: Set<Side>) -> Bool {
  sent.item == citation.statistic.item
    and sent.statistic == citation.statistic.slug
    and sent.cited == citation.value
    and reading.shows(sent.fact.value, entry.fact)
    and sent.is_outdated == is_wrong(citation, entry, taken)
}

fn listed(
  history: History,
  heading: Heading,
  citations: [Citation],
  facts: Map<Id<Statistics>, Entry>,
  taken: Set<Side>,
) -> Listed {
  // Each citation is listed beside its own statistic's fact and change, and is flagged if it's
  // wrong.
  claim result.citations.size == citations.size
  claim every at, citation in citations {
    facts.get(citation.statistic.id) is some(entry)
      and explains(result.citations[at], citation, entry, taken)
      and reading.shows_change(result.citations[at].noted, entry.change, history)
  }

  // The guide's status follows from what's listed under it.
  claim (result.status is :outdated) == any sent in result.citations { sent.is_outdated }
  claim (result.status is :confirmed) == every sent in result.citations {
    sent.fact.value == FactView { status: :confirmed, value: sent.cited }
  }

  claim (result.status is :confirmed | :presumed)
    == every sent in result.citations { sent.fact.value.value == sent.cited }

  checks = citations.map(citation => check_of(citation, of_cited(facts, citation), taken))
  Listed {
    heading: Flat(heading),
    status: standings.of(checks),
    citations: List.filled_by(checks.size, at => CheckView {
      item: citations[at].statistic.item,
      statistic: citations[at].statistic.slug,
      cited: checks[at].cited,
      fact: Flat(reading.view(checks[at].fact)),
      noted: reading.change_view(of_cited(facts, citations[at]).change, history),
      is_outdated: checks[at].is_outdated(),
    }),
  }
}

// Each once, though several guides may cite it.
fn cited_statistics(citations: [Citation]) -> List<Statistic> {
  Map.of(citations, citation => (citation.statistic.id, citation.statistic)).values()
}

fn of_cited<T>(found: Map<Id<Statistics>, T>, citation: Citation) -> read T {
  found.get(citation.statistic.id) else panic("every cited statistic has been read")
}
