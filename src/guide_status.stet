// Tells readers where a guide holds, and flags those that rely on outdated values.
import format { Flat }
import json { Json }
import server/db { Page, Tx }
import server/http { Anyone }
import server/owned
import server/row_ids { Id }
import server/verbs { Verbs }
import ./access { Statistics }
import ./facts { Fact }
import ./guides { Citation, Heading }
import ./items { Statistic }
import ./judging { Grounds, GuideStatus, Side, is_wrong, judge }
import ./patches { History }
import ./periods
import ./reading { ChangeView, FactView }
import ./sides
import ./timelines
import ./values { Value }
import ./words { Slug }

pub fn add_routes(edit router: http.Router<Text>) {
  router.query("GET /guides/:id/releases", show_releases)
  router.query("GET /patches/:version/guides", list_guides)
}

data PeriodView { first: Text, last: Text, status: GuideStatus }

// `is_outdated` is about the newest patch that's out.
data Releases is Json { is_outdated: Bool, holds_on: List<Text>, periods: List<PeriodView> }

fn show_releases(_: Anyone, edit tx: Tx, id: Int) -> Releases {
  _ = guides.find(edit tx, id)
  citations = guides.citations_of(edit tx, [id])
  history = patches.history(edit tx)

  var facts: CitedFacts = Map()
  timelines.each_of(edit tx, history, cited_statistics(citations), (statistic, timeline) => {
    facts[statistic.id] = judging.grounds_of(timeline)
  })

  asked = citations.flat_map(citation => {
    of_cited(facts, citation).filter_map(grounds => judging.side_of(citation, grounds))
  })

  releases(history, citations, facts, sides.taken(edit tx, history, Set.of(asked)))
}

// Each cited statistic's grounds on every patch.
type CitedFacts = Map<Id<Statistics>, List<Grounds>>

spec fn grounds_for(citation: Citation, facts: CitedFacts, patch: Int) -> Grounds {
  blank = Grounds {
    fact: :unknown,
    without_notes: :unknown,
    dispute: none,
    change: none,
    has_untested_announcement: false,
  }

  found = facts.get(citation.statistic.id) else return blank
  found.get(patch) else blank
}

spec fn fact_for(citation: Citation, facts: CitedFacts, patch: Int) -> Fact {
  grounds_for(citation, facts, patch).fact
}

spec fn is_earned(
  status: GuideStatus,
  citations: [Citation],
  facts: CitedFacts,
  taken: Set<Side>,
  patch: Int,
) -> Bool {
  (status is :confirmed) == all_confirmed(citations, facts, patch)
    and (status is :confirmed | :presumed) == all_shown(citations, facts, patch)
    and (status is :outdated) == any_wrong(citations, facts, taken, patch)
}

spec fn all_confirmed(citations: [Citation], facts: CitedFacts, patch: Int) -> Bool {
  every citation in citations {
    fact_for(citation, facts, patch) == :confirmed(citation.value)
  }
}

spec fn all_shown(citations: [Citation], facts: CitedFacts, patch: Int) -> Bool {
  every citation in citations {
    fact_for(citation, facts, patch) == :confirmed(citation.value)
      or fact_for(citation, facts, patch) == :presumed(citation.value)
  }
}

spec fn any_wrong(citations: [Citation], facts: CitedFacts, taken: Set<Side>, patch: Int) -> Bool {
  any citation in citations {
    is_wrong(citation, grounds_for(citation, facts, patch), taken)
  }
}

fn releases(
  history: History,
  citations: [Citation],
  facts: CitedFacts,
  taken: Set<Side>,
) -> Releases {
  spec count = history.patches.size
  spec latest = history.out_count() - 1

  // Only the newest patch that's out decides the flag, so a guide for today's values never has it.
  claim result.is_outdated == (latest >= 0 and any_wrong(citations, facts, taken, latest))
  claim if all_shown(citations, facts, latest) { not result.is_outdated }

  // It holds on just those patches where the wiki shows every value that it cites.
  claim result.holds_on
    == range_list(0, count)
      .filter(patch => all_shown(citations, facts, patch))
      .map(patch => history.patches[patch].version)

  spec runs = periods.of(statuses_of(count, citations, facts, taken))
  claim result.periods == runs.map(run => PeriodView {
    first: history.patches[run.first].version,
    last: history.patches[run.last].version,
    status: run.status,
  })

  statuses = statuses_of(history.patches.size, citations, facts, taken)
  Releases {
    is_outdated: statuses[..history.out_count()].last() is some(:outdated),
    holds_on: history.versions_where(patch => statuses[patch].holds()),
    periods: periods.of(statuses).map(period => PeriodView {
      first: history.version(period.first),
      last: history.version(period.last),
      status: period.status,
    }),
  }
}

fn statuses_of(
  patch_count: Size,
  citations: [Citation],
  facts: CitedFacts,
  taken: Set<Side>,
) -> List<GuideStatus> {
  claim result.size == patch_count
  claim every patch, status in result { is_earned(status, citations, facts, taken, patch) }

  List.filled_by(patch_count, patch => {
    judging.weakest(
      citations.map(citation => judge(citation, of_cited(facts, citation)[patch], taken))
    )
  })
}

data CitationView {
  item: Text,
  statistic: Text,
  cited: Value,
  fact: Flat<FactView>,
  noted: ChangeView?,
  is_outdated: Bool,
}

data Listed is Json { heading: Flat<Heading>, status: GuideStatus, citations: List<CitationView> }
data GuideList is Json { patch: Text, page: Flat<Page<Listed>> }
data Filter is http.Query { status: GuideStatus? = none }

// The filter applies to each page, so that a request's work is bounded however few guides match.
fn list_guides(
  _: Anyone,
  edit tx: Tx,
  version: Slug,
  filter: Filter,
  paging: owned.Wanted<20>,
) -> GuideList {
  history = patches.history(edit tx)
  patch = history.position(version)
  page = tx.page<Heading>(guides.headings(), "id", paging.page())
  citations = guides.citations_of(edit tx, page.items.map(heading => heading.id))

  var facts = Map<Id<Statistics>, Grounds>()
  timelines.each_of(edit tx, history, cited_statistics(citations), (statistic, timeline) => {
    facts[statistic.id] = judging.grounds_of(timeline)[patch]
  })

  asked = citations.filter_map(citation => judging.side_of(citation, of_cited(facts, citation)))
  taken = sides.taken(edit tx, history, Set.of(asked))
  var items = page.items.map(heading => {
    own = citations.filter(citation => citation.guide_id == heading.id)
    listed(history, heading, own, facts, taken)
  })

  if filter.status is some(wanted) { items.retain(guide => guide.status == wanted) }
  GuideList { patch: history.version(patch), page: Flat(Page { items, next: page.next }) }
}

spec fn explains(
  sent: CitationView,
  citation: Citation,
  grounds: Grounds,
  taken: Set<Side>,
) -> Bool {
  sent.item == citation.statistic.item
    and sent.statistic == citation.statistic.slug
    and sent.cited == citation.value
    and reading.shows(sent.fact.value, grounds.fact)
    and sent.is_outdated == is_wrong(citation, grounds, taken)
}

fn listed(
  history: History,
  heading: Heading,
  citations: [Citation],
  facts: Map<Id<Statistics>, Grounds>,
  taken: Set<Side>,
) -> Listed {
  // Each citation is listed beside its own statistic's fact and change, and is flagged if it's
  // wrong.
  claim result.citations.size == citations.size
  claim every at, citation in citations {
    facts.get(citation.statistic.id) is some(grounds)
      and explains(result.citations[at], citation, grounds, taken)
      and reading.shows_change(result.citations[at].noted, grounds.change, history)
  }

  // The guide's status follows from what's listed under it.
  claim (result.status is :outdated) == any sent in result.citations { sent.is_outdated }
  claim (result.status is :confirmed) == every sent in result.citations {
    sent.fact.value == FactView { status: :confirmed, value: sent.cited }
  }

  claim (result.status is :confirmed | :presumed)
    == every sent in result.citations { sent.fact.value.value == sent.cited }

  statuses = citations.map(citation => judge(citation, of_cited(facts, citation), taken))
  Listed {
    heading: Flat(heading),
    status: judging.weakest(statuses),
    citations: List.filled_by(citations.size, at => CitationView {
      item: citations[at].statistic.item,
      statistic: citations[at].statistic.slug,
      cited: citations[at].value,
      fact: Flat(reading.view(of_cited(facts, citations[at]).fact)),
      noted: reading.change_view(of_cited(facts, citations[at]).change, history),
      is_outdated: statuses[at] is :outdated,
    }),
  }
}

// Each once, though several guides may cite it.
fn cited_statistics(citations: [Citation]) -> List<Statistic> {
  Map.of(citations, citation => (citation.statistic.id, citation.statistic)).values()
}

fn of_cited<T>(found: Map<Id<Statistics>, T>, citation: Citation) -> read T {
  found.get(citation.statistic.id) else panic("every cited statistic has been read")
}
