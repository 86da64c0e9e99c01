// Tells readers where a guide holds, and flags those that rely on outdated values.
import format { Flat }
import json { Json }
import server/db { Page, Tx }
import server/http { Anyone }
import server/owned
import server/row_ids { Id }
import server/verbs { Verbs }
import ./access { Statistics }
import ./facts { Fact }
import ./guides { Citation, Heading }
import ./items { Statistic }
import ./patches { History }
import ./periods
import ./reading { FactView }
import ./standings { Check, Standing }
import ./timelines
import ./values { Value }
import ./words { Slug }

pub fn add_routes(edit router: http.Router<Text>) {
  router.query("GET /guides/:id/releases", show_releases)
  router.query("GET /patches/:version/guides", list_guides)
}

data PeriodView { first: Text, last: Text, status: Standing }

// `is_outdated` is about the newest patch.
data Releases is Json { is_outdated: Bool, holds_on: List<Text>, periods: List<PeriodView> }

fn show_releases(_: Anyone, edit tx: Tx, id: Int) -> Releases {
  _ = guides.find(edit tx, id)
  citations = guides.citations_of(edit tx, [id])
  history = patches.history(edit tx)

  var facts: CitedFacts = Map()
  timelines.each_of(edit tx, history, cited_statistics(citations), (statistic, timeline) => {
    facts[statistic.id] = timeline.facts
  })

  releases(history, citations, facts)
}

// Each cited statistic's fact on every patch.
type CitedFacts = Map<Id<Statistics>, List<Fact>>

spec fn fact_for(citation: Citation, facts: CitedFacts, patch: Int) -> Fact {
  found = facts.get(citation.statistic.id) else return :unknown
  found.get(patch) else :unknown
}

spec fn is_earned(status: Standing, citations: [Citation], facts: CitedFacts, patch: Int) -> Bool {
  (status is :confirmed) == all_confirmed(citations, facts, patch)
    and (status is :confirmed | :presumed) == all_shown(citations, facts, patch)
    and (status is :outdated) == any_differs(citations, facts, patch)
}

spec fn all_confirmed(citations: [Citation], facts: CitedFacts, patch: Int) -> Bool {
  every citation in citations {
    fact_for(citation, facts, patch) == :confirmed(citation.value)
  }
}

spec fn all_shown(citations: [Citation], facts: CitedFacts, patch: Int) -> Bool {
  every citation in citations {
    fact_for(citation, facts, patch) == :confirmed(citation.value)
      or fact_for(citation, facts, patch) == :presumed(citation.value)
  }
}

spec fn any_differs(citations: [Citation], facts: CitedFacts, patch: Int) -> Bool {
  any citation in citations {
    fact_for(citation, facts, patch) is :confirmed(value) | :presumed(value)
      and value != citation.value
  }
}

fn releases(history: History, citations: [Citation], facts: CitedFacts) -> Releases {
  spec count = history.patches.size

  // Only the newest patch decides the flag, so a guide for today's values never has it.
  claim result.is_outdated == (count > 0 and any_differs(citations, facts, count - 1))
  claim if all_shown(citations, facts, count - 1) { not result.is_outdated }

  // It holds on just those patches where the wiki shows every value that it cites.
  claim result.holds_on
    == range_list(0, count)
      .filter(patch => all_shown(citations, facts, patch))
      .map(patch => history.patches[patch].version)

  spec runs = periods.of(statuses_of(count, citations, facts))
  claim result.periods == runs.map(run => PeriodView {
    first: history.patches[run.first].version,
    last: history.patches[run.last].version,
    status: run.status,
  })

  statuses = statuses_of(history.patches.size, citations, facts)
  Releases {
    is_outdated: statuses.last() is some(:outdated),
    holds_on: history.versions_where(patch => statuses[patch].holds()),
    periods: periods.of(statuses).map(period => PeriodView {
      first: history.version(period.first),
      last: history.version(period.last),
      status: period.status,
    }),
  }
}

fn statuses_of(patch_count: Size, citations: [Citation], facts: CitedFacts) -> List<Standing> {
  claim result.size == patch_count
  claim every patch, status in result { is_earned(status, citations, facts, patch) }

  List.filled_by(patch_count, patch => {
    standings.of(citations.map(citation => Check {
      cited: citation.value,
      fact: of_cited(facts, citation)[patch],
    }))
  })
}

data CheckView {
  item: Text,
  statistic: Text,
  cited: Value,
  fact: Flat<FactView>,
  is_outdated: Bool,
}

data Listed is Json { heading: Flat<Heading>, status: Standing, citations: List<CheckView> }
data GuideList is Json { patch: Text, page: Flat<Page<Listed>> }
data Filter is http.Query { status: Standing? = none }

// The filter applies to each page, so that a request's work is bounded however few guides match.
fn list_guides(
  _: Anyone,
  edit tx: Tx,
  version: Slug,
  filter: Filter,
  paging: owned.Wanted<20>,
) -> GuideList {
  history = patches.history(edit tx)
  patch = history.position(version)
  page = tx.page<Heading>(guides.headings(), "id", paging.page())
  citations = guides.citations_of(edit tx, page.items.map(heading => heading.id))

  var facts = Map<Id<Statistics>, Fact>()
  timelines.each_of(edit tx, history, cited_statistics(citations), (statistic, timeline) => {
    facts[statistic.id] = timeline.facts[patch]
  })

  var items = page.items.map(heading => {
    listed(heading, citations.filter(citation => citation.guide_id == heading.id), facts)
  })

  if filter.status is some(wanted) { items.retain(guide => guide.status == wanted) }
  GuideList { patch: history.version(patch), page: Flat(Page { items, next: page.next }) }
}

spec fn explains(sent: CheckView, citation: Citation, fact: Fact) -> Bool {
  sent.item == citation.statistic.item
    and sent.statistic == citation.statistic.slug
    and sent.cited == citation.value
    and reading.shows(sent.fact.value, fact)
    and sent.is_outdated == (sent.fact.value.value is some(shown) and shown != sent.cited)
}

fn listed(heading: Heading, citations: [Citation], facts: Map<Id<Statistics>, Fact>) -> Listed {
  // Each citation is listed beside its own statistic's fact, and is flagged if that differs.
  claim result.citations.size == citations.size
  claim every at, citation in citations {
    facts.get(citation.statistic.id) is some(fact)
      and explains(result.citations[at], citation, fact)
  }

  // The guide's status follows from what's listed under it.
  claim (result.status is :outdated) == any sent in result.citations { sent.is_outdated }
  claim (result.status is :confirmed) == every sent in result.citations {
    sent.fact.value == FactView { status: :confirmed, value: sent.cited }
  }

  claim (result.status is :confirmed | :presumed)
    == every sent in result.citations { sent.fact.value.value == sent.cited }

  checks =
    citations.map(citation => Check { cited: citation.value, fact: of_cited(facts, citation) })
  Listed {
    heading: Flat(heading),
    status: standings.of(checks),
    citations: List.filled_by(checks.size, at => CheckView {
      item: citations[at].statistic.item,
      statistic: citations[at].statistic.slug,
      cited: checks[at].cited,
      fact: Flat(reading.view(checks[at].fact)),
      is_outdated: checks[at].is_outdated(),
    }),
  }
}

// Each once, though several guides may cite it.
fn cited_statistics(citations: [Citation]) -> List<Statistic> {
  Map.of(citations, citation => (citation.statistic.id, citation.statistic)).values()
}

fn of_cited<T>(found: Map<Id<Statistics>, T>, citation: Citation) -> read T {
  found.get(citation.statistic.id) else panic("every cited statistic has been read")
}
