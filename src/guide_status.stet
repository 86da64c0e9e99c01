// Tells readers where a guide holds, and flags those that rely on outdated values.
import format { Flat }
import json { Json }
import server/db { Page, Tx }
import server/http { Anyone }
import server/owned
import server/row_ids { Id }
import server/verbs { Verbs }
import ./access { Statistics }
import ./facts { Fact }
import ./guides { Citation, Heading }
import ./items { Statistic }
import ./patches
import ./periods
import ./reading { FactView }
import ./standings { Check, Standing }
import ./timelines
import ./values { Value }
import ./words { Slug }

pub fn add_routes(edit router: http.Router<Text>) {
  router.query("GET /guides/:id/releases", show_releases)
  router.query("GET /patches/:version/guides", list_guides)
}

data PeriodView { first: Text, last: Text, status: Standing }

// `is_outdated` is about the newest patch.
data Releases is Json { is_outdated: Bool, holds_on: List<Text>, periods: List<PeriodView> }

fn show_releases(_: Anyone, edit tx: Tx, id: Int) -> Releases {
  _ = guides.find(edit tx, id)
  citations = guides.citations_of(edit tx, [id])
  history = patches.history(edit tx)

  var facts = Map<Id<Statistics>, List<Fact>>()
  timelines.each_of(edit tx, history, cited_statistics(citations), (statistic, timeline) => {
    facts[statistic.id] = timeline.facts
  })

  statuses = List.filled_by(history.patches.size, patch => {
    standings.of(citations.map(citation => Check {
      cited: citation.value,
      fact: of_cited(facts, citation)[patch],
    }))
  })

  Releases {
    is_outdated: statuses.last() is some(:outdated),
    holds_on: history.versions_where(patch => statuses[patch].holds()),
    periods: periods.of(statuses).map(period => PeriodView {
      first: history.version(period.first),
      last: history.version(period.last),
      status: period.status,
    }),
  }
}

data CheckView {
  item: Text,
  statistic: Text,
  cited: Value,
  fact: Flat<FactView>,
  is_outdated: Bool,
}

data Listed is Json { heading: Flat<Heading>, status: Standing, citations: List<CheckView> }
data GuideList is Json { patch: Text, page: Flat<Page<Listed>> }
data Filter is http.Query { status: Standing? = none }

// The filter applies to each page, so that a request's work is bounded however few guides match.
fn list_guides(
  _: Anyone,
  edit tx: Tx,
  version: Slug,
  filter: Filter,
  paging: owned.Wanted<20>,
) -> GuideList {
  history = patches.history(edit tx)
  patch = history.position(version)
  page = tx.page<Heading>(guides.headings(), "id", paging.page())
  citations = guides.citations_of(edit tx, page.items.map(heading => heading.id))

  var facts = Map<Id<Statistics>, Fact>()
  timelines.each_of(edit tx, history, cited_statistics(citations), (statistic, timeline) => {
    facts[statistic.id] = timeline.facts[patch]
  })

  var items = page.items.map(heading => {
    listed(heading, citations.filter(citation => citation.guide_id == heading.id), facts)
  })

  if filter.status is some(wanted) { items.retain(guide => guide.status == wanted) }
  GuideList { patch: history.version(patch), page: Flat(Page { items, next: page.next }) }
}

fn listed(heading: Heading, citations: [Citation], facts: Map<Id<Statistics>, Fact>) -> Listed {
  checks =
    citations.map(citation => Check { cited: citation.value, fact: of_cited(facts, citation) })
  Listed {
    heading: Flat(heading),
    status: standings.of(checks),
    citations: List.filled_by(checks.size, at => CheckView {
      item: citations[at].statistic.item,
      statistic: citations[at].statistic.slug,
      cited: checks[at].cited,
      fact: Flat(reading.view(checks[at].fact)),
      is_outdated: checks[at].is_outdated(),
    }),
  }
}

// Each once, though several guides may cite it.
fn cited_statistics(citations: [Citation]) -> List<Statistic> {
  Map.of(citations, citation => (citation.statistic.id, citation.statistic)).values()
}

fn of_cited<T>(found: Map<Id<Statistics>, T>, citation: Citation) -> read T {
  found.get(citation.statistic.id) else panic("every cited statistic has been read")
}
