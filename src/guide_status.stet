// Tells readers where a guide holds, and which guides hold on their release. judging.stet has the
// rule, and the claims here carry it through to the replies.
import format { Flat }
import json { Json }
import server/db { Page, Tx }
import server/http { Anyone }
import server/owned
import server/verbs { Verbs }
import ./evidence { Evidence }
import ./guides { Citation, Heading }
import ./judging { Grounds, GuideStatus, is_wrong, judge }
import ./patches { History }
import ./periods
import ./reading { Cell, FactView }
import ./values { Value }
import ./words { Slug }

pub fn add_routes(edit router: http.Router<Text>) {
  router.query("GET /guides/:id/releases", show_releases)
  router.query("GET /patches/:version/guides", list_guides)
}

// ## One guide, on every patch

data PeriodView { first: Text, last: Text, status: GuideStatus }

// `is_outdated` is about the newest patch that's out.
data Releases is Json { is_outdated: Bool, holds_on: List<Text>, periods: List<PeriodView> }

fn show_releases(_: Anyone, edit tx: Tx, id: Int) -> Releases {
  _ = guides.find(edit tx, id)
  citations = guides.citations_of(edit tx, [id])
  history = patches.history(edit tx)
  patch_count = history.patches.size
  releases(
    history,
    citations,
    evidence.gather(edit tx, history, citations, first_patch: 0, patch_count),
  )
}

spec fn all_confirmed(citations: [Citation], known: Evidence, patch: Int) -> Bool {
  every citation in citations {
    known.lookup(citation, patch) is some(grounds) and grounds.fact == :confirmed(citation.value)
  }
}

spec fn all_shown(citations: [Citation], known: Evidence, patch: Int) -> Bool {
  every citation in citations {
    known.lookup(citation, patch) is some(grounds)
      and (grounds.fact == :confirmed(citation.value) or grounds.fact == :presumed(citation.value))
  }
}

spec fn any_wrong(citations: [Citation], known: Evidence, patch: Int) -> Bool {
  any citation in citations {
    known.lookup(citation, patch) is some(grounds) and is_wrong(citation, grounds, known.taken)
  }
}

fn releases(history: History, citations: [Citation], known: Evidence) -> Releases {
  spec count = history.patches.size
  spec latest = history.out_count() - 1

  // Only the newest patch that's out decides the flag, so a guide for today's values never has it.
  claim result.is_outdated == (latest >= 0 and any_wrong(citations, known, latest))
  claim if all_shown(citations, known, latest) { not result.is_outdated }

  // It holds on just those patches where the wiki shows every value that it cites.
  claim result.holds_on
    == range_list(0, count)
      .filter(patch => all_shown(citations, known, patch))
      .map(patch => history.patches[patch].version)

  spec runs = periods.of(statuses_of(count, citations, known))
  claim result.periods == runs.map(run => PeriodView {
    first: history.patches[run.first].version,
    last: history.patches[run.last].version,
    status: run.status,
  })

  statuses = statuses_of(history.patches.size, citations, known)
  Releases {
    is_outdated: statuses[..history.out_count()].last() is some(:outdated),
    holds_on: history.versions_where(patch => statuses[patch].holds()),
    periods: periods.of(statuses).map(period => PeriodView {
      first: history.version(period.first),
      last: history.version(period.last),
      status: period.status,
    }),
  }
}

spec fn is_earned(status: GuideStatus, citations: [Citation], known: Evidence, patch: Int) -> Bool {
  (status is :confirmed) == all_confirmed(citations, known, patch)
    and (status is :confirmed | :presumed) == all_shown(citations, known, patch)
    and (status is :outdated) == any_wrong(citations, known, patch)
}

fn statuses_of(patch_count: Size, citations: [Citation], known: Evidence) -> List<GuideStatus> {
  claim result.size == patch_count
  claim every patch, status in result { is_earned(status, citations, known, patch) }

  List.filled_by(patch_count, patch => judging.weakest(judge_each(citations, known, patch)))
}

fn judge_each(citations: [Citation], known: Evidence, patch: Size) -> List<GuideStatus> {
  citations.map(citation => judge(citation, known.grounds_for(citation, patch), known.taken))
}

// ## Every guide, on one patch

data CitationView { item: Text, statistic: Text, cited: Value, cell: Flat<Cell>, is_outdated: Bool }
data Listed is Json { heading: Flat<Heading>, status: GuideStatus, citations: List<CitationView> }
data GuideList is Json { patch: Text, page: Flat<Page<Listed>> }
data Filter is http.Query { status: GuideStatus? = none }

// The filter applies to each page, so that a request's work is bounded however few guides match.
fn list_guides(
  _: Anyone,
  edit tx: Tx,
  version: Slug,
  filter: Filter,
  paging: owned.Wanted<20>,
) -> GuideList {
  history = patches.history(edit tx)
  patch = history.position(version)
  page = tx.page<Heading>(guides.headings(), "id", paging.page())
  citations = guides.citations_of(edit tx, page.items.map(heading => heading.id))
  known = evidence.gather(edit tx, history, citations, first_patch: patch, patch_count: 1)

  var items = page.items.map(heading => {
    own = citations.filter(citation => citation.guide_id == heading.id)
    listed(history, heading, own, known, patch)
  })

  if filter.status is some(wanted) { items.retain(guide => guide.status == wanted) }
  GuideList { patch: history.version(patch), page: Flat(Page { items, next: page.next }) }
}

spec fn explains(
  sent: CitationView,
  citation: Citation,
  grounds: Grounds,
  history: History,
) -> Bool {
  sent.item == citation.statistic.item
    and sent.statistic == citation.statistic.slug
    and sent.cited == citation.value
    and reading.shows(sent.cell.value.fact.value, grounds.fact)
    and reading.shows_change(sent.cell.value.noted, grounds.change, history)
}

fn listed(
  history: History,
  heading: Heading,
  citations: [Citation],
  known: Evidence,
  patch: Size,
) -> Listed {
  // Each citation is listed beside its own statistic's fact and change, and is flagged if it's
  // wrong.
  claim result.citations.size == citations.size
  claim every at, citation in citations {
    known.lookup(citation, patch) is some(grounds)
      and explains(result.citations[at], citation, grounds, history)
      and result.citations[at].is_outdated == is_wrong(citation, grounds, known.taken)
  }

  // The guide's status follows from what's listed under it.
  claim (result.status is :outdated) == any sent in result.citations { sent.is_outdated }
  claim (result.status is :confirmed) == every sent in result.citations {
    sent.cell.value.fact.value == FactView { status: :confirmed, value: sent.cited }
  }

  claim (result.status is :confirmed | :presumed)
    == every sent in result.citations { sent.cell.value.fact.value.value == sent.cited }

  statuses = judge_each(citations, known, patch)
  Listed {
    heading: Flat(heading),
    status: judging.weakest(statuses),
    citations: List.filled_by(citations.size, at => {
      citation = citations[at]
      grounds = known.grounds_for(citation, patch)
      CitationView {
        item: citation.statistic.item,
        statistic: citation.statistic.slug,
        cited: citation.value,
        cell: Flat(reading.cell_of(grounds.fact, grounds.change, history)),
        is_outdated: statuses[at] is :outdated,
      }
    }),
  }
}
