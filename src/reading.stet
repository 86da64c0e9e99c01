// What readers are told about statistics.
import format { Flat }
import json { Json }
import server/db { Page, Tx }
import server/http { Anyone }
import server/owned
import server/verbs { Verbs }
import ./facts { Change, Fact, Timeline }
import ./items { Item, Retirement }
import ./patches { History }
import ./periods
import ./timelines
import ./values { Value }
import ./words { Slug }

pub fn add_routes(edit router: http.Router<Text>) {
  router.query("GET /items/:item/statistics/:statistic", show_statistic)
  router.query("GET /patches/:version/items", show_item_table)
}

pub type Status = confirmed | presumed | unknown

// A Fact, as it's sent.
pub data FactView is Json { status: Status, value: Value? }

// An unknown patch shows no value, and any other shows the one that the tests gave it.
pub spec fn shows(sent: FactView, fact: Fact) -> Bool {
  value = sent.value else return sent.status is :unknown and fact is :unknown
  (sent.status is :confirmed and fact == :confirmed(value))
    or (sent.status is :presumed and fact == :presumed(value))
}

fn view(fact: Fact) -> FactView {
  claim shows(result, fact)

  match fact {
    :confirmed(value) => FactView { status: :confirmed, value }
    :presumed(value) => FactView { status: :presumed, value }
    :unknown => FactView { status: :unknown, value: none }
  }
}

// The change that speaks for a patch, as it's sent.
pub data ChangeView is Json { patch: Text, value: Value? }

pub spec fn shows_change(sent: ChangeView?, change: Change?, history: History) -> Bool {
  noted = change else return sent is none
  sent is some(shown)
    and noted.patch < history.patches.size
    and shown.patch == history.patches[noted.patch].version
    and shown.value == noted.value
}

fn change_view(change: Change?, history: History) -> ChangeView? {
  claim shows_change(result, change, history)

  noted = try change
  ChangeView { patch: history.version(noted.patch), value: noted.value }
}

data PeriodView is Json { first: Text, last: Text, fact: Flat<FactView> }
data Periods is Json { periods: List<PeriodView>, disputed_on: List<Text>, noted_on: List<Text> }
data StatisticPage is Json { periods: Flat<Periods>, retired: Retirement? }

fn show_statistic(_: Anyone, edit tx: Tx, item: Slug, statistic: Slug) -> StatisticPage {
  found = items.find_statistic(edit tx, item, statistic)
  history = patches.history(edit tx)
  StatisticPage {
    periods: Flat(periods_of(history, timelines.of(edit tx, history, found))),
    retired: items.retirement_of_statistic(edit tx, found),
  }
}

fn periods_of(history: History, timeline: Timeline) -> Periods {
  require timeline.facts.size == history.patches.size

  spec runs = periods.of(timeline.facts)
  claim result.periods.size == runs.size
  claim every at, run in runs {
    sent = result.periods[at]
    sent.first == history.patches[run.first].version
      and sent.last == history.patches[run.last].version
      and every patch in run.first..=run.last { shows(sent.fact.value, timeline.facts[patch]) }
  }

  claim result.disputed_on
    == range_list(0, history.patches.size)
      .filter(patch => timeline.findings[patch] is :disputed)
      .map(patch => history.patches[patch].version)

  claim result.noted_on
    == range_list(0, history.patches.size)
      .filter(patch => timeline.noted[patch] is not none)
      .map(patch => history.patches[patch].version)

  Periods {
    periods: periods.of(timeline.facts).map(period => PeriodView {
      first: history.version(period.first),
      last: history.version(period.last),
      fact: Flat(view(period.status)),
    }),
    disputed_on: history.versions_where(patch => timeline.findings[patch] is :disputed),
    noted_on: history.versions_where(patch => timeline.noted[patch] is not none),
  }
}

// What the item table shows of one statistic on one patch.
pub data Cell is Json { fact: Flat<FactView>, noted: ChangeView? }

pub fn cell_of(fact: Fact, change: Change?, history: History) -> Cell {
  claim shows(result.fact.value, fact) and shows_change(result.noted, change, history)

  Cell { fact: Flat(view(fact)), noted: change_view(change, history) }
}

data TableRow is Json { slug: Text, name: Text, statistics: Map<Text, Cell> }
data ItemTable is Json { patch: Text, page: Flat<Page<TableRow>> }

fn show_item_table(_: Anyone, edit tx: Tx, version: Slug, paging: owned.Wanted<20>) -> ItemTable {
  history = patches.history(edit tx)
  patch = history.position(version)
  page = tx.page<Item>(items.active_items(), "slug", paging.page())
  statistics = items.statistics_not_retired_singly(edit tx, page.items)

  var rows = Map.of(page.items, item => {
    (item.slug, TableRow { slug: item.slug, name: item.name, statistics: Map() })
  })

  timelines.each_of(edit tx, history, statistics, (statistic, timeline) => {
    edit row = rows.get(statistic.item) else panic("the statistic's item is on the page")
    row.statistics[statistic.slug] =
      cell_of(timeline.facts[patch], timeline.speaking[patch], history)
  })

  ItemTable {
    patch: history.version(patch),
    page: Flat(Page { items: rows.values(), next: page.next }),
  }
}
