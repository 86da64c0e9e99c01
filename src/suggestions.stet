// Tells editors which patch to test next, for a statistic, an item or the whole wiki, and what to
// test on the patch that they have installed.
import format { Flat }
import json { Json }
import server/db { Tx }
import server/http
import server/verbs { Verbs }
import ./access { Editor }
import ./items { Statistic }
import ./patches
import ./reading { Cell }
import ./timelines
import ./usefulness { Gain, Tally, Worklist }
import ./words { Slug }

pub fn add_routes(edit router: http.Router<Text>) {
  router.query("GET /items/:item/statistics/:statistic/next-test", for_statistic)
  router.query("GET /items/:item/next-test", for_item)
  router.query("GET /next-test", for_wiki)
  router.query("GET /patches/:version/worklist", show_worklist)
}

data StartWith { item: Text, statistic: Text }
data Suggestion { patch: Text, gain: Flat<Gain>, start_with: StartWith }

// There's no suggestion once every patch that's out has been tested.
data Advice { suggestion: Suggestion? }
Advice is Json { writes_null = true }

fn for_statistic(_: Editor, edit tx: Tx, item: Slug, statistic: Slug) -> Advice {
  found = items.find_active_statistic(edit tx, item, statistic)
  advise(edit tx, [found])
}

fn for_item(_: Editor, edit tx: Tx, item: Slug) -> Advice {
  found = items.find_active_item(edit tx, item)
  statistics = items.statistics_not_retired_singly(edit tx, [found])
  advise(edit tx, statistics)
}

fn for_wiki(_: Editor, edit tx: Tx) -> Advice {
  statistics = items.all_active_statistics(edit tx)
  advise(edit tx, statistics)
}

fn advise(edit tx: Tx, statistics: [Statistic]) -> Advice {
  history = patches.history(edit tx)
  var tally = Tally(history.patches.size)
  timelines.each_of(edit tx, history, statistics, (_, timeline) => tally.add(timeline))

  best = tally.best(history.out_count()) else return Advice { suggestion: none }
  lead = statistics[best.lead.statistic]
  Advice {
    suggestion: Suggestion {
      patch: history.version(best.patch),
      gain: Flat(best.total),
      start_with: StartWith { item: lead.item, statistic: lead.slug },
    },
  }
}

type Limit = Int where 1 <= it <= 1000
data Wanted is http.Query { limit: Limit = 100 }

data TaskView { item: Text, statistic: Text, cell: Flat<Cell>, gain: Flat<Gain> }

// `total` counts the whole list, and `tests` is how it begins.
data WorklistView is Json { patch: Text, total: Int, tests: List<TaskView> }

fn show_worklist(_: Editor, edit tx: Tx, version: Slug, wanted: Wanted) -> WorklistView {
  history = patches.history(edit tx)
  patch = history.position(version)
  statistics = items.all_active_statistics(edit tx)
  var worklist = Worklist(patch)
  timelines.each_of(edit tx, history, statistics, (_, timeline) => worklist.add(timeline))

  tasks = worklist.ranked()
  WorklistView {
    patch: history.version(patch),
    total: tasks.size,
    tests: tasks.first_items(wanted.limit).map(task => TaskView {
      item: statistics[task.statistic].item,
      statistic: statistics[task.statistic].slug,
      cell: Flat(reading.cell_of(task.fact, task.change, history)),
      gain: Flat(task.gain),
    }),
  }
}
