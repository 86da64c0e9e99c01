// Timelines are read in batches, so these tests use more statistics than two batches hold.
import json { Json }
import keys
import sql { Sql }
import server/scenarios { anonymous }
import server/test_db
import ./facts { Finding }
import ./scenes { Cited, admin, with_rows }

with scenarios
with Keys, keys.KeyChecks = scenes.test_keys()

const item_count = 3
const statistics_per_item = 40

expect item_count * statistics_per_item > 2 * batch_size

// Items 1 to 3 each have statistics 10 to 49, whose ids aren't in that order. Each has its own
// value, such as 217 for item 2's statistic 17. They're all tested on 1.1, and the even ones on
// 1.2.
const many_statistics: Sql = """
  insert into patch (version, released_on, number_in_day)
  values ('1.2', '2026-01-02', 1), ('1.1', '2026-01-01', 1);
  insert into item (slug, name) select n, n from generate_series(1, 3) n;
  insert into statistic (item_id, slug)
  select item, n from generate_series(1, 3) item, generate_series(10, 49) n order by n desc, item;
  insert into report (statistic_id, patch_id, author_id, value, note)
  select statistic.id, patch.id, 1, item_id || slug, '' from statistic, patch
  where version = '1.1' or slug::int % 2 = 0
  """

data Cell is Json { status: Text, value: Text }

fn cell_on_latest(item: Str, statistic: Str) -> Cell {
  is_even = statistic.to_int() is some(number) and number % 2 == 0
  Cell { status: if is_even { "confirmed" } else { "presumed" }, value: "{item}{statistic}" }
}

test "every statistic in a long item table has its own value" {
  with_rows([many_statistics], () => {
    listed = anonymous().get("/patches/1.2/items")
    for item in 1..=item_count {
      cells = json.decode<Map<Text, Cell>>(listed.json_at("items.{item - 1}.statistics"))
      expect cells.size == statistics_per_item
      for statistic in 10..50 {
        expect cells.get("{statistic}") == cell_on_latest("{item}", "{statistic}")
      }
    }
  })
}

test "guides that cite several items are each judged by their own citations" {
  with_rows([many_statistics], () => {
    // Between them, the guides cite every statistic. The last cites one value that's another
    // item's.
    for guide in 0..3 {
      citations = List.filled_by(statistics_per_item, at => {
        (item, statistic) = ((at + guide) % item_count + 1, at + 10)
        is_wrong = guide == 2 and statistic == 49
        Cited {
          item: "{item}",
          statistic: "{statistic}",
          value: "{if is_wrong { 1 } else { item }}{statistic}",
        }
      })

      expect admin().post("/guides", scenes.draft_of(citations)).status() == 201
    }

    listed = anonymous().get("/patches/1.2/guides")
    for guide, status in ["presumed", "presumed", "outdated"] {
      expect listed.text_at("items.{guide}.status") == status
      expect scenes.periods("/guides/{guide + 1}/releases")
        == if status == "outdated" {
          ["1.1-1.2 outdated"]
        } else {
          ["1.1-1.1 confirmed", "1.2-1.2 presumed"]
        }

      for at in 0..statistics_per_item {
        citation = "items.{guide}.citations.{at}"
        expect json.decode<Cell>(listed.json_at(citation)) == cell_on_latest(
          listed.text_at("{citation}.item"),
          listed.text_at("{citation}.statistic"),
        )
      }
    }
  })
}

test "a suggestion adds up every batch, and can start with a statistic from any of them" {
  item = each(1..=item_count)
  with_rows([many_statistics], () => {
    // This one is disputed on 1.1, so it's the only one that's unknown on 1.2.
    _ = admin().post("/items/{item}/statistics", `{"slug":"new"}`)
    _ = scenes.report(admin(), "1.1", "1", "/items/{item}/statistics/new")
    _ = scenes.report(admin(), "1.1", "2", "/items/{item}/statistics/new")
    advice = admin().get("/next-test")
    expect advice.text_at("suggestion.patch") == "1.2"
    expect advice.int_at("suggestion.clears_unknown") == 1
    expect advice.int_at("suggestion.checks_presumed") == item_count * statistics_per_item / 2
    expect advice.text_at("suggestion.start_with.item") == "{item}"
    expect advice.text_at("suggestion.start_with.statistic") == "new"
  })
}

// One statistic has this many different values reported on one patch, counting up from `least`.
data Crowd { statistic: Pick, patch: Pick, least: Least, size: u8 }

type Pick = Int where 1 <= it <= 2
type Least = Int where -2 <= it <= 10
type Crowds = List<Crowd> where it.size <= 5

const two_by_two: Sql = """
  insert into patch (version, released_on, number_in_day)
  select n, '2026-01-01', n from generate_series(1, 2) n;
  insert into item (slug, name) values ('sword', 'Sword');
  insert into statistic (item_id, slug) select 1, n from generate_series(1, 2) n
  """

fn Crowd.values(self) -> List<Int> { List.filled_by(Int(@size), at => @least + at) }

fn Crowd.insert(self) -> Sql {
  """
    insert into report (statistic_id, patch_id, author_id, value, note)
    select {@statistic}, {@patch}, 1, n, '' from unnest({@values()}::bigint[]) n
    """
}

fn finding(crowds: [Crowd], statistic: Str, patch: Int) -> Finding {
  here = crowds.filter(crowd => "{crowd.statistic}" == statistic and crowd.patch == patch)
  match Set.of(here.flat_map(crowd => crowd.values())).keys()[..] {
    [] => :untested
    [only] => :agreed(Value.read("{only}") else panic("it's a small number"))
    else => :disputed
  }
}

test "what's loaded for a timeline doesn't grow with its reports" (crowds: Crowds) {
  set_time_limit(5m)
  with_rows([two_by_two] + crowds.map(crowd => crowd.insert()), () => {
    // This has room for a few rows for each statistic and patch.
    var database = test_db.of_scene()
    database.set_max_result_bytes(2000)
    with db.Pool = db.new_pool(), db.Db = database {
      db.snapshot(tx => {
        (history, statistics) = (patches.history(edit tx), items.all_active_statistics(edit tx))
        expect statistics.size == 2
        each_of(edit tx, history, statistics, (statistic, timeline) => {
          expect timeline.findings == [1, 2].map(patch => finding(crowds, statistic.slug, patch))
        })
      })
    }
  })
}
