// Adds, retires and reinstates in a wiki that's nearly full, beside a plain count of what's in it.
import json
import keys
import sql { Sql }
import server/scenarios { Reply }
import ./scenes { admin, outcome, reinstate, retire, with_rows }

with scenarios
with Keys, keys.KeyChecks = scenes.test_keys()

// This leaves room for 3 items and 101 statistics.
const nearly_full: Sql = """
  insert into patch (version, released_on, number_in_day) values ('1.1', '2020-01-01', 1);
  insert into item (slug, name) select n, n from generate_series(1, 9997) n;
  insert into statistic (item_id, slug) select 1 + n / 50, n from generate_series(1, 19899) n
  """

type Name = a | b | c | d

// An item that's added with n statistics has s1 to sn.
type Stat = s1 | s50 | extra

table Count | number: Size {
  no_stats  | 0
  one       | 1
  all_but_1 | 49
  all_50    | 50
}

type Step =
  | add_item(Name, Count)
  | add_statistic(Name, Stat)
  | retire_item(Name)
  | reinstate_item(Name)
  | retire_statistic(Name, Stat)
  | reinstate_statistic(Name, Stat)

fn slugs(count: Count) -> List<Text> { List.filled_by(count.number, at => "s{at + 1}") }

type State = active | retired
data Item { state: State = :active, statistics: Map<Text, State> }
type Wiki = Map<Name, Item>

// The wiki as it would be with no limits. It's none if the step makes no sense there.
fn after(take wiki: Wiki, step: Step) -> Wiki? {
  match step {
    :add_item(name, count) => {
      if wiki.has(name) { return none }
      wiki[name] = Item { statistics: Map.of(slugs(count), slug => (slug, State.active)) }
    }
    :add_statistic(name, stat) => {
      edit item = try wiki.get(name)
      if item.state is :retired or item.statistics.has(stat.name) { return none }
      item.statistics[stat.name] = :active
    }
    :retire_item(name) | :reinstate_item(name) => {
      edit item = try wiki.get(name)
      item.state = if step is :retire_item(_) { :retired } else { :active }
    }
    :retire_statistic(name, stat) | :reinstate_statistic(name, stat) => {
      edit item = try wiki.get(name)
      if not item.statistics.has(stat.name) { return none }
      item.statistics[stat.name] = if step is :retire_statistic(_, _) { :retired } else { :active }
    }
  }

  wiki
}

fn fits(wiki: Wiki) -> Bool {
  sizes = wiki.values()
    .filter(item => item.state is :active)
    .map(item => item.statistics.count((_, state) => state is :active))
  sizes.size <= 3 and sizes.sum() <= 101 and sizes.all(size => size <= 50)
}

fn path(name: Name, stat: Stat) -> Text { "/items/{name.name}/statistics/{stat.name}" }

fn send(step: Step) -> Reply {
  match step {
    :add_item(name, count) => {
      item = json.object().text("slug", name.name).text("name", "Junk")
      admin().post("/items", item.put("statistics", slugs(count)).finish())
    }
    :add_statistic(name, stat) =>
      admin().post("/items/{name.name}/statistics", json.object().text("slug", stat.name).finish())
    :retire_item(name) => retire(admin(), "/items/{name.name}")
    :reinstate_item(name) => reinstate(admin(), "/items/{name.name}")
    :retire_statistic(name, stat) => retire(admin(), path(name, stat))
    :reinstate_statistic(name, stat) => reinstate(admin(), path(name, stat))
  }
}

// After these, there's room for one more statistic, and no more items.
const opening: List<Step> = [:add_item(:a, :all_50), :add_item(:b, :all_but_1), :add_item(:c, :one)]

// A step is refused exactly if it would leave too much that isn't retired. Returns those that were.
fn play(steps: [Step]) -> List<Step> {
  var refused = List<Step>()
  with_rows([nearly_full], () => {
    var wiki: Wiki = Map()
    for step in opening + steps {
      wanted = after(wiki, step) else continue
      if not fits(wanted) {
        expect outcome(send(step)) == "409 quota_reached"
        refused.push(step)
        continue
      }

      expect send(step).status() is 201 | 204
      wiki = wanted

      // With a report, it can never be removed.
      if step is :add_item(name, _) { _ = scenes.report(admin(), "1.1", "1", path(name, :s1)) }
    }
  })

  refused
}

test "retiring frees room under each limit, and reinstating needs it" {
  refused = play([
    // The limit on items.
    :retire_item(:c),
    :add_item(:d, :no_stats),
    :reinstate_item(:c),
    :retire_item(:d),
    :reinstate_item(:c),
    // The 50 to an item, which a retired item may pass until it's reinstated.
    :retire_statistic(:a, :s1),
    :add_statistic(:a, :extra),
    :reinstate_statistic(:a, :s1),
    :retire_item(:a),
    :reinstate_statistic(:a, :s1),
    :reinstate_item(:a),
    :retire_statistic(:a, :extra),
    :reinstate_item(:a),
    // The limit on statistics.
    :retire_statistic(:b, :s1),
    :add_statistic(:c, :s50),
    :add_statistic(:c, :extra),
    :reinstate_statistic(:b, :s1),
    // A repeat needs no room.
    :reinstate_item(:a),
    :reinstate_statistic(:a, :s1),
  ])

  expect refused == [
    :reinstate_item(:c),
    :reinstate_statistic(:a, :s1),
    :reinstate_item(:a),
    :reinstate_statistic(:b, :s1),
  ]
}

type Steps = List<Step> where it.size <= 30

test "only what isn't retired takes up room, after any steps" (steps: Steps) {
  set_time_limit(5m)
  _ = play(steps)
}
