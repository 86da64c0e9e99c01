import keys
import sql { Sql }
import server/scenarios { anonymous }
import ./scenes { broken_rule, outcome, reinstate, retire, with_small_wiki }

with scenarios
with Keys, keys.KeyChecks = scenes.test_keys()

// Cy's items junk1 to junk399 have 50 statistics each, and junk400 has 48. Each has a report.
const junk: Sql = """
  with items as (
    insert into item (slug, name) select 'junk' || n, n from generate_series(1, 400) n returning *),
  statistics as (
    insert into statistic (item_id, slug)
    select items.id, n from items, generate_series(1, 50) n
    where (items.slug <> 'junk400' or n <= 48) returning *)
  insert into report (statistic_id, patch_id, author_id, value, note)
  select statistics.id, 1, account.id, '1', '' from statistics, account
  where statistics.slug = '1' and account.name = 'Cy'
  """

test "a moderator makes room in a wiki that one editor has filled" {
  with_small_wiki(people => {
    expect broken_rule(junk) is none
    speed = `{"slug":"speed"}`
    expect outcome(people.ann.post("/items/sword/statistics", speed)) == "409 quota_reached"
    expect people.mo.delete("/items/junk1").status() == 409

    expect outcome(retire(people.mo, "/items/junk1")) == "204"
    expect outcome(people.ann.post("/items/sword/statistics", speed)) == "201"
    expect outcome(reinstate(people.mo, "/items/junk1")) == "409 quota_reached"
    expect anonymous().get("/items/junk1").text_at("retired.moderator") == "Mo"
  })
}
