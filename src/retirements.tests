import keys
import sql { Sql }
import tasks
import server/scenarios { anonymous, wait }
import server/test_db
import ./scenes {
  Cited, People, add_guide, add_report, admin, broken_rule, damage, load_rows, outcome, reinstate,
  report, retire, weight, with_wiki,
}

with scenarios
with Keys, keys.KeyChecks = scenes.test_keys()

// Cy's items junk1 to junk399 have 50 statistics each, and junk400 has 48. Each has a report.
const junk: Sql = """
  with items as (
    insert into item (slug, name) select 'junk' || n, n from generate_series(1, 400) n returning *),
  statistics as (
    insert into statistic (item_id, slug)
    select items.id, n from items, generate_series(1, 50) n
    where (items.slug <> 'junk400' or n <= 48) returning *)
  insert into report (statistic_id, patch_id, author_id, value, note)
  select statistics.id, 1, account.id, '1', '' from statistics, account
  where statistics.slug = '1' and account.name = 'Cy'
  """

test "a moderator makes room in a wiki that one editor has filled" {
  with_wiki(patch_count: 5, people => {
    load_rows(junk)
    speed = `{"slug":"speed"}`
    expect outcome(people.ann.post("/items/sword/statistics", speed)) == "409 quota_reached"
    expect people.mo.delete("/items/junk1").status() == 409

    expect outcome(retire(people.mo, "/items/junk1")) == "204"
    expect outcome(people.ann.post("/items/sword/statistics", speed)) == "201"
    expect outcome(reinstate(people.mo, "/items/junk1")) == "409 quota_reached"
    expect anonymous().get("/items/junk1").text_at("retired.moderator") == "Mo"
  })
}

const typo: Str = "/items/swrod"
const typo_damage: Str = "/items/swrod/statistics/damage"

// Adds a mistyped item to a wiki with one report. Its damage is disputed on 1.2 by reports 2 and 3.
fn add_typo(people: People) {
  item = `{"slug":"swrod","name":"Sword","statistics":["damage"]}`
  expect people.ann.post("/items", item).status() == 201
  expect report(people.ann, "1.2", "5", typo_damage).int_at("id") == 2
  expect report(people.bo, "1.2", "6", typo_damage).int_at("id") == 3
}

fn lists() -> List<Text> {
  ["/items", "/patches/1.2/items", "/contradictions", "/next-test"].map(
    path => admin().get(path).body
  )
}

test "a mistyped item leaves the lists, but keeps its record and its slug" {
  with_wiki(patch_count: 5, people => {
    add_report(people.ann, "1.1", "10")
    _ = add_guide(people.ann, [("damage", "10")])
    before = lists()
    add_typo(people)
    with_typo = lists()
    expect retire(people.ann, typo, "Typo").status() == 403
    expect retire(people.mo, typo, "Typo").status() == 204
    expect lists() == before

    expect anonymous().get("{typo_damage}/reports").int_at("items.size") == 2
    for path in [typo, typo_damage] {
      page = anonymous().get(path)
      expect page.text_at("retired.moderator") == "Mo" and page.text_at("retired.reason") == "Typo"
      expect page.text_at("retired.retired_at").starts_with("2027-03-01T09:")
      expect outcome(people.cy.get("{path}/next-test")) == "409 retired"
    }

    guide = scenes.draft_of([Cited { item: "swrod", statistic: "damage", value: "5" }])
    expect outcome(report(people.cy, "1.2", "5", typo_damage)) == "409 retired"
    expect outcome(people.cy.post("/guides", guide)) == "409 retired"
    expect outcome(people.ann.put("/guides/1", guide)) == "409 retired"
    expect outcome(people.cy.post("{typo}/statistics", `{"slug":"speed"}`)) == "409 retired"
    expect outcome(people.cy.post("/items", `{"slug":"swrod","name":"Sword"}`)) == "409 slug_taken"

    expect reinstate(people.ann, typo).status() == 403
    expect reinstate(people.mo, typo).status() == 204
    expect people.cy.get("/contradictions").text_at("items.0.patch") == "1.2"
    expect lists() == with_typo
  })
}

test "what's cited can't be retired, and an item comes back without what was retired singly" {
  with_wiki(patch_count: 5, people => {
    add_report(people.ann, "1.1", "10")
    _ = add_guide(people.ann, [("damage", "10")])
    for path in ["/items/sword", damage] {
      refusal = retire(people.mo, path)
      expect outcome(refusal) == "409 cited" and refusal.text_at("error") == "guide 1 cites it"
    }

    expect retire(people.mo, weight).status() == 204
    only_damage = `{"damage":{"status":"confirmed","value":"10"}}`
    expect anonymous().get("/items/sword").json_at("statistics") == `["damage"]`
    expect anonymous().get("/patches/1.1/items").json_at("items.0.statistics") == only_damage
    expect outcome(people.ann.post("/items/sword/statistics", `{"slug":"weight"}`))
      == "409 slug_taken"

    expect people.mo.delete("/guides/1").status() == 204
    expect retire(people.mo, "/items/sword").status() == 204
    expect anonymous().get("/items/sword").json_at("statistics") == `["damage"]`
    expect reinstate(people.mo, "/items/sword").status() == 204
    expect anonymous().get("/patches/1.1/items").json_at("items.0.statistics") == only_damage
    expect anonymous().get(weight).text_at("retired.moderator") == "Mo"
  })
}

test "a repeat changes nothing, and a retirement needs a reason and something to retire" {
  path = each("/items/sword", weight)
  with_wiki(patch_count: 5, people => {
    active = anonymous().get(path).body
    for reason in ["", " \n", "\u{200b}", "é".repeat(2001)] {
      expect retire(people.mo, path, reason).status() == 400
    }

    expect retire(people.mo, "{path}x").status() == 404
    expect reinstate(people.mo, "{path}x").status() == 404
    expect reinstate(people.mo, path).status() == 204 and anonymous().get(path).body == active

    expect retire(people.mo, path, "é".repeat(2000)).status() == 204
    retired = anonymous().get(path).body
    wait(1h)
    expect retire(admin(), path, "Again").status() == 204 and anonymous().get(path).body == retired

    for _ in 0..2 { expect reinstate(people.mo, path).status() == 204 }
    expect anonymous().get(path).body == active
  })
}

test "what's retired can still be ruled on, and its reports withdrawn" {
  with_wiki(patch_count: 5, people => {
    add_report(people.ann, "1.1", "10")
    add_typo(people)
    _ = retire(people.mo, typo)
    expect scenes.rule(people.mo, 3, "uphold").status() == 201
    expect scenes.periods(typo_damage)
      == ["1.1-1.1 unknown", "1.2-1.2 confirmed 6", "1.3-1.5 presumed 6"]
    expect people.bo.post("/reports/3/withdraw", "").status() == 204
    expect scenes.periods(typo_damage) == ["1.1-1.5 unknown"]
    expect anonymous().get("{typo_damage}/rulings").int_at("items.size") == 1
    expect people.mo.delete(typo).status() == 409
  })
}

test "the database refuses to retire what's cited, or to cite what's retired" {
  with_wiki(patch_count: 5, people => {
    add_report(people.ann, "1.1", "10")
    _ = add_guide(people.ann, [("damage", "10")])
    mark: Sql = "retired_by = 1, retired_because = 'why', retired_at = now()"
    expect broken_rule("update item set {mark}") == "nothing_cited_is_retired"
    expect broken_rule("update statistic set {mark}") == "nothing_cited_is_retired"

    // The sword's weight is statistic 2, and the mistyped item's damage is 3.
    add_typo(people)
    for path in [weight, typo] { _ = retire(people.mo, path) }
    for id in [2, 3] {
      expect broken_rule("insert into citation values (1, {id}, '1')") == "nothing_cited_is_retired"
      expect broken_rule("update citation set statistic_id = {id}") == "nothing_cited_is_retired"
    }
  })
}

test "citing and retiring at once don't both go through" {
  (path, is_edit) = (each(typo, typo_damage), each(false, true))
  with_wiki(patch_count: 5, people => {
    add_report(people.ann, "1.1", "10")
    _ = add_guide(people.ann, [("damage", "10")])
    add_typo(people)
    guide = scenes.draft_of([Cited { item: "swrod", statistic: "damage", value: "5" }])
    outcomes = simulate(only: [], () => tasks.map_index(2, n => {
      if n == 0 { return outcome(retire(people.mo, path)) }
      outcome(
        if is_edit { people.ann.put("/guides/1", guide) } else { people.ann.post("/guides", guide) }
      )
    }))

    is_cited = not test_db.rows("select 1 from citation where statistic_id = 3").is_empty()
    expect outcomes
      == if is_cited {
        ["409 cited", if is_edit { "204" } else { "201" }]
      } else {
        ["204", "409 retired"]
      }

    expect anonymous().get(typo_damage).contains("retired") == not is_cited
  })
}

test "a reinstatement and an addition at once don't both take the last room" {
  with_wiki(patch_count: 5, people => {
    load_rows(junk)
    _ = retire(people.mo, weight)
    outcomes = simulate(only: [], () => tasks.map_index(2, n => {
      if n == 0 { return outcome(reinstate(people.mo, weight)) }
      outcome(people.ann.post("/items/junk400/statistics", `{"slug":"speed"}`))
    }))

    expect outcomes == ["204", "409 quota_reached"] or outcomes == ["409 quota_reached", "201"]
  })
}
