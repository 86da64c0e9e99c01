import json
import keys
import sql { Sql }
import tasks
import server/scenarios { anonymous }
import ./scenes {
  add_editor, add_moderator, add_sword, admin, broken_rule, damage, draft, with_rows, with_server,
}

with scenarios
with Keys, keys.KeyChecks = scenes.test_keys()

test "anyone can read a guide and what it cites" {
  with_server(() => {
    add_sword()
    expect anonymous().post("/guides", draft([("damage", "10")])).status() == 401
    id = add_editor("ann").post("/guides", draft([("damage", "10.0")])).int_at("id")
    guide = anonymous().get("/guides/{id}")
    expect guide.text_at("author") == "ann" and guide.text_at("text") == "Swing twice."
    expect guide.json_at("citations") == `[{"item":"sword","statistic":"damage","value":"10"}]`
    expect admin().delete(damage).status() == 409
    expect admin().delete("/items/sword").status() == 409

    _ = admin().delete("/guides/{id}")
    expect admin().delete("/items/sword").status() == 204
  })
}

const many_statistics: Sql = """
  insert into item (slug, name) values ('0', 'Axe'), ('1', 'Sword');
  insert into statistic (item_id, slug) select 1 + n % 2, n from generate_series(0, 50) n
  """

fn post_guide(title_size: Size, text_size: Size, citation_count: Size) -> Int {
  citations = List.filled_by(citation_count, n => {
    scenes.Cited { item: "{n % 2}", statistic: "{n}", value: "1" }
  })

  body = json.object()
    .text("title", "é".repeat(title_size))
    .text("text", "é".repeat(text_size))
    .put("citations", citations)
  admin().post("/guides", body.finish()).status()
}

test "a guide may reach each of its limits, but not pass one" {
  with_rows([many_statistics], () => {
    expect post_guide(200, 50_000, 50) == 201
    expect post_guide(201, 50_000, 50) == 400
    expect post_guide(200, 50_001, 50) == 400
    expect post_guide(200, 50_000, 51) == 400
  })
}

test "a guide cites one or more real statistics, once each" {
  with_server(() => {
    add_sword()
    path = "/guides/{admin().post("/guides", draft([("weight", "3")])).int_at("id")}"
    before = anonymous().get(path).body
    refusals = [
      (draft([]), 400),
      (draft([("damage", "1"), ("damage", "2")]), 400),
      (draft([("damage", "1"), ("luck", "1")]), 404),
    ]

    for (body, status) in refusals {
      expect admin().post("/guides", body).status() == status
      expect admin().put(path, body).status() == status
    }

    expect anonymous().get(path).body == before
    expect broken_rule("delete from citation") == "guide_cites_something"
  })
}

test "only its author or a moderator changes a guide" {
  with_server(() => {
    add_sword()
    (ann, bo, mo) = (add_editor("ann"), add_editor("bo"), add_moderator("mo"))
    for (changer, value) in [(ann, "2"), (mo, "3")] {
      path = "/guides/{ann.post("/guides", draft([("weight", "1")])).int_at("id")}"
      expect bo.put(path, draft([("damage", value)])).status() == 404
      expect bo.delete(path).status() == 404

      expect changer.put(path, draft([("damage", value)])).status() == 204
      guide = anonymous().get(path)
      expect guide.text_at("author") == "ann" and guide.int_at("citations.size") == 1
      expect guide.text_at("citations.0.value") == value
      expect changer.delete(path).status() == 204 and anonymous().get(path).status() == 404
    }
  })
}

test "two edits at once don't mix their citations" {
  with_server(() => {
    add_sword()
    path = "/guides/{admin().post("/guides", draft([("weight", "1")])).int_at("id")}"
    drafts = [draft([("damage", "2")]), draft([("weight", "3")])]
    expect tasks.map_index(2, n => admin().put(path, drafts[n]).status()) == [204, 204]
    expect anonymous().get(path).int_at("citations.size") == 1
  })
}

const guides_up_to_quota: Sql = """
  insert into item (slug, name) values ('sword', 'Sword');
  insert into statistic (item_id, slug) values (1, 'damage');
  with added as (
    insert into guide (author_id, title, text)
    select 1, n, '' from generate_series(1, 1000) n returning id)
  insert into citation (guide_id, statistic_id, value) select id, 1, '1' from added
  """

test "one account's full quota doesn't stop another's guides" {
  with_rows([guides_up_to_quota], () => {
    expect admin().post("/guides", draft([("damage", "1")])).text_at("code") == "quota_reached"
    expect add_editor("ann").post("/guides", draft([("damage", "1")])).status() == 201
  })
}
