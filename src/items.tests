import json
import keys
import sql { Sql }
import server/scenarios { anonymous }
import ./scenes {
  Noted, add_editor, add_guide, add_moderator, admin, draft, outcome, with_rows, with_server,
  with_wiki,
}

with scenarios
with Keys, keys.KeyChecks = scenes.test_keys()

const sword: Str = `{"slug":"sword","name":"Iron Sword","statistics":["weight","damage"]}`

test "editors add items and statistics, and anyone can read them" {
  with_server(() => {
    ann = add_editor("ann")
    expect anonymous().post("/items", sword).status() == 401
    expect ann.post("/items", sword).status() == 201
    expect ann.post("/items", sword).text_at("code") == "slug_taken"
    expect ann.post("/items/sword/statistics", `{"slug":"speed"}`).status() == 201
    expect ann.post("/items/sword/statistics", `{"slug":"speed"}`).text_at("code") == "slug_taken"
    expect ann.post("/items/axe/statistics", `{"slug":"speed"}`).status() == 404

    expect anonymous().get("/items").text_at("items.0.name") == "Iron Sword"
    expect anonymous().get("/items/sword").json_at("statistics") == `["damage","speed","weight"]`
  })
}

test "a name can't be blank, even with spaces that have no width" {
  with_server(() => {
    for blank in ["", " \n", "\u{a0}", "\u{200b}", "\u{feff} \u{2060}"] {
      item = json.object().text("slug", "axe").text("name", blank).finish()
      expect admin().post("/items", item).status() == 400
    }

    // A joiner inside a name is fine.
    item = json.object().text("slug", "flag").text("name", "🏴\u{200d}☠").finish()
    expect admin().post("/items", item).status() == 201
  })
}

test "an item that lists a statistic twice isn't added at all" {
  with_server(() => {
    axe = `{"slug":"axe","name":"Axe","statistics":["damage","damage"]}`
    expect admin().post("/items", axe).status() == 409
    expect anonymous().get("/items/axe").status() == 404
  })
}

test "only moderators rename and remove" {
  with_server(() => {
    (ann, mo) = (add_editor("ann"), add_moderator("mo"))
    _ = ann.post("/items", sword)
    expect ann.put("/items/sword", `{"name":"Blade"}`).status() == 403
    expect ann.delete("/items/sword/statistics/weight").status() == 403
    expect ann.delete("/items/sword").status() == 403

    expect mo.put("/items/sword", `{"name":"Blade"}`).status() == 204
    expect mo.delete("/items/sword/statistics/weight").status() == 204
    expect anonymous().get("/items/sword").body
      == `{"slug":"sword","name":"Blade","statistics":["damage"]}`
    expect mo.delete("/items/sword").status() == 204
    expect anonymous().get("/items/sword").status() == 404
  })
}

test "the first fault in a list of statistics decides the refusal, for notes and guides alike" {
  with_wiki(patch_count: 3, people => {
    _ = add_guide(people.ann, [("damage", "10")])
    expect scenes.retire(people.mo, scenes.weight).status() == 204
    faulty: List<(List<Str>, Str, Str)> = [
      (["weight", "luck"], "409 retired", "409 retired"),
      (["luck", "weight"], "404", "404"),
      (["damage", "weight", "damage"], "409 retired", "409 retired"),
      (["damage", "damage", "weight"], "400 noted_twice", "400 cited_twice"),
    ]

    for (slugs, for_notes, for_guide) in faulty {
      changes = slugs.map(statistic => Noted { item: "sword", statistic, value: "1" })
      expect outcome(scenes.put_notes(people.mo, "1.2", changes)) == for_notes
      expect outcome(people.mo.put("/guides/1", draft(slugs.map(slug => (slug, "1"))))) == for_guide
    }

    expect scenes.notes("1.2").is_empty()
    expect anonymous().get("/guides/1").json_at("citations")
      == `[{"item":"sword","statistic":"damage","value":"10"}]`
  })
}

// The first 400 items have 50 statistics each.
const full_wiki: Sql = """
  insert into item (slug, name) select n, n from generate_series(1, 10000) n;
  insert into statistic (item_id, slug)
  select item, n from generate_series(1, 400) item, generate_series(1, 50) n
  """

test "a full wiki refuses more items and statistics" {
  with_rows([full_wiki], () => {
    speed = `{"slug":"speed"}`
    expect admin().post("/items", `{"slug":"axe","name":"Axe"}`).text_at("code") == "quota_reached"
    expect admin().post("/items/401/statistics", speed).text_at("code") == "quota_reached"

    expect admin().delete("/items/1/statistics/1").status() == 204
    expect admin().post("/items/2/statistics", speed).text_at("code") == "quota_reached"
    expect admin().post("/items/401/statistics", speed).status() == 201
  })
}
