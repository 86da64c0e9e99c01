// Tests with requests that are made up for each route, including any that's added later.
import json
import keys
import sql { Sql }
import server/access_test { Customer }
import server/request_search
import server/scenarios
import server/test_db
import ./scenes {
  add_editor, add_patches, add_sword, admin, damage, draft, report, rule, with_server,
}

with scenarios
with Keys, keys.KeyChecks = scenes.test_keys()

fn with_sword(scene: fn()) {
  with_server(() => {
    add_patches(3)
    add_sword()
    scene()
  })
}

fn set_up_people(name: Str) -> Customer {
  (editor, moderator) = (add_editor(name), scenes.add_moderator("{name} the moderator"))
  _ = editor.post("/items", json.object().text("slug", name).text("name", name).finish())
  _ = editor.post("/items/{name}/statistics", `{"slug":"reach"}`)
  _ = editor.post("/reports/{report(editor, "1.1", "1").int_at("id")}/withdraw", "")
  _ = rule(moderator, report(editor, "1.1", "2").int_at("id"), "uphold")
  for value in ["1", "2"] { _ = report(editor, "1.2", value) }
  for author in [editor, moderator] {
    guide = draft([("damage", "2")])
    _ = author.put("/guides/{author.post("/guides", guide).int_at("id")}", guide)
  }

  _ = scenes.note(moderator, "1.3", ["damage 3", "weight"])
  for path in [damage, "{damage}/rulings", "{damage}/next-test", "/patches/1.3/notes"] {
    _ = editor.get(path)
  }

  // A moderator makes some mistakes, and removes them.
  patch = json.object().text("version", name).text("released_on", "2026-06-01").finish()
  _ = moderator.post("/patches", patch)
  _ = moderator.put("/patches/{name}", patch)
  _ = moderator.delete("/patches/{name}")
  _ = moderator.post("/items/{name}/statistics", `{"slug":"typo"}`)
  _ = moderator.delete("/items/{name}/statistics/typo")
  _ = moderator.post(
    "/items",
    json.object().text("slug", "{name}-typo").text("name", name).finish(),
  )
  _ = moderator.delete("/items/{name}-typo")
  _ = moderator.put("/items/{name}", json.object().text("name", "{name}'s axe").finish())

  // They retire and reinstate the editor's item, and leave its statistic retired.
  for path in ["/items/{name}", "/items/{name}/statistics/reach"] {
    _ = scenes.retire(moderator, path)
    _ = scenes.reinstate(moderator, path)
  }

  _ = scenes.retire(moderator, "/items/{name}/statistics/reach")

  others: Sql = "author_id not in (select id from account where name = {name})"
  Customer {
    people: [admin(), moderator, editor],
    never_changes: [
      ([editor], "select * from patch"),
      ([editor], "select * from removed_patch"),
      ([editor], "select * from ruling"),
      ([editor], "select * from noted_change"),
      ([editor], "select * from item where slug in ('sword', {name})"),
      ([editor], "select * from statistic where retired_at is not null"),
      ([editor], "select * from report where (state = 'overruled' or {others})"),
      ([editor], "select * from guide where {others}"),
      ([editor], "select citation.* from citation join guide on id = guide_id where {others}"),
      ([editor, moderator], "select id, name, role, token_hash::text from account"),
    ],
  }
}

test "no route lets a role change what it mustn't" {
  set_time_limit(5m)

  // Everyone works on one wiki, and guests may read it.
  access_test.run(with_sword, set_up_people, read_rows: test_db.rows, [
    :shared("/*"),
    :shared_reply("GET /items/*"),
    :shared_reply("GET /guides/*"),
    :shared_reply("GET /patches/*"),
  ])
}

test "no request breaks a rule or gets a 500" (seed: request_search.Seed) {
  set_time_limit(5m)
  request_search.run(with_sword, seed, set_up_people, requests: 150)
}
