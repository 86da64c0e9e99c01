import keys
import server/scenarios { anonymous }
import ./scenes { add_sword, admin, damage, report, weight, with_server }

with scenarios
with Keys, keys.KeyChecks = scenes.test_keys()

fn suggested(path: Str) -> Text { admin().get("{path}/next-test").text_at("suggestion.patch") }

test "an editor is told what to test for a statistic, an item or the wiki" {
  with_server(() => {
    add_sword(patch_count: 7)
    for (patch, value) in [("p0", "1"), ("p6", "2")] { _ = report(admin(), patch, value) }
    _ = report(admin(), "p0", "5", weight)
    expect suggested(damage) == "p3" and suggested(weight) == "p6"
    expect admin().get("/items/sword/next-test").json_at("suggestion")
      == `{"patch":"p3","clears_unknown":3,"checks_presumed":3,"start_with":{"item":"sword","statistic":"damage"}}`

    _ = admin().post("/items", `{"slug":"axe","name":"Axe","statistics":["damage"]}`)
    expect suggested("/items/sword") == "p3" and suggested("") == "p3"
    _ = report(admin(), "p3", "2")
    expect suggested("") == "p1" and suggested("/items/axe") == "p0"
    expect anonymous().get("/next-test").status() == 401
  })
}

test "nothing is suggested once every patch has been tested" {
  with_server(() => {
    expect admin().get("/next-test").body == `{"suggestion":null}`
    add_sword(patch_count: 1)
    _ = report(admin(), "p0", "1")
    expect admin().get("{damage}/next-test").body == `{"suggestion":null}`
    expect admin().get("/next-test").text_at("suggestion.start_with.statistic") == "weight"
  })
}
