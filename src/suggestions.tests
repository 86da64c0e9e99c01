import keys
import server/scenarios { anonymous }
import ./scenes { add_sword, admin, damage, note, report, weight, with_eight_patches, with_server }

with scenarios
with Keys, keys.KeyChecks = scenes.test_keys()

fn suggested(path: Str) -> Text { admin().get("{path}/next-test").text_at("suggestion.patch") }

test "an editor is told what to test for a statistic, an item or the wiki" {
  with_server(() => {
    add_sword(patch_count: 7)
    for (patch, value) in [("p0", "1"), ("p6", "2")] { _ = report(admin(), patch, value) }
    _ = report(admin(), "p0", "5", weight)
    expect suggested(damage) == "p3" and suggested(weight) == "p6"
    expect admin().get("/items/sword/next-test").json_at("suggestion")
      == `{"patch":"p3","checks_notes":0,"clears_unknown":3,"checks_presumed":3,"start_with":{"item":"sword","statistic":"damage"}}`

    _ = admin().post("/items", `{"slug":"axe","name":"Axe","statistics":["damage"]}`)
    expect suggested("/items/sword") == "p3" and suggested("") == "p3"
    _ = report(admin(), "p3", "2")
    expect suggested("") == "p1" and suggested("/items/axe") == "p0"
    expect anonymous().get("/next-test").status() == 401
  })
}

test "nothing is suggested once every patch has been tested" {
  with_server(() => {
    expect admin().get("/next-test").body == `{"suggestion":null}`
    add_sword(patch_count: 1)
    _ = report(admin(), "p0", "1")
    expect admin().get("{damage}/next-test").body == `{"suggestion":null}`
    expect admin().get("/next-test").text_at("suggestion.start_with.statistic") == "weight"
  })
}

// The wiki's suggestion, with its three counts, as in "1.6 1 0 8 damage".
fn advice() -> Text {
  reply = admin().get("/next-test")
  ["patch", "checks_notes", "clears_unknown", "checks_presumed", "start_with.statistic"]
    .map(field => reply.json_at("suggestion.{field}").replace(`"`, ""))
    .join(" ")
}

test "a noted change is placed by testing its patch, and then the one before" {
  with_eight_patches(people => {
    _ = note(people.mo, "1.6", ["damage 12"])
    expect advice() == "1.6 1 0 8 damage"

    _ = report(people.ann, "1.6", "12")
    expect anonymous().get("/patches/1.6/notes").text_at("changes.0.outcome") == "tested"
    expect scenes.periods(damage)[2..]
      == ["1.3-1.5 unknown", "1.6-1.6 confirmed 12", "1.7-1.8 presumed 12"]
    expect advice() == "1.5 1 1 3 damage"

    _ = report(people.ann, "1.5", "10")
    expect scenes.periods(damage)[2] == "1.3-1.4 presumed 10"
    expect advice() == "1.1 0 2 0 damage"
  })
}

test "an editor starts with the statistic that's noted, though another would clear more" {
  with_eight_patches(people => {
    _ = report(people.ann, "1.8", "12")
    _ = note(people.mo, "1.5", ["weight"])
    expect advice() == "1.5 1 3 3 weight"
  })
}
