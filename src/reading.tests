import keys
import server/scenarios { anonymous }
import ./scenes { add_editor, add_sword, admin, damage, release, report, weight, with_server }

with scenarios
with Keys, keys.KeyChecks = scenes.test_keys()

test "the patches between two tests that disagree are unknown" {
  with_server(() => {
    add_sword(patch_count: 8)
    for (patch, value) in [("p6", "12"), ("p1", "10"), ("p3", "10.0")] {
      _ = report(admin(), patch, value)
    }

    expect scenes.periods(damage) == [
      "p0-p0 unknown",
      "p1-p1 confirmed 10",
      "p2-p2 presumed 10",
      "p3-p3 confirmed 10",
      "p4-p5 unknown",
      "p6-p6 confirmed 12",
      "p7-p7 presumed 12",
    ]
    expect anonymous().get(weight).body
      == `{"periods":[{"first":"p0","last":"p7","status":"unknown"}],"disputed_on":[]}`
  })
}

test "a patch that's entered late takes its place by its date" {
  with_server(() => {
    add_sword(patch_count: 2)
    for (patch, value) in [("p0", "1"), ("p1", "2")] { _ = report(admin(), patch, value) }
    _ = release("late", "2026-01-03")
    expect scenes.periods(damage) == ["p0-p0 confirmed 1", "late-late unknown", "p1-p1 confirmed 2"]

    _ = admin().put("/patches/late", `{"version":"late","released_on":"2026-02-01"}`)
    expect scenes.periods(damage)[2] == "late-late presumed 2"
  })
}

test "a contradiction is unknown until one side withdraws" {
  with_server(() => {
    add_sword(patch_count: 2)
    (ann, bo) = (add_editor("ann"), add_editor("bo"))
    _ = report(ann, "p0", "1")
    id = report(bo, "p0", "2").int_at("id")
    expect scenes.periods(damage) == ["p0-p1 unknown"]
    expect anonymous().get(damage).json_at("disputed_on") == `["p0"]`

    _ = bo.post("/reports/{id}/withdraw", "")
    expect scenes.periods(damage) == ["p0-p0 confirmed 1", "p1-p1 presumed 1"]
  })
}

test "a reader gets the item table for their release, a page at a time" {
  with_server(() => {
    add_sword(patch_count: 3)
    _ = admin().post("/items", `{"slug":"axe","name":"Axe"}`)
    for (patch, value) in [("p0", "absent"), ("p1", "7.5")] { _ = report(admin(), patch, value) }

    expect anonymous().get("/patches/p0/items").json_at("items.1.statistics")
      == `{"damage":{"status":"confirmed","value":"absent"},"weight":{"status":"unknown"}}`

    first = anonymous().get("/patches/latest/items?limit=1")
    expect first.text_at("patch") == "p2"
    expect first.json_at("items") == `[{"slug":"axe","name":"Axe","statistics":{}}]`
    second = anonymous().get("/patches/latest/items?after={first.text_at("next")}")
    expect second.json_at("items.0.statistics.damage") == `{"status":"presumed","value":"7.5"}`
    expect anonymous().get("/patches/p9/items").status() == 404
  })
}

test "a wiki with no patches has no periods and no table" {
  with_server(() => {
    add_sword(patch_count: 0)
    expect scenes.periods(damage).is_empty()
    expect anonymous().get("/patches/latest/items").status() == 404
  })
}
