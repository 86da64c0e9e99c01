import keys
import server/scenarios { anonymous }
import ./scenes {
  add_editor, add_guide, add_patches, add_report, add_sword, admin, damage, is_flagged, note,
  release, report, weight, with_server, with_wiki,
}

with scenarios
with Keys, keys.KeyChecks = scenes.test_keys()

test "the patches between two tests that disagree are unknown" {
  with_server(() => {
    add_patches(8)
    add_sword()
    for (patch, value) in [("1.7", "12"), ("1.2", "10"), ("1.4", "10.0")] {
      _ = report(admin(), patch, value)
    }

    expect scenes.periods(damage) == [
      "1.1-1.1 unknown",
      "1.2-1.2 confirmed 10",
      "1.3-1.3 presumed 10",
      "1.4-1.4 confirmed 10",
      "1.5-1.6 unknown",
      "1.7-1.7 confirmed 12",
      "1.8-1.8 presumed 12",
    ]
    expect anonymous().get(weight).body
      == `{"periods":[{"first":"1.1","last":"1.8","status":"unknown"}],"disputed_on":[],"noted_on":[]}`
  })
}

test "a patch that's entered late takes its place by its date" {
  with_server(() => {
    add_patches(2)
    add_sword()
    for (patch, value) in [("1.1", "1"), ("1.2", "2")] { _ = report(admin(), patch, value) }
    _ = release("late", "2026-01-03")
    expect scenes.periods(damage)
      == ["1.1-1.1 confirmed 1", "late-late unknown", "1.2-1.2 confirmed 2"]

    _ = admin().put("/patches/late", `{"version":"late","released_on":"2026-03-01"}`)
    expect scenes.periods(damage)[2] == "late-late presumed 2"
  })
}

test "a contradiction is unknown until one side withdraws" {
  with_server(() => {
    add_patches(2)
    add_sword()
    (ann, bo) = (add_editor("ann"), add_editor("bo"))
    _ = report(ann, "1.1", "1")
    id = report(bo, "1.1", "2").int_at("id")
    expect scenes.periods(damage) == ["1.1-1.2 unknown"]
    expect anonymous().get(damage).json_at("disputed_on") == `["1.1"]`

    _ = bo.post("/reports/{id}/withdraw", "")
    expect scenes.periods(damage) == ["1.1-1.1 confirmed 1", "1.2-1.2 presumed 1"]
  })
}

test "a reader gets the item table for their release, a page at a time" {
  with_server(() => {
    add_patches(3)
    add_sword()
    _ = admin().post("/items", `{"slug":"axe","name":"Axe"}`)
    for (patch, value) in [("1.1", "absent"), ("1.2", "7.5")] { _ = report(admin(), patch, value) }

    expect anonymous().get("/patches/1.1/items").json_at("items.1.statistics")
      == `{"damage":{"status":"confirmed","value":"absent"},"weight":{"status":"unknown"}}`

    first = anonymous().get("/patches/latest/items?limit=1")
    expect first.text_at("patch") == "1.3"
    expect first.json_at("items") == `[{"slug":"axe","name":"Axe","statistics":{}}]`
    second = anonymous().get("/patches/latest/items?after={first.text_at("next")}")
    expect second.json_at("items.0.statistics.damage") == `{"status":"presumed","value":"7.5"}`
    expect anonymous().get("/patches/1.9/items").status() == 404
  })
}

test "a page has up to 20 rows of the item table or guides, and up to 100 items or reports" {
  with_wiki(patch_count: 3, people => {
    _ = add_guide(people.ann, [("damage", "10")])
    for (path, most) in [
      ("/patches/1.1/items", 20),
      ("/patches/1.1/guides", 20),
      ("/items", 100),
      ("{damage}/reports", 100),
    ] {
      expect anonymous().get("{path}?limit={most}").status() == 200
      expect anonymous().get("{path}?limit={most + 1}").status() == 400
    }
  })
}

test "a wiki with no patches has no periods and no table" {
  with_server(() => {
    add_sword()
    expect scenes.periods(damage).is_empty()
    expect anonymous().get("/patches/latest/items").status() == 404
  })
}

fn cell(patch: Str, statistic: Str = "damage") -> Text {
  anonymous().get("/patches/{patch}/items").json_at("items.0.statistics.{statistic}")
}

test "a noted change makes the statistic unknown from its patch on, until it's taken back" {
  with_wiki(patch_count: 8, people => {
    add_report(people.ann, "1.2", "10")
    add_report(people.ann, "1.2", "3", weight)
    _ = note(people.mo, "1.6", ["damage 12"])
    expect scenes.periods(damage)
      == ["1.1-1.1 unknown", "1.2-1.2 confirmed 10", "1.3-1.5 presumed 10", "1.6-1.8 unknown"]
    expect anonymous().get(damage).json_at("noted_on") == `["1.6"]`
    expect cell("1.8") == `{"status":"unknown","noted":{"patch":"1.6","value":"12"}}`
    expect cell("1.8", "weight") == `{"status":"presumed","value":"3"}`
    expect not anonymous().get("/patches/1.5/items").contains("noted")

    _ = note(people.mo, "1.6", [])
    expect scenes.periods(damage)[2..] == ["1.3-1.8 presumed 10"]
  })
}

test "a change stops short of the next test" {
  with_wiki(patch_count: 8, people => {
    add_report(people.ann, "1.2", "10")
    _ = note(people.mo, "1.6", ["damage"])
    _ = report(people.ann, "1.8", "12")
    expect scenes.periods(damage)[2..] == ["1.3-1.7 unknown", "1.8-1.8 confirmed 12"]
    expect cell("1.5") == `{"status":"unknown"}`
    expect cell("1.7") == `{"status":"unknown","noted":{"patch":"1.6"}}`
    expect cell("1.8") == `{"status":"confirmed","value":"12"}`
  })
}

test "a change stops short of a newer one" {
  with_wiki(patch_count: 8, people => {
    add_report(people.ann, "1.2", "10")
    for (patch, change) in [("1.6", "damage 10"), ("1.4", "damage 12")] {
      _ = note(people.mo, patch, [change])
    }

    _ = report(people.ann, "1.8", "10")
    expect scenes.periods(damage)[2..]
      == ["1.3-1.3 presumed 10", "1.4-1.7 unknown", "1.8-1.8 confirmed 10"]
    expect anonymous().get(damage).json_at("noted_on") == `["1.4","1.6"]`
    expect cell("1.5") == `{"status":"unknown","noted":{"patch":"1.4","value":"12"}}`
    expect cell("1.6") == `{"status":"unknown","noted":{"patch":"1.6","value":"10"}}`
  })
}

test "a change counts on a retired statistic's page, and moves and goes with its patch" {
  with_wiki(patch_count: 8, people => {
    add_report(people.ann, "1.2", "10")
    add_report(people.ann, "1.2", "3", weight)
    cites_10 = add_guide(people.ann, [("damage", "10")])
    _ = note(people.mo, "1.6", ["weight 4"])
    _ = scenes.retire(people.mo, weight)
    expect scenes.periods(weight)[2..] == ["1.3-1.5 presumed 3", "1.6-1.8 unknown"]

    _ = note(people.mo, "1.6", ["damage 12"])
    _ = scenes.reinstate(people.mo, weight)
    _ = people.mo.put("/patches/1.6", `{"version":"1.6","released_on":"2026-09-01"}`)
    expect scenes.periods(damage)[2..] == ["1.3-1.8 presumed 10", "1.6-1.6 unknown"]

    expect people.mo.delete("/patches/1.6").status() == 204
    expect anonymous().get(damage).json_at("noted_on") == "[]"
    expect not is_flagged(cites_10)
  })
}
