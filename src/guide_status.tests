import keys
import server/scenarios { anonymous }
import ./scenes {
  add_guide, add_patches, add_report, add_sword, admin, is_flagged, note, release, report, weight,
  with_server, with_wiki,
}

with scenarios
with Keys, keys.KeyChecks = scenes.test_keys()

test "a guide is only confirmed where all that it cites is" {
  with_server(() => {
    add_patches(6)
    add_sword()
    for (patch, value) in [("1.1", "10"), ("1.2", "10"), ("1.3", "10"), ("1.5", "12")] {
      _ = report(admin(), patch, value)
    }

    _ = report(admin(), "1.2", "3", weight)
    guide = add_guide(admin(), [("damage", "10"), ("weight", "3")])
    expect scenes.periods(guide) == [
      "1.1-1.1 unknown", "1.2-1.2 confirmed", "1.3-1.3 presumed", "1.4-1.4 unknown",
      "1.5-1.6 outdated",
    ]
    expect anonymous().get(guide).json_at("holds_on") == `["1.2","1.3"]`
    expect anonymous().get("/guides/9/releases").status() == 404
  })
}

test "a guide is flagged when a new test finds another value, until that's overruled" {
  with_server(() => {
    add_sword()
    guide = add_guide(admin(), [("damage", "10"), ("weight", "3")])
    expect anonymous().get(guide).body == `{"is_outdated":false,"holds_on":[],"periods":[]}`

    for (version, day) in [("old", "2026-01-01"), ("new", "2026-02-01")] {
      _ = release(version, day)
    }

    _ = report(admin(), "old", "10")
    id = report(admin(), "new", "12").int_at("id")
    expect anonymous().get(guide).json_at("is_outdated") == "true"
    _ = scenes.rule(admin(), id, "overrule")
    expect anonymous().get(guide).json_at("is_outdated") == "false"
  })
}

test "only the newest patch decides whether a guide is flagged" {
  with_server(() => {
    add_patches(3)
    add_sword()
    for (patch, value) in [("1.1", "10"), ("1.3", "12")] { _ = report(admin(), patch, value) }
    (for_old, for_today) =
      (add_guide(admin(), [("damage", "10")]), add_guide(admin(), [("damage", "12")]))
    expect scenes.periods(for_today) == ["1.1-1.1 outdated", "1.2-1.2 unknown", "1.3-1.3 confirmed"]
    expect not is_flagged(for_today) and is_flagged(for_old)

    // The value is changed back, in a newer patch.
    _ = release("next", "2027-01-01")
    _ = report(admin(), "next", "10")
    expect is_flagged(for_today) and not is_flagged(for_old)

    // While it's disputed there neither guide holds, and the one that nobody backs stays flagged.
    _ = report(admin(), "next", "11")
    expect is_flagged(for_today) and not is_flagged(for_old)
    expect anonymous().get(for_old).json_at("holds_on") == `["1.1"]`
    expect anonymous().get(for_today).json_at("holds_on") == `["1.3"]`
  })
}

test "a release's list of guides says which values are outdated" {
  with_server(() => {
    add_patches(3)
    add_sword()
    for (patch, value) in [("1.1", "10"), ("1.2", "12")] { _ = report(admin(), patch, value) }
    for value in ["12", "10"] { _ = add_guide(admin(), [("damage", value)]) }

    old_release = anonymous().get("/patches/1.1/guides")
    expect old_release.text_at("items.0.status") == "outdated"
    expect old_release.text_at("items.1.status") == "confirmed"

    flagged = anonymous().get("/patches/latest/guides?status=outdated")
    expect flagged.int_at("items.size") == 1 and flagged.int_at("items.0.id") == 2
    expect flagged.json_at("items.0.citations.0")
      == `{"item":"sword","statistic":"damage","cited":"10","status":"presumed","value":"12","is_outdated":true}`

    empty = anonymous().get("/patches/latest/guides?status=outdated&limit=1")
    expect empty.int_at("items.size") == 0
    rest = anonymous().get("/patches/latest/guides?status=outdated&after={empty.text_at("next")}")
    expect rest.int_at("items.0.id") == 2
  })
}

test "a guide keeps its flag when two tests disagree, and neither finds its value" {
  with_wiki(patch_count: 5, people => {
    add_report(people.ann, "1.1", "10")
    cites_10 = add_guide(people.ann, [("damage", "10")])
    _ = report(people.ann, "1.4", "12")
    _ = report(people.bo, "1.4", "13")
    expect is_flagged(cites_10)
    expect scenes.periods(cites_10) == ["1.1-1.1 confirmed", "1.2-1.3 unknown", "1.4-1.5 outdated"]
    expect anonymous().get(cites_10).json_at("holds_on") == `["1.1"]`

    flagged = anonymous().get("/patches/1.5/guides?status=outdated")
    expect flagged.int_at("items.size") == 1
      and flagged.json_at("items.0.citations.0")
        == `{"item":"sword","statistic":"damage","cited":"10","status":"unknown","is_outdated":true}`
    expect scenes.periods(scenes.damage) == ["1.1-1.1 confirmed 10", "1.2-1.5 unknown"]
  })
}

test "a guide is unknown while any side of a dispute has its value" {
  with_wiki(patch_count: 5, people => {
    add_report(people.ann, "1.1", "10")
    cites_10 = add_guide(people.ann, [("damage", "10")])
    _ = report(people.ann, "1.4", "9")
    id = report(people.bo, "1.4", "10").int_at("id")
    _ = report(people.cy, "1.4", "11")
    expect scenes.periods(cites_10) == ["1.1-1.1 confirmed", "1.2-1.5 unknown"]
    expect not is_flagged(cites_10)

    _ = people.bo.post("/reports/{id}/withdraw", "")
    expect scenes.periods(cites_10) == ["1.1-1.1 confirmed", "1.2-1.3 unknown", "1.4-1.5 outdated"]
    expect is_flagged(cites_10)

    // Values are compared as text, where 10 isn't between 9 and 11. It is between 1 and 9.
    _ = report(people.ann, "1.4", "1")
    _ = report(people.bo, "1.4", "10.0")
    expect not is_flagged(cites_10)
  })
}

test "a dispute says nothing of the patches between it and a later test" {
  with_wiki(patch_count: 5, people => {
    add_report(people.ann, "1.1", "10")
    cites_10 = add_guide(people.ann, [("damage", "10")])
    _ = report(people.ann, "1.3", "12")
    _ = report(people.bo, "1.3", "13")
    _ = report(people.cy, "1.5", "10")
    expect scenes.periods(cites_10) == [
      "1.1-1.1 confirmed",
      "1.2-1.2 unknown",
      "1.3-1.3 outdated",
      "1.4-1.4 unknown",
      "1.5-1.5 confirmed",
    ]
    expect not is_flagged(cites_10)
  })
}

// Each guide's periods from 1.3 on, or from 1.2 if that has the same status.
fn later_periods(guides: [Text]) -> List<List<Text>> {
  guides.map(guide => {
    scenes.periods(guide)
      .filter(period => not period.contains("-1.1") and not period.contains("-1.2"))
  })
}

test "an announced value flags the guides that cite another, and leaves its own unknown" {
  with_wiki(patch_count: 8, people => {
    add_report(people.ann, "1.2", "10")
    cites_10 = add_guide(people.ann, [("damage", "10")])
    cites_12 = add_guide(people.ann, [("damage", "12")])
    _ = note(people.mo, "1.6", ["damage 12"])
    expect later_periods([cites_10, cites_12])
      == [["1.3-1.5 presumed", "1.6-1.8 outdated"], ["1.2-1.5 outdated", "1.6-1.8 unknown"]]
    expect anonymous().get(cites_10).json_at("holds_on") == `["1.2","1.3","1.4","1.5"]`
    expect is_flagged(cites_10) and not is_flagged(cites_12)

    flagged = anonymous().get("/patches/1.8/guides?status=outdated")
    expect flagged.int_at("items.size") == 1 and flagged.int_at("items.0.id") == 1
    expect flagged.json_at("items.0.citations.0")
      == `{"item":"sword","statistic":"damage","cited":"10","status":"unknown","noted":{"patch":"1.6","value":"12"},"is_outdated":true}`
  })
}

test "a change with no value flags every guide that wouldn't be unknown anyway" {
  with_wiki(patch_count: 8, people => {
    add_report(people.ann, "1.2", "10")
    cites_10 = add_guide(people.ann, [("damage", "10")])
    cites_12 = add_guide(people.ann, [("damage", "12")])
    _ = note(people.mo, "1.6", ["damage"])
    expect later_periods([cites_10, cites_12])
      == [["1.3-1.5 presumed", "1.6-1.8 outdated"], ["1.2-1.8 outdated"]]

    _ = report(people.ann, "1.8", "12")
    expect later_periods([cites_10, cites_12])
      == [["1.3-1.7 unknown", "1.8-1.8 outdated"], ["1.3-1.7 unknown", "1.8-1.8 confirmed"]]
  })
}

test "a guide follows each of two changes in turn" {
  with_wiki(patch_count: 8, people => {
    add_report(people.ann, "1.2", "10")
    cites_10 = add_guide(people.ann, [("damage", "10")])
    cites_12 = add_guide(people.ann, [("damage", "12")])
    for (patch, change) in [("1.4", "damage 12"), ("1.6", "damage 10")] {
      _ = note(people.mo, patch, [change])
    }

    _ = report(people.ann, "1.8", "10")
    expect later_periods([cites_10, cites_12]) == [
      ["1.3-1.3 presumed", "1.4-1.5 outdated", "1.6-1.7 unknown", "1.8-1.8 confirmed"],
      ["1.2-1.3 outdated", "1.4-1.5 unknown", "1.6-1.8 outdated"],
    ]
  })
}

test "an announced value outranks an earlier dispute, but a change with no value doesn't" {
  with_wiki(patch_count: 8, people => {
    add_report(people.ann, "1.2", "10")
    cites_10 = add_guide(people.ann, [("damage", "10")])
    cites_12 = add_guide(people.ann, [("damage", "12")])
    _ = report(people.ann, "1.4", "13")
    _ = report(people.bo, "1.4", "14")
    _ = note(people.mo, "1.7", ["damage 12"])
    expect later_periods([cites_10, cites_12]) == [
      ["1.3-1.3 unknown", "1.4-1.8 outdated"],
      ["1.3-1.3 unknown", "1.4-1.6 outdated", "1.7-1.8 unknown"],
    ]

    _ = note(people.mo, "1.7", ["damage"])
    expect scenes.periods(cites_12).last() == "1.4-1.8 outdated"

    // Once a side has its value, it would be unknown without the notes.
    _ = report(people.cy, "1.4", "12")
    expect scenes.periods(cites_12).last() == "1.3-1.8 unknown"
  })
}

test "a change with no value keeps the flags of an announced value that nobody has tested since" {
  with_wiki(patch_count: 3, statistics: ["damage"], people => {
    cites_10 = add_guide(people.ann, [("damage", "10")])
    cites_12 = add_guide(people.ann, [("damage", "12")])
    _ = note(people.mo, "1.2", ["damage 12"])
    _ = note(people.mo, "1.3", ["damage"])
    expect scenes.periods(cites_10) == ["1.1-1.1 unknown", "1.2-1.3 outdated"]
    expect scenes.periods(cites_12) == ["1.1-1.2 unknown", "1.3-1.3 outdated"]
    expect anonymous().get("/patches/1.3/guides?status=outdated").int_at("items.size") == 2

    _ = release("1.4", "2026-04-01")
    id = report(people.ann, "1.4", "10").int_at("id")
    expect scenes.periods(cites_10)
      == ["1.1-1.1 unknown", "1.2-1.2 outdated", "1.3-1.3 unknown", "1.4-1.4 confirmed"]

    _ = people.ann.post("/reports/{id}/withdraw", "")
    _ = note(people.mo, "1.2", [])
    for guide in [cites_10, cites_12] { expect scenes.periods(guide) == ["1.1-1.4 unknown"] }
  })
}

test "after a dispute, a change with no value only flags a guide once a value is announced" {
  with_wiki(patch_count: 3, people => {
    guide = add_guide(people.ann, [("damage", "10")])
    add_report(people.ann, "1.1", "10")
    add_report(people.bo, "1.1", "11")
    _ = note(people.mo, "1.3", ["damage"])
    expect anonymous().get("/patches/1.3/guides").json_at("items.0.citations")
      == `[{"item":"sword","statistic":"damage","cited":"10","status":"unknown","noted":{"patch":"1.3"},"is_outdated":false}]`
    expect scenes.worklist("1.3") == ["damage unknown 1 1 0", "weight unknown 0 1 0"]

    _ = note(people.mo, "1.2", ["damage 10"])
    expect scenes.periods(guide) == ["1.1-1.2 unknown", "1.3-1.3 outdated"]
  })
}
