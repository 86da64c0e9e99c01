import json
import keys
import sql { Sql }
import tasks
import server/scenarios { Reply, anonymous, move_clock, wait }
import ./scenes {
  People, add_editor, add_guide, add_moderator, add_report, admin, advice, broken_rule, damage,
  is_flagged, note, outcome, periods, release, report, rule, weight, with_rows, with_server,
  with_wiki,
}

with scenarios
with Keys, keys.KeyChecks = scenes.test_keys()

const unsorted_patches: Sql = """
  insert into patch (version, released_on, number_in_day)
  values ('1.10', '2026-05-01', 2), ('1.9', '2026-05-01', 1), ('beta', '2026-01-01', 1)
  """

test "patches are listed in the order of their release" {
  with_rows([unsorted_patches], () => {
    listed = anonymous().get("/patches")
    for at, version in ["beta", "1.9", "1.10"] {
      expect listed.text_at("patches.{at}.version") == version
    }
  })
}

fn versions() -> List<Text> {
  listed = anonymous().get("/patches")
  List.filled_by(listed.int_at("patches.size"), at => listed.text_at("patches.{at}.version"))
}

test "only moderators add, correct and remove patches" {
  with_server(() => {
    (ann, mo) = (add_editor("ann"), add_moderator("mo"))
    typo = `{"version":"2.o","released_on":"2025-06-01"}`
    meant = `{"version":"2.0","released_on":"2026-06-01"}`
    expect release("1.0", "2026-01-01").status() == 201

    expect ann.post("/patches", typo).status() == 403
    expect mo.post("/patches", typo).status() == 201
    expect versions() == ["2.o", "1.0"]

    expect ann.put("/patches/2.o", meant).status() == 403
    expect mo.put("/patches/2.o", meant).status() == 200
    expect mo.put("/patches/2.0", meant).status() == 200
    expect versions() == ["1.0", "2.0"]

    expect ann.delete("/patches/1.0").status() == 403
    expect mo.delete("/patches/1.0").status() == 204
    expect mo.delete("/patches/1.0").status() == 404
    expect versions() == ["2.0"]
  })
}

test "no two patches share a version or a place in the order" {
  with_server(() => {
    _ = release("1.0", "2026-01-01")
    expect release("1.0", "2026-01-02").text_at("code") == "version_taken"
    expect release("1.1", "2026-01-01").text_at("code") == "date_taken"
    expect release("latest", "2026-01-02").status() == 400
    expect release("1.1", "2026-02-30").status() == 400

    hotfix = `{"version":"1.1","released_on":"2026-01-01","number_in_day":2}`
    expect admin().post("/patches", hotfix).status() == 201
    expect admin().put("/patches/1.0", hotfix).status() == 409
  })
}

test "a correction is refused for its version before its date, and has to name its patch" {
  with_wiki(patch_count: 3, people => {
    for (patch, version, released_on, refusal) in [
      ("1.2", "1.1", "2026-03-01", "409 version_taken"),
      ("1.2", "1.2", "2026-03-01", "409 date_taken"),
      ("latest", "1.4", "2026-04-01", "404"),
    ] {
      body = json.object().text("version", version).text("released_on", released_on).finish()
      expect outcome(people.mo.put("/patches/{patch}", body)) == refusal
    }

    expect outcome(people.mo.delete("/patches/latest")) == "404"
    expect versions() == ["1.1", "1.2", "1.3"]
  })
}

test "the earliest and latest dates are stored or refused" {
  with_server(() => {
    expect release("last", "9999-12-31").status() == 201
    expect release("first", "0001-01-01").status() == 201
    expect release("zero", "0000-01-01").status() == 400
    expect versions() == ["first", "last"]
  })
}

const all_patches_but_one: Sql = """
  insert into patch (version, released_on, number_in_day)
  select n, '2020-01-01', n from generate_series(1, 999) n
  """

test "of two patches that are added at once, only one gets the last place" {
  with_rows([all_patches_but_one], () => {
    statuses = tasks.map_index(2, n => release("new{n}", "2026-01-0{n + 1}").status())
    expect statuses.sorted() == [201, 409]
  })
}

// ## Patches that aren't out yet

// Each scene begins on this day, just after 09:00 UTC.
const today: Str = "2027-03-01"
const tomorrow: Str = "2027-03-02"

fn redate(version: Str, released_on: Str, number_in_day: Int = 1) -> Reply {
  body = json.object().text("version", version).text("released_on", released_on)
  admin().put("/patches/{version}", body.put("number_in_day", number_in_day).finish())
}

fn latest_version() -> Text { anonymous().get("/patches/latest/items").text_at("patch") }

test "a patch's notes flag no guide and send nobody to test it until it's out" {
  with_wiki(patch_count: 3, statistics: ["damage"], people => {
    cites_10 = add_guide(people.ann, [("damage", "10")])
    cites_12 = add_guide(people.ann, [("damage", "12")])
    _ = report(people.ann, "1.3", "10")
    _ = release("2.0", tomorrow)
    _ = note(people.mo, "2.0", ["damage 12"])
    expect periods(cites_10) == ["1.1-1.2 unknown", "1.3-1.3 confirmed", "2.0-2.0 outdated"]
    expect not is_flagged(cites_10) and is_flagged(cites_12)
    expect latest_version() == "1.3"
    for path in ["", "/items/sword", damage] { expect advice(path) == "1.1 0 2 0 damage" }
    expect people.ann.get("/patches/2.0/worklist").json_at("tests")
      == `[{"item":"sword","statistic":"damage","status":"unknown","noted":{"patch":"2.0","value":"12"},"checks_notes":1,"clears_unknown":0,"checks_presumed":1}]`

    expect redate("2.0", today).status() == 200
    expect latest_version() == "2.0"
    expect is_flagged(cites_10) and not is_flagged(cites_12)
    expect advice() == "2.0 1 0 1 damage"
  })
}

test "a patch takes reports before it's out, and there's no latest if none is out" {
  with_wiki(patch_count: 3, statistics: ["damage"], people => {
    cites_10 = add_guide(people.ann, [("damage", "10")])
    cites_12 = add_guide(people.ann, [("damage", "12")])
    for n in 1..=3 { _ = report(people.ann, "1.{n}", "10") }
    _ = release("2.0", tomorrow)
    expect people.ann.get("/next-test").body == `{"suggestion":null}`
    expect report(people.bo, "2.0", "12").status() == 201
    expect periods(damage).last() == "2.0-2.0 confirmed 12"
    expect not is_flagged(cites_10)

    for n in 1..=3 {
      expect redate("1.{n}", tomorrow, number_in_day: n + 1).status() == 200
    }

    expect anonymous().get("/patches/latest/items").status() == 404
    expect not is_flagged(cites_10) and not is_flagged(cites_12)
    expect versions() == ["2.0", "1.1", "1.2", "1.3"]
  })
}

test "a test on a patch that isn't out still leaves those before it in doubt" {
  with_wiki(patch_count: 3, people => {
    guide = add_guide(people.ann, [("damage", "10")])
    add_report(people.ann, "1.1", "10")
    _ = release("2.0", tomorrow)
    add_report(people.bo, "2.0", "12")
    expect periods(damage) == ["1.1-1.1 confirmed 10", "1.2-1.3 unknown", "2.0-2.0 confirmed 12"]
    expect periods(guide) == ["1.1-1.1 confirmed", "1.2-1.3 unknown", "2.0-2.0 outdated"]
    expect anonymous().get(guide).json_at("holds_on") == `["1.1"]` and not is_flagged(guide)
    expect advice(damage) == "1.3 0 1 0 damage"
  })
}

test "a patch comes out at midnight in UTC, with no further request" {
  with_wiki(patch_count: 3, statistics: ["damage"], _ => {
    _ = release("2.0", tomorrow)
    midnight = (Date.parse(tomorrow) else panic("it's a date")).start_of_day()
    move_clock(midnight - Clock.now() - 1s)
    expect latest_version() == "1.3"
    wait(1s)
    expect latest_version() == "2.0"
  })
}

// ## Removing a patch that has reports

// Ann's report 1 is on 1.1. On 1.33, her report 2 is withdrawn, and Bo's report 3 is overruled.
fn with_mistake_removed(scene: fn(People)) {
  with_wiki(patch_count: 3, statistics: ["damage"], people => {
    _ = report(people.ann, "1.1", "10")
    _ = release("1.33", "2026-04-01")
    _ = report(people.ann, "1.33", "12")
    _ = report(people.bo, "1.33", "13")
    expect outcome(people.mo.delete("/patches/1.33")) == "409 tested"
    _ = people.ann.post("/reports/2/withdraw", "")
    expect outcome(people.mo.delete("/patches/1.33")) == "409 tested"
    _ = rule(people.mo, 3, "overrule")
    expect outcome(people.mo.delete("/patches/1.33")) == "204"
    scene(people)
  })
}

data Listed is json.Json { patch: Text, state: Text, patch_removed: Bool? = none }

fn reports(query: Str = "") -> List<Listed> {
  json.decode<List<Listed>>(anonymous().get("{damage}/reports{query}").json_at("items"))
}

test "a patch is removed once no report stands there, and its record stays" {
  with_mistake_removed(people => {
    expect latest_version() == "1.3"
    expect periods(damage) == ["1.1-1.1 confirmed 10", "1.2-1.3 presumed 10"]
    expect advice() == "1.3 0 0 2 damage"
    expect anonymous().get("/patches/1.33/items").status() == 404

    for id in [2, 3] {
      for verdict in ["uphold", "overrule"] {
        expect outcome(rule(people.mo, id, verdict)) == "409 patch_removed"
      }
    }

    expect anonymous().get("{damage}/rulings").int_at("items.size") == 1
    expect not anonymous().get("{damage}/reports").json_at("items.0").contains("patch_removed")
    expect reports() == [
      Listed { patch: "1.1", state: "standing" },
      Listed { patch: "1.33", state: "withdrawn", patch_removed: true },
      Listed { patch: "1.33", state: "overruled", patch_removed: true },
    ]
  })
}

test "a removed patch's reports never count for a new one with its version" {
  with_mistake_removed(people => {
    expect release("1.33", "2026-04-01").status() == 201
    expect reports("?patch=1.33").is_empty()
    expect outcome(report(people.ann, "1.33", "12")) == "201"
    expect outcome(report(people.bo, "1.33", "13")) == "201"
    expect anonymous().get(damage).json_at("disputed_on") == `["1.33"]`

    expect rule(people.mo, 5, "uphold").status() == 201
    expect reports()[2..] == [
      Listed { patch: "1.33", state: "overruled", patch_removed: true },
      Listed { patch: "1.33", state: "overruled" },
      Listed { patch: "1.33", state: "standing" },
    ]
  })
}

test "a report on a removed patch still keeps its statistic from being removed" {
  with_wiki(patch_count: 3, people => {
    _ = add_guide(people.ann, [("damage", "10")])
    _ = people.ann.post(
      "/reports/{report(people.ann, "1.3", "3", weight).int_at("id")}/withdraw",
      "",
    )
    expect outcome(people.mo.delete("/patches/1.3")) == "204"
    expect outcome(people.mo.delete(weight)) == "409"
    expect outcome(scenes.retire(people.mo, weight)) == "204"

    listed = anonymous().get("{weight}/reports")
    expect listed.text_at("items.0.author") == "Ann"
    expect json.decode<List<Listed>>(listed.json_at("items"))
      == [Listed { patch: "1.3", state: "withdrawn", patch_removed: true }]
  })
}

test "a patch isn't removed while a report stands there for something retired" {
  with_server(() => {
    scenes.add_patches(1)
    scenes.add_sword()
    _ = report(admin(), "1.1", "10")
    expect scenes.retire(admin(), "/items/sword").status() == 204
    expect outcome(admin().delete("/patches/1.1")) == "409 tested"
  })
}

test "a removed patch leaves no place in the limit, no notes and no reply to repeat" {
  is_reported = each(false, true)
  with_rows([all_patches_but_one], () => {
    scenes.add_sword()
    retrying = admin().with_header("idempotency-key", "k")
    typo = `{"version":"typo","released_on":"2026-01-01"}`
    expect retrying.post("/patches", typo).status() == 201
    expect note(admin(), "typo", ["damage 12"]).status() == 204
    if is_reported {
      _ = admin().post("/reports/{report(admin(), "typo", "12").int_at("id")}/withdraw", "")
    }

    expect admin().delete("/patches/typo").status() == 204
    expect retrying.post("/patches", typo).status() == 409
    expect release("typo", "2026-01-01").status() == 201
    expect anonymous().get(damage).json_at("noted_on") == "[]"
  })
}

test "no report comes to stand on a patch that's removed at the same moment" {
  is_restored = each(false, true)
  with_wiki(patch_count: 3, statistics: ["damage"], people => {
    _ = rule(people.mo, report(people.bo, "1.3", "11").int_at("id"), "overrule")
    outcomes = simulate(only: [], () => tasks.map_index(2, n => {
      if n == 0 { return outcome(admin().delete("/patches/1.3")) }
      outcome(
        if is_restored { rule(people.mo, 1, "uphold") } else { report(people.ann, "1.3", "10") }
      )
    }))

    if versions().has("1.3") {
      expect outcomes == ["409 tested", "201"]
    } else {
      expect outcomes == ["204", if is_restored { "409 patch_removed" } else { "404" }]
      expect reports() == [Listed { patch: "1.3", state: "overruled", patch_removed: true }]
    }
  })
}

test "the database refuses to lose a report with its patch, or to let one stand on a removed one" {
  with_mistake_removed(people => {
    expect broken_rule("""
      with gone as (delete from patch where version = '1.1' returning id, version)
      insert into removed_patch select * from gone
      """)
      == "removal_loses_no_report"
    _ = people.ann.post("/reports/1/withdraw", "")
    expect broken_rule("delete from patch where version = '1.1'") == "removal_loses_no_report"

    expect broken_rule("update report set state = 'standing' where id = 3")
      == "standing_report_has_a_patch"
    expect broken_rule("""
      insert into report (statistic_id, patch_id, author_id, value, note)
      select 1, id, 1, '10', '' from removed_patch
      """)
      == "standing_report_has_a_patch"
  })
}
