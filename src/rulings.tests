import json
import keys
import tasks
import server/scenarios { TestClient, anonymous, wait }
import ./scenes {
  add_editor, add_moderator, add_patches, add_sword, admin, broken_rule, damage, periods, release,
  report, rule, states, weight, with_server,
}

with scenarios
with Keys, keys.KeyChecks = scenes.test_keys()

// On the only patch, Ann's report 1 says 10, and Bo's report 2 says 12.
fn with_contradiction(scene: fn(TestClient, TestClient)) {
  with_server(() => {
    add_patches(1)
    add_sword()
    (ann, bo) = (add_editor("ann"), add_editor("bo"))
    expect report(ann, "1.1", "10").int_at("id") == 1 and report(bo, "1.1", "12").int_at("id") == 2
    scene(ann, bo)
  })
}

test "a moderator settles a contradiction, on the record" {
  with_contradiction((ann, _) => {
    expect ann.get("/contradictions").json_at("items")
      == `[{"item":"sword","statistic":"damage","patch":"1.1","report_count":2,"first_report_id":1}]`
    expect rule(ann, 1, "uphold").status() == 403
    expect rule(add_moderator("mo"), 2, "uphold").status() == 201

    expect periods(damage) == ["1.1-1.1 confirmed 12"]
    expect states() == ["overruled", "standing"]
    expect ann.get("/contradictions").int_at("items.size") == 0
    expect anonymous().get("{damage}/rulings").text_at("items.0.moderator") == "mo"
    expect anonymous().get("{weight}/rulings").int_at("items.size") == 0
  })
}

data Listed is json.Json { moderator: Text, verdict: Text, report_id: Int, reason: Text }

// Each like "mo: uphold 2, because", oldest first.
fn record() -> List<Text> {
  listed = anonymous().get("{damage}/rulings").json_at("items")
  json.decode<List<Listed>>(listed).map(ruling => {
    "{ruling.moderator}: {ruling.verdict} {ruling.report_id}, {ruling.reason}"
  })
}

test "anyone can read each ruling as it was made, even once it's reversed" {
  with_contradiction((_, _) => {
    (mo, max) = (add_moderator("mo"), add_moderator("max"))
    _ = rule(mo, 2, "overrule", reason: "a mod was on")
    _ = rule(max, 2, "uphold", reason: "it's the same with none")
    _ = rule(mo, 2, "overrule", reason: "wrong patch")
    expect record() == [
      "mo: overrule 2, a mod was on",
      "max: uphold 2, it's the same with none",
      "mo: overrule 2, wrong patch",
    ]
  })
}

test "the database refuses to rewrite or delete a ruling" {
  with_contradiction((_, _) => {
    _ = rule(add_moderator("mo"), 2, "overrule", reason: "a mod was on")
    expect broken_rule("update ruling set verdict = 'uphold'") == "ruling_is_never_rewritten"
    expect broken_rule("update ruling set reason = 'no reason'") == "ruling_is_never_rewritten"
    expect broken_rule("update ruling set moderator_id = 1") == "ruling_is_never_rewritten"
    expect broken_rule("delete from ruling") == "ruling_is_never_deleted"
    expect record() == ["mo: overrule 2, a mod was on"]
  })
}

const unruled: Str = "only_a_ruling_overrules_or_restores"

test "the database refuses to overrule or restore a report with no new ruling" {
  with_contradiction((_, _) => {
    expect broken_rule("update report set state = 'overruled' where id = 1") == unruled
    expect broken_rule("""
      insert into report (statistic_id, patch_id, author_id, value, note, state)
      values (1, 1, 1, '10', '', 'overruled')
      """)
      == "report_starts_standing"

    // This ruling would have overruled the later report, if that had come first.
    _ = rule(admin(), 2, "uphold")
    wait(1s)
    later = report(admin(), "1.1", "10").int_at("id")
    expect broken_rule("update report set state = 'overruled' where id = {later}") == unruled
    expect broken_rule("update report set state = 'standing' where id = 1") == unruled
    expect states() == ["overruled", "standing", "standing"]
  })
}

// Saves a ruling on report 2, and overrules these reports, whatever the verdict calls for.
fn save_ruling(verdict: Str, overruled: [Int]) -> Text? {
  broken_rule("""
    with changed as (update report set state = 'overruled' where id = any({overruled}))
    insert into ruling (report_id, moderator_id, verdict, reason) values (2, 1, {verdict}, 'why')
    """)
}

test "the database refuses a ruling that does more or less than it says" {
  with_contradiction((_, _) => {
    // Reports 3 and 4 are about another statistic and another patch.
    _ = release("1.2", "2026-02-01")
    _ = report(admin(), "1.1", "10", weight)
    _ = report(admin(), "1.2", "10")

    for verdict in ["uphold", "overrule"] {
      expect save_ruling(verdict, overruled: []) == "ruling_is_carried_out"
    }

    expect save_ruling("uphold", overruled: [2]) == "ruling_is_carried_out"
    expect save_ruling("overrule", overruled: [1]) == "ruling_is_carried_out"
    expect save_ruling("overrule", overruled: [1, 2]) == unruled
    expect save_ruling("uphold", overruled: [1, 3]) == unruled
    expect save_ruling("uphold", overruled: [1, 4]) == unruled
    expect save_ruling("uphold", overruled: [1]) is none
  })
}

test "a ruling can be reversed" {
  with_contradiction((_, _) => {
    _ = report(admin(), "1.1", "10")
    _ = rule(admin(), 2, "uphold")
    _ = rule(admin(), 1, "uphold")
    expect states() == ["standing", "overruled", "standing"]
    expect periods(damage) == ["1.1-1.1 confirmed 10"]
  })
}

test "a ruling that changes no report still goes on the record" {
  verdict = each("uphold", "overrule")
  with_contradiction((_, _) => {
    for reason in ["first", "again"] { expect rule(admin(), 2, verdict, reason).status() == 201 }
    expect record() == ["admin: {verdict} 2, first", "admin: {verdict} 2, again"]
    expect states()
      == if verdict == "uphold" { ["overruled", "standing"] } else { ["standing", "overruled"] }
  })
}

test "overruling every report leaves the patch untested" {
  with_contradiction((_, _) => {
    _ = rule(admin(), 1, "overrule")
    expect periods(damage) == ["1.1-1.1 confirmed 12"]
    _ = rule(admin(), 2, "overrule")
    expect periods(damage) == ["1.1-1.1 unknown"]
    expect anonymous().get(damage).json_at("disputed_on") == "[]"
  })
}

test "a ruling needs a reason, and a report that isn't withdrawn" {
  with_contradiction((ann, _) => {
    _ = ann.post("/reports/1/withdraw", "")
    expect rule(admin(), 1, "uphold").text_at("code") == "withdrawn"
    expect rule(admin(), 9, "uphold").status() == 404
    for blank in ["", " \n", "\u{a0}", "\u{3000}"] {
      expect rule(admin(), 2, "uphold", reason: blank).status() == 400
    }

    expect rule(admin(), 2, "uphold").status() == 201
    expect states() == ["withdrawn", "standing"]
  })
}

test "when two moderators uphold opposite sides at once, one side stands" {
  with_contradiction((_, _) => {
    moderators = [add_moderator("mo"), add_moderator("max")]
    expect tasks.map_index(2, n => rule(moderators[n], n + 1, "uphold").status()) == [201, 201]
    expect states().sorted() == ["overruled", "standing"]
  })
}

test "a withdrawal and a ruling at once don't both go through" {
  with_contradiction((ann, _) => {
    statuses = tasks.map_index(2, n => {
      if n == 0 { return ann.post("/reports/1/withdraw", "").status() }
      rule(admin(), 1, "overrule").status()
    })

    expect statuses == if states()[0] == "withdrawn" { [204, 409] } else { [409, 201] }
  })
}

test "a report that arrives during a ruling is either overruled or reopens it" {
  with_contradiction((_, _) => {
    cy = add_editor("cy")
    statuses = simulate(only: [], () => tasks.map_index(2, n => {
      if n == 0 { rule(admin(), 2, "uphold").status() } else { report(cy, "1.1", "10").status() }
    }))

    expect statuses == [201, 201] and states()[..2] == ["overruled", "standing"]
    is_reopened = states()[2] == "standing"
    expect periods(damage) == [if is_reopened { "1.1-1.1 unknown" } else { "1.1-1.1 confirmed 12" }]
  })
}

test "a moderator who's made an editor can't rule from then on" {
  with_contradiction((ann, _) => {
    _ = admin().put("/accounts/2/role", `{"role":"moderator"}`)
    expect rule(ann, 1, "uphold", reason: "it's mine").status() == 201
    _ = admin().put("/accounts/2/role", `{"role":"editor"}`)
    expect rule(ann, 2, "uphold").status() == 403
    expect record() == ["ann: uphold 1, it's mine"]
  })
}

test "a late retry of a ruling doesn't overrule a report that came since" {
  with_contradiction((_, _) => {
    mo = add_moderator("mo").with_header("idempotency-key", "k")
    _ = rule(mo, 2, "uphold")
    _ = report(admin(), "1.1", "10")
    expect rule(mo, 2, "uphold").status() == 201
    expect states() == ["overruled", "standing", "standing"] and record().size == 1
  })
}
