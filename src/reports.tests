import json
import keys
import sql { Sql }
import tasks
import server/scenarios { anonymous }
import server/test_db
import ./scenes {
  People, add_editor, add_moderator, add_patches, add_sword, admin, broken_rule, damage, outcome,
  periods, report, rule, states, weight, with_rows, with_server, with_wiki,
}

with scenarios
with Keys, keys.KeyChecks = scenes.test_keys()

test "anyone can read who reported what" {
  with_server(() => {
    add_patches(2)
    add_sword()
    ann = add_editor("ann")
    expect ann.post("{damage}/reports", `{"patch":"1.2","value":12.50,"note":"on a dummy"}`)
        .status()
      == 201
    expect report(ann, "1.1", "absent").status() == 201

    listed = anonymous().get("{damage}/reports?patch=1.2")
    expect listed.int_at("items.size") == 1
    expect listed.text_at("items.0.value") == "12.5" and listed.text_at("items.0.author") == "ann"
    expect listed.text_at("items.0.note") == "on a dummy"
    expect anonymous().get("{damage}/reports").text_at("items.1.value") == "absent"
  })
}

test "a reader can ask for the reports on the latest patch" {
  with_server(() => {
    add_patches(2)
    add_sword()
    for patch in ["1.2", "1.1"] { _ = report(admin(), patch, "1") }
    listed = anonymous().get("{damage}/reports?patch=latest")
    expect listed.status() == 200
    expect listed.int_at("items.size") == 1 and listed.text_at("items.0.patch") == "1.2"
  })
}

test "a report needs an editor, a patch, a statistic and a new value" {
  with_server(() => {
    add_patches(1)
    add_sword()
    ann = add_editor("ann")
    expect report(anonymous(), "1.1", "1").status() == 401
    expect report(ann, "1.9", "1").status() == 404
    expect report(ann, "latest", "1").status() == 404
    expect report(ann, "1.1", "1", "/items/sword/statistics/luck").status() == 404
    expect report(ann, "1.1", "lots").status() == 400
    expect report(ann, "1.1", "1").status() == 201
    expect report(ann, "1.1", "1.0").text_at("code") == "already_reported"
  })
}

test "only its author withdraws a report, and it stays on the record" {
  with_server(() => {
    add_patches(1)
    add_sword()
    ann = add_editor("ann")
    path = "/reports/{report(ann, "1.1", "1").int_at("id")}/withdraw"
    for other in [add_editor("bo"), add_moderator("mo")] {
      expect other.post(path, "").status() == 404
    }

    expect states() == ["standing"]
    expect ann.post(path, "").status() == 204 and ann.post(path, "").status() == 204
    expect report(ann, "1.1", "1").status() == 201
    expect states() == ["withdrawn", "standing"]
  })
}

test "no item or statistic that has a report can be removed" {
  with_server(() => {
    add_patches(1)
    add_sword()
    id = report(admin(), "1.1", "1").int_at("id")
    state = each("standing", "withdrawn", "overruled")
    if state == "withdrawn" { _ = admin().post("/reports/{id}/withdraw", "") }
    if state == "overruled" { _ = rule(admin(), id, "overrule") }
    for path in ["/items/sword", damage] { expect admin().delete(path).status() == 409 }

    expect states() == [state]
  })
}

test "a report isn't lost if what it's about is removed at the same moment" {
  path = each("/patches/1.1", "/items/sword", damage)
  with_server(() => {
    add_patches(1)
    add_sword()
    statuses = simulate(only: [], () => tasks.map_index(2, n => {
      if n == 0 { report(admin(), "1.1", "1").status() } else { admin().delete(path).status() }
    }))

    is_saved = not test_db.rows("select id from report").is_empty()
    expect statuses == if is_saved { [201, 409] } else { [404, 204] }
  })
}

test "the extremes of a value and a note are kept exactly" {
  with_server(() => {
    add_patches(1)
    add_sword()
    values = ["1000000000000", "-1000000000000", "999999999999.999999", "-0.000001"]
    for at, value in values {
      body = json.object().text("patch", "1.1").text("value", value)
      expect admin()
          .post("{damage}/reports", (copy body).text("note", "é".repeat(2001)).finish())
          .status()
        == 400
      expect admin().post("{damage}/reports", body.text("note", "é".repeat(2000)).finish()).status()
        == 201
      listed = anonymous().get("{damage}/reports")
      expect listed.text_at("items.{at}.value") == value
      expect listed.text_at("items.{at}.note") == "é".repeat(2000)
    }
  })
}

test "the database refuses to rewrite, revive or delete a report" {
  with_server(() => {
    add_patches(2)
    add_sword()
    _ = report(admin(), "1.1", "1")
    expect broken_rule("update report set value = '2'") == "report_is_never_rewritten"
    expect broken_rule("update report set patch_id = 2") == "report_is_never_rewritten"
    expect broken_rule("delete from report") == "report_is_never_deleted"
    expect broken_rule("update report set state = 'withdrawn'") is none
    expect broken_rule("update report set state = 'standing'")
      == "only_a_ruling_overrules_or_restores"

    // Not even a ruling revives it.
    expect broken_rule("""
      with revived as (update report set state = 'standing')
      insert into ruling (report_id, moderator_id, verdict, reason) values (1, 1, 'uphold', 'why')
      """)
      == "withdrawal_is_final"
  })
}

test "a retry doesn't report twice, even if a reply is lost" {
  with_server(() => {
    add_patches(1)
    add_sword()
    ann = add_editor("ann").with_header("idempotency-key", "k")
    _ = simulate(only: [:lost_reply], () => report(ann, "1.1", "1"))
    expect report(ann, "1.1", "1").status() == 201
    expect states() == ["standing"]
  })
}

const reports_up_to_quota: Sql = """
  insert into patch (version, released_on, number_in_day) values ('1.1', '2020-01-01', 1);
  insert into item (slug, name) values ('sword', 'Sword');
  insert into statistic (item_id, slug) values (1, 'damage');
  insert into report (statistic_id, patch_id, author_id, value, note)
  select 1, 1, 1, n, '' from generate_series(1, 100000) n
  """

test "one account's full quota doesn't stop another's reports" {
  with_rows([reports_up_to_quota], () => {
    expect report(admin(), "1.1", "0").text_at("code") == "quota_reached"
    expect report(add_editor("ann"), "1.1", "0").status() == 201
  })
}

// ## Repeats, and editors who were overruled

test "a report that's sent twice at once is saved once" {
  with_server(() => {
    add_patches(1)
    add_sword()
    expect tasks.map_index(2, _ => report(admin(), "1.1", "1").status()).sorted() == [201, 409]
  })
}

test "an overruled editor can't withdraw or repeat the report, but a new test reopens it" {
  with_wiki(patch_count: 1, people => {
    scenes.add_report(people.ann, "1.1", "10")
    scenes.add_report(people.bo, "1.1", "12")
    _ = rule(admin(), 2, "uphold")
    expect people.ann.post("/reports/1/withdraw", "").text_at("code") == "overruled"
    expect report(people.ann, "1.1", "10").text_at("code") == "already_reported"
    expect broken_rule("update report set state = 'withdrawn' where id = 1")
      == "overruled_report_is_never_withdrawn"
    expect periods(damage) == ["1.1-1.1 confirmed 12"]

    _ = report(people.cy, "1.1", "10")
    expect periods(damage) == ["1.1-1.1 unknown"]
  })
}

test "an overruled editor can't undo the ruling with another value" {
  with_wiki(patch_count: 5, people => {
    scenes.add_report(people.ann, "1.1", "10")
    upheld = report(people.ann, "1.4", "12").int_at("id")
    _ = report(people.bo, "1.4", "13")
    _ = rule(people.mo, upheld, "uphold")
    expect outcome(report(people.bo, "1.4", "13.000001")) == "409 overruled"
    expect outcome(report(people.bo, "1.4", "13")) == "409 already_reported"
    expect periods(damage).has("1.4-1.4 confirmed 12")

    expect outcome(report(people.bo, "1.4", "12")) == "201"
    expect outcome(report(people.bo, "1.5", "13")) == "201"
    expect outcome(report(people.cy, "1.4", "13")) == "201"
    expect anonymous().get(damage).json_at("disputed_on") == `["1.4"]`
  })
}

test "an overruled editor can put a slip right, if nothing stands there" {
  with_wiki(patch_count: 5, people => {
    _ = rule(people.mo, report(people.bo, "1.2", "100", weight).int_at("id"), "overrule")
    expect outcome(report(people.bo, "1.2", "10", weight)) == "201"
    expect periods(weight).has("1.2-1.2 confirmed 10")

    // That one stands now, so he can't contradict it himself.
    expect outcome(report(people.bo, "1.2", "11", weight)) == "409 overruled"
  })
}

test "an overruled editor can't start a contradiction with two reports at once" {
  with_wiki(patch_count: 1, people => {
    scenes.add_report(people.ann, "1.1", "10")
    scenes.add_report(people.bo, "1.1", "12")
    for id in [1, 2] { _ = rule(admin(), id, "overrule") }
    outcomes =
      simulate(only: [], () => tasks.map_index(2, n => outcome(report(people.bo, "1.1", "{n}"))))
    expect outcomes.sorted() == ["201", "409 overruled"]
    expect anonymous().get(damage).json_at("disputed_on") == "[]"
  })
}

test "an editor's report during the ruling against them is overruled or refused" {
  with_wiki(patch_count: 1, people => {
    scenes.add_report(people.ann, "1.1", "10")
    scenes.add_report(people.bo, "1.1", "12")
    outcomes = simulate(only: [], () => tasks.map_index(2, n => {
      outcome(
        if n == 0 { rule(admin(), 1, "uphold") } else { report(people.bo, "1.1", "12.000001") }
      )
    }))

    is_saved = states().size == 3
    expect outcomes == ["201", if is_saved { "201" } else { "409 overruled" }]
    expect periods(damage) == ["1.1-1.1 confirmed 10"]
  })
}

test "an editor who was overruled in favor of a withdrawn report can send theirs again" {
  with_wiki(patch_count: 3, statistics: ["damage"], people => {
    for patch in ["1.1", "1.3"] { _ = report(people.cy, patch, "12") }
    upheld = report(people.ann, "1.2", "10").int_at("id")
    _ = report(people.bo, "1.2", "11")
    _ = rule(people.mo, upheld, "uphold")
    expect outcome(report(people.bo, "1.2", "11")) == "409 already_reported"

    _ = people.ann.post("/reports/{upheld}/withdraw", "")
    expect people.bo.get("/patches/1.2/worklist").int_at("total") == 1
    expect outcome(report(people.bo, "1.2", "11")) == "201"
    expect periods(damage).has("1.2-1.2 confirmed 11")
    expect states()[2..] == ["withdrawn", "overruled", "standing"]
    expect outcome(report(people.bo, "1.2", "11")) == "409 already_reported"
    expect outcome(report(people.bo, "1.2", "999")) == "409 overruled"
  })
}

test "a report that was itself given the verdict overrule can't be sent again" {
  with_wiki(patch_count: 3, statistics: ["damage"], people => {
    _ = rule(people.mo, report(people.bo, "1.2", "11").int_at("id"), "overrule")
    expect outcome(report(people.bo, "1.2", "11")) == "409 already_reported"
    expect outcome(report(people.bo, "1.2", "10")) == "201"
  })
}

// On 1.2, Ann's report 1 was upheld over Bo's 2, which says 11, and Cy's 3, which says 12. Then she
// withdrew it.
fn with_upheld_withdrawn(scene: fn(People)) {
  with_wiki(patch_count: 3, statistics: ["damage"], people => {
    for (editor, value) in [(people.ann, "10"), (people.bo, "11"), (people.cy, "12")] {
      _ = report(editor, "1.2", value)
    }

    _ = rule(people.mo, 1, "uphold")
    _ = people.ann.post("/reports/1/withdraw", "")
    scene(people)
  })
}

test "upholding a report that was sent again restores the first, and either is then a repeat" {
  withdrawn = each(2, 4)
  with_upheld_withdrawn(people => {
    expect rule(people.mo, report(people.bo, "1.2", "11").int_at("id"), "uphold").status() == 201
    expect states() == ["withdrawn", "standing", "overruled", "standing"]
    expect people.bo.post("/reports/{withdrawn}/withdraw", "").status() == 204
    expect outcome(report(people.bo, "1.2", "11")) == "409 already_reported"
  })
}

test "the verdict overrule still counts after the report was restored and lost to another" {
  with_upheld_withdrawn(people => {
    for (id, verdict) in [(2, "overrule"), (2, "uphold"), (3, "uphold")] {
      expect rule(people.mo, id, verdict).status() == 201
    }

    expect people.cy.post("/reports/3/withdraw", "").status() == 204
    expect outcome(report(people.bo, "1.2", "11")) == "409 already_reported"
  })
}

test "of two overruled reports that are sent again at once, only one stands" {
  is_same = each(false, true)
  with_upheld_withdrawn(people => {
    outcomes = simulate(only: [], () => tasks.map_index(2, n => {
      outcome(
        if n == 0 or is_same {
          report(people.bo, "1.2", "11")
        } else {
          report(people.cy, "1.2", "12")
        }
      )
    }))

    expect outcomes.sorted() == ["201", "409 already_reported"]
  })
}
