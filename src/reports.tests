import json
import keys
import sql { Sql }
import tasks
import server/scenarios { anonymous }
import server/test_db
import ./scenes {
  add_editor, add_moderator, add_patches, add_sword, admin, broken_rule, damage, report, states,
  with_rows, with_server,
}

with scenarios
with Keys, keys.KeyChecks = scenes.test_keys()

test "anyone can read who reported what" {
  with_server(() => {
    add_patches(2)
    add_sword()
    ann = add_editor("ann")
    expect ann.post("{damage}/reports", `{"patch":"1.2","value":12.50,"note":"on a dummy"}`)
        .status()
      == 201
    expect report(ann, "1.1", "absent").status() == 201

    listed = anonymous().get("{damage}/reports?patch=1.2")
    expect listed.int_at("items.size") == 1
    expect listed.text_at("items.0.value") == "12.5" and listed.text_at("items.0.author") == "ann"
    expect listed.text_at("items.0.note") == "on a dummy"
    expect anonymous().get("{damage}/reports").text_at("items.1.value") == "absent"
  })
}

test "a reader can ask for the reports on the latest patch" {
  with_server(() => {
    add_patches(2)
    add_sword()
    for patch in ["1.2", "1.1"] { _ = report(admin(), patch, "1") }
    listed = anonymous().get("{damage}/reports?patch=latest")
    expect listed.status() == 200
    expect listed.int_at("items.size") == 1 and listed.text_at("items.0.patch") == "1.2"
  })
}

test "a report needs an editor, a patch, a statistic and a new value" {
  with_server(() => {
    add_patches(1)
    add_sword()
    ann = add_editor("ann")
    expect report(anonymous(), "1.1", "1").status() == 401
    expect report(ann, "1.9", "1").status() == 404
    expect report(ann, "latest", "1").status() == 404
    expect report(ann, "1.1", "1", "/items/sword/statistics/luck").status() == 404
    expect report(ann, "1.1", "lots").status() == 400
    expect report(ann, "1.1", "1").status() == 201
    expect report(ann, "1.1", "1.0").text_at("code") == "already_reported"
  })
}

test "only its author withdraws a report, and it stays on the record" {
  with_server(() => {
    add_patches(1)
    add_sword()
    ann = add_editor("ann")
    path = "/reports/{report(ann, "1.1", "1").int_at("id")}/withdraw"
    for other in [add_editor("bo"), add_moderator("mo")] {
      expect other.post(path, "").status() == 404
    }

    expect states() == ["standing"]
    expect ann.post(path, "").status() == 204 and ann.post(path, "").status() == 204
    expect report(ann, "1.1", "1").status() == 201
    expect states() == ["withdrawn", "standing"]
  })
}

test "no item or statistic that has a report can be removed" {
  with_server(() => {
    add_patches(1)
    add_sword()
    id = report(admin(), "1.1", "1").int_at("id")
    state = each("standing", "withdrawn", "overruled")
    if state == "withdrawn" { _ = admin().post("/reports/{id}/withdraw", "") }
    if state == "overruled" { _ = scenes.rule(admin(), id, "overrule") }
    for path in ["/items/sword", damage] { expect admin().delete(path).status() == 409 }

    expect states() == [state]
  })
}

test "a report isn't lost if what it's about is removed at the same moment" {
  path = each("/patches/1.1", "/items/sword", damage)
  with_server(() => {
    add_patches(1)
    add_sword()
    statuses = simulate(only: [], () => tasks.map_index(2, n => {
      if n == 0 { report(admin(), "1.1", "1").status() } else { admin().delete(path).status() }
    }))

    is_saved = not test_db.rows("select id from report").is_empty()
    expect statuses == if is_saved { [201, 409] } else { [404, 204] }
  })
}

test "the extremes of a value and a note are kept exactly" {
  with_server(() => {
    add_patches(1)
    add_sword()
    values = ["1000000000000", "-1000000000000", "999999999999.999999", "-0.000001"]
    for at, value in values {
      body = json.object().text("patch", "1.1").text("value", value)
      expect admin()
          .post("{damage}/reports", (copy body).text("note", "é".repeat(2001)).finish())
          .status()
        == 400
      expect admin().post("{damage}/reports", body.text("note", "é".repeat(2000)).finish()).status()
        == 201
      listed = anonymous().get("{damage}/reports")
      expect listed.text_at("items.{at}.value") == value
      expect listed.text_at("items.{at}.note") == "é".repeat(2000)
    }
  })
}

test "the database refuses to rewrite, revive or delete a report" {
  with_server(() => {
    add_patches(2)
    add_sword()
    _ = report(admin(), "1.1", "1")
    expect broken_rule("update report set value = '2'") == "report_is_never_rewritten"
    expect broken_rule("update report set patch_id = 2") == "report_is_never_rewritten"
    expect broken_rule("delete from report") == "report_is_never_deleted"
    expect broken_rule("update report set state = 'withdrawn'") is none
    expect broken_rule("update report set state = 'standing'")
      == "only_a_ruling_overrules_or_restores"

    // Not even a ruling revives it.
    expect broken_rule("""
      with revived as (update report set state = 'standing')
      insert into ruling (report_id, moderator_id, verdict, reason) values (1, 1, 'uphold', 'why')
      """)
      == "withdrawal_is_final"
  })
}

test "a retry doesn't report twice, even if a reply is lost" {
  with_server(() => {
    add_patches(1)
    add_sword()
    ann = add_editor("ann").with_header("idempotency-key", "k")
    _ = simulate(only: [:lost_reply], () => report(ann, "1.1", "1"))
    expect report(ann, "1.1", "1").status() == 201
    expect states() == ["standing"]
  })
}

test "a report that's sent twice at once is saved once" {
  with_server(() => {
    add_patches(1)
    add_sword()
    expect tasks.map_index(2, _ => report(admin(), "1.1", "1").status()).sorted() == [201, 409]
  })
}

const reports_up_to_quota: Sql = """
  insert into patch (version, released_on, number_in_day) values ('1.1', '2020-01-01', 1);
  insert into item (slug, name) values ('sword', 'Sword');
  insert into statistic (item_id, slug) values (1, 'damage');
  insert into report (statistic_id, patch_id, author_id, value, note)
  select 1, 1, 1, n, '' from generate_series(1, 100000) n
  """

test "one account's full quota doesn't stop another's reports" {
  with_rows([reports_up_to_quota], () => {
    expect report(admin(), "1.1", "0").text_at("code") == "quota_reached"
    expect report(add_editor("ann"), "1.1", "0").status() == 201
  })
}
