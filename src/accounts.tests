import keys
import tasks
import server/scenarios { anonymous, checkpoint, wait }
import server/two_worlds
import ./scenes { add_editor, add_moderator, admin, with_server }

with scenarios
with Keys, keys.KeyChecks = scenes.test_keys()

test "only the admin manages accounts" {
  with_server(() => {
    for caller in [add_editor("ann"), add_moderator("mo")] {
      expect caller.get("/accounts").status() == 403
      expect caller.post("/accounts", `{"name":"x","role":"editor"}`).status() == 403
      expect caller.put("/accounts/2/role", `{"role":"moderator"}`).status() == 403
      expect caller.post("/accounts/2/token", "").status() == 403
      expect caller.delete("/accounts/2/token").status() == 403
    }

    expect anonymous().get("/accounts").status() == 401
    expect admin().put("/accounts/2/role", `{"role":"moderator"}`).status() == 204
    expect admin().get("/accounts").json_at("items.0") == `{"id":2,"name":"ann","role":"moderator"}`
    expect admin().post("/accounts", `{"name":"ann","role":"editor"}`).status() == 409
    expect admin().post("/accounts", `{"name":" ","role":"editor"}`).status() == 400
  })
}

test "a token stops working once it's replaced or revoked" {
  with_server(() => {
    (ann, bo) = (add_editor("ann"), add_editor("bo"))
    expect admin().post("/accounts/2/token", "").status() == 201
    expect ann.get("/accounts").status() == 401 and bo.get("/accounts").status() == 403
    expect admin().delete("/accounts/3/token").status() == 204
    expect bo.get("/accounts").status() == 401
  })
}

test "a request that's sent slowly doesn't outlast its sender's token or role" {
  change = each("none", "revoke", "demote")
  with_server(() => {
    mo = add_moderator("mo").with_slow_body(20s)
    statuses = tasks.map_index(2, n => {
      if n == 0 {
        return mo.post("/patches", `{"version":"1","released_on":"2026-01-01"}`).status()
      }

      wait(1s)
      match change {
        "revoke" => admin().delete("/accounts/2/token").status()
        "demote" => admin().put("/accounts/2/role", `{"role":"editor"}`).status()
        else => 204
      }
    })

    // The server library signs the caller in again, and answers 503 if anything has changed.
    is_allowed = change == "none"
    expect statuses == [if is_allowed { 201 } else { 503 }, 204]
    expect anonymous().get("/patches").int_at("patches.size") == if is_allowed { 1 } else { 0 }
  })
}

test "there's only ever one admin" {
  with_server(() => {
    _ = add_editor("ann")
    expect admin().post("/accounts", `{"name":"x","role":"admin"}`).status() == 403
    expect admin().put("/accounts/2/role", `{"role":"admin"}`).status() == 403
    expect admin().put("/accounts/1/role", `{"role":"editor"}`).status() == 404
    expect admin().post("/accounts/1/token", "").status() == 404
  })
}

test "a token never reaches the database or the log" {
  with_server(() => {
    since = checkpoint()
    _ = admin().post("/accounts", `{"name":"annabel","role":"editor"}`)

    // With this header, other writes have their replies saved.
    issued = admin().with_header("idempotency-key", "k").post("/accounts/2/token", "")
    token = issued.text_at("token")
    ann = scenes.with_token("ann", token)
    expect ann.post("/items", `{"slug":"axe","name":"Axe"}`).status() == 201
    expect ann.get("/accounts").status() == 403
    _ = admin().delete("/accounts/2/token")
    expect ann.get("/next-test").status() == 401

    expect since.places_reached("annabel").has(:peer("sql"))
    expect since.places_reached(token).is_empty()
    expect since.places_reached(scenes.admin_token).is_empty()
  })
}

test "nobody else's replies depend on an author's token" {
  set_time_limit(5m)
  two_worlds.run(with_server, worlds => {
    scenes.add_patches(1)
    scenes.add_sword()
    (ann, bo, mo) = (add_moderator("ann"), add_editor("bo"), add_moderator("mo"))
    _ = scenes.rule(ann, scenes.report(ann, "1.1", "1").int_at("id"), "uphold")
    _ = ann.post("/guides", scenes.draft([("damage", "1")]))
    _ = worlds.secretly(
      owner: ann,
      outsiders: [bo, mo, anonymous()],
      () => admin().post("/accounts/2/token", ""),
    )
  })
}
