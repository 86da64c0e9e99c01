import keys
import server/scenarios { anonymous }
import ./scenes { add_editor, add_moderator, admin, with_server }

with scenarios
with Keys, keys.KeyChecks = scenes.test_keys()

test "only the admin manages accounts" {
  with_server(() => {
    for caller in [add_editor("ann"), add_moderator("mo")] {
      expect caller.get("/accounts").status() == 403
      expect caller.post("/accounts", `{"name":"x","role":"editor"}`).status() == 403
      expect caller.put("/accounts/2/role", `{"role":"moderator"}`).status() == 403
      expect caller.post("/accounts/2/token", "").status() == 403
      expect caller.delete("/accounts/2/token").status() == 403
    }

    expect anonymous().get("/accounts").status() == 401
    expect admin().put("/accounts/2/role", `{"role":"moderator"}`).status() == 204
    expect admin().get("/accounts").json_at("items.0") == `{"id":2,"name":"ann","role":"moderator"}`
    expect admin().post("/accounts", `{"name":"ann","role":"editor"}`).status() == 409
    expect admin().post("/accounts", `{"name":" ","role":"editor"}`).status() == 400
  })
}

test "a token stops working once it's replaced or revoked" {
  with_server(() => {
    (ann, bo) = (add_editor("ann"), add_editor("bo"))
    expect admin().post("/accounts/2/token", "").status() == 201
    expect ann.get("/accounts").status() == 401 and bo.get("/accounts").status() == 403
    expect admin().delete("/accounts/3/token").status() == 204
    expect bo.get("/accounts").status() == 401
  })
}

test "there's only ever one admin" {
  with_server(() => {
    _ = add_editor("ann")
    expect admin().post("/accounts", `{"name":"x","role":"admin"}`).status() == 403
    expect admin().put("/accounts/2/role", `{"role":"admin"}`).status() == 403
    expect admin().put("/accounts/1/role", `{"role":"editor"}`).status() == 404
    expect admin().post("/accounts/1/token", "").status() == 404
  })
}
