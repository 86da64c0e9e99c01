// Helpers for tests that run the real server beside an empty database, on a simulated network.
import json
import keys { FakeKeys }
import sql { Sql }
import server/db { Schema }
import server/scenarios { Reply, TestClient, anonymous, as_user }
import server/test_db
import ./database
import ./main

pub const admin_token: Str = "the admin's token for tests"

// The test database accepts any client, so its password is empty.
pub fn test_keys() -> FakeKeys {
  FakeKeys.with_keys([("DATABASE_URL", "".bytes), ("ADMIN_TOKEN", admin_token.bytes)])
}

pub fn with_server(scene: fn()) { with_rows([], scene) }

// Reports are never deleted, so a write that reaches those it doesn't change costs more for ever.
// In a test, that gets a 500.
const refuse_idle_writes: Sql = """
  create function idle_write() returns trigger language plpgsql as $$ begin
    raise sqlstate '23R01' using constraint = tg_name;
  end $$;
  create trigger report_is_only_written_to_change_it after update on report
    for each row when (old = new) execute function idle_write()
  """

pub fn with_rows(inserts: [Sql], scene: fn()) {
  test_db.run(main.main, database.Migrations.steps, inserts: [refuse_idle_writes] + inserts, scene)
}

pub fn with_token(name: Str, token: Str) -> TestClient {
  as_user(name).with_header("authorization", "Bearer {token}")
}

pub fn admin() -> TestClient { with_token("admin", admin_token) }

fn add_account(name: Str, role: Str) -> TestClient {
  body = json.object().text("name", name).text("role", role).finish()
  id = admin().post("/accounts", body).int_at("id")
  with_token(name, admin().post("/accounts/{id}/token", "").text_at("token"))
}

pub fn add_editor(name: Str) -> TestClient { add_account(name, "editor") }
pub fn add_moderator(name: Str) -> TestClient { add_account(name, "moderator") }

pub fn release(version: Str, released_on: Str) -> Reply {
  body = json.object().text("version", version).text("released_on", released_on).finish()
  admin().post("/patches", body)
}

// Adds patches 1.1, 1.2 and so on, on the first of each month from January 2026.
pub fn add_patches(count: Int) {
  for n in 1..=count {
    expect release("1.{n}", "2026-{n.zero_pad(2)}-01").status() == 201
  }
}

pub const damage: Str = "/items/sword/statistics/damage"
pub const weight: Str = "/items/sword/statistics/weight"

pub fn add_sword(statistics: [Str] = ["damage", "weight"]) {
  sword = json.object().text("slug", "sword").text("name", "Sword").put("statistics", statistics)
  expect admin().post("/items", sword.finish()).status() == 201
}

pub fn report(editor: TestClient, patch: Str, value: Str, statistic: Str = damage) -> Reply {
  body = json.object().text("patch", patch).text("value", value).finish()
  editor.post("{statistic}/reports", body)
}

// Sends a report that has to be accepted.
pub fn add_report(editor: TestClient, patch: Str, value: Str, statistic: Str = damage) {
  expect report(editor, patch, value, statistic).status() == 201
}

pub fn rule(
  moderator: TestClient,
  report_id: Int,
  verdict: Str,
  reason: Str = "I watched the video",
) -> Reply {
  body = json.object().text("verdict", verdict).text("reason", reason).finish()
  moderator.post("/reports/{report_id}/rulings", body)
}

// The state of each report of the sword's damage, oldest first.
pub fn states() -> List<Text> {
  listed = anonymous().get("{damage}/reports")
  List.filled_by(listed.int_at("items.size"), at => listed.text_at("items.{at}.state"))
}

pub data Cited is json.Json { item: Text, statistic: Text, value: Text }

// The body of a guide that cites these values of the sword's statistics.
pub fn draft(cited: [(Str, Str)]) -> Text {
  draft_of(cited.map(((statistic, value)) => Cited { item: "sword", statistic, value }))
}

pub fn draft_of(citations: [Cited]) -> Text {
  json.object()
    .text("title", "Trolls")
    .text("text", "Swing twice.")
    .put("citations", citations)
    .finish()
}

// Adds a guide that cites these values of the sword's statistics, and returns its releases' path.
pub fn add_guide(author: TestClient, cited: [(Str, Str)]) -> Text {
  "/guides/{author.post("/guides", draft(cited)).int_at("id")}/releases"
}

// Sends a statement straight to the database, for rows that would take too many requests to add.
pub fn load_rows(statement: Sql) {
  with db.Pool = db.new_pool(), db.Db = test_db.of_scene() {
    _ = db.execute(db.unchecked(statement))
  }
}

// Sends a statement in the same way, as a faulty route might, and returns the rule that it broke.
// Any other failure, such as a typo in the statement, fails the test.
pub fn broken_rule(statement: Sql) -> Text? {
  load_rows(statement) catch e {
    expect e.cause is :rejected
    return "{e.log_tag()}"
  }

  none
}

data Period is json.Json { first: Text, last: Text, status: Text, value: Text? }

// The periods of a statistic or a guide, each like "1.1-1.3 confirmed 10".
pub fn periods(path: Str) -> List<Text> {
  json.decode<List<Period>>(anonymous().get(path).json_at("periods")).map(period => {
    "{period.first}-{period.last} {period.status}" + (period.value.map(value => " {value}") else "")
  })
}

data Refusal is json.Json { code: Text? }

// A reply's status, with its code if it's a refusal that has one, as in "409 retired".
pub fn outcome(reply: Reply) -> Text {
  if reply.status() < 400 { return "{reply.status()}" }
  code = json.decode<Refusal>(reply.body).code else return "{reply.status()}"
  "{reply.status()} {code}"
}

// Retires the item or the statistic at `path`.
pub fn retire(moderator: TestClient, path: Str, reason: Str = "Junk") -> Reply {
  moderator.post("{path}/retire", json.object().text("reason", reason).finish())
}

pub fn reinstate(moderator: TestClient, path: Str) -> Reply {
  moderator.post("{path}/reinstate", "")
}

pub data Noted is json.Json { item: Text, statistic: Text, value: Text? }

pub fn put_notes(moderator: TestClient, patch: Str, changes: [Noted]) -> Reply {
  moderator.put("/patches/{patch}/notes", json.object().put("changes", changes).finish())
}

// Notes these changes to the sword, each like "damage 12", or "damage" if no value is announced.
pub fn note(moderator: TestClient, patch: Str, changes: [Str]) -> Reply {
  put_notes(moderator, patch, changes.map(change => {
    (statistic, value) = change.cut(' ')
    Noted { item: "sword", statistic, value }
  }))
}

// A patch's changes, written as they are for `note`.
pub fn notes(patch: Str) -> List<Text> {
  listed = anonymous().get("/patches/{patch}/notes").json_at("changes")
  json.decode<List<Noted>>(listed).map(change => "{change.statistic} {change.value else ""}".trim())
}

// Three editors and a moderator.
pub data People { ann: TestClient, bo: TestClient, cy: TestClient, mo: TestClient }

// The wiki has those people, the patches from `add_patches` and a sword, but no reports or guides.
pub fn with_wiki(patch_count: Int, statistics: [Str] = ["damage", "weight"], scene: fn(People)) {
  with_server(() => {
    add_patches(patch_count)
    add_sword(statistics)
    (ann, bo, cy) = (add_editor("Ann"), add_editor("Bo"), add_editor("Cy"))
    scene(People { ann, bo, cy, mo: add_moderator("Mo") })
  })
}

pub fn is_flagged(releases: Str) -> Bool {
  anonymous().get(releases).json_at("is_outdated") == "true"
}

// The suggestion for the wiki, or for what's at `path`, as in "1.6 1 0 8 damage".
pub fn advice(path: Str = "") -> Text {
  reply = admin().get("{path}/next-test")
  ["patch", "checks_notes", "clears_unknown", "checks_presumed", "start_with.statistic"]
    .map(field => reply.json_at("suggestion.{field}").replace(`"`, ""))
    .join(" ")
}

// A patch's whole worklist, with each entry like "range unknown 0 4 0".
pub fn worklist(patch: Str) -> List<Text> {
  reply = admin().get("/patches/{patch}/worklist")
  expect reply.int_at("total") == reply.int_at("tests.size")
  List.filled_by(reply.int_at("total"), at => {
    ["statistic", "status", "checks_notes", "clears_unknown", "checks_presumed"]
      .map(field => reply.json_at("tests.{at}.{field}").replace(`"`, ""))
      .join(" ")
  })
}
