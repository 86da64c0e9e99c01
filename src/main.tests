// Tests of the whole server: against a plain model, and with requests that are made up for it.
import json { Json }
import keys
import sql { Sql }
import server/access_test { Customer }
import server/request_search
import server/scenarios { TestClient, anonymous, kill, start }
import server/test_db
import ./scenes { add_editor, add_sword, admin, damage, draft, report, rule, weight, with_server }

with scenarios
with Keys, keys.KeyChecks = scenes.test_keys()

// ## A model, written from NOTES.md, which shares no code with the server

const patch_count = 5

type Person = ann | bo
type Stat = damage | weight
type Amount = low | high
type Position = Int where 0 <= it < patch_count
data Sent { by: Person, stat: Stat, patch: Position, amount: Amount }

// A number picks one of the reports so far.
type Step = report(Sent) | withdraw(Person, u8) | uphold(u8) | overrule(u8) | restart
type Steps = List<Step> where it.size <= 12

type Kept = standing | withdrawn | overruled
data Entry { id: Int, sent: Sent, kept: Kept }
data Model { entries: List<Entry> = [] }

fn Stat.path(self) -> Str {
  if self is :damage { damage } else { weight }
}

fn Amount.value(self) -> Str {
  if self is :low { "1" } else { "2" }
}

fn Model.found(self, stat: Stat, patch: Int) -> List<Text> {
  @entries
    .filter(
      entry => entry.kept is :standing and entry.sent.stat == stat and entry.sent.patch == patch
    )
    .map(entry => copy entry.sent.amount.value())
}

fn Model.fact(self, stat: Stat, patch: Int) -> Text {
  here = @found(stat, patch)
  if not here.is_empty() {
    return if Set.of(here).size == 1 { "confirmed {here[0]}" } else { "unknown" }
  }

  var earlier = List<Text>(), later = List<Text>()
  for other in reverse 0..patch {
    if earlier.is_empty() { earlier = @found(stat, other) }
  }

  for other in patch..patch_count {
    if later.is_empty() { later = @found(stat, other) }
  }

  if earlier.is_empty() or Set.of(earlier + later).size > 1 {
    "unknown"
  } else {
    "presumed {earlier[0]}"
  }
}

// The guide cites 1 for both statistics.
fn Model.guide(self, patch: Int) -> Str {
  cited = [@fact(:damage, patch), @fact(:weight, patch)]
  if cited.all(fact => fact == "confirmed 1") { return "confirmed" }
  if cited.all(fact => fact.ends_with("1")) { return "presumed" }
  if cited.any(fact => fact.ends_with("2")) { "outdated" } else { "unknown" }
}

fn Model.send_report(edit self, editor: TestClient, sent: Sent) {
  reply = report(editor, "p{sent.patch}", sent.amount.value(), sent.stat.path())
  if @entries.any(entry => entry.sent == sent and entry.kept is not :withdrawn) {
    expect reply.status() == 409
  } else {
    @entries.push(Entry { id: reply.int_at("id"), sent, kept: :standing })
  }
}

fn Model.send_withdrawal(edit self, editor: TestClient, by: Person, pick: u8) {
  if @entries.is_empty() { return }
  edit entry = @entries[pick % @entries.size]
  expected = if entry.sent.by != by { 404 } else if entry.kept is :overruled { 409 } else { 204 }
  expect editor.post("/reports/{entry.id}/withdraw", "").status() == expected
  if expected == 204 { entry.kept = :withdrawn }
}

fn Model.send_ruling(edit self, pick: u8, upholds: Bool) {
  if @entries.is_empty() { return }
  subject = @entries[pick % @entries.size]
  status = rule(admin(), subject.id, if upholds { "uphold" } else { "overrule" }).status()
  expect status == if subject.kept is :withdrawn { 409 } else { 201 }
  if status == 409 { return }

  for edit entry in @entries {
    is_rival = entry.sent.stat == subject.sent.stat and entry.sent.patch == subject.sent.patch
    if upholds and is_rival and entry.kept is not :withdrawn {
      entry.kept = if entry.sent.amount == subject.sent.amount { :standing } else { :overruled }
    } else if entry.id == subject.id {
      entry.kept = :overruled
    }
  }
}

// ## The server's answers, beside the model's

// Spells out periods such as "p1-p2 presumed 1", with an entry for each patch.
fn by_patch(path: Str) -> List<Text> {
  scenes.periods(path).flat_map(period => {
    List.filled(Int(period[4]) - Int(period[1]) + 1, copy period[6..])
  })
}

data Cell is Json { status: Text, value: Text? }

fn Model.compare(self) {
  for stat in Stat.all {
    expect by_patch(stat.path()) == List.filled_by(patch_count, patch => @fact(stat, patch))
  }

  expect by_patch("/guides/1/releases") == List.filled_by(patch_count, patch => copy @guide(patch))

  var disputed = 0, untested = List<Text>()
  for patch in 0..patch_count {
    expect anonymous().get("/patches/p{patch}/guides").text_at("items.0.status") == @guide(patch)
    table = anonymous().get("/patches/p{patch}/items")
    for stat in Stat.all {
      cell = json.decode<Cell>(table.json_at("items.0.statistics.{stat.name}"))
      expect "{cell.status} {cell.value else ""}".trim() == @fact(stat, patch)
      if Set.of(@found(stat, patch)).size > 1 { disputed += 1 }
      if @found(stat, patch).is_empty() { untested.push("{stat.name} p{patch}") }
    }
  }

  expect admin().get("/contradictions").int_at("items.size") == disputed

  advice = admin().get("/next-test")
  if untested.is_empty() {
    expect advice.json_at("suggestion") == "null"
  } else {
    statistic = advice.text_at("suggestion.start_with.statistic")
    expect untested.has("{statistic} {advice.text_at("suggestion.patch")}")
  }
}

test "the server agrees with a plain list of reports" (steps: Steps) {
  set_time_limit(5m)
  with_server(() => {
    add_sword(patch_count)
    editors = [add_editor("ann"), add_editor("bo")]
    _ = admin().post("/guides", draft([("damage", "1"), ("weight", "1")]))

    // This start has a change, a presumed period and a contradiction for the steps to disturb.
    opening: List<Step> = [
      :report(Sent { by: :ann, stat: :damage, patch: 0, amount: :low }),
      :report(Sent { by: :bo, stat: :damage, patch: 3, amount: :high }),
      :report(Sent { by: :ann, stat: :damage, patch: 3, amount: :low }),
      :report(Sent { by: :bo, stat: :weight, patch: 0, amount: :low }),
    ]

    var model = Model {}
    for step in opening + steps {
      match step {
        :report(sent) => model.send_report(editors[Int(sent.by)], sent)
        :withdraw(by, pick) => model.send_withdrawal(editors[Int(by)], by, pick)
        :uphold(pick) => model.send_ruling(pick, upholds: true)
        :overrule(pick) => model.send_ruling(pick, upholds: false)
        :restart => {
          kill()
          start([])
        }
      }
    }

    model.compare()
  })
}

// ## Requests that are made up for each route, including any that's added later

fn with_wiki(scene: fn()) {
  with_server(() => {
    add_sword(patch_count: 3)
    scene()
  })
}

fn set_up_people(name: Str) -> Customer {
  (editor, moderator) = (add_editor(name), scenes.add_moderator("{name} the moderator"))
  _ = editor.post("/items", json.object().text("slug", name).text("name", name).finish())
  _ = editor.post("/items/{name}/statistics", `{"slug":"reach"}`)
  _ = editor.post("/reports/{report(editor, "p0", "1").int_at("id")}/withdraw", "")
  _ = rule(moderator, report(editor, "p0", "2").int_at("id"), "uphold")
  for value in ["1", "2"] { _ = report(editor, "p1", value) }
  for author in [editor, moderator] {
    guide = draft([("damage", "2")])
    _ = author.put("/guides/{author.post("/guides", guide).int_at("id")}", guide)
  }

  for path in [damage, "{damage}/rulings", "{damage}/next-test"] { _ = editor.get(path) }

  // A moderator makes some mistakes, and removes them.
  patch = json.object().text("version", name).text("released_on", "2026-06-01").finish()
  _ = moderator.post("/patches", patch)
  _ = moderator.put("/patches/{name}", patch)
  _ = moderator.delete("/patches/{name}")
  _ = moderator.post("/items/{name}/statistics", `{"slug":"typo"}`)
  _ = moderator.delete("/items/{name}/statistics/typo")
  _ = moderator.put("/items/{name}", json.object().text("name", "{name}'s axe").finish())

  others: Sql = "author_id not in (select id from account where name = {name})"
  Customer {
    people: [admin(), moderator, editor],
    never_changes: [
      ([editor], "select * from patch"),
      ([editor], "select * from ruling"),
      ([editor], "select * from item where slug in ('sword', {name})"),
      ([editor], "select * from report where (state = 'overruled' or {others})"),
      ([editor], "select * from guide where {others}"),
      ([editor], "select citation.* from citation join guide on id = guide_id where {others}"),
      ([editor, moderator], "select id, name, role, token_hash::text from account"),
    ],
  }
}

test "no route lets a role change what it mustn't" {
  set_time_limit(5m)

  // Everyone works on one wiki, and guests may read it.
  access_test.run(with_wiki, set_up_people, read_rows: test_db.rows, [
    :shared("/*"),
    :shared_reply("GET /items/*"),
    :shared_reply("GET /guides/*"),
    :shared_reply("GET /patches/*"),
  ])
}

test "no request breaks a rule or gets a 500" (seed: request_search.Seed) {
  set_time_limit(5m)
  request_search.run(with_wiki, seed, set_up_people, requests: 150)
}
