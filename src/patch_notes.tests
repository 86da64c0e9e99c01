import json
import keys
import sql { Sql }
import tasks
import server/scenarios { anonymous }
import server/test_db
import ./scenes {
  Noted, add_guide, add_report, load_rows, note, notes, outcome, reinstate, report, retire, weight,
  with_wiki,
}
import ./sketches

with scenarios
with Keys, keys.KeyChecks = scenes.test_keys()

test "a moderator replaces a patch's notes, and anyone can read them" {
  with_wiki(patch_count: 8, people => {
    expect anonymous().get("/patches/1.6/notes").body == `{"patch":"1.6","changes":[]}`
    sent = `{"changes":[{"item":"sword","statistic":"weight"},{"item":"sword","statistic":"damage","value":12.50}]}`
    expect people.mo.put("/patches/1.6/notes", sent).status() == 204
    expect anonymous().get("/patches/1.6/notes").json_at("changes")
      == `[{"item":"sword","statistic":"damage","value":"12.5","outcome":"untested"},{"item":"sword","statistic":"weight","outcome":"untested"}]`

    expect note(people.mo, "1.8", ["damage 1"]).status() == 204
    expect note(people.mo, "1.6", ["weight absent"]).status() == 204
    expect notes("1.6") == ["weight absent"] and notes("latest") == ["damage 1"]
    expect anonymous().get("/patches/latest/notes").text_at("patch") == "1.8"
    expect anonymous().get("/patches/1.9/notes").status() == 404
  })
}

fn outcome_on(patch: Str) -> Text {
  anonymous().get("/patches/{patch}/notes").text_at("changes.0.outcome")
}

// All that readers are told of the sword's damage on 1.6 and after, in a wiki with two guides.
fn pages() -> List<Text> {
  [
    "/patches/1.6/notes",
    scenes.damage,
    "/patches/1.8/items",
    "/patches/1.8/guides",
    "/guides/1/releases",
    "/guides/2/releases",
  ].map(path => anonymous().get(path).body)
}

test "a change's outcome follows the reports on its patch" {
  with_wiki(patch_count: 8, people => {
    add_report(people.ann, "1.2", "10")
    add_report(people.ann, "1.2", "3", weight)
    _ = add_guide(people.ann, [("damage", "10")])
    _ = add_guide(people.ann, [("damage", "12")])
    _ = note(people.mo, "1.6", ["damage 12"])
    expect outcome_on("1.6") == "untested"
    before = pages()

    by_ann = report(people.ann, "1.6", "10").int_at("id")
    expect outcome_on("1.6") == "refuted"
    expect scenes.periods(scenes.damage).last() == "1.7-1.8 presumed 10"
    expect anonymous().get("/guides/1/releases").json_at("holds_on")
      == `["1.2","1.3","1.4","1.5","1.6","1.7","1.8"]`

    by_bo = report(people.bo, "1.6", "12").int_at("id")
    expect outcome_on("1.6") == "disputed"
    _ = people.ann.post("/reports/{by_ann}/withdraw", "")
    expect outcome_on("1.6") == "tested"
    _ = people.bo.post("/reports/{by_bo}/withdraw", "")
    expect pages() == before

    _ = note(people.mo, "1.3", ["weight"])
    _ = report(people.ann, "1.3", "3", weight)
    expect outcome_on("1.3") == "refuted"
  })
}

// The outcome of a change on the last of these patches.
fn last_outcome(sketch: Str, notes: Str) -> Outcome {
  timeline = sketches.timeline(sketch, notes)
  outcome_of(timeline.noted[sketch.size - 1] else panic("it's noted there"), timeline)
}

// The announced value is still no change if it's confirmed just before.
expect last_outcome("22", ".2") == :refuted
expect last_outcome("12", ".?") == :tested

// A value that's only presumed or disputed there refutes nothing, and the first patch has none.
expect last_outcome("1.1", "..?") == :tested
expect last_outcome("!1", ".?") == :tested
expect last_outcome("1", "?") == :tested

test "refused notes change nothing" {
  with_wiki(patch_count: 8, people => {
    add_report(people.ann, "1.2", "10")
    add_report(people.ann, "1.2", "3", weight)
    _ = add_guide(people.ann, [("damage", "10")])
    _ = add_guide(people.ann, [("damage", "12")])
    _ = note(people.mo, "1.6", ["damage 12"])
    expect notes("1.6") == ["damage 12"]
    before = pages()
    too_many = List.filled_by(1001, n => "s{n}")
    for (caller, patch, changes, refusal) in [
      (anonymous(), "1.6", ["weight 4"], "401"),
      (people.ann, "1.6", ["weight 4"], "403"),
      (people.mo, "1.9", ["weight 4"], "404"),
      (people.mo, "latest", ["weight 4"], "404"),
      (people.mo, "1.6", ["weight 0.0000001"], "400"),
    ] {
      expect outcome(note(caller, patch, changes)) == refusal
      expect pages() == before
    }

    twice = note(people.mo, "1.6", ["weight 4", "weight"])
    expect twice.status() == 400 and twice.text_at("code") == "noted_twice"
    expect pages() == before
    expect note(people.mo, "1.6", ["weight", "colour"]).status() == 404
    expect pages() == before
    expect note(people.mo, "1.6", too_many.map(slug => slug[..])).status() == 400
    expect pages() == before
    expect people.mo.put("/patches/1.6/notes", `{}`).status() == 400
    expect pages() == before

    expect note(people.mo, "1.6", []).status() == 204
    expect notes("1.6").is_empty()
  })
}

// Twenty items have 50 statistics each. Each slug is a number that's padded to 64 digits.
const longest_slugs: Sql = """
  with items as (
    insert into item (slug, name) select lpad(n::text, 64, '0'), n from generate_series(0, 19) n
    returning id)
  insert into statistic (item_id, slug)
  select id, lpad(n::text, 64, '0') from items, generate_series(0, 49) n
  """

test "notes for 1,000 statistics with the longest slugs are read back in one reply" {
  set_time_limit(2m)
  with_wiki(patch_count: 8, people => {
    load_rows(longest_slugs)
    changes = List.filled_by(1000, n => Noted {
      item: (n / 50).zero_pad(64),
      statistic: (n % 50).zero_pad(64),
      value: "-999999999999.{n.zero_pad(5)}1",
    })

    expect scenes.put_notes(people.mo, "1.6", changes.reversed()).status() == 204
    expect json.decode<List<Noted>>(anonymous().get("/patches/1.6/notes").json_at("changes"))
      == changes
  })
}

test "a change to what's retired is hidden, kept, and comes back" {
  with_wiki(patch_count: 8, people => {
    _ = note(people.mo, "1.6", ["weight 4"])
    expect retire(people.mo, weight).status() == 204
    expect notes("1.6").is_empty()
    expect outcome(note(people.mo, "1.6", ["weight 4"])) == "409 retired"

    expect note(people.mo, "1.6", ["damage 12"]).status() == 204
    expect reinstate(people.mo, weight).status() == 204
    expect notes("1.6") == ["damage 12", "weight 4"]

    // The same goes for a whole item.
    expect retire(people.mo, "/items/sword").status() == 204
    expect notes("1.6").is_empty()
    expect outcome(note(people.mo, "1.6", ["damage 12"])) == "409 retired"
    expect note(people.mo, "1.6", []).status() == 204
    expect reinstate(people.mo, "/items/sword").status() == 204
    expect notes("1.6") == ["damage 12", "weight 4"]
  })
}

test "notes follow a renamed patch, and are removed with a patch, an item or a statistic" {
  (removed, left) =
    each(("/patches/new", 0), ("/items/axe", 1), ("/items/axe/statistics/damage", 2))
  with_wiki(patch_count: 8, people => {
    _ = people.ann.post("/items", `{"slug":"axe","name":"Axe","statistics":["damage","weight"]}`)
    _ = scenes.put_notes(people.mo, "1.6", [
      Noted { item: "axe", statistic: "damage", value: "1" },
      Noted { item: "axe", statistic: "weight", value: "2" },
      Noted { item: "sword", statistic: "damage", value: "3" },
    ])

    _ = people.mo.put("/patches/1.6", `{"version":"new","released_on":"2027-01-01"}`)
    expect notes("new") == ["damage 1", "weight 2", "damage 3"]
    expect people.mo.delete(removed).status() == 204
    expect test_db.rows("select * from noted_change").size == left
  })
}

test "notes that are sent at once aren't mixed" {
  with_wiki(patch_count: 8, people => {
    sent: [Str] = ["damage 12", "weight 4", "damage 13"]
    statuses = simulate(only: [], () => {
      tasks.map_index(sent.size, n => note(people.mo, "1.6", [sent[n]]).status())
    })

    expect statuses == [204, 204, 204]
    expect sent.any(change => notes("1.6") == [change])
  })
}
