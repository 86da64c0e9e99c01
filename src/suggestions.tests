import json
import keys
import server/scenarios { anonymous }
import ./scenes {
  People, add_patches, add_report, add_sword, admin, advice, damage, note, report, weight,
  with_server, with_wiki, worklist,
}

with scenarios
with Keys, keys.KeyChecks = scenes.test_keys()

fn suggested(path: Str) -> Text { admin().get("{path}/next-test").text_at("suggestion.patch") }

test "an editor is told what to test for a statistic, an item or the wiki" {
  with_server(() => {
    add_patches(7)
    add_sword()
    for (patch, value) in [("1.1", "1"), ("1.7", "2")] { _ = report(admin(), patch, value) }
    _ = report(admin(), "1.1", "5", weight)
    expect suggested(damage) == "1.4" and suggested(weight) == "1.7"
    expect admin().get("/items/sword/next-test").json_at("suggestion")
      == `{"patch":"1.4","checks_notes":0,"clears_unknown":3,"checks_presumed":3,"start_with":{"item":"sword","statistic":"damage"}}`

    _ = admin().post("/items", `{"slug":"axe","name":"Axe","statistics":["damage"]}`)
    expect suggested("/items/sword") == "1.4" and suggested("") == "1.4"
    _ = report(admin(), "1.4", "2")
    expect suggested("") == "1.2" and suggested("/items/axe") == "1.1"
    expect anonymous().get("/next-test").status() == 401
  })
}

test "nothing is suggested once every patch has been tested" {
  with_server(() => {
    expect admin().get("/next-test").body == `{"suggestion":null}`
    add_patches(1)
    add_sword()
    _ = report(admin(), "1.1", "1")
    expect admin().get("{damage}/next-test").body == `{"suggestion":null}`
    expect admin().get("/next-test").text_at("suggestion.start_with.statistic") == "weight"
  })
}

test "a noted change is placed by testing its patch, and then the one before" {
  with_wiki(patch_count: 8, people => {
    add_report(people.ann, "1.2", "10")
    add_report(people.ann, "1.2", "3", weight)
    _ = note(people.mo, "1.6", ["damage 12"])
    expect advice() == "1.6 1 0 8 damage"

    _ = report(people.ann, "1.6", "12")
    expect anonymous().get("/patches/1.6/notes").text_at("changes.0.outcome") == "tested"
    expect scenes.periods(damage)[2..]
      == ["1.3-1.5 unknown", "1.6-1.6 confirmed 12", "1.7-1.8 presumed 12"]
    expect advice() == "1.5 1 1 3 damage"

    _ = report(people.ann, "1.5", "10")
    expect scenes.periods(damage)[2] == "1.3-1.4 presumed 10"
    expect advice() == "1.1 0 2 0 damage"
  })
}

test "an editor starts with the statistic that's noted, though another would clear more" {
  with_wiki(patch_count: 8, people => {
    add_report(people.ann, "1.2", "10")
    add_report(people.ann, "1.2", "3", weight)
    _ = report(people.ann, "1.8", "12")
    _ = note(people.mo, "1.5", ["weight"])
    expect advice() == "1.5 1 3 3 weight"
  })
}

// ## Worklists

const range: Str = "/items/bow/statistics/range"

// There are patches 1.1 to 1.8, a sword, and a bow whose range nobody has tested. Ann has reported
// damage 10 and weight 3 on 1.2, and damage 12 on 1.8.
fn with_sword_and_bow(scene: fn(People)) {
  with_wiki(patch_count: 8, people => {
    add_report(people.ann, "1.2", "10")
    add_report(people.ann, "1.2", "3", weight)
    bow = `{"slug":"bow","name":"Bow","statistics":["range"]}`
    expect people.ann.post("/items", bow).status() == 201
    expect report(people.ann, "1.8", "12").status() == 201
    scene(people)
  })
}

const at_first: List<Text> = [
  "range unknown 0 4 0",
  "damage unknown 0 3 0",
  "weight presumed 0 0 3",
]

test "an editor gets what's left to test on their patch, with the most useful first" {
  with_sword_and_bow(people => {
    expect worklist("1.5") == at_first
    whole = people.ann.get("/patches/1.5/worklist")
    expect whole.json_at("tests.0")
      == `{"item":"bow","statistic":"range","status":"unknown","checks_notes":0,"clears_unknown":4,"checks_presumed":0}`
    expect whole.json_at("tests.2")
      == `{"item":"sword","statistic":"weight","status":"presumed","value":"3","checks_notes":0,"clears_unknown":0,"checks_presumed":3}`

    short = people.ann.get("/patches/1.5/worklist?limit=2")
    expect short.int_at("total") == 3
    expect short.json_at("tests") == "[{whole.json_at("tests.0")},{whole.json_at("tests.1")}]"
  })
}

test "the suggested patch's worklist adds up to the suggestion, and any other has one too" {
  with_sword_and_bow(people => {
    expect advice() == "1.1 0 10 0 range"
    expect worklist("1.1")
      == ["range unknown 0 8 0", "damage unknown 0 1 0", "weight unknown 0 1 0"]
    expect worklist("1.2") == ["range unknown 0 7 0"]
    expect worklist("latest") == ["range unknown 0 1 0", "weight presumed 0 0 6"]
    expect people.ann.get("/patches/latest/worklist").text_at("patch") == "1.8"
  })
}

test "a noted change heads its own patch's worklist, and is shown on the later ones" {
  with_sword_and_bow(people => {
    _ = note(people.mo, "1.5", ["weight 4"])
    expect advice() == "1.5 1 7 3 weight"
    expect worklist("1.5") == ["weight unknown 1 0 3", at_first[0], at_first[1]]
    expect worklist("1.6")
      == ["range unknown 0 3 0", "damage unknown 0 2 0", "weight unknown 0 0 4"]

    noted = `{"patch":"1.5","value":"4"}`
    expect people.ann.get("/patches/1.5/worklist").json_at("tests.0.noted") == noted
    expect people.ann.get("/patches/1.6/worklist").json_at("tests.2.noted") == noted
  })
}

test "a report takes its statistic off the worklist, until it's withdrawn" {
  with_sword_and_bow(people => {
    _ = report(people.ann, "1.5", "30", range)
    expect suggested("") == "1.1"
    expect worklist("1.5") == at_first[1..]

    _ = report(people.ann, "1.5", "10")
    id = report(people.ann, "1.5", "3", weight).int_at("id")
    done = people.ann.get("/patches/1.5/worklist")
    expect done.status() == 200 and done.body == `{"patch":"1.5","total":0,"tests":[]}`

    _ = people.ann.post("/reports/{id}/withdraw", "")
    expect worklist("1.5") == ["weight presumed 0 0 3"]
  })
}

test "a disputed statistic is left to a moderator, until no report of it stands" {
  with_sword_and_bow(people => {
    ids = ["30", "31"].map(value => report(people.ann, "1.5", value, range).int_at("id"))
    expect anonymous().get("/patches/1.5/items").text_at("items.0.statistics.range.status")
      == "unknown"
    expect worklist("1.5") == at_first[1..]

    for id in ids { _ = scenes.rule(people.mo, id, "overrule") }
    expect worklist("1.5") == at_first
  })
}

test "what's retired is off the worklist, until it's reinstated" {
  retired = each("/items/bow", range)
  with_sword_and_bow(people => {
    _ = scenes.retire(people.mo, retired)
    expect worklist("1.5") == at_first[1..]
    expect worklist("1.2").is_empty()

    _ = scenes.reinstate(people.mo, retired)
    expect worklist("1.5") == at_first
  })
}

test "a worklist needs an editor, a patch that exists and a limit from 1 to 1,000" {
  with_sword_and_bow(people => {
    expect anonymous().get("/patches/1.5/worklist").status() == 401
    expect people.ann.get("/patches/9.9/worklist").status() == 404
    for limit in ["0", "1001", "-1", "2.5", "all", "", "99999999999999999999"] {
      expect people.ann.get("/patches/1.5/worklist?limit={limit}").status() == 400
    }

    expect people.ann.get("/patches/1.5/worklist?limit=1").int_at("tests.size") == 1
  })
}

test "a wiki with no patches has no worklist" {
  with_server(() => {
    expect admin().get("/patches/latest/worklist").status() == 404
  })
}

test "a long worklist is cut at the limit, with ties in the order of item and slug" {
  with_sword_and_bow(people => {
    // They're added backwards, so that their ids don't give the order.
    slugs = List.filled_by(50, at => "s{(50 - at).zero_pad(2)}")
    for n in reverse 1..31 {
      item = json.object().text("slug", "item{n.zero_pad(2)}").text("name", "Item")
      expect people.ann.post("/items", item.put("statistics", slugs).finish()).status() == 201
    }

    names = [("bow", "range")] + List.filled_by(
      999,
      at => ("item{(at / 50 + 1).zero_pad(2)}", "s{(at % 50 + 1).zero_pad(2)}"),
    )
    expect names[99] == ("item02", "s49") and names[999] == ("item20", "s49")

    for (query, size) in [("", 100), ("?limit=1000", 1000)] {
      reply = people.ann.get("/patches/1.5/worklist{query}")
      expect reply.int_at("total") == 1503
      entries = json.decode<WorklistView>(reply.body).tests
      expect entries.map(entry => (entry.item, entry.statistic)) == names[..size]
      for entry in entries {
        expect entry.cell.value.fact.value.status is :unknown
        expect entry.gain.value == Gain { clears_unknown: 4 }
      }
    }
  })
}
