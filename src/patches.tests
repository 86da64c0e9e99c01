import keys
import sql { Sql }
import tasks
import server/scenarios { anonymous }
import ./scenes { add_editor, add_moderator, release, admin, with_rows, with_server }

with scenarios
with Keys, keys.KeyChecks = scenes.test_keys()

const unsorted_patches: Sql = """
  insert into patch (version, released_on, number_in_day)
  values ('1.10', '2026-05-01', 2), ('1.9', '2026-05-01', 1), ('beta', '2026-01-01', 1)
  """

test "patches are listed in the order of their release" {
  with_rows([unsorted_patches], () => {
    listed = anonymous().get("/patches")
    for at, version in ["beta", "1.9", "1.10"] {
      expect listed.text_at("patches.{at}.version") == version
    }
  })
}

fn versions() -> List<Text> {
  listed = anonymous().get("/patches")
  List.filled_by(listed.int_at("patches.size"), at => listed.text_at("patches.{at}.version"))
}

test "only moderators add, correct and remove patches" {
  with_server(() => {
    (ann, mo) = (add_editor("ann"), add_moderator("mo"))
    typo = `{"version":"2.o","released_on":"2025-06-01"}`
    meant = `{"version":"2.0","released_on":"2026-06-01"}`
    expect release("1.0", "2026-01-01").status() == 201

    expect ann.post("/patches", typo).status() == 403
    expect mo.post("/patches", typo).status() == 201
    expect versions() == ["2.o", "1.0"]

    expect ann.put("/patches/2.o", meant).status() == 403
    expect mo.put("/patches/2.o", meant).status() == 200
    expect mo.put("/patches/2.0", meant).status() == 200
    expect versions() == ["1.0", "2.0"]

    expect ann.delete("/patches/1.0").status() == 403
    expect mo.delete("/patches/1.0").status() == 204
    expect mo.delete("/patches/1.0").status() == 404
    expect versions() == ["2.0"]
  })
}

test "no two patches share a version or a place in the order" {
  with_server(() => {
    _ = release("1.0", "2026-01-01")
    expect release("1.0", "2026-01-02").text_at("code") == "version_taken"
    expect release("1.1", "2026-01-01").text_at("code") == "date_taken"
    expect release("latest", "2026-01-02").status() == 400
    expect release("1.1", "2026-02-30").status() == 400

    hotfix = `{"version":"1.1","released_on":"2026-01-01","number_in_day":2}`
    expect admin().post("/patches", hotfix).status() == 201
    expect admin().put("/patches/1.0", hotfix).status() == 409
  })
}

test "the earliest and latest dates are stored or refused" {
  with_server(() => {
    expect release("last", "9999-12-31").status() == 201
    expect release("first", "0001-01-01").status() == 201
    expect release("zero", "0000-01-01").status() == 400
    expect versions() == ["first", "last"]
  })
}

const all_patches_but_one: Sql = """
  insert into patch (version, released_on, number_in_day)
  select n, '2020-01-01', n from generate_series(1, 999) n
  """

test "of two patches that are added at once, only one gets the last place" {
  with_rows([all_patches_but_one], () => {
    statuses = tasks.map_index(2, n => release("new{n}", "2026-01-0{n + 1}").status())
    expect statuses.sorted() == [201, 409]
  })
}
