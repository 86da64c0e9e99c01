// These tests run the real server beside an empty database, on a simulated network and clock.
import keys { FakeKeys }
import sql
import server/db { Schema }
import server/scenarios { anonymous }
import server/test_db

with scenarios

// The test database accepts any client, so its password is empty.
with Keys, KeyChecks = FakeKeys.with_keys([("DATABASE_URL", "".bytes)])

const unsorted_patches: Sql = """
  insert into patch (version, released_on, number_in_day)
  values ('1.10', '2026-05-01', 2), ('1.9', '2026-05-01', 1), ('beta', '2026-01-01', 1)
  """

test "patches are listed in the order of their release" {
  test_db.run(main, database.Migrations.steps, inserts: [unsorted_patches], () => {
    listed = anonymous().get("/patches")
    for at, version in ["beta", "1.9", "1.10"] {
      expect listed.text_at("patches.{at}.version") == version
    }
  })
}
