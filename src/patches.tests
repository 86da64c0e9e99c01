import keys
import sql { Sql }
import server/scenarios { anonymous }
import ./scenes { with_rows }

with scenarios
with Keys, keys.KeyChecks = scenes.test_keys()

const unsorted_patches: Sql = """
  insert into patch (version, released_on, number_in_day)
  values ('1.10', '2026-05-01', 2), ('1.9', '2026-05-01', 1), ('beta', '2026-01-01', 1)
  """

test "patches are listed in the order of their release" {
  with_rows([unsorted_patches], () => {
    listed = anonymous().get("/patches")
    for at, version in ["beta", "1.9", "1.10"] {
      expect listed.text_at("patches.{at}.version") == version
    }
  })
}
