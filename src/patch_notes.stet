// Moderators enter the changes that a patch's notes announce, and anyone can read them.
import error
import json { Json }
import sql { Row }
import server/db { Tx }
import server/http { Anyone }
import server/row_ids { Id }
import server/verbs { Verbs }
import ./access { Moderator, Patches, Statistics }
import ./items
import ./patches
import ./quotas
import ./values { Value }
import ./words { Slug }

pub fn add_routes(edit router: http.Router<Text>) {
  router.query("GET /patches/:version/notes", show_notes)

  // This fits the longest list, even if JSON escapes every character.
  router.with(http.Options { max_body: 1 << 20 }, group => {
    group.change("PUT /patches/:version/notes", replace_notes)
  })
}

// `value` is the new one, if that's announced.
data Announced is Row { item: Slug, statistic: Slug, value: Value? }
data Notes is Json { patch: Text, changes: List<Announced> }

fn show_notes(_: Anyone, edit tx: Tx, version: Slug) -> Notes {
  history = patches.history(edit tx)
  patch = history.position(version)
  changes = tx.all<Announced>("""
    select item, slug as statistic, value
    from {access.changes()} join {items.active_statistics()} named on named.id = statistic_id
    where patch_id = {history.patches[patch].id} order by item, slug
    """)

  Notes { patch: history.version(patch), changes }
}

type Announcements = List<Announced> where it.size <= quotas.changes_per_request
data NewNotes is Json { changes: Announcements }
data NewChange is Row { statistic_id: Id<Statistics>, patch_id: Id<Patches>, value: Value? }

fn replace_notes(moderator: Moderator, edit tx: Tx, version: Slug, new: NewNotes) {
  patch_id = patches.find(edit tx, version).id
  var rows = Map<Id<Statistics>, NewChange>()
  for change in new.changes {
    statistic_id = items.find_active_statistic(edit tx, change.item, change.statistic).id
    if rows.has(statistic_id) {
      fail error.bad_request(
        "a patch's notes can only list each statistic once",
        code: "noted_twice",
      )
    }

    rows[statistic_id] = NewChange { statistic_id, patch_id, value: change.value }
  }

  // Changes to what's retired are kept, since the moderator could neither see nor list them.
  changes = access.changes_to_manage(moderator)
  tx.execute("""
    delete from {changes} where patch_id = {patch_id}
      and statistic_id in (select named.id from {items.active_statistics()} named)
    """)
  _ = tx.insert_all(changes, rows.values())
}
