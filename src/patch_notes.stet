// Moderators enter the changes that a patch's notes announce, and anyone can read them.
import error
import format { Flat }
import json { Json }
import sql { Row }
import server/db { Tx }
import server/http { Anyone }
import server/row_ids { Id }
import server/verbs { Verbs }
import ./access { Moderator, Patches, Statistics }
import ./facts { Change, Timeline }
import ./items { Statistic }
import ./patches
import ./quotas
import ./timelines
import ./values { Value }
import ./words { Slug }

pub fn add_routes(edit router: http.Router<Text>) {
  router.query("GET /patches/:version/notes", show_notes)

  // This fits the longest list, even if JSON escapes every character.
  router.with(http.Options { max_body: 1 << 20 }, group => {
    group.change("PUT /patches/:version/notes", replace_notes)
  })
}

// `value` is the new one, if that's announced.
data Announced { item: Slug, statistic: Slug, value: Value? }

type Outcome = untested | disputed | refuted | tested

data Listed { change: Flat<Announced>, outcome: Outcome }
data Notes is Json { patch: Text, changes: List<Listed> }

fn show_notes(_: Anyone, edit tx: Tx, version: Slug) -> Notes {
  history = patches.history(edit tx)
  patch = history.position(version)
  statistics = tx.all<Statistic>("""
    select named.*
    from {access.changes()} join {items.active_statistics()} named on named.id = statistic_id
    where patch_id = {history.patches[patch].id} order by item, slug
    """)

  var changes = List<Listed>()
  timelines.each_of(edit tx, history, statistics, (statistic, timeline) => {
    change = timeline.noted[patch] else panic("the statistic has a change on this patch")
    changes.push(Listed {
      change: Flat(Announced {
        item: statistic.item,
        statistic: statistic.slug,
        value: change.value,
      }),
      outcome: outcome_of(change, timeline),
    })
  })

  Notes { patch: history.version(patch), changes }
}

// What the tests on a change's own patch made of it.
fn outcome_of(change: Change, timeline: Timeline) -> Outcome {
  require change.patch < timeline.findings.size
  spec finding = timeline.findings[change.patch]
  claim (result is :untested) == (finding is :untested)
  claim (result is :disputed) == (finding is :disputed)
  claim (result is :tested)
    == (finding is :agreed(value)
      and (change.value is none or change.value == value)
      and (change.patch == 0 or timeline.findings[change.patch - 1] != finding))

  match timeline.findings[change.patch] {
    :untested => :untested
    :disputed => :disputed
    :agreed(found) => {
      is_another = change.value is some(announced) and announced != found
      is_unchanged = change.patch > 0 and timeline.findings[change.patch - 1] == :agreed(found)
      if is_another or is_unchanged { :refuted } else { :tested }
    }
  }
}

type Announcements = List<Announced> where it.size <= quotas.changes_per_request
data NewNotes is Json { changes: Announcements }
data NewChange is Row { statistic_id: Id<Statistics>, patch_id: Id<Patches>, value: Value? }

fn replace_notes(moderator: Moderator, edit tx: Tx, version: Slug, new: NewNotes) {
  patch_id = patches.find(edit tx, version).id
  ids = items.find_each_once(
    edit tx,
    new.changes.map(change => (change.item[..], change.statistic[..])),
    if_repeated: error.bad_request(
      "a patch's notes can only list each statistic once",
      code: "noted_twice",
    ),
  )

  rows = List.filled_by(ids.size, at => {
    NewChange { statistic_id: ids[at], patch_id, value: new.changes[at].value }
  })

  // Changes to what's retired are kept, since the moderator could neither see nor list them.
  changes = access.changes_to_manage(moderator)
  tx.execute("""
    delete from {changes} where patch_id = {patch_id}
      and statistic_id in (select named.id from {items.active_statistics()} named)
    """)

  // Only notes that are being sent at the same time can conflict. With this clause, that has the
  // transaction run again, and not refused. The order keeps the two from deadlocking.
  _ = tx.insert_all(
    changes,
    rows.sorted_by(row => row.statistic_id),
    on_conflict: "(statistic_id, patch_id) do update set value = excluded.value",
  )
}
