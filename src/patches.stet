// The game's patches, in the order of their release.
import error
import json { Json }
import sql { Row }
import time { Date }
import server/db { Tx }
import server/http { Anyone, Created }
import server/row
import server/row_ids { Id }
import server/verbs { Verbs }
import ./access { Moderator, Patches }
import ./quotas
import ./words { Slug }

pub fn add_routes(edit router: http.Router<Text>) {
  router.query("GET /patches", list_patches)
  router.change("POST /patches", add_patch)
  router.change("PUT /patches/:version", correct_patch)
  router.change("DELETE /patches/:version", remove_patch)
}

pub data Patch is Json, Row {
  id: Id<Patches>,
  version: Text,
  released_on: Date,
  number_in_day: Int,
}

// Every patch, oldest first, and the date in UTC when they were read.
pub data History { patches: List<Patch>, today: Date }

pub fn history(edit tx: Tx) -> History {
  History {
    patches: tx.all<Patch>("select * from {access.patches()} order by released_on, number_in_day"),
    today: time.date(Clock.now()),
  }
}

// How many patches are out. They come before those that aren't.
pub fn History.out_count(self) -> Size {
  claim result <= @patches.size
  claim every at in 0..result { @patches[at].released_on <= @today }
  claim if result < @patches.size { @patches[result].released_on > @today }

  @patches.find_where(patch => patch.released_on > @today) else @patches.size
}

// Readers can use this word for the newest patch that's out.
const latest: Str = "latest"

pub fn History.position(self, version: Str) -> Size {
  claim if succeeds {
    if version == "latest" {
      result == @out_count() - 1 and @patches[result].released_on <= @today
    } else {
      @patches[result].version == version
    }
  }

  claim succeeds
    == if version == "latest" {
      @out_count() > 0
    } else {
      any patch in @patches { patch.version == version }
    }

  found = if version == latest {
    Size.of(@out_count() - 1)
  } else {
    @patches.find_where(patch => patch.version == version)
  }

  found else fail error.not_found("there's no such patch")
}

pub fn History.version(self, position: Size) -> Text { @patches[position].version }

pub fn History.versions_where(self, is_wanted: fn(Size) -> Bool) -> List<Text> {
  var versions = List<Text>()
  for position, patch in @patches {
    if is_wanted(position) { versions.push(patch.version) }
  }

  versions
}

// A write has to name its patch, since the newest may have changed since its sender looked.
pub fn find(edit tx: Tx, version: Str) -> Patch {
  tx.one<Patch>("select * from {access.patches()} where version = {version}")
    else fail error.not_found("there's no such patch")
}

data PatchList is Json { patches: List<Patch> }

fn list_patches(_: Anyone, edit tx: Tx) -> PatchList {
  PatchList { patches: history(edit tx).patches }
}

type Version = Slug where it != latest, "can't be \"latest\""

// This orders patches that came out on the same day, such as a release and its hotfix.
type NumberInDay = Int where 1 <= it <= 1000

data NewPatch is Json { version: Version, released_on: Date, number_in_day: NumberInDay = 1 }

fn add_patch(moderator: Moderator, edit tx: Tx, new: NewPatch) -> Created<Patch> {
  patches = access.patches_to_manage(moderator)
  quotas.check_room(row.required(tx.one<Int>("select count(*) from {patches}")), quotas.patches)
  check_is_distinct(edit tx, new, except: none)
  Created(row.required(tx.execute_one<Patch>("""
    insert into {patches} (version, released_on, number_in_day)
    values ({new.version}, {new.released_on}, {new.number_in_day}) returning *
    """)))
}

// The patch keeps its reports, wherever its new date puts it.
fn correct_patch(moderator: Moderator, edit tx: Tx, version: Slug, new: NewPatch) -> Patch {
  id = find(edit tx, version).id
  check_is_distinct(edit tx, new, except: id)
  row.required(tx.execute_one<Patch>("""
    update {access.patches_to_manage(moderator)}
    set version = {new.version}, released_on = {new.released_on}, number_in_day = {new.number_in_day}
    where id = {id} returning *
    """))
}

// The table's unique keys would refuse these too, but couldn't say what to do about it. Each is
// looked up by its own key, so that a request that loses a race for it is run again.
fn check_is_distinct(edit tx: Tx, new: NewPatch, except: Id<Patches>?) {
  same_version = tx.one<Patch>("select * from {access.patches()} where version = {new.version}")
  if same_version is some(other) and some(other.id) != except {
    fail error.conflict("another patch has that version", code: "version_taken")
  }

  same_date = tx.one<Patch>("""
    select * from {access.patches()}
    where released_on = {new.released_on} and number_in_day = {new.number_in_day}
    """)
  if same_date is some(other) and some(other.id) != except {
    fail error.conflict(
      "another patch has that date, so give a different number_in_day",
      code: "date_taken",
    )
  }
}

// Its notes go with it, but its reports stay on the record.
fn remove_patch(moderator: Moderator, edit tx: Tx, version: Slug) {
  id = find(edit tx, version).id

  // For `exists`, Postgres might scan every patch's reports in the hope of an early match.
  standing_count = row.required(
    tx.one<Int>(
      "select count(*) from {access.reports()} where patch_id = {id} and state = 'standing'"
    )
  )
  if standing_count > 0 {
    fail error.conflict("a report stands on that patch", code: "tested")
  }

  tx.must_change("delete from {access.patches_to_manage(moderator)} where id = {id}")
  tx.execute(
    "insert into {access.removed_patches_to_add(moderator)} (id, version) values ({id}, {version})"
  )
}

pub fn is_removed(edit tx: Tx, id: Int) -> Bool {
  tx.one<Int>("select id from {access.removed_patches()} where id = {id}") is not none
}
