// The game's patches, in the order of their release.
import json { Json }
import sql { Row }
import time { Date }
import server/db { Tx }
import server/http { Anyone }
import server/verbs { Verbs }
import ./access

pub fn add_routes(edit router: http.Router<Text>) { router.query("GET /patches", list_patches) }

pub data Patch is Json, Row { id: Int, version: Text, released_on: Date, number_in_day: Int }

// Every patch, oldest first.
pub data History is Json { patches: List<Patch> }

pub fn history(edit tx: Tx) -> History {
  History {
    patches: tx.all<Patch>("select * from {access.patches()} order by released_on, number_in_day"),
  }
}

fn list_patches(_: Anyone, edit tx: Tx) -> History { history(edit tx) }
