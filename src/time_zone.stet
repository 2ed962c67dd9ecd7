// The home terminal's time zone, which serves the whole fleet.
import error
import json { Json }
import tzdata
import zone { Zone }
import server/db { Tx }
import server/http { SignedIn }
import server/row
import server/verbs { Verbs }
import ./access { Clerk, Login }
import ./writes

pub fn add_routes(edit router: http.Router<Login>) {
  router.query("GET /time_zone", show_zone)

  // It needs the lock so that, once it has answered, no close that read the last zone is under way.
  writes.add(edit router, "PUT /time_zone", put_zone, :for_writing)
}

data Setting is Json { name: Text }

fn show_zone(_: SignedIn<Login>, edit tx: Tx) -> Setting { Setting { name: saved_name(edit tx) } }

fn put_zone(clerk: Clerk, edit tx: Tx, new: Setting) {
  error.check(
    tzdata.load(new.name) is not none,
    "name isn't in the IANA time zone database",
    code: "unknown_time_zone",
  )

  tx.execute("update {access.time_zone_to_edit(clerk)} set name = {new.name}")
}

fn saved_name(edit tx: Tx) -> Text {
  row.required(tx.one<Text>("select name from {access.time_zone()}"))
}

pub fn current(edit tx: Tx) -> Zone {
  tzdata.load(saved_name(edit tx)) else panic("only a known zone is saved")
}
