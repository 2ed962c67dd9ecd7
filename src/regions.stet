// The regions that tax fuel, and the borders between them. A clerk supplies both.
import error
import json { Json }
import sql { Row }
import server/db { Tx }
import server/http { SignedIn }
import server/verbs { Verbs }
import ./access { Clerk, Login }
import ./jumps { Borders }
import ./writes

pub fn add_routes(edit router: http.Router<Login>) {
  router.read("GET /regions", list_regions)
  writes.add(edit router, "PUT /regions/:code", put_region)
  writes.add(edit router, "PUT /borders/:one/:other", add_border)
  writes.add(edit router, "DELETE /borders/:one/:other", remove_border)
}

// Capitals only, so that a region has one spelling.
pub type Code = Text where is_code(it), "must be 1 to 8 capital letters, digits or hyphens"

fn is_code(text: Str) -> Bool {
  1 <= text.size <= 8 and text.bytes.all(byte => byte is 'A'..='Z' | '0'..='9' | '-')
}

type Name = Text where 1 <= it.char_count() <= 100
data NewRegion is Json { name: Name }

fn put_region(clerk: Clerk, edit tx: Tx, code: Code, new: NewRegion) {
  tx.execute("""
    insert into {access.regions_to_edit(clerk)} (code, name) values ({code}, {new.name})
    on conflict (code) do update set name = excluded.name
    """)
}

data Region is Json, Row { code: Code, name: Text, neighbors: List<Code> }
data RegionList is Json { items: List<Region> }

fn list_regions(_: SignedIn<Login>) -> RegionList {
  items = db.all<Region>("""
    select code, name,
      array(select neighbor from {access.borders()} where border.region = region.code order by 1)
        as neighbors
    from {access.regions()} order by code
    """)
  RegionList { items }
}

pub fn exists(edit tx: Tx, code: Code) -> Bool {
  tx.one<Text>("select code from {access.regions()} where code = {code}") is not none
}

// Requests for one border take turns, since it has two rows, and may have none yet to lock. This
// kind of lock neither waits for a new entry in the region nor holds one up.
fn lock_border(clerk: Clerk, edit tx: Tx, one: Code, other: Code) {
  tx.execute("""
    select code from {access.regions_to_edit(clerk)} where code in ({one}, {other})
    order by code for no key update
    """)
}

fn add_border(clerk: Clerk, edit tx: Tx, one: Code, other: Code) {
  if not (exists(edit tx, one) and exists(edit tx, other)) { fail error.not_found() }
  if one == other { fail error.bad_request("a region can't border itself") }
  lock_border(clerk, edit tx, one, other)
  for (region, neighbor) in [(one, other), (other, one)] {
    tx.execute("""
      insert into {access.borders_to_edit(clerk)} (region, neighbor) values ({region}, {neighbor})
      on conflict do nothing
      """)
  }
}

fn remove_border(clerk: Clerk, edit tx: Tx, one: Code, other: Code) {
  lock_border(clerk, edit tx, one, other)
  tx.must_change("""
    delete from {access.borders_to_edit(clerk)}
    where (region, neighbor) in (({one}, {other}), ({other}, {one}))
    """)
}

data Border is Row { region: Code, neighbor: Code }

pub fn all_borders(edit tx: Tx) -> Borders {
  borders = tx.all<Border>("select region, neighbor from {access.borders()}")
  Set.of(borders.map(border => (border.region, border.neighbor)))
}
