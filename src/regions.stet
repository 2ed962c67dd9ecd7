// The regions that tax fuel. A clerk supplies them.
import json { Json }
import server/db { Tx }
import server/http { Staff }
import server/verbs { Verbs }
import ./access

pub fn add_routes(edit router: http.Router<Text>) {
  router.change("PUT /regions/:code", put_region)
}

// Capitals only, so that a region has one spelling.
pub type Code = Text where is_code(it), "must be 1 to 8 capital letters, digits or hyphens"

fn is_code(text: Str) -> Bool {
  1 <= text.size <= 8 and text.bytes.all(byte => byte is 'A'..='Z' | '0'..='9' | '-')
}

type Name = Text where 1 <= it.char_count() <= 100
data NewRegion is Json { name: Name }

fn put_region(clerk: Staff<Text>, edit tx: Tx, code: Code, new: NewRegion) {
  tx.execute("""
    insert into {access.regions_to_edit(clerk)} (code, name) values ({code}, {new.name})
    on conflict (code) do update set name = excluded.name
    """)
}
