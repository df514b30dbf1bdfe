// Checks on the paths that a request lists.
import error
import server/db { Tx }
import server/row
import ./access { Editor }
import ./page { PagePath }

pub fn refuse_repeats(paths: [PagePath]) {
  if Set.of(paths).size < paths.size {
    fail error.bad_request("A path is listed twice.", code: "repeated_path")
  }
}

// A path that has no page is likely a typo, which would otherwise seem to have worked.
pub fn refuse_missing_pages(editor: Editor, edit tx: Tx, paths: [Str]) {
  distinct_paths = Set.of(paths).keys()
  found = row.required(tx.one<Int>("""
    select count(*) from {access.pages_to_look_up(editor)} where path = any({distinct_paths})
    """))

  if found < distinct_paths.size { fail error.not_found("No page has that path.") }
}
