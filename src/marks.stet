// The routes by which editors say what's meant: which pages are hidden or final. That's kept by
// path, apart from the pages, so it outlasts an upload or a removal.
import error
import json { Json }
import sql { Row }
import server/db { Db, Tx }
import server/http
import server/row
import server/verbs { Verbs }
import ./access { Editor }
import ./page { PagePath }
import ./uploads

pub fn add_routes(edit router: http.Router<access.Bearer>) {
  // A full list of the longest paths has to fit, even if JSON's escapes triple its size.
  router.with(http.Options { max_body: 128 << 20, cpu: 10s, memory: 1 << 30 }, group => {
    group.query("GET /marks", list_marks)
    group.change("POST /marks", set_marks)
  })
}

// ## Marks

const max_marks = 20_000

data Mark is Json, Row { path: PagePath, is_hidden: Bool = false, is_final: Bool = false }
type MarkList = List<Mark> where it.size <= max_marks
data Marks is Json { marks: MarkList }

fn list_marks(editor: Editor, edit tx: Tx) -> Marks {
  Marks { marks: tx.all<Mark>("select * from {access.marks_to_list(editor)} order by path") }
}

// Replaces both marks of each path. A path that's left with neither has no row.
fn set_marks(editor: Editor, edit tx: Tx, batch: Marks) {
  claim before Db.write { access.lock_site returned _ }

  paths = batch.marks.map(mark => copy mark.path)
  uploads.refuse_repeats(paths)
  marked = batch.marks.filter(mark => mark.is_hidden or mark.is_final)

  rows = access.marks_to_change(editor, edit tx)
  refuse_unknown(editor, edit tx, marked.map(mark => copy mark.path))
  tx.execute("delete from {rows} where path = any({paths})")
  _ = tx.insert_all(rows, marked)
  if row.required(tx.one<Int>("select count(*) from {rows}")) > max_marks {
    fail error.conflict("At most 20,000 paths can have a mark.", code: "too_many_marks")
  }
}

// ## Paths

// A path that has no page is likely a typo, which would otherwise seem to have worked.
fn refuse_unknown(editor: Editor, edit tx: Tx, paths: [PagePath]) {
  found = row.required(tx.one<Int>("""
    select count(*) from {access.pages_to_look_up(editor)} where path = any({paths})
    """))

  if found < Set.of(paths).size { fail error.not_found("No page has that path.") }
}
