// The routes by which editors say what's meant: which pages are hidden or final, and which links
// are declined. That's kept by path, apart from the pages, so it outlasts an upload or a removal.
import error
import json { Json }
import sql { Row }
import server/db { Db, Tx }
import server/http
import server/row
import server/verbs { Verbs }
import ./access { Editor }
import ./limits
import ./options { NoOptions, Only }
import ./page { PagePath }
import ./path_checks { refuse_missing_pages, refuse_repeats }
import ./turns { in_turn }

pub fn add_routes(edit router: http.Router<access.Bearer>) {
  // A full list of the longest paths has to fit, even if JSON's escapes triple its size.
  router.with(http.Options { ..limits.heavy, max_body: 128 << 20 }, group => {
    group.read("GET /marks", list_marks)
    group.change("POST /marks", set_marks)
    group.read("GET /declined-links", list_declined_links)
    group.change("POST /declined-links", decline_links)
  })

  router.change("DELETE /declined-links", take_back_link)
}

// ## Marks

const max_marks = 20_000

data Mark is Json, Row { path: PagePath, is_hidden: Bool = false, is_final: Bool = false }
type MarkList = List<Mark> where it.size <= max_marks
data Marks is Json { marks: MarkList }

// A full list is tens of megabytes, so each of the two takes its turn as a report does.
fn list_marks(editor: Editor, _: NoOptions) -> Marks {
  rows = access.marks_to_list(editor)
  in_turn(() => Marks { marks: db.all<Mark>("select * from {rows} order by path") })
}

// Replaces both marks of each path. A path that's left with neither has no row.
fn set_marks(editor: Editor, edit tx: Tx, _: NoOptions, batch: Marks) {
  claim before Db.write { access.lock_site returned _ }

  paths = batch.marks.map(mark => copy mark.path)
  refuse_repeats(paths)
  marked = batch.marks.filter(mark => mark.is_hidden or mark.is_final)

  rows = access.marks_to_change(editor, edit tx)
  refuse_missing_pages(editor, edit tx, marked.map(mark => mark.path[..]))
  tx.execute("delete from {rows} where path = any({paths})")
  _ = tx.insert_all(rows, marked)
  if row.required(tx.one<Int>("select count(*) from {rows}")) > max_marks {
    fail error.conflict("At most 20,000 paths can have a mark.", code: "too_many_marks")
  }
}

// ## Declined links

const max_declined_links = 20_000

data Link is Json { from: PagePath, to: PagePath }

Link is Row {
  from as "from_path"
  to as "to_path"
}

type LinkList = List<Link> where it.size <= max_declined_links
data DeclinedLinks is Json { links: LinkList }

fn list_declined_links(editor: Editor, _: NoOptions) -> DeclinedLinks {
  rows = access.declined_links_to_list(editor)
  in_turn(() => DeclinedLinks {
    links: db.all<Link>("select * from {rows} order by from_path, to_path"),
  })
}

fn decline_links(editor: Editor, edit tx: Tx, _: NoOptions, batch: DeclinedLinks) {
  claim before Db.write { access.lock_site returned _ }

  if batch.links.any(link => link.from == link.to) {
    fail error.bad_request("A link leads from a page to itself.", code: "link_to_itself")
  }

  rows = access.declined_links_to_change(editor, edit tx)
  refuse_missing_pages(editor, edit tx, batch.links.flat_map(link => [link.from[..], link.to[..]]))
  _ = tx.insert_all(rows, batch.links, on_conflict: "(from_path, to_path) do nothing")
  if row.required(tx.one<Int>("select count(*) from {rows}")) > max_declined_links {
    fail error.conflict("At most 20,000 links can be declined.", code: "too_many_declined_links")
  }
}

data LinkQuery is http.Query { from: PagePath, to: PagePath }

fn take_back_link(editor: Editor, edit tx: Tx, only: Only<LinkQuery>) {
  claim before Db.write { access.lock_site returned _ }

  link = only.query
  rows = access.declined_links_to_change(editor, edit tx)
  tx.execute("delete from {rows} where from_path = {link.from} and to_path = {link.to}")
}
