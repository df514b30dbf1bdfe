// The routes by which an editor sees what a removal would do, and then makes it.
import error
import sql
import server/db { Tx }
import server/http { Request }
import server/verbs { Verbs }
import ./access { Editor }
import ./limits
import ./options { NoOptions, Only }
import ./page { Page, PagePath }
import ./preview { Preview }
import ./reading { from_site }
import ./selection { Selection, has_paths, selected_paths }
import ./site { Site }

pub fn add_routes(edit router: http.Router<access.Bearer>) {
  // The body is a preview, which may list every path on the site twice.
  router.with(http.Options { ..limits.heavy, max_body: 128 << 20 }, group => {
    group.read("GET /removal-preview", show_preview)
    group.change("POST /removals", remove)
  })
}

fn show_preview(editor: Editor, request: Request, only: Only<Selection>) -> Preview {
  selection = only.query
  if selection.campaign is none and selection.path.is_empty() {
    fail error.bad_request("Give a campaign or a path.")
  }

  from_site(editor, request, site => Preview.of(site, selected_paths(site.pages, selection)))
}

// The editor sends back the preview that they saw, and the pages go only if it's still true.
fn remove(editor: Editor, edit tx: Tx, _: NoOptions, seen: Preview) {
  claim before delete_pages(_, _, paths) {
    paths == seen.removed and any read_site(_, _) returned pages {
      seen.is_true_of(pages) and seen.spares_newer_pages(pages)
    }
  }

  claim before read_site(_, _) { access.lock_site returned _ }

  // This takes the lock, so it has to come before the site is read.
  rows = access.pages_to_remove(editor, edit tx)
  site = Site(read_site(editor, edit tx))
  if not has_paths(site.pages, seen.removed) or Preview.of(site, seen.removed) != seen {
    fail error.conflict("That preview isn't true of the site as it is now.", code: "stale_preview")
  }

  delete_pages(edit tx, rows, seen.removed)
}

fn read_site(editor: Editor, edit tx: Tx) -> List<Page> { tx.all(access.select_site(editor)) }

fn delete_pages(edit tx: Tx, rows: sql.Writable<access.Pages, sql.Everyone>, paths: [PagePath]) {
  tx.execute("delete from {rows} where path = any({paths})")
}
