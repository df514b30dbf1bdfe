// The routes that tell editors how the site hangs together. Each reads the whole site as it is now,
// and has a module in reports/ with its query, its reply and its claims.
import server/http
import server/verbs { Verbs }
import ./access
import ./limits
import ./reports/buried_pages { list_buried }
import ./reports/dead_end_list { list_dead_ends }
import ./reports/page_details { show_page }
import ./reports/page_list { list_pages }
import ./reports/suggested_links { suggest_links }

pub fn add_routes(edit router: http.Router<access.Bearer>) {
  router.with(limits.heavy, group => {
    group.read("GET /pages", list_pages)
    group.read("GET /page", show_page)
    group.read("GET /buried", list_buried)
    group.read("GET /dead-ends", list_dead_ends)
    group.read("GET /suggestions", suggest_links)
  })
}
