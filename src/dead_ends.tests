import ./model { Sketches }
import ./page { Page, PagePath }

fn leads_to(pages: [Page], from: Page, to: Page) -> Bool {
  model.fewest_clicks(pages, page => page.path == from.path, page => page.path == to.path)
    is not none
}

test "a cluster is all that a visitor can reach, when each of those pages leads back" (
  sketches: Sketches,
) {
  pages = model.pages_of(sketches)
  var expected = List<List<PagePath>>()
  for page in pages.filter(page => page.is_published) {
    onward = pages.filter(other => leads_to(pages, page, other))
    if onward.all(other => leads_to(pages, other, page) and not other.has_signup_form) {
      expected.push_unique(onward.map(other => other.path))
    }
  }

  site = Site(pages)
  expect clusters(site).map(cluster => site.paths(cluster)) == expected
}

test "a link to a draft or to nothing isn't a way out" {
  site = Site([
    Page { path: "/a", links: ["/b", "/gone"] },
    Page { path: "/b", links: ["/a", "/draft"] },
    Page { path: "/draft", is_published: false, links: ["/join"] },
    Page { path: "/join", has_signup_form: true },
    Page { path: "/leads-in", links: ["/a"] },
    Page { path: "/self", links: ["/self"] },
  ])

  expect clusters(site) == [[0, 1], [5]]
}
