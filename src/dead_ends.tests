import ./model { Sketches }

test "a cluster is all that a visitor can reach, when each of those pages leads back" (
  sketches: Sketches,
) {
  pages = model.pages_of(sketches)
  site = Site(pages)
  expect clusters(site).map(cluster => site.paths(cluster)) == model.clusters(pages)
}

test "a link to a draft or to nothing isn't a way out" {
  site = Site([
    Page { path: "/a", links: ["/b", "/gone"] },
    Page { path: "/b", links: ["/a", "/draft"] },
    Page { path: "/draft", is_published: false, links: ["/join"] },
    Page { path: "/join", has_signup_form: true },
    Page { path: "/leads-in", links: ["/a"] },
    Page { path: "/self", links: ["/self"] },
  ])

  expect clusters(site) == [[0, 1], [5]]
}
