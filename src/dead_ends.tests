import ./model { Sketches }

test "a cluster is all that a visitor can reach, when each of those pages leads back" (
  sketches: Sketches,
) {
  pages = model.pages_of(sketches)
  site = Site(pages)
  expect clusters(site).map(cluster => site.paths(cluster)) == model.clusters(pages)
}

test "a link to a draft or to nothing isn't a way out" {
  site = Site([
    Page { path: "/a", links: ["/b", "/gone"] },
    Page { path: "/b", links: ["/a", "/draft"] },
    Page { path: "/draft", is_published: false, links: ["/join"] },
    Page { path: "/join", has_signup_form: true },
    Page { path: "/leads-in", links: ["/a"] },
    Page { path: "/self", links: ["/self"] },
  ])

  expect clusters(site) == [[0, 1], [5]]
}

test "the check refuses roots that would give wrong clusters" {
  site = Site([
    Page { path: "/a", links: ["/b"] },
    Page { path: "/b", links: ["/a"] },
    Page { path: "/leads-in", links: ["/a"] },
    Page { path: "/alone" },
  ])

  expect are_roots_right(site, [0, 0, none, 3])
  expect not are_roots_right(site, [0, 0, none, none])  // A cluster is missed.
  expect not are_roots_right(site, [0, 1, none, 3])     // One is split.
  expect not are_roots_right(site, [0, 0, none, 0])     // Two are joined.
  expect not are_roots_right(site, [0, 0, 0, 3])        // One has a page that it doesn't lead to.
  expect not are_roots_right(site, [0, 0, 2, 3])        // One has a way out.
  expect not are_roots_right(site, [0, 0, none])
}
