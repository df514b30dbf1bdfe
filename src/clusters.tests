test "the check refuses roots that would give wrong clusters" {
  site = Site([
    Page { path: "/a", links: ["/b"] },
    Page { path: "/b", links: ["/a"] },
    Page { path: "/leads-in", links: ["/a"] },
    Page { path: "/alone" },
  ])

  all = [true; 4]
  expect are_roots_right(site, all, [0, 0, none, 3])
  expect not are_roots_right(site, all, [0, 0, none, none])  // A cluster is missed.
  expect not are_roots_right(site, all, [0, 1, none, 3])  // One is split.
  expect not are_roots_right(site, all, [0, 0, none, 0])  // Two are joined.
  expect not are_roots_right(site, all, [0, 0, 0, 3])  // One has a page that it doesn't lead to.
  expect not are_roots_right(site, all, [0, 0, 2, 3])  // One leads to another.
  expect not are_roots_right(site, all, [0, 0, none])

  // If the loop's pages aren't targets, the page that leads into it takes its place.
  is_target = [false, false, true, true]
  expect are_roots_right(site, is_target, [none, none, 2, 3])
  expect not are_roots_right(site, is_target, [none, none, none, 3])
  expect not are_roots_right(site, is_target, [0, 0, 2, 3])
}
