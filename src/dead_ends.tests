import random
import ./model { Sketches }
import ./page { PagePath }

fn draw_marked_site(seed: u64) -> Site {
  var rng = random.new(seed)
  var pages = model.draw_site(edit rng)

  // Few drawn pages lack links, as a footer page does.
  for edit page in pages {
    if rng.chance(0.15) { page.links = [] }
  }

  model.draw_marks(edit rng, edit pages)
  Site(pages)
}

fn listed_paths(site: Site) -> List<List<PagePath>> {
  find(site).map(members => site.paths(members))
}

test "the listed clusters are the model's, whatever is final" (seed: u64) {
  site = draw_marked_site(seed)
  expect listed_paths(site) == model.dead_ends(site.pages)
}

test "a page that isn't final leads to a form or to a listed cluster" (seed: u64) {
  site = draw_marked_site(seed)
  listed = listed_paths(site)
  for page in site.pages.filter(page => page.is_published and not page.is_final) {
    expect model.fewest_clicks(
      site.pages,
      first => first.path == page.path,
      last => last.has_signup_form or listed.any(paths => paths.has(last.path)),
    ) is not none
  }
}

test "a cluster is all that a visitor can reach, when each of those pages leads back" (
  sketches: Sketches,
) {
  pages = model.pages_of(sketches)
  site = Site(pages)
  expect closed_clusters(site).map(cluster => site.paths(cluster)) == model.closed_clusters(pages)
}

test "a link to a draft or to nothing isn't a way out" {
  site = Site([
    Page { path: "/a", links: ["/b", "/gone"] },
    Page { path: "/b", links: ["/a", "/draft"] },
    Page { path: "/draft", is_published: false, links: ["/join"] },
    Page { path: "/join", has_signup_form: true },
    Page { path: "/leads-in", links: ["/a"] },
    Page { path: "/self", links: ["/self"] },
  ])

  expect closed_clusters(site) == [[0, 1], [5]] and find(site) == [[0, 1], [5]]
}

test "the check refuses roots that would give wrong clusters" {
  site = Site([
    Page { path: "/a", links: ["/b"] },
    Page { path: "/b", links: ["/a"] },
    Page { path: "/leads-in", links: ["/a"] },
    Page { path: "/alone" },
  ])

  all = [true; 4]
  expect are_roots_right(site, all, [0, 0, none, 3])
  expect not are_roots_right(site, all, [0, 0, none, none])  // A cluster is missed.
  expect not are_roots_right(site, all, [0, 1, none, 3])  // One is split.
  expect not are_roots_right(site, all, [0, 0, none, 0])  // Two are joined.
  expect not are_roots_right(site, all, [0, 0, 0, 3])  // One has a page that it doesn't lead to.
  expect not are_roots_right(site, all, [0, 0, 2, 3])  // One has a way out.
  expect not are_roots_right(site, all, [0, 0, none])

  // If the loop's pages aren't targets, the page that leads into it takes its place.
  is_target = [false, false, true, true]
  expect are_roots_right(site, is_target, [none, none, 2, 3])
  expect not are_roots_right(site, is_target, [none, none, none, 3])
  expect not are_roots_right(site, is_target, [0, 0, 2, 3])
}
