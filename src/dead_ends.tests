import random
import ./model { Sketches }
import ./page { PagePath }

fn draw_marked_site(seed: u64) -> Site {
  var rng = random.new(seed)
  var pages = model.draw_site(edit rng)

  // Few drawn pages lack links, as a footer page does.
  for edit page in pages {
    if rng.chance(0.15) { page.links = [] }
  }

  model.draw_marks(edit rng, edit pages)
  Site(pages)
}

fn listed_paths(site: Site) -> List<List<PagePath>> {
  find(site).map(members => site.paths(members))
}

test "the dead ends are the model's, whatever is final" (seed: u64) {
  site = draw_marked_site(seed)
  expect listed_paths(site) == model.dead_ends(site.pages)
}

test "a page that isn't final leads to a form or to a dead end" (seed: u64) {
  site = draw_marked_site(seed)
  listed = listed_paths(site)
  for page in site.pages.filter(page => page.is_published and not page.is_final) {
    expect model.fewest_clicks(
      site.pages,
      first => first.path == page.path,
      last => last.has_signup_form or listed.any(paths => paths.has(last.path)),
    ) is not none
  }
}

test "a closed cluster is all that a visitor can reach, when each of those pages leads back" (
  sketches: Sketches,
) {
  pages = model.pages_of(sketches)
  site = Site(pages)
  expect closed_clusters(site).map(cluster => site.paths(cluster)) == model.closed_clusters(pages)
}

test "a cluster that links to a draft or to nothing is still closed, and a dead end" {
  site = Site([
    Page { path: "/a", links: ["/b", "/gone"] },
    Page { path: "/b", links: ["/a", "/draft"] },
    Page { path: "/draft", is_published: false, links: ["/join"] },
    Page { path: "/join", has_signup_form: true },
    Page { path: "/leads-in", links: ["/a"] },
    Page { path: "/self", links: ["/self"] },
  ])

  expect closed_clusters(site) == [[0, 1], [5]] and find(site) == [[0, 1], [5]]
}
