// Finds where a visitor gets stuck.
import graph { Graph }
import json { Json }
import ./page { Page, PagePath }
import ./search { Search }
import ./site { Site, is_click, is_route }

part proofs/dead_ends

// ## What a cluster is

// Whether a visitor can click along `trail`, from the first page to the last.
spec fn is_trail(pages: [Page], first: Size, last: Size, trail: [Size]) -> Bool {
  trail.size > 0
    and trail[0] == first
    and trail[trail.size - 1] == last
    and every at in 1..trail.size { is_click(pages, trail[at - 1], trail[at]) }
}

// Unlike a plain list, this has no limit on its length, so two can always be joined.
spec data Trail { pages: List<Size> }

spec fn leads_to(pages: [Page], from: Size, to: Size) -> Bool {
  any trail: Trail { is_trail(pages, from, to, trail.pages) }
}

// Whether these are published pages that all lead to each other, have no signup form, and link to
// no other published page. A page with no working links is a cluster of one.
pub spec fn has_no_way_out(pages: [Page], members: [Size]) -> Bool {
  is_published_without_form(pages, members)
    and is_closed(pages, members)
    and every from in members {
      every to in members { leads_to(pages, from, to) }
    }
}

spec fn is_published_without_form(pages: [Page], members: [Size]) -> Bool {
  members.size > 0 and every page in members {
    page < pages.size and pages[page].is_published and not pages[page].has_signup_form
  }
}

spec fn is_closed(pages: [Page], members: [Size]) -> Bool {
  every from in members {
    every to: Size { not is_click(pages, from, to) or members.has(to) }
  }
}

spec fn has_same_pages(some_pages: [Size], others: [Size]) -> Bool {
  every page: Size { some_pages.has(page) == others.has(page) }
}

// ## Describing a cluster

// The arrivals are on all of its pages, and the clicks are to the nearest.
pub data Cluster { pages: List<PagePath>, arrivals: Int, clicks_from_entrance: Size? }
pub Cluster is Json { writes_null = true }

// Whether a shortest route from an entrance to any of `members` has that many clicks.
spec fn is_depth_of(pages: [Page], members: [Size], depth: Size?) -> Bool {
  (if depth is some(clicks) {
    any page in members {
      any route: List<Size> {
        is_route(pages, :from_entrance, page, route) and route.size == clicks + 1
      }
    }
  })
    and every page in members {
      every route: List<Size> {
        if is_route(pages, :from_entrance, page, route) {
          depth is some(clicks) and clicks + 1 <= route.size
        }
      }
    }
}

pub spec fn Cluster.describes(self, pages: [Page], members: [Size]) -> Bool {
  (every page in members { page < pages.size })
    and @pages.size == members.size
    and (every at in 0..members.size { @pages[at] == pages[members[at]].path })
    and @arrivals == members.sum(page => pages[page].arrivals)
    and is_depth_of(pages, members, @clicks_from_entrance)
}

pub fn Cluster.of(site: Site, members: [Size]) -> Cluster {
  require members.all(page => page < site.pages.size)
  claim result.describes(site.pages, members)

  Cluster {
    pages: site.paths(members),
    arrivals: members.sum(page => site.pages[page].arrivals),
    clicks_from_entrance: members.filter_map(page => site.clicks(:from_entrance, page)).min(),
  }
}

// ## Finding the clusters

// Clusters and their pages are in the site's order.
pub fn clusters(site: Site) -> List<List<Size>> {
  claim every members in result { has_no_way_out(site.pages, members) }
  claim every members: List<Size> {
    if has_no_way_out(site.pages, members) {
      any listed in result { has_same_pages(listed, members) }
    }
  }

  roots = propose_roots(site)
  if not are_roots_right(site, roots) { panic("a component's pages all lead to each other") }

  groups = group_by_root(roots)
  stuck = groups.filter(members => is_stuck(site.pages, members))
  proof groups_are_the_clusters(site.pages, roots, groups, stuck)
  stuck
}

// Leaves out the clusters where every visit is meant to end, and keeps the others whole.
pub fn unintended(pages: [Page], found: [List<Size>]) -> List<List<Size>> {
  claim every members: List<Size> {
    result.has(members)
      == (found.has(members)
        and any page in members { page < pages.size and not pages[page].is_final })
  }

  found.filter(members => not members.all(page => pages[page].is_final))
}

fn is_stuck(pages: [Page], members: [Size]) -> Bool {
  claim result == is_published_without_form(pages, members)

  not members.is_empty()
    and members.all(page => pages[page].is_published and not pages[page].has_signup_form)
}

// If no link leaves a page's strongly connected component, its root is that component's first page.
// The library's components aren't proved, so `are_roots_right` checks this answer.
fn propose_roots(site: Site) -> List<Size?> {
  links = site.from_entrance.steps
  components = Graph
    .of(links, (graph, targets) => {
      for to in targets { graph.add(to) }
    })
    .strongly_connected_components()

  var roots: List<Size?> = List.filled(components.count, none)
  for page, component in reverse components.labels { roots[component] = page }
  for page, component in components.labels {
    if links[page].any(to => components.labels[to] != component) { roots[component] = none }
  }

  components.labels.map(component => roots[component])
}

fn are_roots_right(site: Site, roots: [Size?]) -> Bool {
  claim if result { are_roots(site.pages, roots) }

  links = site.from_entrance.steps
  if roots.size != links.size { return false }

  is_root = List.filled_by(roots.size, page => roots[page] == page)
  from_root = Search(links, is_root)
  to_root = Search(site.to_signup.steps, is_root)
  for page, root in roots {
    invariant every done in 0..page { keeps_root(site.pages, roots, done) }
    invariant every done in 0..page { leads_to_a_root(site.pages, roots, done) }
    invariant every done in 0..page {
      roots[done] is none or follows_a_root(site.pages, roots, done)
    }

    if to_root.depth(page) is none { return false }
    spec back = to_root.walk(page) else []
    proof trail_leads(site.pages, page, back[0], Trail { pages: back.reversed() })
    prove leads_to_a_root(site.pages, roots, page)
    if root is none { continue }
    if from_root.depth(page) is none or links[page].any(to => roots[to] != root) { return false }
    spec forth = from_root.walk(page) else []
    proof trail_leads(site.pages, forth[0], page, Trail { pages: forth })
    prove follows_a_root(site.pages, roots, page)
  }

  true
}

// For each page, the pages whose root it is.
fn group_by_root(roots: [Size?]) -> List<List<Size>> {
  claim result.size == roots.size
  claim every root in 0..roots.size {
    every page: Size {
      result[root].has(page) == (page < roots.size and roots[page] == root)
    }
  }

  var groups = List.filled(roots.size, List<Size>())
  for page, its_root in roots {
    if its_root is some(root) { groups[root].push(page) }
  }

  groups
}
