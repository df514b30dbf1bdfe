// Finds a site's last clusters.
//
// A cluster is published pages that all lead to each other, and may be a single page. The caller
// says which pages are targets. A cluster is last if it has a target, and leads to no target
// outside itself. dead_ends.stet says what that means to a visitor.
import ./page { Page }
import ./search { Search }
import ./site { Site, is_click }

part proofs/clusters

// ## What a last cluster is

// Whether a visitor can click along `trail`, from the first page to the last.
spec fn is_trail(pages: [Page], first: Size, last: Size, trail: [Size]) -> Bool {
  trail.size > 0
    and trail[0] == first
    and trail[trail.size - 1] == last
    and every at in 1..trail.size { is_click(pages, trail[at - 1], trail[at]) }
}

// Unlike a plain list, this has no limit on its length, so two can always be joined.
spec data Trail { pages: List<Size> }

pub spec fn leads_to(pages: [Page], from: Size, to: Size) -> Bool {
  any trail: Trail { is_trail(pages, from, to, trail.pages) }
}

pub spec fn leads_to_form(pages: [Page], from: Size) -> Bool {
  any to in 0..pages.size { pages[to].has_signup_form and leads_to(pages, from, to) }
}

pub spec fn leads_into(pages: [Page], from: Size, clusters: [List<Size>]) -> Bool {
  any members in clusters { members.size > 0 and leads_to(pages, from, members[0]) }
}

pub spec fn are_joined(pages: [Page], members: [Size]) -> Bool {
  every from in members {
    every to in members { leads_to(pages, from, to) }
  }
}

pub spec fn is_published_without_form(pages: [Page], members: [Size]) -> Bool {
  members.size > 0 and every page in members {
    page < pages.size and pages[page].is_published and not pages[page].has_signup_form
  }
}

pub spec fn has_same_pages(some_pages: [Size], others: [Size]) -> Bool {
  every page: Size { some_pages.has(page) == others.has(page) }
}

pub spec fn is_last(pages: [Page], is_target: [Bool], members: [Size]) -> Bool {
  (every page in members { page < is_target.size })
    and are_joined(pages, members)
    and (any page in members { is_target[page] })
    and every from in members {
      every to in 0..is_target.size {
        if leads_to(pages, from, to) and not members.has(to) {
          not is_target[to] and not leads_to(pages, to, from)
        }
      }
    }
}

// Whether `found` is exactly the last clusters that have no form, and every published target leads
// to a form or to one of them.
pub spec fn are_the_last_without_form(
  pages: [Page],
  is_target: [Bool],
  found: [List<Size>],
) -> Bool {
  is_target.size == pages.size
    and (every members in found {
      is_last(pages, is_target, members) and is_published_without_form(pages, members)
    })
    and (every members: List<Size> {
      if is_last(pages, is_target, members) and is_published_without_form(pages, members) {
        any listed in found { has_same_pages(listed, members) }
      }
    })
    and every page in 0..pages.size {
      if pages[page].is_published and is_target[page] {
        leads_to_form(pages, page) or leads_into(pages, page, found)
      }
    }
}

// ## Finding them

// The last clusters that have no signup form. They and their pages are in the site's order.
pub fn last_without_form(site: Site, is_target: [Bool]) -> List<List<Size>> {
  proved require is_target.size == site.pages.size
  claim are_the_last_without_form(site.pages, is_target, result)

  last = last_clusters(site, is_target)
  kept = last.filter(members => has_no_draft_or_form(site.pages, members))
  proof dropped_clusters_have_forms(site.pages, is_target, last, kept)
  kept
}

fn has_no_draft_or_form(pages: [Page], members: [Size]) -> Bool {
  claim result == is_published_without_form(pages, members)

  not members.is_empty()
    and members.all(page => pages[page].is_published and not pages[page].has_signup_form)
}

// The last clusters. A draft that is a target comes back too, by itself, since it has no links that
// work.
fn last_clusters(site: Site, is_target: [Bool]) -> List<List<Size>> {
  proved require is_target.size == site.pages.size
  claim are_the_last(site.pages, is_target, result)

  roots = propose_roots(site, is_target)
  if not are_roots_right(site, is_target, roots) {
    panic("a component's pages all lead to each other")
  }

  groups = group_by_root(roots)
  last = groups.filter(members => not members.is_empty())
  proof groups_are_the_last(site.pages, is_target, roots, groups, last)
  last
}

// For each page, whether it leads to a target. A target leads to itself.
fn leading_to(site: Site, is_target: [Bool]) -> List<Bool> {
  proved require is_target.size == site.pages.size
  claim result.size == site.pages.size
  claim every page in 0..result.size { result[page] == leads_to_any(site.pages, page, is_target) }

  backward = Search(site.to_signup.steps, is_target)
  prove every page in 0..site.pages.size {
    (backward.depth(page) is not none) == leads_to_any(site.pages, page, is_target)
  } by {
    search_finds_leads(site, backward, page)
  }

  List.filled_by(site.pages.size, page => backward.depth(page) is not none)
}

// A page of a last cluster has that cluster's first page as its root, and no other page has one.
// The library's components aren't proved, so `are_roots_right` checks this answer.
fn propose_roots(site: Site, is_target: [Bool]) -> List<Size?> {
  proved require is_target.size == site.pages.size

  links = site.from_entrance.steps
  leads_on = leading_to(site, is_target)
  components = site.from_entrance.graph().strongly_connected_components()

  var roots: List<Size?> = List.filled(components.count, none)
  for page, component in reverse components.labels { roots[component] = page }
  for page, component in components.labels {
    has_exit = links[page].any(to => leads_on[to] and components.labels[to] != component)
    if has_exit or not leads_on[page] { roots[component] = none }
  }

  components.labels.map(component => roots[component])
}

fn are_roots_right(site: Site, is_target: [Bool], roots: [Size?]) -> Bool {
  proved require is_target.size == site.pages.size
  claim if result { are_roots(site.pages, is_target, roots) }

  links = site.from_entrance.steps
  if roots.size != links.size { return false }

  leads_on = leading_to(site, is_target)
  is_root = List.filled_by(roots.size, page => roots[page] == page)
  from_root = Search(links, is_root)
  leads_to_root = leading_to(site, is_root)
  for page, root in roots {
    invariant every done in 0..page { keeps_root(site.pages, is_target, roots, done) }
    invariant every done in 0..page {
      not leads_to_any(site.pages, done, is_target) or leads_to_a_root(site.pages, roots, done)
    }

    invariant every done in 0..page {
      roots[done] is none or follows_a_root(site.pages, roots, done)
    }

    if leads_on[page] and not leads_to_root[page] { return false }
    if root is none { continue }
    if not leads_on[page] or from_root.depth(page) is none { return false }
    if links[page].any(to => leads_on[to] and roots[to] != root) { return false }
    spec forth = from_root.walk(page) else []
    proof trail_leads(site.pages, forth[0], page, Trail { pages: forth })
    prove follows_a_root(site.pages, roots, page)
  }

  true
}

// For each page, the pages whose root it is.
fn group_by_root(roots: [Size?]) -> List<List<Size>> {
  claim result.size == roots.size
  claim every root in 0..roots.size {
    every page: Size {
      result[root].has(page) == (page < roots.size and roots[page] == root)
    }
  }

  var groups = List.filled(roots.size, List<Size>())
  for page, its_root in roots {
    if its_root is some(root) { groups[root].push(page) }
  }

  groups
}
