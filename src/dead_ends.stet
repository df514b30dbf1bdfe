// Finds where a visitor gets stuck.
import ./page { Page }
import ./search { Search }
import ./site { Site, is_click }

part proofs/dead_ends

// ## What a cluster is

// Whether a visitor can click along `trail`, from the first page to the last.
spec fn is_trail(pages: [Page], first: Size, last: Size, trail: [Size]) -> Bool {
  trail.size > 0
    and trail[0] == first
    and trail[trail.size - 1] == last
    and every at in 1..trail.size { is_click(pages, trail[at - 1], trail[at]) }
}

// Unlike a plain list, this has no limit on its length, so two can always be joined.
spec data Trail { pages: List<Size> }

spec fn leads_to(pages: [Page], from: Size, to: Size) -> Bool {
  any trail: Trail { is_trail(pages, from, to, trail.pages) }
}

spec fn leads_to_form(pages: [Page], from: Size) -> Bool {
  any to in 0..pages.size { pages[to].has_signup_form and leads_to(pages, from, to) }
}

spec fn leads_into(pages: [Page], from: Size, clusters: [List<Size>]) -> Bool {
  any members in clusters { members.size > 0 and leads_to(pages, from, members[0]) }
}

// Whether these are published pages that all lead to each other, have no signup form and aren't all
// final, and every other page that they lead to is final, has no form and doesn't lead back.
pub spec fn is_dead_end(pages: [Page], members: [Size]) -> Bool {
  is_published_without_form(pages, members)
    and are_joined(pages, members)
    and (any page in members { not pages[page].is_final })
    and every from in members {
      every to in 0..pages.size {
        if leads_to(pages, from, to) and not members.has(to) {
          pages[to].is_final and not pages[to].has_signup_form and not leads_to(pages, to, from)
        }
      }
    }
}

// Whether these are published pages that all lead to each other, have no signup form, and link to
// no other published page. A page with no working links is a cluster of one.
pub spec fn is_closed(pages: [Page], members: [Size]) -> Bool {
  is_published_without_form(pages, members)
    and link_only_to_each_other(pages, members)
    and are_joined(pages, members)
}

spec fn are_joined(pages: [Page], members: [Size]) -> Bool {
  every from in members {
    every to in members { leads_to(pages, from, to) }
  }
}

spec fn is_published_without_form(pages: [Page], members: [Size]) -> Bool {
  members.size > 0 and every page in members {
    page < pages.size and pages[page].is_published and not pages[page].has_signup_form
  }
}

spec fn link_only_to_each_other(pages: [Page], members: [Size]) -> Bool {
  every from in members {
    every to: Size { not is_click(pages, from, to) or members.has(to) }
  }
}

spec fn has_same_pages(some_pages: [Size], others: [Size]) -> Bool {
  every page: Size { some_pages.has(page) == others.has(page) }
}

// ## Finding the clusters

// The clusters to list. They and their pages are in the site's order.
pub fn find(site: Site) -> List<List<Size>> {
  claim every members in result { is_dead_end(site.pages, members) }
  claim every members: List<Size> {
    if is_dead_end(site.pages, members) {
      any listed in result { has_same_pages(listed, members) }
    }
  }

  // No mark on one page hides that a visitor can't sign up from another.
  claim every page in 0..site.pages.size {
    if site.pages[page].is_published and not site.pages[page].is_final {
      leads_to_form(site.pages, page) or leads_into(site.pages, page, result)
    }
  }

  is_target = site.pages.map(page => page.has_signup_form or not page.is_final)
  found = last_without_form(site, is_target)
  proof last_are_the_dead_ends(site.pages, is_target, found)
  found
}

// How many clusters have no way out, but only because every visit is meant to end there.
pub fn count_left_out(site: Site) -> Int {
  closed_clusters(site).count(members => members.all(page => site.pages[page].is_final))
}

fn closed_clusters(site: Site) -> List<List<Size>> {
  claim every members in result { is_closed(site.pages, members) }
  claim every members: List<Size> {
    if is_closed(site.pages, members) {
      any listed in result { has_same_pages(listed, members) }
    }
  }

  is_target = List.filled(site.pages.size, true)
  found = last_without_form(site, is_target)
  proof last_are_the_closed(site.pages, is_target, found)
  found
}

// The last clusters that have no signup form. They and their pages are in the site's order.
fn last_without_form(site: Site, is_target: [Bool]) -> List<List<Size>> {
  proved require is_target.size == site.pages.size
  claim are_the_last_without_form(site.pages, is_target, result)

  last = last_clusters(site, is_target)
  kept = last.filter(members => has_no_draft_or_form(site.pages, members))
  proof dropped_clusters_have_forms(site.pages, is_target, last, kept)
  kept
}

fn has_no_draft_or_form(pages: [Page], members: [Size]) -> Bool {
  claim result == is_published_without_form(pages, members)

  not members.is_empty()
    and members.all(page => pages[page].is_published and not pages[page].has_signup_form)
}

// A draft has no working links, so one that's a target is in this list too, by itself.
fn last_clusters(site: Site, is_target: [Bool]) -> List<List<Size>> {
  proved require is_target.size == site.pages.size
  claim are_the_last(site.pages, is_target, result)

  roots = propose_roots(site, is_target)
  if not are_roots_right(site, is_target, roots) {
    panic("a component's pages all lead to each other")
  }

  groups = group_by_root(roots)
  last = groups.filter(members => not members.is_empty())
  proof groups_are_the_last(site.pages, is_target, roots, groups, last)
  last
}

// For each page, whether it leads to a target. A target leads to itself.
fn leading_to(site: Site, is_target: [Bool]) -> List<Bool> {
  proved require is_target.size == site.pages.size
  claim result.size == site.pages.size
  claim every page in 0..result.size { result[page] == leads_to_any(site.pages, page, is_target) }

  backward = Search(site.to_signup.steps, is_target)
  prove every page in 0..site.pages.size {
    (backward.depth(page) is not none) == leads_to_any(site.pages, page, is_target)
  } by {
    search_finds_leads(site, backward, page)
  }

  List.filled_by(site.pages.size, page => backward.depth(page) is not none)
}

// A page of a last cluster has that cluster's first page as its root, and no other page has one.
// The library's components aren't proved, so `are_roots_right` checks this answer.
fn propose_roots(site: Site, is_target: [Bool]) -> List<Size?> {
  proved require is_target.size == site.pages.size

  links = site.from_entrance.steps
  leads_on = leading_to(site, is_target)
  components = site.from_entrance.graph().strongly_connected_components()

  var roots: List<Size?> = List.filled(components.count, none)
  for page, component in reverse components.labels { roots[component] = page }
  for page, component in components.labels {
    has_exit = links[page].any(to => leads_on[to] and components.labels[to] != component)
    if has_exit or not leads_on[page] { roots[component] = none }
  }

  components.labels.map(component => roots[component])
}

fn are_roots_right(site: Site, is_target: [Bool], roots: [Size?]) -> Bool {
  proved require is_target.size == site.pages.size
  claim if result { are_roots(site.pages, is_target, roots) }

  links = site.from_entrance.steps
  if roots.size != links.size { return false }

  leads_on = leading_to(site, is_target)
  is_root = List.filled_by(roots.size, page => roots[page] == page)
  from_root = Search(links, is_root)
  leads_to_root = leading_to(site, is_root)
  for page, root in roots {
    invariant every done in 0..page { keeps_root(site.pages, is_target, roots, done) }
    invariant every done in 0..page {
      not leads_to_any(site.pages, done, is_target) or leads_to_a_root(site.pages, roots, done)
    }

    invariant every done in 0..page {
      roots[done] is none or follows_a_root(site.pages, roots, done)
    }

    if leads_on[page] and not leads_to_root[page] { return false }
    if root is none { continue }
    if not leads_on[page] or from_root.depth(page) is none { return false }
    if links[page].any(to => leads_on[to] and roots[to] != root) { return false }
    spec forth = from_root.walk(page) else []
    proof trail_leads(site.pages, forth[0], page, Trail { pages: forth })
    prove follows_a_root(site.pages, roots, page)
  }

  true
}

// For each page, the pages whose root it is.
fn group_by_root(roots: [Size?]) -> List<List<Size>> {
  claim result.size == roots.size
  claim every root in 0..roots.size {
    every page: Size {
      result[root].has(page) == (page < roots.size and roots[page] == root)
    }
  }

  var groups = List.filled(roots.size, List<Size>())
  for page, its_root in roots {
    if its_root is some(root) { groups[root].push(page) }
  }

  groups
}
