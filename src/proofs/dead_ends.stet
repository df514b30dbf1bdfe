// Why roots that pass `are_roots_right` give exactly the clusters that have no way out.
part of dead_ends

spec fn are_roots(pages: [Page], roots: [Size?]) -> Bool {
  roots.size == pages.size
    and (every page in 0..pages.size { keeps_root(pages, roots, page) })
    and (every page in 0..pages.size { leads_to_a_root(pages, roots, page) })
    and every page in 0..pages.size { roots[page] is none or follows_a_root(pages, roots, page) }
}

spec fn keeps_root(pages: [Page], roots: [Size?], page: Size) -> Bool {
  roots[page] is none
    or every to in 0..roots.size { not is_click(pages, page, to) or roots[to] == roots[page] }
}

spec fn leads_to_a_root(pages: [Page], roots: [Size?], page: Size) -> Bool {
  any root in 0..roots.size { roots[root] == root and leads_to(pages, page, root) }
}

spec fn follows_a_root(pages: [Page], roots: [Size?], page: Size) -> Bool {
  any root in 0..roots.size { roots[root] == root and leads_to(pages, root, page) }
}

proof fn trail_leads(pages: [Page], from: Size, to: Size, trail: Trail) {
  require is_trail(pages, from, to, trail.pages)
  claim leads_to(pages, from, to)
}

proof fn trails_join(pages: [Page], from: Size, via: Size, to: Size) {
  require leads_to(pages, from, via), leads_to(pages, via, to)
  claim leads_to(pages, from, to)

  prove every first: Trail {
    if is_trail(pages, from, via, first.pages) { leads_to(pages, from, to) }
  } by {
    prove every second: Trail {
      if is_trail(pages, via, to, second.pages) { leads_to(pages, from, to) }
    } by {
      trail_leads(pages, from, to, Trail { pages: first.pages + second.pages[1..] })
    }
  }
}

proof fn trail_keeps_root(pages: [Page], roots: [Size?], from: Size, to: Size, trail: [Size]) {
  require are_roots(pages, roots), from < pages.size, roots[from] is not none
  require is_trail(pages, from, to, trail)
  claim to < pages.size and roots[to] == roots[from]

  if trail.size > 1 {
    trail_keeps_root(pages, roots, from, trail[trail.size - 2], trail[..trail.size - 1])
  }
}

proof fn root_is_kept(pages: [Page], roots: [Size?], from: Size, to: Size) {
  require are_roots(pages, roots), from < pages.size
  claim if roots[from] is not none and leads_to(pages, from, to) {
    to < pages.size and roots[to] == roots[from]
  }

  prove every trail: Trail {
    if roots[from] is not none and is_trail(pages, from, to, trail.pages) {
      to < pages.size and roots[to] == roots[from]
    }
  } by {
    trail_keeps_root(pages, roots, from, to, trail.pages)
  }
}

// A page and its root lead to each other.
proof fn root_is_joined(pages: [Page], roots: [Size?], page: Size, root: Size) {
  require are_roots(pages, roots), page < pages.size, roots[page] == root
  claim leads_to(pages, page, root), leads_to(pages, root, page)

  prove every other in 0..pages.size {
    if roots[other] == other and (leads_to(pages, page, other) or leads_to(pages, other, page)) {
      other == root
    }
  } by {
    root_is_kept(pages, roots, page, other)
  }
}

spec fn is_group(roots: [Size?], root: Size, members: [Size]) -> Bool {
  every page: Size {
    members.has(page) == (page < roots.size and roots[page] == root)
  }
}

proof fn root_has_one_cluster(pages: [Page], roots: [Size?], root: Size, members: [Size]) {
  require are_roots(pages, roots), is_group(roots, root, members)
  claim is_closed(pages, members)
  claim every from in members {
    every to in members { leads_to(pages, from, to) }
  } by {
    root_is_joined(pages, roots, from, root)
    root_is_joined(pages, roots, to, root)
    trails_join(pages, from, root, to)
  }
}

proof fn cluster_is_kept(pages: [Page], members: [Size], from: Size, to: Size) {
  require is_closed(pages, members), members.has(from), leads_to(pages, from, to)
  claim members.has(to)

  // No click leaves the cluster, so no trail does.
  prove every trail: Trail {
    if is_trail(pages, from, to, trail.pages) { members.has(to) }
  }
}

proof fn cluster_has_one_root(pages: [Page], roots: [Size?], members: [Size]) {
  require are_roots(pages, roots), has_no_way_out(pages, members)
  claim any root in 0..pages.size { is_group(roots, root, members) }

  // The first page leads to some root, and the cluster is that root's group.
  prove leads_to_a_root(pages, roots, members[0])
  prove every root in 0..pages.size {
    if roots[root] == root and leads_to(pages, members[0], root) { is_group(roots, root, members) }
  } by {
    cluster_is_kept(pages, members, members[0], root)
    prove every page in members { page < pages.size and roots[page] == root } by {
      root_is_kept(pages, roots, root, page)
    }

    prove every page in 0..pages.size {
      if roots[page] == root { members.has(page) }
    } by {
      root_is_joined(pages, roots, page, root)
    }
  }
}

proof fn groups_are_the_clusters(
  pages: [Page],
  roots: [Size?],
  groups: [List<Size>],
  stuck: [List<Size>],
) {
  require are_roots(pages, roots), groups.size == roots.size
  require every root in 0..roots.size { is_group(roots, root, groups[root]) }
  require every members in stuck {
    groups.has(members) and is_published_without_form(pages, members)
  }

  require every root in 0..roots.size {
    not is_published_without_form(pages, groups[root]) or stuck.has(groups[root])
  }

  claim every members in stuck { has_no_way_out(pages, members) }
  claim every members: List<Size> {
    if has_no_way_out(pages, members) {
      any listed in stuck { has_same_pages(listed, members) }
    }
  } by {
    cluster_has_one_root(pages, roots, members)
    prove every root in 0..groups.size {
      if is_group(roots, root, members) {
        stuck.has(groups[root]) and has_same_pages(groups[root], members)
      }
    } by {
      prove groups[root].has(members[0])
      prove is_published_without_form(pages, groups[root])
    }
  }

  prove every root in 0..groups.size {
    if is_published_without_form(pages, groups[root]) { has_no_way_out(pages, groups[root]) }
  } by {
    root_has_one_cluster(pages, roots, root, groups[root])
  }
}
