// Why roots that pass `are_roots_right` give exactly the last clusters.
part of clusters

// ## Trails

spec fn leads_to_any(pages: [Page], from: Size, is_target: [Bool]) -> Bool {
  any to in 0..is_target.size { is_target[to] and leads_to(pages, from, to) }
}

proof fn trail_leads(pages: [Page], from: Size, to: Size, trail: Trail) {
  require is_trail(pages, from, to, trail.pages)
  claim leads_to(pages, from, to)
}

proof fn leads_to_itself(pages: [Page], page: Size) {
  claim leads_to(pages, page, page)

  trail_leads(pages, page, page, Trail { pages: [page] })
}

pub proof fn click_leads(pages: [Page], from: Size, to: Size) {
  require is_click(pages, from, to)
  claim leads_to(pages, from, to)

  trail_leads(pages, from, to, Trail { pages: [from, to] })
}

proof fn trails_join(pages: [Page], from: Size, via: Size, to: Size) {
  require leads_to(pages, from, via), leads_to(pages, via, to)
  claim leads_to(pages, from, to)

  prove every first: Trail {
    if is_trail(pages, from, via, first.pages) { leads_to(pages, from, to) }
  } by {
    prove every second: Trail {
      if is_trail(pages, via, to, second.pages) { leads_to(pages, from, to) }
    } by {
      trail_leads(pages, from, to, Trail { pages: first.pages + second.pages[1..] })
    }
  }
}

proof fn leads_on_by(pages: [Page], from: Size, via: Size, is_target: [Bool]) {
  require leads_to(pages, from, via), leads_to_any(pages, via, is_target)
  claim leads_to_any(pages, from, is_target)

  prove every to in 0..is_target.size {
    if leads_to(pages, via, to) { leads_to(pages, from, to) }
  } by {
    trails_join(pages, from, via, to)
  }
}

proof fn search_finds_trail(site: Site, backward: Search, from: Size, to: Size, trail: [Size]) {
  require backward.steps == site.to_signup.steps, to < site.pages.size, backward.is_start[to]
  require is_trail(site.pages, from, to, trail)
  claim from < site.pages.size and backward.depth(from) is not none

  if trail.size > 1 { search_finds_trail(site, backward, trail[1], to, trail[1..]) }
}

proof fn search_finds_leads(site: Site, backward: Search, page: Size) {
  require backward.steps == site.to_signup.steps, page < site.pages.size
  claim (backward.depth(page) is not none) == leads_to_any(site.pages, page, backward.is_start)

  if backward.walk(page) is some(back) {
    trail_leads(site.pages, page, back[0], Trail { pages: back.reversed() })
  }

  prove every to in 0..site.pages.size {
    if backward.is_start[to] and leads_to(site.pages, page, to) { backward.depth(page) is not none }
  } by {
    prove every trail: Trail {
      if is_trail(site.pages, page, to, trail.pages) { backward.depth(page) is not none }
    } by {
      search_finds_trail(site, backward, page, to, trail.pages)
    }
  }
}

// ## Roots

spec fn are_roots(pages: [Page], is_target: [Bool], roots: [Size?]) -> Bool {
  roots.size == pages.size
    and is_target.size == pages.size
    and (every page in 0..pages.size { keeps_root(pages, is_target, roots, page) })
    and (every page in 0..pages.size {
      not leads_to_any(pages, page, is_target) or leads_to_a_root(pages, roots, page)
    })
    and every page in 0..pages.size { roots[page] is none or follows_a_root(pages, roots, page) }
}

spec fn keeps_root(pages: [Page], is_target: [Bool], roots: [Size?], page: Size) -> Bool {
  roots[page] is none
    or leads_to_any(pages, page, is_target) and every to in 0..roots.size {
      if is_click(pages, page, to) and leads_to_any(pages, to, is_target) {
        roots[to] == roots[page]
      }
    }
}

spec fn leads_to_a_root(pages: [Page], roots: [Size?], page: Size) -> Bool {
  any root in 0..roots.size { roots[root] == root and leads_to(pages, page, root) }
}

spec fn follows_a_root(pages: [Page], roots: [Size?], page: Size) -> Bool {
  any root in 0..roots.size { roots[root] == root and leads_to(pages, root, page) }
}

proof fn trail_keeps_root(
  pages: [Page],
  is_target: [Bool],
  roots: [Size?],
  from: Size,
  to: Size,
  trail: [Size],
) {
  require are_roots(pages, is_target, roots), from < pages.size, roots[from] is not none
  require is_trail(pages, from, to, trail), leads_to_any(pages, to, is_target)
  claim to < pages.size and roots[to] == roots[from]

  if trail.size > 1 {
    before = trail[trail.size - 2]
    click_leads(pages, before, to)
    leads_on_by(pages, before, to, is_target)
    trail_keeps_root(pages, is_target, roots, from, before, trail[..trail.size - 1])
  }
}

proof fn root_is_kept(pages: [Page], is_target: [Bool], roots: [Size?], from: Size, to: Size) {
  require are_roots(pages, is_target, roots), from < pages.size, roots[from] is not none
  require leads_to(pages, from, to), leads_to_any(pages, to, is_target)
  claim to < pages.size and roots[to] == roots[from]

  prove every trail: Trail {
    if is_trail(pages, from, to, trail.pages) { to < pages.size and roots[to] == roots[from] }
  } by {
    trail_keeps_root(pages, is_target, roots, from, to, trail.pages)
  }
}

// A page and its root lead to each other.
proof fn root_is_joined(pages: [Page], is_target: [Bool], roots: [Size?], page: Size, root: Size) {
  require are_roots(pages, is_target, roots), page < pages.size, roots[page] == root
  claim leads_to(pages, page, root), leads_to(pages, root, page)

  prove every other in 0..pages.size {
    if roots[other] == other and leads_to(pages, page, other) { other == root }
  } by {
    root_is_kept(pages, is_target, roots, page, other)
  }

  // Some root leads to the page too, and that can only be its own.
  prove every other in 0..pages.size {
    if roots[other] == other and leads_to(pages, other, page) { other == root }
  } by {
    // The trail from that root keeps it all the way to the page.
    root_is_kept(pages, is_target, roots, other, page)
  }
}

// ## The last clusters

spec fn are_the_last(pages: [Page], is_target: [Bool], last: [List<Size>]) -> Bool {
  (every members in last { is_last(pages, is_target, members) })
    and (every members: List<Size> {
      if is_last(pages, is_target, members) {
        any listed in last { has_same_pages(listed, members) }
      }
    })
    and every page in 0..is_target.size { not is_target[page] or leads_into(pages, page, last) }
}

spec fn is_group(roots: [Size?], root: Size, members: [Size]) -> Bool {
  every page: Size {
    members.has(page) == (page < roots.size and roots[page] == root)
  }
}

proof fn group_is_last(
  pages: [Page],
  is_target: [Bool],
  roots: [Size?],
  root: Size,
  members: [Size],
) {
  require are_roots(pages, is_target, roots), is_group(roots, root, members), members.size > 0
  claim is_last(pages, is_target, members)

  prove every from in members {
    every to in members { leads_to(pages, from, to) }
  } by {
    root_is_joined(pages, is_target, roots, from, root)
    root_is_joined(pages, is_target, roots, to, root)
    trails_join(pages, from, root, to)
  }

  prove every from in members {
    every to in 0..is_target.size {
      if leads_to(pages, from, to) and (is_target[to] or leads_to(pages, to, from)) {
        members.has(to)
      }
    }
  } by {
    leads_to_itself(pages, to)
    if not is_target[to] { leads_on_by(pages, to, from, is_target) }
    root_is_kept(pages, is_target, roots, from, to)
  }

  prove members.has(members[0]) and leads_to_any(pages, members[0], is_target)
}

// A page that the cluster leads to is in it, if that leads to any target.
proof fn last_is_kept(pages: [Page], is_target: [Bool], members: [Size], from: Size, page: Size) {
  require is_last(pages, is_target, members), members.has(from), page < is_target.size
  require leads_to(pages, from, page), leads_to_any(pages, page, is_target)
  claim members.has(page)

  prove every to in 0..is_target.size {
    if is_target[to] and leads_to(pages, page, to) { leads_to(pages, page, from) }
  } by {
    // The target is in the cluster, so it leads back.
    trails_join(pages, from, page, to)
    trails_join(pages, page, to, from)
  }
}

proof fn last_is_a_group(pages: [Page], is_target: [Bool], roots: [Size?], members: [Size]) {
  require are_roots(pages, is_target, roots), is_last(pages, is_target, members)
  claim any root in 0..pages.size { is_group(roots, root, members) }

  // The first page leads to some root, and the cluster is that root's group.
  prove every page in members { leads_to_any(pages, page, is_target) }
  prove every root in 0..pages.size {
    if roots[root] == root and leads_to(pages, members[0], root) { is_group(roots, root, members) }
  } by {
    last_is_kept(pages, is_target, members, members[0], root)
    prove every page in members { page < pages.size and roots[page] == root } by {
      root_is_kept(pages, is_target, roots, root, page)
    }

    prove every page in 0..pages.size {
      if roots[page] == root { members.has(page) }
    } by {
      root_is_joined(pages, is_target, roots, page, root)
    }
  }
}

proof fn groups_are_the_last(
  pages: [Page],
  is_target: [Bool],
  roots: [Size?],
  groups: [List<Size>],
  last: [List<Size>],
) {
  require are_roots(pages, is_target, roots), groups.size == roots.size
  require every root in 0..roots.size { is_group(roots, root, groups[root]) }
  require every members in last { groups.has(members) and members.size > 0 }
  require every root in 0..roots.size { groups[root].size == 0 or last.has(groups[root]) }
  claim are_the_last(pages, is_target, last)

  prove every root in 0..groups.size {
    if groups[root].size > 0 { is_last(pages, is_target, groups[root]) }
  } by {
    group_is_last(pages, is_target, roots, root, groups[root])
  }

  prove every members: List<Size> {
    if is_last(pages, is_target, members) {
      any listed in last { has_same_pages(listed, members) }
    }
  } by {
    last_is_a_group(pages, is_target, roots, members)
    prove every root in 0..groups.size {
      if is_group(roots, root, members) {
        last.has(groups[root]) and has_same_pages(groups[root], members)
      }
    }
  }

  prove every page in 0..is_target.size {
    if is_target[page] { leads_into(pages, page, last) }
  } by {
    leads_to_itself(pages, page)
    prove every root in 0..groups.size {
      if roots[root] == root and leads_to(pages, page, root) { leads_into(pages, page, last) }
    } by {
      prove groups[root].has(root) and groups[root].has(groups[root][0])
      trails_join(pages, page, root, groups[root][0])
    }
  }
}

// ## The last clusters that have no form

// Every target leads into a last cluster. If that one isn't kept, the target leads to its form.
proof fn dropped_clusters_have_forms(
  pages: [Page],
  is_target: [Bool],
  last: [List<Size>],
  kept: [List<Size>],
) {
  require is_target.size == pages.size, are_the_last(pages, is_target, last)
  require every members in kept {
    last.has(members) and is_published_without_form(pages, members)
  }

  require every members in last {
    not is_published_without_form(pages, members) or kept.has(members)
  }

  claim are_the_last_without_form(pages, is_target, kept)

  // Without this step, the prover has to search for several seconds.
  prove every members: List<Size> {
    every listed in last {
      if is_published_without_form(pages, members) and has_same_pages(listed, members) {
        is_published_without_form(pages, listed)
      }
    }
  }

  prove every page in 0..pages.size {
    if pages[page].is_published and is_target[page] {
      leads_to_form(pages, page) or leads_into(pages, page, kept)
    }
  } by {
    prove every members in last {
      if members.size > 0 and leads_to(pages, page, members[0]) {
        leads_to_form(pages, page) or kept.has(members)
      }
    } by {
      prove every to in members { leads_to(pages, page, to) and pages[to].is_published } by {
        trails_join(pages, page, members[0], to)
      }
    }
  }
}
