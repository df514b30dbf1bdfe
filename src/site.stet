// A site's pages, with each one's shortest routes. A page is known by its position in `pages`.
import ./page { Page, PagePath }
import ./search { Search, stays_in_range }

// The two routes that a page needs: one to it from an entrance, and one from it to a signup form.
pub type Goal = from_entrance | to_signup

// ## What a depth means

// Whether a visitor can get from one page to the other in one click.
pub spec fn is_click(pages: [Page], from: Size, to: Size) -> Bool {
  from < pages.size
    and to < pages.size
    and pages[from].is_published
    and pages[to].is_published
    and pages[from].links.has(pages[to].path)
}

// Whether `route` lists, in the order that a visitor sees them, published pages that meet the goal.
pub spec fn is_route(pages: [Page], goal: Goal, page: Size, route: [Size]) -> Bool {
  route.size > 0
    and (every at in 0..route.size { route[at] < pages.size and pages[route[at]].is_published })
    and (every at in 1..route.size { is_click(pages, route[at - 1], route[at]) })
    and match goal {
      :from_entrance => pages[route[0]].arrivals > 0 and route[route.size - 1] == page
      :to_signup => route[0] == page and pages[route[route.size - 1]].has_signup_form
    }
}

// Whether these are the same pages, apart from what the editors have said about them.
pub spec fn differ_only_in_marks(before: [Page], after: [Page]) -> Bool {
  after.size == before.size and every at in 0..before.size {
    after[at] == Page {
      ..before[at],
      is_hidden: after[at].is_hidden,
      is_final: after[at].is_final,
      declined: after[at].declined,
    }
  }
}

pub proof fn marks_change_no_depth(before: Site, after: Site, goal: Goal, page: Size) {
  require differ_only_in_marks(before.pages, after.pages), page < before.pages.size
  claim after.clicks(goal, page) == before.clicks(goal, page)
}

// ## The site

pub type Site {
  pub readonly pages: List<Page>,
  // This follows links forward from the entrances.
  pub readonly from_entrance: Search,
  // This follows links backward from the signup forms.
  pub readonly to_signup: Search,
  // For each page, the published pages that an editor has declined to link to from it.
  pub readonly declined: List<Set<Size>>,
}
  claim have_own_paths(@pages)
  claim are_declined(@pages, @declined)
  claim is_search_for(@pages, :from_entrance, @from_entrance)
  claim is_search_for(@pages, :to_signup, @to_signup)

// Panics if two published pages have the same path.
pub fn Site.new(take pages: List<Page>) -> Site {
  claim result.pages == pages

  published = published_by_path(pages)
  forward = resolve_links(pages, published)
  declined = pages.map(page => Set.of(page.declined.filter_map(path => published.get(path))))
  backward = reverse_links(forward)
  is_entrance = pages.map(page => page.is_published and page.arrivals > 0)
  is_signup = pages.map(page => page.is_published and page.has_signup_form)
  Site {
    pages,
    from_entrance: Search(forward, is_entrance),
    to_signup: Search(backward, is_signup),
    declined,
  }
}

// Unlike a new Site, this looks up no paths, which takes longer the longer they are.
pub fn Site.with_link(take self, from: Size, to: Size) -> Site {
  require from < @pages.size, to < @pages.size
  require @pages[from].is_published, @pages[to].is_published
  claim result.pages.size == (old self).pages.size
  claim every at in 0..result.pages.size {
    before = (old self).pages[at]
    if at == from {
      result.pages[at].links == before.links + [(old self).pages[to].path]
        and result.pages[at] == Page { ..before, links: result.pages[at].links }
    } else {
      result.pages[at] == before
    }
  }

  var pages = take @pages, forward = copy @from_entrance.steps
  pages[from].links.push(pages[to].path)
  forward[from].push(to)
  backward = reverse_links(forward)
  Site {
    pages,
    from_entrance: Search(forward, @from_entrance.is_start),
    to_signup: Search(backward, @to_signup.is_start),
    declined: take @declined,
  }
}

pub fn Site.search(self, goal: Goal) -> read Search {
  match goal {
    :from_entrance => @from_entrance
    :to_signup => @to_signup
  }
}

// The number of clicks in a shortest route, or none if there's no route.
pub fn Site.clicks(self, goal: Goal, page: Size) -> Size? {
  require page < @pages.size
  claim if result is some(clicks) {
    any route: List<Size> {
      is_route(@pages, goal, page, route) and route.size == clicks + 1
    }
  }

  claim every route: List<Size> {
    if is_route(@pages, goal, page, route) { result is some(clicks) and clicks + 1 <= route.size }
  } by {
    route_is_walk(self, goal, page, route)
  }

  spec shortest = @route(goal, page)
  prove if shortest is some(route) { is_route(@pages, goal, page, route) }
  @search(goal).depth(page)
}

// A number by which to compare depths. Having no route counts as deeper than any route.
pub fn depth_rank(clicks: Size?) -> Int { clicks else Int.max_value() }

// One of the shortest routes.
pub fn Site.route(self, goal: Goal, page: Size) -> List<Size>? {
  require page < @pages.size
  claim (result is none) == (@search(goal).depth(page) is none)
  claim if result is some(route) {
    is_route(@pages, goal, page, route) and @search(goal).depth(page) == route.size - 1
  }

  walk = try @search(goal).walk(page)
  if goal is :to_signup { walk.reversed() } else { walk }
}

pub fn Site.paths(self, positions: [Size]) -> List<PagePath> {
  positions.map(at => @pages[at].path)
}

// For each page, the pages that are one click on from it.
fn resolve_links(pages: [Page], published: Map<Text, Size>) -> List<List<Size>> {
  proved require is_index_of(pages, published)
  claim result.size == pages.size, stays_in_range(result)
  claim every from in 0..pages.size {
    every to in 0..pages.size { result[from].has(to) == is_click(pages, from, to) }
  }

  pages.map(page => {
    if page.is_published { page.links.filter_map(path => published.get(path)) } else { [] }
  })
}

fn published_by_path(pages: [Page]) -> Map<Text, Size> {
  claim is_index_of(pages, result)

  var published = Map<Text, Size>()
  for at, page in pages {
    if not page.is_published { continue }
    if published.has(page.path) { panic("a path is the table's key, so it names one page") }
    published[page.path] = at
  }

  published
}

fn reverse_links(forward: [List<Size>]) -> List<List<Size>> {
  proved require stays_in_range(forward)
  claim result.size == forward.size, stays_in_range(result)
  claim every from in 0..forward.size {
    every to in 0..forward.size { result[to].has(from) == forward[from].has(to) }
  }

  var backward = List.filled(forward.size, List<Size>())
  for from, targets in forward {
    for at, to in targets {
      invariant every b in 0..forward.size {
        every a: Size {
          backward[b].has(a)
            == (a < from and forward[a].has(b) or a == from and targets[..at].has(b))
        }
      }

      backward[to].push(from)
    }
  }

  backward
}

// ## Proof

spec fn is_index_of(pages: [Page], published: Map<Text, Size>) -> Bool {
  (every path, at in published {
    at < pages.size and pages[at].is_published and pages[at].path == path
  })
    and every at in 0..pages.size {
      not pages[at].is_published or published.get(pages[at].path) == at
    }
}

pub spec fn have_own_paths(pages: [Page]) -> Bool {
  every a in 0..pages.size {
    every b in 0..pages.size {
      if pages[a].is_published and pages[b].is_published and a != b {
        pages[a].path != pages[b].path
      }
    }
  }
}

pub spec fn are_declined(pages: [Page], declined: [Set<Size>]) -> Bool {
  declined.size == pages.size and every from in 0..pages.size {
    every to in 0..pages.size {
      declined[from].has(to)
        == (pages[to].is_published and pages[from].declined.has(pages[to].path))
    }
  }
}

pub spec fn is_search_for(pages: [Page], goal: Goal, search: Search) -> Bool {
  search.steps.size == pages.size
    and search.is_start.size == pages.size
    and (every at in 0..pages.size {
      search.is_start[at]
        == (pages[at].is_published and match goal {
          :from_entrance => pages[at].arrivals > 0
          :to_signup => pages[at].has_signup_form
        })
    })
    and every a in 0..pages.size {
      every b in 0..pages.size { search.steps[a].has(b) == is_step(pages, goal, a, b) }
    }
}

pub spec fn is_step(pages: [Page], goal: Goal, near: Size, far: Size) -> Bool {
  if goal is :from_entrance { is_click(pages, near, far) } else { is_click(pages, far, near) }
}

// A page that's one click further along is at most one click deeper.
pub proof fn Site.click_is_no_shortcut(self, goal: Goal, near: Size, far: Size) {
  require near < @pages.size, far < @pages.size
  claim if @clicks(goal, near) is some(clicks) and is_step(@pages, goal, near, far) {
    @clicks(goal, far) is some(further) and further <= clicks + 1
  }
}

proof fn route_is_walk(site: Site, goal: Goal, page: Size, route: [Size]) {
  require is_route(site.pages, goal, page, route)
  claim if goal is :from_entrance { site.from_entrance.is_walk(page, route) }
  claim if goal is :to_signup { site.to_signup.is_walk(page, route.reversed()) }
}
