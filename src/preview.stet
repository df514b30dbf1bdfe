// Works out what removing some pages would do to the rest.
import json { Json }
import ./page { Page, PagePath, max_pages }
import ./site { Goal, Site, differ_only_in_marks, is_route }
import ./withdrawal { is_withdrawn, withdrawn }

// An editor sends a preview back, and this limit stops a far longer list from being read into
// memory.
type Paths = List<PagePath> where it.size <= max_pages

// Each list is in the site's order.
pub data Preview is Json {
  removed: Paths,
  // The other pages that have a route from an entrance, and would have none.
  stranded: Paths,
  // The other pages that have a route to a signup form, and would have none.
  cut_off_from_signup: Paths,
  // The highest serial number of the removed pages. It rises if a new page takes one's path.
  newest_page: Int,
}

// ## What a preview means

spec fn avoids(pages: [Page], route: [Size], removed: [PagePath]) -> Bool {
  every at in 0..route.size {
    route[at] < pages.size and not removed.has(pages[route[at]].path)
  }
}

// Whether the page stays, and has a route, but only by way of a removed page.
pub spec fn loses_route(pages: [Page], goal: Goal, removed: [PagePath], page: Size) -> Bool {
  page < pages.size
    and not removed.has(pages[page].path)
    and (any route: List<Size> { is_route(pages, goal, page, route) })
    and not any route: List<Size> {
      is_route(pages, goal, page, route) and avoids(pages, route, removed)
    }
}

pub spec fn lists_losses(
  pages: [Page],
  goal: Goal,
  removed: [PagePath],
  listed: [PagePath],
) -> Bool {
  (every at in 0..pages.size {
    not loses_route(pages, goal, removed, at) or listed.has(pages[at].path)
  })
    and every path in listed {
      any at in 0..pages.size {
        pages[at].path == path and loses_route(pages, goal, removed, at)
      }
    }
}

pub spec fn Preview.is_true_of(self, pages: [Page]) -> Bool {
  lists_losses(pages, :from_entrance, @removed, @stranded)
    and lists_losses(pages, :to_signup, @removed, @cut_off_from_signup)
}

// Whether none of the pages that it would remove is newer than those that it was made for.
pub spec fn Preview.spares_newer_pages(self, pages: [Page]) -> Bool {
  every page in pages {
    not @removed.has(page.path) or page.serial_number <= @newest_page
  }
}

pub proof fn marks_change_no_preview(
  before: [Page],
  after: [Page],
  goal: Goal,
  removed: [PagePath],
  page: Size,
) {
  require differ_only_in_marks(before, after)
  claim loses_route(after, goal, removed, page) == loses_route(before, goal, removed, page)
}

// ## Previewing

pub fn Preview.of(site: Site, take removed: List<PagePath>) -> Preview {
  claim result.removed == removed, result.is_true_of(site.pages)
  claim result.spares_newer_pages(site.pages)

  // It's the number of a page that's there now, so it can't cover one that's added later.
  claim result.newest_page == 0 or any page in site.pages {
    removed.has(page.path) and page.serial_number == result.newest_page
  }

  after = Site(withdrawn(site.pages, removed))
  stranded = losses(site, after, :from_entrance, removed)
  cut_off_from_signup = losses(site, after, :to_signup, removed)
  paths = Set.of(removed)
  serial_numbers =
    site.pages.filter_map(page => if paths.has(page.path) { page.serial_number } else { none })
  Preview { removed, stranded, cut_off_from_signup, newest_page: serial_numbers.max() else 0 }
}

fn losses(before: Site, after: Site, goal: Goal, removed: [PagePath]) -> List<PagePath> {
  proved require is_withdrawn(before.pages, removed, after.pages)
  claim lists_losses(before.pages, goal, removed, result)

  var lost = List<PagePath>()
  for at, page in after.pages {
    invariant every done in 0..at {
      not loses_route(before.pages, goal, removed, done) or lost.has(before.pages[done].path)
    }

    invariant every path in lost {
      any done in 0..at {
        before.pages[done].path == path and loses_route(before.pages, goal, removed, done)
      }
    }

    had_route = before.clicks(goal, at) is not none
    has_route = after.clicks(goal, at) is not none
    proof routes_after(before.pages, removed, after.pages, goal, at)
    if page.is_published and had_route and not has_route { lost.push(page.path) }
  }

  lost
}

// ## Proof

proof fn routes_after(before: [Page], removed: [PagePath], after: [Page], goal: Goal, page: Size) {
  require is_withdrawn(before, removed, after)
  claim every route: List<Size> {
    is_route(after, goal, page, route)
      == (is_route(before, goal, page, route) and avoids(before, route, removed))
  }
}
