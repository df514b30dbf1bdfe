// Finds the dead ends, which are the clusters where a visitor is left with no way to sign up.
//
// The report also has a count, `left_out`, which goes by another rule: that of closed clusters.
// Nothing else uses that one. Each rule is a choice of targets for the search in clusters.stet.
import ./clusters {
  are_joined, are_the_last_without_form, click_leads, has_same_pages, is_published_without_form,
  last_without_form, leads_into, leads_to, leads_to_form,
}
import ./page { Page }
import ./site { Site, is_click }

part proofs/dead_ends

// ## Dead ends

// Whether these are published pages that all lead to each other, have no signup form and aren't all
// final, and every other page that they lead to is final, has no form and doesn't lead back.
spec fn is_dead_end(pages: [Page], members: [Size]) -> Bool {
  is_published_without_form(pages, members)
    and are_joined(pages, members)
    and (any page in members { not pages[page].is_final })
    and every from in members {
      every to in 0..pages.size {
        if leads_to(pages, from, to) and not members.has(to) {
          pages[to].is_final and not pages[to].has_signup_form and not leads_to(pages, to, from)
        }
      }
    }
}

// The dead ends. They and their pages are in the site's order.
pub fn find(site: Site) -> List<List<Size>> {
  claim every members in result { is_dead_end(site.pages, members) }
  claim every members: List<Size> {
    if is_dead_end(site.pages, members) {
      any listed in result { has_same_pages(listed, members) }
    }
  }

  // No mark on one page hides that a visitor can't sign up from another.
  claim every page in 0..site.pages.size {
    if site.pages[page].is_published and not site.pages[page].is_final {
      leads_to_form(site.pages, page) or leads_into(site.pages, page, result)
    }
  }

  // A visit may end on a final page that has no form, so a link to one leads nowhere that matters.
  is_target = site.pages.map(page => page.has_signup_form or not page.is_final)
  last_without_form(site, is_target)
}

// ## The clusters that are left out

// Whether these are published pages that all lead to each other, have no signup form, and link to
// no other published page. A page with no working links is a cluster of one.
spec fn is_closed(pages: [Page], members: [Size]) -> Bool {
  is_published_without_form(pages, members)
    and link_only_to_each_other(pages, members)
    and are_joined(pages, members)
}

spec fn link_only_to_each_other(pages: [Page], members: [Size]) -> Bool {
  every from in members {
    every to: Size { not is_click(pages, from, to) or members.has(to) }
  }
}

// How many closed clusters have only final pages, and so aren't dead ends.
pub fn count_left_out(site: Site) -> Int {
  closed_clusters(site).count(members => members.all(page => site.pages[page].is_final))
}

fn closed_clusters(site: Site) -> List<List<Size>> {
  claim every members in result { is_closed(site.pages, members) }
  claim every members: List<Size> {
    if is_closed(site.pages, members) {
      any listed in result { has_same_pages(listed, members) }
    }
  }

  // With every page as a target, any link out of a cluster keeps it from being last.
  is_target = List.filled(site.pages.size, true)
  found = last_without_form(site, is_target)
  proof last_are_the_closed(site.pages, is_target, found)
  found
}
