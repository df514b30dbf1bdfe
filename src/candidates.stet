// Finds the new links that are allowed, and that would shorten some page's route.
import ./page { Label, Page }
import ./site { Goal, Site }

// A link that gives `helped` a route of `clicks` clicks, where it had a longer one or none.
pub data Candidate { from: Size, to: Size, topic: Label, goal: Goal, clicks: Size }

pub fn Candidate.helped(self) -> Size {
  if @goal is :from_entrance { @to } else { @from }
}

// Whether it's a new link, between two published pages that both have its topic.
pub spec fn Candidate.joins_related_pages(self, pages: [Page]) -> Bool {
  @from < pages.size
    and @to < pages.size
    and @from != @to
    and pages[@from].is_published
    and pages[@to].is_published
    and pages[@from].topics.has(@topic)
    and pages[@to].topics.has(@topic)
    and not pages[@from].links.has(pages[@to].path)
}

// Whether it goes against nothing that the editors have said.
pub spec fn Candidate.is_wanted(self, pages: [Page]) -> Bool {
  @from < pages.size
    and @to < pages.size
    and not pages[@from].is_final
    and not pages[@to].is_hidden
    and not pages[@from].declined.has(pages[@to].path)
}

pub spec fn Candidate.is_allowed(self, pages: [Page]) -> Bool {
  @joins_related_pages(pages)
    and @is_wanted(pages)
    and pages[@from].links.size < pages[@from].link_limit
}

// Whether a visitor can get to the page that it's on.
pub spec fn Candidate.is_reachable(self, site: Site) -> Bool {
  @from < site.pages.size and site.clicks(:from_entrance, @from) is not none
}

// The published pages that have each topic. Adding a link doesn't change these, so a whole list of
// suggestions only has to compare the topics' names once.
pub type TopicGroups = Map<Label, List<Size>>

pub spec fn are_groups_of(pages: [Page], groups: TopicGroups) -> Bool {
  every topic, members in groups {
    every at in members { is_about(pages, at, topic) }
  }
}

spec fn is_about(pages: [Page], at: Size, topic: Label) -> Bool {
  at < pages.size and pages[at].is_published and pages[at].topics.has(topic)
}

// A link needs two pages, so this leaves out a topic that's only on one.
pub fn group_by_topic(pages: [Page]) -> TopicGroups {
  claim are_groups_of(pages, result)

  var groups = TopicGroups()
  for at, page in pages {
    invariant are_groups_of(pages, groups)

    if not page.is_published { continue }
    for topic in page.topics {
      invariant are_groups_of(pages, groups)

      // A page may repeat a topic. Listing it again would multiply the work for a declined link.
      edit members = groups.get_or_insert(topic, [])
      if members.last() != at { members.push(at) }
    }
  }

  groups.retain((_, members) => members.size > 1)
  groups
}

// The best link for each page that one would help. Any other link for that page gives it a route
// that's at least as long, and so helps no page more.
pub fn find(site: Site, groups: TopicGroups, goal: Goal) -> List<Candidate> {
  proved require are_groups_of(site.pages, groups)
  claim every link in result { link.is_allowed(site.pages) and link.is_reachable(site) }

  var found = List<Candidate>()
  for at, offer in best_offers(site, groups, goal) {
    if not can_be_visited(site, goal, at) or not needs_route(site.pages[at], goal) { continue }
    if goal is :to_signup and not has_room(site.pages[at]) { continue }
    Offer { anchor, topic } = offer else continue
    if site.clicks(goal, at) is some(now) and now <= anchor.clicks + 1 { continue }

    (from, to) = if goal is :from_entrance { (anchor.page, at) } else { (at, anchor.page) }
    proof site.click_is_no_shortcut(goal, anchor.page, at)
    found.push(Candidate { from, to, topic, goal, clicks: anchor.clicks + 1 })
  }

  found
}

// Whether a visitor could be on the page to use its new route. One from an entrance brings its own
// visitors, but one to a signup form helps nobody on a page that can't be reached. Nor can the
// pages that lead to that one be reached, so a search has no reason to pass through it.
pub fn can_be_visited(site: Site, goal: Goal, at: Size) -> Bool {
  require at < site.pages.size

  goal is :from_entrance or site.clicks(:from_entrance, at) is not none
}

// An editor's mark can say that a page needs no route. It then gains nothing from one, but a search
// passes through it, since the pages beyond it still may.
pub fn needs_route(page: Page, goal: Goal) -> Bool {
  match goal {
    :from_entrance => not page.is_hidden
    :to_signup => not page.is_final
  }
}

fn has_room(page: Page) -> Bool { page.links.size < page.link_limit }

// A page that has a route already, which a new link would extend.
data Anchor { page: Size, clicks: Size, arrivals: Int }

// The shorter route is better, and then the page that more visitors arrive on.
fn Anchor.rank(self) -> (Int, Int) { (@clicks, -@arrivals) }

// The link would be on the anchor for a route from an entrance, and lead to it for one to a form.
fn can_anchor(page: Page, goal: Goal) -> Bool {
  match goal {
    :from_entrance => has_room(page) and not page.is_final
    :to_signup => not page.is_hidden
  }
}

fn anchor_at(site: Site, goal: Goal, at: Size) -> Anchor? {
  require at < site.pages.size

  page = site.pages[at]
  if not can_anchor(page, goal) { return none }
  Anchor { page: at, clicks: try site.clicks(goal, at), arrivals: page.arrivals }
}

fn is_declined(site: Site, goal: Goal, anchor: Anchor, at: Size) -> Bool {
  (from, to) = if goal is :from_entrance { (anchor.page, at) } else { (at, anchor.page) }
  site.declined[from].has(to)
}

// An anchor that a page could be linked with, and a topic that they share.
data Offer { anchor: Anchor, topic: Label }

spec fn Offer.fits(self, site: Site, goal: Goal, at: Size) -> Bool {
  is_about(site.pages, at, @topic)
    and is_about(site.pages, @anchor.page, @topic)
    and site.clicks(goal, @anchor.page) == @anchor.clicks
    and can_anchor(site.pages[@anchor.page], goal)
    and not is_declined(site, goal, @anchor, at)
}

// For each page, the best anchor among all of its topics, of those whose link isn't declined.
fn best_offers(site: Site, groups: TopicGroups, goal: Goal) -> List<Offer?> {
  proved require are_groups_of(site.pages, groups)
  claim result.size == site.pages.size
  claim every at in 0..result.size {
    if result[at] is some(offer) { offer.fits(site, goal, at) }
  }

  anchors = List.filled_by(site.pages.size, at => anchor_at(site, goal, at))
  var offers: List<Offer?> = List.filled(site.pages.size, none)
  for topic, members in groups {
    related = members.filter_map(at => anchors[at])
    first = related.min_by(anchor => anchor.rank()) else continue

    // Sorting for every topic would slow a large site, and most need only their first anchor.
    needs_more = members.any(at => is_declined(site, goal, first, at))
    ranked: List<Anchor> = if needs_more {
      related.sorted_by(anchor => anchor.rank())
    } else {
      [first]
    }

    for at in members {
      anchor = ranked.first_where(anchor => not is_declined(site, goal, anchor, at)) else continue
      if offers[at] is some(best) and best.anchor.rank() <= anchor.rank() { continue }
      offers[at] = Offer { anchor, topic }
    }
  }

  offers
}

test "a link comes from the nearest related page that has room, and then the busiest" {
  site = Site([
    Page { path: "/full", arrivals: 99, topics: ["seo"], link_limit: 1, links: ["/near"] },
    Page { path: "/near", topics: ["seo", "ads"] },
    Page { path: "/quiet", arrivals: 1, topics: ["seo"] },
    Page { path: "/busy", arrivals: 9, topics: ["seo"] },
    Page { path: "/draft", is_published: false, topics: ["seo"] },
    Page { path: "/lost", topics: ["ads", "seo"] },
    Page { path: "/unrelated", topics: ["jobs"] },
  ])

  expect find(site, group_by_topic(site.pages), :from_entrance)
    == [Candidate { from: 3, to: 5, topic: "seo", goal: :from_entrance, clicks: 1 }]
}

test "a link to a signup form goes on the page that needs it, if that has room and can be reached" {
  site = Site([
    Page { path: "/join", has_signup_form: true, topics: ["seo"], link_limit: 0 },
    Page { path: "/dead-end", arrivals: 1, topics: ["seo"] },
    Page { path: "/full", arrivals: 1, topics: ["seo"], link_limit: 1, links: ["/broken"] },
    Page { path: "/lost", topics: ["seo"], links: ["/dead-end"] },
  ])

  expect find(site, group_by_topic(site.pages), :to_signup)
    == [Candidate { from: 1, to: 0, topic: "seo", goal: :to_signup, clicks: 1 }]
}

test "a declined link gives way to the next best, in any of the page's topics" {
  var pages: List<Page> = [
    Page { path: "/far", topics: ["seo"] },
    Page { path: "/quiet", arrivals: 1, topics: ["seo"], links: ["/far"] },
    Page { path: "/other", arrivals: 5, topics: ["ads"] },
    Page { path: "/busy", arrivals: 9, topics: ["seo", "ads"] },
    Page { path: "/lost", topics: ["seo", "ads"] },
  ]

  groups = group_by_topic(pages)
  for from in reverse 0..4 {
    expect find(Site(copy pages), groups, :from_entrance).map(link => (link.from, link.to))
      == [(from, 4)]
    pages[from].declined.push("/lost")
  }

  expect find(Site(pages), groups, :from_entrance).is_empty()
}

test "a page that repeats a topic is in its group once" {
  pages = [Page { path: "/a", topics: ["seo", "ads", "seo"] }, Page { path: "/b", topics: ["seo"] }]
  expect group_by_topic(pages).get("seo") == [0, 1]
}
