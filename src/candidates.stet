// Finds the new links that are allowed, and that would shorten some page's route.
import ./page { Label, Page }
import ./site { Goal, Site }

// A link that gives `helped` a route of `clicks` clicks, where it had a longer one or none.
pub data Candidate { from: Size, to: Size, topic: Label, goal: Goal, clicks: Size }

pub fn Candidate.helped(self) -> Size {
  if @goal is :from_entrance { @to } else { @from }
}

// Whether it's a new link, between two published pages that both have its topic.
pub spec fn Candidate.joins_related_pages(self, pages: [Page]) -> Bool {
  @from < pages.size
    and @to < pages.size
    and @from != @to
    and pages[@from].is_published
    and pages[@to].is_published
    and pages[@from].topics.has(@topic)
    and pages[@to].topics.has(@topic)
    and not pages[@from].links.has(pages[@to].path)
}

pub spec fn Candidate.is_allowed(self, pages: [Page]) -> Bool {
  @joins_related_pages(pages) and pages[@from].links.size < pages[@from].link_limit
}

// The best link for each page that one would help. Any other link for that page gives it a route
// that's at least as long, and so helps no page more.
pub fn find(site: Site, goal: Goal) -> List<Candidate> {
  claim every link in result { link.is_allowed(site.pages) }

  anchors = anchors_by_topic(site, goal)
  var found = List<Candidate>()
  for at, page in site.pages {
    if not page.is_published or goal is :to_signup and not has_room(page) { continue }
    topic = best_topic(page.topics, anchors) else continue
    anchor = anchors[topic]
    if site.clicks(goal, at) is some(now) and now <= anchor.clicks + 1 { continue }

    (from, to) = if goal is :from_entrance { (anchor.page, at) } else { (at, anchor.page) }
    proof site.click_is_no_shortcut(goal, anchor.page, at)
    found.push(Candidate { from, to, topic, goal, clicks: anchor.clicks + 1 })
  }

  found
}

fn has_room(page: Page) -> Bool { page.links.size < page.link_limit }

// A page that has a route already, which a new link would extend.
data Anchor { page: Size, clicks: Size, arrivals: Int }

// The shorter route is better, and then the page that more visitors arrive on.
fn Anchor.rank(self) -> (Int, Int) { (@clicks, -@arrivals) }

fn anchors_by_topic(site: Site, goal: Goal) -> Map<Label, Anchor> {
  claim every topic, anchor in result { anchor.fits(site, goal, topic) }

  var anchors = Map<Label, Anchor>()
  for at, page in site.pages {
    if not page.is_published or goal is :from_entrance and not has_room(page) { continue }
    clicks = site.clicks(goal, at) else continue
    anchor = Anchor { page: at, clicks, arrivals: page.arrivals }
    for topic in page.topics {
      if anchors.get(topic) is some(best) and best.rank() <= anchor.rank() { continue }
      anchors[topic] = anchor
    }
  }

  anchors
}

spec fn Anchor.fits(self, site: Site, goal: Goal, topic: Label) -> Bool {
  @page < site.pages.size
    and site.pages[@page].is_published
    and site.pages[@page].topics.has(topic)
    and site.clicks(goal, @page) == @clicks
    and (goal is :to_signup or has_room(site.pages[@page]))
}

fn best_topic(topics: [Label], anchors: Map<Label, Anchor>) -> Label? {
  claim if result is some(topic) { topics.has(topic) and anchors.has(topic) }

  topics.filter(topic => anchors.has(topic)).min_by(topic => anchors[topic].rank())
}

test "a link comes from the nearest related page that has room, and then the busiest" {
  site = Site([
    Page { path: "/full", arrivals: 99, topics: ["seo"], link_limit: 1, links: ["/near"] },
    Page { path: "/near", topics: ["seo", "ads"] },
    Page { path: "/quiet", arrivals: 1, topics: ["seo"] },
    Page { path: "/busy", arrivals: 9, topics: ["seo"] },
    Page { path: "/draft", is_published: false, topics: ["seo"] },
    Page { path: "/lost", topics: ["ads", "seo"] },
    Page { path: "/unrelated", topics: ["jobs"] },
  ])

  expect find(site, :from_entrance)
    == [Candidate { from: 3, to: 5, topic: "seo", goal: :from_entrance, clicks: 1 }]
}

test "a link toward a signup form goes on the stuck page, if that has room" {
  site = Site([
    Page { path: "/join", has_signup_form: true, topics: ["seo"], link_limit: 0 },
    Page { path: "/stuck", topics: ["seo"] },
    Page { path: "/full", topics: ["seo"], link_limit: 1, links: ["/broken"] },
  ])

  expect find(site, :to_signup)
    == [Candidate { from: 1, to: 0, topic: "seo", goal: :to_signup, clicks: 1 }]
}
