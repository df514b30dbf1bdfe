// Small generated sites, and a slow model of them that's written from SPEC.md. It works on paths,
// and calls nothing of the service's.
import random { Rng }
import ./page { Page, PagePath }
import ./site { Goal }

// ## Sites

// With few names, generated links often meet. The last is never a page, so a link to it is broken.
pub type Name = a | b | c | d | e | f | g | missing
pub type Topic = red | green | blue
pub type Kind = plain | ordinary | entrance | busy_entrance | signup | draft | draft_with_everything

type FewNames = List<Name> where it.size <= 3
type FewTopics = List<Topic> where it.size <= 2
type SmallLimit = Int where 0 <= it <= 4

pub data Sketch { kind: Kind, links: FewNames, topics: FewTopics, link_limit: SmallLimit }
pub type Sketches = List<Sketch> where it.size <= 7

pub fn Name.path(self) -> Text { "/{@name}" }

pub fn pages_of(sketches: [Sketch]) -> List<Page> {
  List.filled_by(sketches.size, at => {
    sketch = sketches[at]
    Page {
      path: Name.all[at].path(),
      is_published: sketch.kind is not :draft | :draft_with_everything,
      has_signup_form: sketch.kind is :signup | :draft_with_everything,
      arrivals: match sketch.kind {
        :entrance | :draft_with_everything => 1
        :busy_entrance => 50
        else => 0
      },
      link_limit: sketch.link_limit,
      topics: sketch.topics.map(topic => "{topic.name}"),
      links: sketch.links.map(name => name.path()),
    }
  })
}

// Visitors arrive at the first page, and each page links to the next. They all share a topic, so
// there are several shortcuts to measure. There's no form.
pub fn chain(length: Size) -> List<Page> {
  List.filled_by(length, at => Page {
    path: "/{at}",
    arrivals: if at == 0 { 1 } else { 0 },
    topics: ["archive"],
    links: ["/{at + 1}"],
  })
}

// Sketches are mostly sparse. Drawn pages have a link or two that work, so a site of them has long
// routes, loops, and pages with one way in.
const drawn_size = 9

fn draw_path(edit rng: Rng) -> PagePath { "/{rng.below(drawn_size + 1)}" }

pub fn draw_arrivals(edit rng: Rng) -> Int {
  if rng.chance(0.25) { rng.between(1, 4) } else { 0 }
}

pub fn draw_page(edit rng: Rng, path: PagePath) -> Page {
  Page {
    path,
    campaign: if rng.chance(0.3) { "spring" } else { none },
    is_published: rng.chance(0.9),
    has_signup_form: rng.chance(0.15),
    link_limit: rng.between(1, 4),
    topics: List.filled_by(rng.between(1, 2), _ => "topic {rng.below(3)}"),
    links: List.filled_by(rng.between(1, 2), _ => draw_path(edit rng)),
    arrivals: draw_arrivals(edit rng),
  }
}

pub fn draw_site(edit rng: Rng) -> List<Page> {
  List.filled_by(drawn_size, at => draw_page(edit rng, "/{at}"))
}

// Marks none of the pages, some of them or most.
pub fn draw_marks(edit rng: Rng, edit pages: List<Page>) {
  share = 0.3 * F64(rng.below(3))
  for edit page in pages {
    page.is_hidden = rng.chance(share)
    page.is_final = rng.chance(share)
  }
}

// Declines none of the links that could be added, some of them or most.
pub fn draw_declined(edit rng: Rng, edit pages: List<Page>) {
  share = 0.35 * F64(rng.below(3))
  for from in 0..pages.size {
    for to in 0..pages.size {
      if from != to and rng.chance(share) { pages[from].declined.push(pages[to].path) }
    }
  }
}

// ## The model

// The fewest clicks from a published page that fits `is_first` to one that fits `is_last`.
pub fn fewest_clicks(pages: [Page], is_first: fn(Page) -> Bool, is_last: fn(Page) -> Bool) -> Int? {
  published = pages.filter(page => page.is_published)
  var visitors_on = published.filter(is_first)
  for clicks in 0..published.size {
    if visitors_on.any(is_last) { return clicks }
    visitors_on = published.filter(next => visitors_on.any(page => page.links.has(next.path)))
  }

  none
}

pub fn clicks_from_entrance(pages: [Page], path: Str) -> Int? {
  fewest_clicks(pages, page => page.arrivals > 0, page => page.path == path)
}

pub fn clicks_to_signup(pages: [Page], path: Str) -> Int? {
  fewest_clicks(pages, page => page.path == path, page => page.has_signup_form)
}

// The pages that are in both sites, and have a route in only the first.
pub fn losses(before: [Page], after: [Page], clicks: fn([Page], Str) -> Int?) -> List<PagePath> {
  after
    .filter(page => clicks(before, page.path) is not none and clicks(after, page.path) is none)
    .map(page => page.path)
}

fn leads_to(pages: [Page], from: Page, to: Page) -> Bool {
  fewest_clicks(pages, page => page.path == from.path, page => page.path == to.path) is not none
}

// The pages that lead to each other, where none has a form and one isn't final, and every other
// page that they lead to is final and has no form.
pub fn dead_ends(pages: [Page]) -> List<List<PagePath>> {
  var found = List<List<PagePath>>()
  for page in pages.filter(page => page.is_published) {
    onward = pages.filter(other => leads_to(pages, page, other))
    members = onward.filter(other => leads_to(pages, other, page))
    if onward.all(other => not other.has_signup_form and (members.has(other) or other.is_final))
        and members.any(other => not other.is_final) {
      found.push_unique(members.map(other => other.path))
    }
  }

  found
}

// A closed cluster is all that a visitor can reach from a page, when each of those pages leads
// back.
pub fn closed_clusters(pages: [Page]) -> List<List<PagePath>> {
  var found = List<List<PagePath>>()
  for page in pages.filter(page => page.is_published) {
    onward = pages.filter(other => leads_to(pages, page, other))
    if onward.all(other => leads_to(pages, other, page) and not other.has_signup_form) {
      found.push_unique(onward.map(other => other.path))
    }
  }

  found
}

fn clicks_for(pages: [Page], goal: Goal, path: Str) -> Int? {
  match goal {
    :from_entrance => clicks_from_entrance(pages, path)
    :to_signup => clicks_to_signup(pages, path)
  }
}

// Adds the link, and compares every page before and after. Returns the visitors connected, the
// pages connected and the clicks saved. Toward a signup form, a page counts only if it had a route
// from an entrance before the link was added, and isn't final. From an entrance, a hidden page
// doesn't count.
pub fn help(pages: [Page], goal: Goal, from: Size, to: Size) -> (Int, Int, Int) {
  var linked = copy pages, visitors = 0, connected = 0, saved = 0
  linked[from].links.push(pages[to].path)
  for page in pages {
    if goal is :to_signup and clicks_from_entrance(pages, page.path) is none { continue }
    if goal is :to_signup and page.is_final or goal is :from_entrance and page.is_hidden {
      continue
    }

    after = clicks_for(linked, goal, page.path) else continue
    if clicks_for(pages, goal, page.path) is some(before) {
      saved += (before - after) * (page.arrivals + 1)
    } else {
      visitors += page.arrivals
      connected += 1
    }
  }

  (visitors, connected, saved)
}

// The most that any allowed link does for any of the goals.
pub fn most_help(pages: [Page], goals: [Goal]) -> (Int, Int, Int) {
  var most = (0, 0, 0)
  for from, source in pages {
    for to, target in pages {
      if source.is_final or target.is_hidden or source.declined.has(target.path) { continue }
      if source.links.size < source.link_limit
          and source.topics.any(topic => target.topics.has(topic)) {
        for goal in goals { most = max(most, help(pages, goal, from, to)) }
      }
    }
  }

  most
}
