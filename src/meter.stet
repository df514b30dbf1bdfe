// Measures how much a link would help.
import graph { Graph }
import json { Json }
import ./candidates { Candidate, can_be_visited, needs_route }
import ./site { Goal, Site }

// What one link does for one goal. These are compared in the order of their fields.
pub data Help is Json, Ordered {
  // The arrivals on the pages that are connected.
  visitors_connected: Int = 0,
  // The pages that get a route, where they had none.
  pages_connected: Int = 0,
  // Over the routes that get shorter. A page counts once, and once more for each arrival on it.
  clicks_saved: Int = 0,
}

// Counts a page whose route of `now` clicks, if it has one, gives way to a shorter one.
fn Help.add_page(edit self, arrivals: Int, now: Size?, offered: Size) {
  if now is some(clicks) {
    @clicks_saved += (clicks - offered) * (1 + arrivals)
  } else {
    @visitors_connected += arrivals
    @pages_connected += 1
  }
}

// ## The meter

// Measures the links for one goal on one site.
pub type Meter {
  site: NumberedSite,
  // This is full between measurements.
  pool: Pool,
  // The steps that `measure` has taken so far.
  pub readonly work: Int = 0,
}

pub fn Meter.new(site: Site, goal: Goal) -> Meter {
  numbered = NumberedSite(site, goal)
  pool = Pool.full(numbered)
  Meter { site: numbered, pool }
}

// What the link does for just the page that it gives a new route. This takes no search.
pub fn Meter.own_help(self, link: Candidate) -> Help {
  page = @site.numbers[link.helped()]
  var help = Help {}
  help.add_page(@site.arrivals[page], @site.clicks[page], link.clicks)
  help
}

// All that the link does, for its own page and for those beyond it.
pub fn Meter.measure(edit self, link: Candidate) -> Help {
  taken = @pool.take_pages(@site, link)
  @pool.put_back(@site, taken)
  @work += taken.work
  taken.help
}

// Some of the pages that a link helps, starting with its own. `help` is for just those pages.
pub data Section { link: Candidate, help: Help }

// Returns sections that don't overlap. Each link in turn gets the pages that it helps and that are
// still left, and it gets no section if its own page has gone. So no page is searched twice.
pub fn Meter.divide(self, links: [Candidate]) -> List<Section> {
  var left = copy @pool, sections = List<Section>()
  for link in links {
    if not left.has(@site.numbers[link.helped()]) { continue }
    sections.push(Section { link, help: left.take_pages(@site, link).help })
  }

  sections
}

// ## The pool

// The pages that a link may still give a better route. A search takes out each one that it helps,
// so that none is counted twice. Pages go by their numbers in a NumberedSite.
type Pool {
  // For each page, a route has to have fewer clicks than this to help it.
  to_beat: List<u32>,
  // This has room for every page, and begins with those that the latest search took.
  latest: List<u32>,
}

// The `to_beat` of a page that isn't in the pool. No route beats it, so one comparison tells a
// search both that a page is there and that its route would get better.
const absent: u32 = 0

// Any route beats having none.
fn clicks_to_beat(clicks: Size?) -> u32 { u32(clicks else u32.max_value()) }

// A full pool has the pages that can be visited, apart from those whose routes have no clicks.
fn Pool.full(site: NumberedSite) -> Pool {
  Pool {
    to_beat: List.filled_by(site.clicks.size, page => {
      if site.can_be_visited[page] { clicks_to_beat(site.clicks[page]) } else { absent }
    }),
    latest: List.filled(site.clicks.size, 0),
  }
}

fn Pool.has(self, page: Size) -> Bool { @to_beat[page] != absent }

// How many pages a search took, what its link does for them, and how many steps it needed.
data Taken { count: Size, help: Help, work: Int }

// Searches onward from the link's own page, and takes out each page whose route gets better.
fn Pool.take_pages(edit self, site: NumberedSite, link: Candidate) -> Taken {
  edit to_beat = @to_beat[..]
  edit queue = @latest[..]
  queue[0] = u32(site.numbers[link.helped()])
  to_beat[queue[0]] = absent

  // The pages before `layer_end` get a route of `offered` clicks, and the rest get one more.
  var help = Help {}, offered = link.clicks, done = 0, layer_end = 1, count: Size = 1, work = 0
  while done < count {
    if done == layer_end { (offered, layer_end) = (offered + 1, count) }
    page = queue[done]
    done += 1
    if site.needs_route[page] {
      help.add_page(site.arrivals[page], site.clicks[page], offered)
    }

    onward = site.steps.successors(page)
    work += 1 + onward.size
    for next in onward {
      if to_beat[next] <= offered + 1 { continue }
      to_beat[next] = absent
      queue[count] = next
      count += 1
    }
  }

  Taken { count, help, work }
}

// Undoes the latest search.
fn Pool.put_back(edit self, site: NumberedSite, taken: Taken) {
  for page in @latest[..taken.count] { @to_beat[page] = clicks_to_beat(site.clicks[page]) }
}

// ## The site

// What a search for one goal reads, with the pages numbered in the order that links lead through
// them. In order of path, a search could jump about in memory, and take three times as long.
type NumberedSite {
  // For each of the site's pages, its number in the other fields.
  numbers: List<Size>,
  // These follow links forward for a route from an entrance, and backward for one to a form.
  steps: Graph,
  clicks: List<Size?>,
  arrivals: List<Int>,
  can_be_visited: List<Bool>,
  needs_route: List<Bool>,
}

fn NumberedSite.new(site: Site, goal: Goal) -> NumberedSite {
  links_by_path = site.from_entrance.graph()
  order = depth_first_order(links_by_path, site.from_entrance.is_start)
  var numbers: List<Size> = List.filled(order.size, 0)
  for number, at in order { numbers[at] = number }
  links = renumbered(links_by_path, order, numbers)

  NumberedSite {
    numbers,
    // The site's own backward steps are in order of path, which would make branches hard to
    // predict.
    steps: if goal is :from_entrance { links } else { links.reversed() },
    clicks: order.map(at => site.clicks(goal, at)),
    arrivals: order.map(at => Int(site.pages[at].arrivals)),
    can_be_visited: order.map(at => can_be_visited(site, goal, at)),
    needs_route: order.map(at => needs_route(site.pages[at], goal)),
  }
}

// Every page, depth first from the entrances and then from the pages that they don't reach.
fn depth_first_order(links: Graph, is_entrance: [Bool]) -> List<u32> {
  all = List.filled_by(is_entrance.size, at => Int(at))

  // allow(slow-guard): the starts are checked once, in less time than the search takes.
  links.postorder(all.filter(at => is_entrance[at]) + all).reversed()
}

// `order` has the old number for each new one, and `numbers` has the new one for each old one.
fn renumbered(links: Graph, order: [u32], numbers: [Size]) -> Graph {
  Graph.of(order, (graph, at) => {
    for to in links.successors(at) { graph.add(numbers[to]) }
  })
}
