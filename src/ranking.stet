// Measures how much a link would help, and picks the one that helps most.
import graph { Graph }
import json { Json }
import ./candidates { Candidate, TopicGroups, are_groups_of }
import ./site { Goal, Site }

// What one link does for one goal, over the pages that count for it. These are compared in the
// order of their fields.
pub data Help is Json, Ordered {
  // The arrivals on the pages that are connected.
  visitors_connected: Int = 0,
  // The pages that get a route, where they had none.
  pages_connected: Int = 0,
  // Over the routes that get shorter. A page counts once, and once more for each arrival on it.
  clicks_saved: Int = 0,
}

// Counts a page whose route of `now` clicks, if it has one, gives way to a shorter one.
fn Help.add_page(edit self, arrivals: Int, now: Size?, offered: Size) {
  if now is some(clicks) {
    @clicks_saved += (clicks - offered) * (1 + arrivals)
  } else {
    @visitors_connected += arrivals
    @pages_connected += 1
  }
}

pub data Ranked { link: Candidate, help: Help }

// Of two links that help equally, the one that makes the shorter route is better.
fn is_better(a: Ranked, b: Ranked) -> Bool {
  a.help > b.help or a.help == b.help and a.link.clicks < b.link.clicks
}

// If it isn't exhaustive, some links weren't measured, and one of those may help more.
pub data Choice { best: Ranked?, is_exhaustive: Bool }

// Measuring one link can follow every link on the site, so measuring all of them could take hours.
// This starts with those that are known to help most, and stops after about `max_work` steps.
pub fn best_link(site: Site, groups: TopicGroups, goal: Goal, max_work: Size) -> Choice {
  proved require are_groups_of(site.pages, groups)
  claim if result.best is some(best) { best.link.is_allowed(site.pages) }
  claim if result.best is some(best) { best.link.is_reachable(site) }

  var meter = Meter(site, goal)
  var links =
    candidates.find(site, groups, goal).map(link => Ranked { link, help: meter.own_help(link) })
  links.sort_with(is_better)
  sections = meter.sections(links)
  links = links.map(ranked => Ranked {
    ..ranked,
    help: sections.get(ranked.link.helped()) else ranked.help,
  })

  links.sort_with(is_better)

  var best: Ranked? = none
  for next in links {
    if best is some(so_far) {
      // A link connects nothing unless it connects its own page, and those that do come first.
      if so_far.help.pages_connected > 0 and next.help.pages_connected == 0 { break }
      if meter.work > max_work { return Choice { best, is_exhaustive: false } }
    }

    measured = Ranked { link: next.link, help: meter.help(next.link) }
    if best is some(so_far) and not is_better(measured, so_far) { continue }
    best = measured
  }

  Choice { best, is_exhaustive: true }
}

// It numbers the pages afresh, in the order that links lead through them. In order of path, a
// search could jump about in memory, and take three times as long.
type Meter {
  // For each of the site's pages, its number in the other fields.
  numbers: List<Size>,
  steps: Graph,
  clicks: List<Size?>,
  arrivals: List<Int>,
  // A search passes through a page that needs no route, and adds nothing for it.
  needs_route: List<Bool>,
  // A search enters a page only with fewer clicks than this. It's 0 once the page is seen, and one
  // that doesn't count starts that way. Between measurements, no other is seen.
  to_beat: List<u32>,
  // This has room for every page, and begins with those that the latest search entered.
  entered: List<u32>,
  work: Int = 0,
}

fn Meter.new(site: Site, goal: Goal) -> Meter {
  links_by_path = site.from_entrance.graph()
  order = depth_first_order(links_by_path, site.from_entrance.is_start)
  var numbers: List<Size> = List.filled(order.size, 0)
  for number, at in order { numbers[at] = number }
  links = renumbered(links_by_path, order, numbers)

  Meter {
    numbers,
    // The site's own backward steps are in order of path, which would make branches hard to
    // predict.
    steps: if goal is :from_entrance { links } else { links.reversed() },
    clicks: order.map(at => site.clicks(goal, at)),
    arrivals: order.map(at => Int(site.pages[at].arrivals)),
    needs_route: order.map(at => candidates.needs_route(site.pages[at], goal)),
    to_beat: order.map(at => {
      if candidates.can_be_visited(site, goal, at) { bar_for(site.clicks(goal, at)) } else { 0 }
    }),
    entered: List.filled(order.size, 0),
  }
}

// Any route beats having none.
fn bar_for(clicks: Size?) -> u32 { u32(clicks else u32.max_value()) }

// Every page, depth first from the entrances and then from the pages that they don't reach.
fn depth_first_order(links: Graph, is_entrance: [Bool]) -> List<u32> {
  all = List.filled_by(is_entrance.size, at => Int(at))

  // allow(slow-guard): the starts are checked once, in less time than the search takes.
  links.postorder(all.filter(at => is_entrance[at]) + all).reversed()
}

// `order` has the old number for each new one, and `numbers` has the new one for each old one.
fn renumbered(links: Graph, order: [u32], numbers: [Size]) -> Graph {
  Graph.of(order, (graph, at) => {
    for to in links.successors(at) { graph.add(numbers[to]) }
  })
}

fn Meter.own_help(self, link: Candidate) -> Help {
  page = @numbers[link.helped()]
  var help = Help {}
  help.add_page(@arrivals[page], @clicks[page], link.clicks)
  help
}

// Links into one section of a site help about equally, and measuring them all could use up the
// work. So this picks a link for each section, and returns the least that it does, by its page.
fn Meter.sections(self, links: [Ranked]) -> Map<Size, Help> {
  first = @divide(links)

  // A link may also help the section of an earlier one, which shows when they go in reverse.
  var sections = Map<Size, Help>()
  for Ranked { link, help } in first + @divide(first.reversed()) {
    sections[link.helped()] = max(help, sections.get(link.helped()) else help)
  }

  sections
}

// Gives each link in turn the pages that it helps and that are still left, unless its own is gone.
fn Meter.divide(self, links: [Ranked]) -> List<Ranked> {
  var scratch = copy self, heads = List<Ranked>()
  for Ranked { link, .. } in links {
    if scratch.to_beat[@numbers[link.helped()]] == 0 { continue }
    (help, _) = scratch.spread(link)
    heads.push(Ranked { link, help })
  }

  heads
}

fn Meter.help(edit self, link: Candidate) -> Help {
  (help, count) = @spread(link)
  for page in @entered[..count] { @to_beat[page] = bar_for(@clicks[page]) }
  help
}

// Searches onward from the helped page, through just the unseen pages whose routes get better.
// Marks those as seen, and returns how many they are.
fn Meter.spread(edit self, link: Candidate) -> (Help, Size) {
  edit to_beat = @to_beat[..]
  edit entered = @entered[..]
  entered[0] = u32(@numbers[link.helped()])
  to_beat[entered[0]] = 0

  // The pages before `layer_end` get a route of `offered` clicks, and the rest get one more.
  var help = Help {}, offered = link.clicks, done = 0, layer_end = 1, count: Size = 1, work = 0
  while done < count {
    if done == layer_end { (offered, layer_end) = (offered + 1, count) }
    page = entered[done]
    done += 1
    if @needs_route[page] { help.add_page(@arrivals[page], @clicks[page], offered) }
    onward = @steps.successors(page)
    work += 1 + onward.size
    for next in onward {
      if to_beat[next] <= offered + 1 { continue }
      to_beat[next] = 0
      entered[count] = next
      count += 1
    }
  }

  @work += work
  (help, count)
}
