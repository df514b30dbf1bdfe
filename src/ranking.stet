// Measures how much a link would help, and picks the one that helps most.
import json { Json }
import ./candidates { Candidate, TopicGroups, are_groups_of }
import ./site { Goal, Site }

// What one link does for one goal. These are compared in the order of their fields.
pub data Help is Json, Ordered {
  // The arrivals on the pages that are connected.
  visitors_connected: Int = 0,
  // The pages that get a route, where they had none.
  pages_connected: Int = 0,
  // Over the routes that get shorter. A page counts once, and once more for each arrival on it.
  clicks_saved: Int = 0,
}

// Counts a page whose route of `now` clicks, if it has one, gives way to a shorter one.
fn Help.add_page(edit self, arrivals: Int, now: Size?, offered: Size) {
  if now is some(clicks) {
    @clicks_saved += (clicks - offered) * (1 + arrivals)
  } else {
    @connect_page(arrivals)
  }
}

fn Help.connect_page(edit self, arrivals: Int) {
  @visitors_connected += arrivals
  @pages_connected += 1
}

pub data Ranked { link: Candidate, help: Help }

// Of two links that help equally, the one that makes the shorter route is better.
fn is_better(a: Ranked, b: Ranked) -> Bool {
  a.help > b.help or a.help == b.help and a.link.clicks < b.link.clicks
}

// If it isn't exhaustive, some links weren't measured, and one of those may help more.
pub data Choice { best: Ranked?, is_exhaustive: Bool }

// Measuring one link can follow every link on the site, so measuring all of them could take hours.
// This starts with those that are known to help most, and stops after about `max_work` steps.
pub fn best_link(site: Site, groups: TopicGroups, goal: Goal, max_work: Size) -> Choice {
  proved require are_groups_of(site.pages, groups)
  claim if result.best is some(best) { best.link.is_allowed(site.pages) }

  steps = site.search(goal).steps
  var meter = Meter(site, goal)
  var links =
    candidates.find(site, groups, goal).map(link => Ranked { link, help: meter.own_help(link) })
  links.sort_with(is_better)
  sections = meter.lost_sections(steps, links.map(ranked => ranked.link.helped()))
  links = links.map(ranked => Ranked {
    ..ranked,
    help: sections.get(ranked.link.helped()) else ranked.help,
  })

  links.sort_with(is_better)

  var best: Ranked? = none
  for next in links {
    if best is some(so_far) {
      // A link connects nothing unless it connects its own page, and those that do come first.
      if so_far.help.pages_connected > 0 and next.help.pages_connected == 0 { break }
      if meter.work > max_work { return Choice { best, is_exhaustive: false } }
    }

    measured = Ranked { link: next.link, help: meter.help(steps, next.link) }
    if best is some(so_far) and not is_better(measured, so_far) { continue }
    best = measured
  }

  Choice { best, is_exhaustive: true }
}

type Meter {
  clicks: List<Size?>,
  arrivals: List<Int>,
  // Between measurements, these are all false.
  is_seen: List<Bool>,
  work: Int = 0,
}

fn Meter.new(site: Site, goal: Goal) -> Meter {
  Meter {
    clicks: List.filled_by(site.pages.size, at => site.clicks(goal, at)),
    arrivals: site.pages.map(page => Int(page.arrivals)),
    is_seen: List.filled(site.pages.size, false),
  }
}

fn Meter.own_help(self, link: Candidate) -> Help {
  var help = Help {}
  help.add_page(@arrivals[link.helped()], @clicks[link.helped()], link.clicks)
  help
}

// Divides the pages that have no route into sections, each headed by one of `starts` that leads to
// all of it. Returns what a link for each head would connect, at the least.
fn Meter.lost_sections(self, steps: [List<Size>], starts: [Size]) -> Map<Size, Help> {
  // A head may lead to an earlier one, but never to a later one. So going through them again,
  // backward, leaves just those that no other leads to.
  @divide(steps, @divide(steps, starts).keys().reversed())
}

// Each start that isn't in a section yet heads a new one, of the pages it leads to that are left.
fn Meter.divide(self, steps: [List<Size>], starts: [Size]) -> Map<Size, Help> {
  var sections = Map<Size, Help>(), is_left = @clicks.map(clicks => clicks is none)
  for head in starts {
    if not is_left[head] { continue }
    var help = Help {}, waiting: List<Size> = [head]
    is_left[head] = false
    while waiting.pop() is some(page) {
      help.connect_page(@arrivals[page])
      for next in steps[page] {
        if is_left[next] { waiting.push(next) }
        is_left[next] = false
      }
    }

    sections[head] = help
  }

  sections
}

// Searches onward from the helped page, through just the pages whose routes get better.
fn Meter.help(edit self, steps: [List<Size>], link: Candidate) -> Help {
  var help = Help {}, improved: List<(Size, Size)> = [(link.helped(), link.clicks)], done = 0
  @is_seen[link.helped()] = true
  while done < improved.size {
    (page, offered) = improved[done]
    done += 1
    help.add_page(@arrivals[page], @clicks[page], offered)
    @work += 1 + steps[page].size
    for next in steps[page] {
      if @is_seen[next] or @clicks[next] is some(now) and now <= offered + 1 { continue }
      @is_seen[next] = true
      improved.push((next, offered + 1))
    }
  }

  for (page, _) in improved { @is_seen[page] = false }
  help
}
