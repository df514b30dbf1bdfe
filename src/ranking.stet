// Measures how much a link would help, and picks the one that helps most.
import json { Json }
import ./candidates { Candidate }
import ./site { Goal, Site }

// What one link does for one goal. These are compared in the order of their fields.
pub data Help is Json, Ordered {
  // The arrivals on the pages that are connected.
  visitors_connected: Int = 0,
  // The pages that get a route, where they had none.
  pages_connected: Int = 0,
  // Over the routes that get shorter. A page counts once, and once more for each arrival on it.
  clicks_saved: Int = 0,
}

// Counts a page whose route of `now` clicks, if it has one, gives way to a shorter one.
fn Help.add_page(edit self, arrivals: Int, now: Size?, offered: Size) {
  if now is some(clicks) {
    @clicks_saved += (clicks - offered) * (1 + arrivals)
  } else {
    @visitors_connected += arrivals
    @pages_connected += 1
  }
}

pub data Ranked { link: Candidate, help: Help }

// If it isn't exhaustive, some links weren't measured, and one of those may help more.
pub data Choice { best: Ranked?, is_exhaustive: Bool }

// Measuring one link can follow every link on the site, so measuring all of them could take hours.
// This starts with those that help their own page most, and stops after about `max_work` steps.
pub fn best_link(site: Site, goal: Goal, max_work: Size) -> Choice {
  claim if result.best is some(best) { best.link.is_allowed(site.pages) }

  var meter = Meter(site, goal)
  var links = candidates.find(site, goal).map(link => Ranked { link, help: meter.own_help(link) })
  links.sort_with((a, b) => a.help > b.help or a.help == b.help and a.link.clicks < b.link.clicks)

  var best: Ranked? = none
  for next in links {
    if best is some(so_far) {
      // A link connects nothing unless it connects its own page, and those that do come first.
      if so_far.help.pages_connected > 0 and next.help.pages_connected == 0 { break }
      if meter.work > max_work { return Choice { best, is_exhaustive: false } }
    }

    help = meter.help(site.search(goal).steps, next.link)
    if best is some(so_far) and so_far.help >= help { continue }
    best = Ranked { link: next.link, help }
  }

  Choice { best, is_exhaustive: true }
}

type Meter {
  clicks: List<Size?>,
  arrivals: List<Int>,
  // Between measurements, these are all false.
  is_seen: List<Bool>,
  work: Int = 0,
}

fn Meter.new(site: Site, goal: Goal) -> Meter {
  Meter {
    clicks: List.filled_by(site.pages.size, at => site.clicks(goal, at)),
    arrivals: site.pages.map(page => Int(page.arrivals)),
    is_seen: List.filled(site.pages.size, false),
  }
}

fn Meter.own_help(self, link: Candidate) -> Help {
  var help = Help {}
  help.add_page(@arrivals[link.helped()], @clicks[link.helped()], link.clicks)
  help
}

// Searches onward from the helped page, through just the pages whose routes get better.
fn Meter.help(edit self, steps: [List<Size>], link: Candidate) -> Help {
  var help = Help {}, improved: List<(Size, Size)> = [(link.helped(), link.clicks)], done = 0
  @is_seen[link.helped()] = true
  while done < improved.size {
    (page, offered) = improved[done]
    done += 1
    help.add_page(@arrivals[page], @clicks[page], offered)
    @work += 1 + steps[page].size
    for next in steps[page] {
      if @is_seen[next] or @clicks[next] is some(now) and now <= offered + 1 { continue }
      @is_seen[next] = true
      improved.push((next, offered + 1))
    }
  }

  for (page, _) in improved { @is_seen[page] = false }
  help
}
