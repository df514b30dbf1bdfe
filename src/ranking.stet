// Picks the link that helps most.
import ./candidates { Candidate, TopicGroups, are_groups_of }
import ./meter { Help, Meter, Section }
import ./site { Goal, Site }

pub data Ranked { link: Candidate, help: Help }

// Of two links that help equally, the one that makes the shorter route is better.
fn is_better(a: Ranked, b: Ranked) -> Bool {
  a.help > b.help or a.help == b.help and a.link.clicks < b.link.clicks
}

// If it isn't exhaustive, some links weren't measured, and one of those may help more.
pub data Choice { best: Ranked?, is_exhaustive: Bool }

// Measuring one link can follow every link on the site, so measuring all of them could take hours.
// This starts with those that are known to help most, and stops after about `max_work` steps.
pub fn best_link(site: Site, groups: TopicGroups, goal: Goal, max_work: Size) -> Choice {
  proved require are_groups_of(site.pages, groups)
  claim if result.best is some(best) { best.link.is_allowed(site.pages) }
  claim if result.best is some(best) { best.link.is_reachable(site) }

  var meter = Meter(site, goal)
  var links =
    candidates.find(site, groups, goal).map(link => Ranked { link, help: meter.own_help(link) })
  links.sort_with(is_better)
  sections = sections_of(meter, links)
  links = links.map(ranked => Ranked {
    ..ranked,
    help: sections.get(ranked.link.helped()) else ranked.help,
  })

  links.sort_with(is_better)

  var best: Ranked? = none
  for next in links {
    if best is some(so_far) {
      // A link connects nothing unless it connects its own page, and those that do come first.
      if so_far.help.pages_connected > 0 and next.help.pages_connected == 0 { break }
      if meter.work > max_work { return Choice { best, is_exhaustive: false } }
    }

    measured = Ranked { link: next.link, help: meter.measure(next.link) }
    if best is some(so_far) and not is_better(measured, so_far) { continue }
    best = measured
  }

  Choice { best, is_exhaustive: true }
}

// Links into one section of a site help about equally, and measuring them all could use up the
// work. So this picks a link for each section, and returns the least that it does, by its page.
fn sections_of(meter: Meter, ranked: [Ranked]) -> Map<Size, Help> {
  links = ranked.map(one => one.link)
  forward = meter.divide(links)

  // A link may also help the section of an earlier one, which shows when they go in reverse.
  heads = Set.of(forward.map(section => section.head))
  backward = meter.divide(links.filter(link => heads.has(link.helped())).reversed())

  var most = Map<Size, Help>()
  for Section { head, help } in forward + backward {
    most[head] = max(help, most.get(head) else help)
  }

  most
}
