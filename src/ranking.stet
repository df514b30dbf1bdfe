// Picks the link that helps most.
import ./candidates { Candidate, TopicGroups, are_groups_of }
import ./meter { Help, Meter, Section }
import ./site { Goal, Site }

// A link that has been measured, and all that it does.
pub data Ranked { link: Candidate, help: Help }

// A link that hasn't been measured, and the least that it's known to do.
data Estimate { link: Candidate, at_least: Help }

// More help is better, and then the shorter route.
fn merit(link: Candidate, help: Help) -> (Help, Int) { (help, -link.clicks) }

fn Ranked.beats(self, other: Ranked) -> Bool { merit(@link, @help) > merit(other.link, other.help) }

fn Estimate.beats(self, other: Estimate) -> Bool {
  merit(@link, @at_least) > merit(other.link, other.at_least)
}

// If it isn't exhaustive, some links weren't measured, and one of those may help more.
pub data Choice { best: Ranked?, is_exhaustive: Bool }

// Measuring one link can follow every link on the site, so measuring all of them could take hours.
// This estimates them, measures them from the best estimate down, and stops after about `max_work`
// steps. Of two links with the same merit, it keeps the one that it measured first.
pub fn best_link(site: Site, groups: TopicGroups, goal: Goal, max_work: Size) -> Choice {
  proved require are_groups_of(site.pages, groups)
  claim if result.best is some(best) { best.link.is_allowed(site.pages) }
  claim if result.best is some(best) { best.link.is_reachable(site) }

  var meter = Meter(site, goal), best: Ranked? = none
  by_page = estimate_by_page(meter, candidates.find(site, groups, goal))
  by_section = estimate_by_section(meter, by_page)
  for Estimate { link, at_least } in by_section {
    if best is some(so_far) {
      // A link connects nothing unless it connects its own page, and those that do come first.
      if so_far.help.pages_connected > 0 and at_least.pages_connected == 0 { break }
      if meter.work > max_work { return Choice { best, is_exhaustive: false } }
    }

    measured = Ranked { link, help: meter.measure(link) }
    if best is some(so_far) and not measured.beats(so_far) { continue }
    best = measured
  }

  Choice { best, is_exhaustive: true }
}

// Estimates each link by what it does for its own page, and returns them best first.
fn estimate_by_page(meter: Meter, links: [Candidate]) -> List<Estimate> {
  claim every estimate in result { links.has(estimate.link) }

  var estimates = links.map(link => Estimate { link, at_least: meter.own_help(link) })
  estimates.sort_with(Estimate.beats)
  estimates
}

// Links into one section of a site help about equally, and measuring them all could use up the
// work. So this raises the estimate of one link for each section to what it does for that section,
// and returns them all best first. The order of `by_page` decides which link gets a section, and
// settles ties.
fn estimate_by_section(meter: Meter, by_page: [Estimate]) -> List<Estimate> {
  claim every estimate in result {
    any given in by_page { given.link == estimate.link }
  }

  sections = help_for_sections(meter, by_page.map(estimate => estimate.link))
  var estimates = by_page.map(estimate => Estimate {
    ..estimate,
    at_least: sections.get(estimate.link.helped()) else estimate.at_least,
  })

  estimates.sort_with(Estimate.beats)
  estimates
}

// For each link that gets a section, returns what it does for that, keyed by the link's own page.
fn help_for_sections(meter: Meter, links: [Candidate]) -> Map<Size, Help> {
  forward = meter.divide(links)

  // A link may also help the section of an earlier one, which shows when they go in reverse.
  backward = meter.divide(forward.map(section => section.link).reversed())

  var most = Map<Size, Help>()
  for Section { link, help } in forward + backward {
    most[link.helped()] = max(help, most.get(link.helped()) else help)
  }

  most
}
