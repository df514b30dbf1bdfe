// Suggests a few links, each the one that helps most once those before it have been added.
import ./candidates { TopicGroups, are_groups_of }
import ./page { Page, PagePath }
import ./ranking { Choice, Ranked }
import ./site { Goal, Site }
import ./withdrawal { is_withdrawn }

// The steps that one search may spend on measuring links. A list makes a search for each link and
// each goal, so up to 40. On a long chain each takes about 0.15 s, or 6 s in all. Changing this
// changes which links a large site gets.
const work_per_search = 20_000_000

// If it isn't exhaustive, a link that wasn't measured may help more than one of these.
pub data Plan { links: List<Ranked>, is_exhaustive: Bool }

spec fn added_to(links: [Ranked], page: Size) -> Int {
  links.count(ranked => ranked.link.from == page)
}

// Whether a visitor can follow `route` from an entrance to `page`, once these links are added.
spec fn is_way_in(pages: [Page], added: [Ranked], page: Size, route: [Size]) -> Bool {
  route.size > 0
    and (every at in 0..route.size { route[at] < pages.size and pages[route[at]].is_published })
    and pages[route[0]].arrivals > 0
    and route[route.size - 1] == page
    and every at in 1..route.size { has_link(pages, added, route[at - 1], pages[route[at]].path) }
}

spec fn has_link(pages: [Page], added: [Ranked], from: Size, path: PagePath) -> Bool {
  from < pages.size and pages[from].links.has(path) or any ranked in added {
    ranked.link.from == from and ranked.link.to < pages.size and pages[ranked.link.to].path == path
  }
}

// Whether each link is on a page that a visitor can reach, once those above it are added.
spec fn are_reachable(pages: [Page], links: [Ranked]) -> Bool {
  every at in 0..links.size {
    any route: List<Size> { is_way_in(pages, links[..at], links[at].link.from, route) }
  }
}

pub fn plan(site: Site, goals: [Goal], limit: Size, max_work: Size = work_per_search) -> Plan {
  claim result.links.size <= limit
  claim every ranked in result.links { ranked.link.joins_related_pages(site.pages) }
  claim every ranked in result.links { ranked.link.is_wanted(site.pages) }
  claim are_distinct(result.links)
  claim are_reachable(site.pages, result.links)

  // Adding all of the links takes no page over its limit.
  claim every at in 0..site.pages.size {
    added_to(result.links, at) == 0
      or site.pages[at].links.size + added_to(result.links, at) <= site.pages[at].link_limit
  }

  // It's exhaustive only if no search was cut short, for any link or any goal.
  claim if result.is_exhaustive {
    every best_for_any(_, _, _, _) returned choice { choice.is_exhaustive }
  }

  groups = candidates.group_by_topic(site.pages)
  var trial = copy site, links = List<Ranked>(), is_exhaustive = true
  while links.size < limit {
    invariant links.size <= limit and has_links(site.pages, links, trial.pages)
    invariant every ranked in links { ranked.link.joins_related_pages(site.pages) }
    invariant every ranked in links { ranked.link.is_wanted(site.pages) }
    invariant are_distinct(links)
    invariant are_reachable(site.pages, links)

    choice = best_for_any(trial, groups, goals, max_work)
    if not choice.is_exhaustive { is_exhaustive = false }
    best = choice.best else break
    proof next_is_reachable(site.pages, links, trial, best)
    trial = trial.with_link(best.link.from, best.link.to)
    links.push(best)
  }

  Plan { links, is_exhaustive }
}

// A list for the site without some pages is added while they're still there, so the rules have to
// hold for the whole site too.
pub proof fn plan_suits_whole_site(
  pages: [Page],
  removed: [PagePath],
  rest: Site,
  goals: [Goal],
  limit: Size,
) {
  require is_withdrawn(pages, removed, rest.pages)

  claim if plan(rest, goals, limit) returns planned {
    (every ranked in planned.links { ranked.link.joins_related_pages(pages) })
      and (every ranked in planned.links { ranked.link.is_wanted(pages) })
      and are_reachable(pages, planned.links)
      and every at in 0..pages.size {
        added = added_to(planned.links, at)
        added == 0 or pages[at].links.size + added <= pages[at].link_limit
      }
  }
}

fn best_for_any(site: Site, groups: TopicGroups, goals: [Goal], max_work: Size) -> Choice {
  proved require are_groups_of(site.pages, groups)
  claim if result.best is some(best) { best.link.is_allowed(site.pages) }
  claim if result.best is some(best) { best.link.is_reachable(site) }
  claim result.is_exhaustive == every goal in goals {
    ranking.best_link(site, groups, goal, max_work).is_exhaustive
  }

  claim every goal in goals {
    if ranking.best_link(site, groups, goal, max_work).best is some(other) {
      result.best is some(best) and best.help >= other.help
    }
  }

  choices = goals.map(goal => ranking.best_link(site, groups, goal, max_work))
  Choice {
    best: choices.filter_map(choice => choice.best).max_by(best => best.help),
    is_exhaustive: choices.all(choice => choice.is_exhaustive),
  }
}

// ## Proof

spec fn are_distinct(links: [Ranked]) -> Bool {
  every a in 0..links.size {
    every b in 0..a {
      links[a].link.from != links[b].link.from or links[a].link.to != links[b].link.to
    }
  }
}

// Whether `after` is `before` with these links added.
spec fn has_links(before: [Page], links: [Ranked], after: [Page]) -> Bool {
  after.size == before.size
    and (every at in 0..before.size {
      after[at].path == before[at].path
        and after[at].is_published == before[at].is_published
        and after[at].arrivals == before[at].arrivals
        and after[at].topics == before[at].topics
        and after[at].is_hidden == before[at].is_hidden
        and after[at].is_final == before[at].is_final
        and after[at].declined == before[at].declined
        and after[at].link_limit == before[at].link_limit
        and after[at].links.size == before[at].links.size + added_to(links, at)
        and (every path in before[at].links { after[at].links.has(path) })
        and every path in after[at].links { has_link(before, links, at, path) }
    })
    and every ranked in links {
      ranked.link.from < after.size
        and ranked.link.to < after.size
        and after[ranked.link.from].links.has(after[ranked.link.to].path)
    }
}

// A route on the site that has the links is a way in on the one that doesn't.
proof fn next_is_reachable(pages: [Page], links: [Ranked], trial: Site, next: Ranked) {
  require has_links(pages, links, trial.pages), are_reachable(pages, links)
  require next.link.is_reachable(trial)
  claim are_reachable(pages, links + [next])

  if trial.route(:from_entrance, next.link.from) is some(route) {
    prove is_way_in(pages, links, next.link.from, route)
  }
}

test "a page with room for one link gets one, and a later link may build on an earlier one" {
  site = Site([
    Page { path: "/", arrivals: 5, topics: ["seo"], link_limit: 1 },
    Page { path: "/alone", topics: ["seo"], link_limit: 0 },
    Page { path: "/series", topics: ["seo"], links: ["/series/2"] },
    Page { path: "/series/2" },
  ])

  links = plan(site, Goal.all, 5).links.map(ranked => (ranked.link.from, ranked.link.to))
  expect links == [(0, 2), (2, 1)]
  expect plan(site, Goal.all, 1).links.size == 1 and plan(site, [:to_signup], 5).links.is_empty()
}
