// The routes that tell editors how the site hangs together. Each reads the whole site as it is now.
import error
import json { Json }
import server/db
import server/http { Request }
import server/verbs { Verbs }
import ./access { Editor }
import ./dead_ends { Cluster }
import ./limits
import ./options { NoOptions, Only }
import ./page { Label, Page, PagePath }
import ./ranking { Help }
import ./reading { from_site }
import ./selection { Selection, selected_paths }
import ./site { Goal, Site, is_route }
import ./suggestions
import ./turns { in_turn }
import ./withdrawal { is_withdrawn, withdrawn }

pub fn add_routes(edit router: http.Router<access.Bearer>) {
  router.with(limits.heavy, group => {
    group.read("GET /pages", list_pages)
    group.read("GET /page", show_page)
    group.read("GET /buried", list_buried)
    group.read("GET /dead-ends", list_dead_ends)
    group.read("GET /suggestions", suggest_links)
  })
}

// A number of clicks is null if there's no route.
data Summary {
  path: Text,
  title: Text,
  campaign: Text?,
  is_published: Bool,
  is_hidden: Bool,
  is_final: Bool,
  arrivals: Int,
  clicks_from_entrance: Size?,
  clicks_to_signup: Size?,
}

Summary is Json { writes_null = true }

spec fn Summary.describes(self, site: Site, at: Size) -> Bool {
  at < site.pages.size
    and @path == site.pages[at].path
    and @is_published == site.pages[at].is_published
    and @is_hidden == site.pages[at].is_hidden
    and @is_final == site.pages[at].is_final
    and @clicks_from_entrance == site.clicks(:from_entrance, at)
    and @clicks_to_signup == site.clicks(:to_signup, at)
}

fn summarize(site: Site, at: Size) -> Summary {
  require at < site.pages.size
  claim result.describes(site, at)

  page = site.pages[at]
  Summary {
    path: page.path,
    title: page.title,
    campaign: page.campaign,
    is_published: page.is_published,
    is_hidden: page.is_hidden,
    is_final: page.is_final,
    arrivals: page.arrivals,
    clicks_from_entrance: site.clicks(:from_entrance, at),
    clicks_to_signup: site.clicks(:to_signup, at),
  }
}

fn summarize_all(site: Site) -> List<Summary> {
  claim result.size == site.pages.size
  claim every at in 0..result.size { result[at].describes(site, at) }

  List.filled_by(site.pages.size, at => summarize(site, at))
}

data Summaries is Json { pages: List<Summary> }

fn list_pages(editor: Editor, request: Request, _: NoOptions) -> Summaries {
  from_site(editor, request, site => Summaries { pages: summarize_all(site) })
}

type Clicks = Int where 0 <= it <= page.max_pages
data BuriedQuery is http.Query { deeper_than: Clicks = 3 }

// `left_out` is how many more pages would be listed if they weren't hidden.
data Buried is Json { pages: List<Summary>, left_out: Int }

fn list_buried(editor: Editor, request: Request, only: Only<BuriedQuery>) -> Buried {
  from_site(editor, request, site => buried(site, only.query.deeper_than))
}

spec fn is_buried(site: Site, at: Size, deeper_than: Clicks) -> Bool {
  at < site.pages.size
    and site.pages[at].is_published
    and not (site.clicks(:from_entrance, at) is some(clicks) and clicks <= deeper_than)
}

// Published pages that can't be reached come first, and then the deepest.
fn buried(site: Site, deeper_than: Clicks) -> Buried {
  claim every listed in result.pages {
    any at in 0..site.pages.size {
      listed.describes(site, at)
        and is_buried(site, at, deeper_than)
        and not site.pages[at].is_hidden
    }
  }

  claim every at in 0..site.pages.size {
    if is_buried(site, at, deeper_than) and not site.pages[at].is_hidden {
      any listed in result.pages { listed.describes(site, at) }
    }
  }

  claim result.left_out == range_list(0, site.pages.size)
    .count(at => is_buried(site, at, deeper_than) and site.pages[at].is_hidden)

  deep = summarize_all(site)
    .filter(page => page.is_published and rank(page.clicks_from_entrance) > deeper_than)
  Buried {
    pages: deep
      .filter(page => not page.is_hidden)
      .sorted_by(page => -rank(page.clicks_from_entrance)),
    left_out: deep.count(page => page.is_hidden),
  }
}

// Having no route counts as deeper than any route.
fn rank(clicks: Size?) -> Int { clicks else Int.max_value() }

data PageQuery is http.Query { path: PagePath }

data Details {
  page: Summary,
  route_from_entrance: List<PagePath>?,
  route_to_signup: List<PagePath>?,
  has_signup_form: Bool,
  topics: List<Text>,
  link_limit: Int,
  links: List<Text>,
  // The links that lead to a draft or to nothing.
  broken_links: List<Text>,
}

Details is Json { writes_null = true }

fn show_page(editor: Editor, request: Request, only: Only<PageQuery>) -> Details {
  from_site(editor, request, site => {
    details(site, error.found(site.pages.find_where(page => page.path == only.query.path)))
  })
}

// Whether `shown` is the paths of a route that has this many clicks, and is none only if they are.
spec fn shows_route(
  pages: [Page],
  goal: Goal,
  at: Size,
  clicks: Size?,
  shown: List<PagePath>?,
) -> Bool {
  paths = shown else return clicks is none
  clicks == paths.size - 1 and any route: List<Size> {
    is_route(pages, goal, at, route)
      and route.size == paths.size
      and every step in 0..route.size { paths[step] == pages[route[step]].path }
  }
}

fn route_paths(site: Site, goal: Goal, at: Size) -> List<PagePath>? {
  require at < site.pages.size
  claim shows_route(site.pages, goal, at, site.clicks(goal, at), result)

  site.paths(try site.route(goal, at))
}

fn details(site: Site, at: Size) -> Details {
  require at < site.pages.size
  claim result.page.describes(site, at)
  claim shows_route(
    site.pages, :from_entrance, at, result.page.clicks_from_entrance, result.route_from_entrance,
  )
  claim shows_route(
    site.pages, :to_signup, at, result.page.clicks_to_signup, result.route_to_signup,
  )

  page = site.pages[at]
  published =
    Set.of(site.pages.filter_map(other => if other.is_published { other.path[..] } else { none }))
  Details {
    page: summarize(site, at),
    route_from_entrance: route_paths(site, :from_entrance, at),
    route_to_signup: route_paths(site, :to_signup, at),
    has_signup_form: page.has_signup_form,
    topics: page.topics,
    link_limit: page.link_limit,
    links: page.links,
    broken_links: page.links.filter(link => not published.has(link)),
  }
}

// `left_out` is how many clusters of only final pages have no form, and link to no other page.
data Clusters is Json { clusters: List<Cluster>, left_out: Int }

// The clusters that most visitors arrive in come first, and then the nearest to an entrance.
fn list_dead_ends(editor: Editor, request: Request, _: NoOptions) -> Clusters {
  from_site(editor, request, site => {
    clusters = dead_ends.find(site).map(members => Cluster.of(site, members))
    Clusters {
      clusters: clusters.sorted_by(
        cluster => (-cluster.arrivals, rank(cluster.clicks_from_entrance))
      ),
      left_out: dead_ends.count_intended(site),
    }
  })
}

type Few = Int where 1 <= it <= 20

data SuggestionQuery is http.Query {
  limit: Few = 5,
  goal: Goal? = none,
  without_campaign: Label? = none,
  without_path: List<PagePath> = [],
}

data Suggestion { from: Text, to: Text, topic: Text, goal: Goal, help: Help }
data Suggestions is Json { suggestions: List<Suggestion>, is_exhaustive: Bool }

spec fn SuggestionQuery.does_without(self, page: Page) -> Bool {
  @without_path.has(page.path) or @without_campaign is some(name) and page.campaign == name
}

spec fn has_published(site: Site, path: Str) -> Bool {
  any page in site.pages { page.is_published and page.path == path }
}

fn suggest_links(editor: Editor, request: Request, only: Only<SuggestionQuery>) -> Suggestions {
  // With the claim on `suggest`, no link is on or leads to a page that the editor does without.
  claim before suggest(site, _, _) {
    any site_without(pages, _) returned _ {
      every page in pages {
        not (only.query.does_without(page) and has_published(site, page.path))
      }
    }
  }

  query = only.query
  goals = Goal.all.filter(goal => query.goal is none or query.goal == goal)
  without = Selection { campaign: query.without_campaign, path: query.without_path }
  in_turn(() => {
    // Starting from the whole site, as `from_site` would, takes a second copy of every page.
    site = site_without(db.all(access.select_site(editor)), without)
    request.compute(() => suggest(site, goals, query.limit))
  })
}

fn site_without(take pages: List<Page>, without: Selection) -> Site {
  claim if succeeds {
    is_withdrawn(old pages, selected_paths(old pages, without), result.pages)
  }

  removed = selected_paths(pages, without)
  Site(withdrawn(pages, removed))
}

fn suggest(site: Site, goals: [Goal], limit: Few) -> Suggestions {
  claim every link in result.suggestions {
    has_published(site, link.from) and has_published(site, link.to)
  }

  plan = suggestions.plan(site, goals, limit)
  Suggestions {
    suggestions: plan.links.map(ranked => Suggestion {
      from: site.pages[ranked.link.from].path,
      to: site.pages[ranked.link.to].path,
      topic: ranked.link.topic,
      goal: ranked.link.goal,
      help: ranked.help,
    }),
    is_exhaustive: plan.is_exhaustive,
  }
}
