// The routes that tell editors how the site hangs together. Each reads the whole site as it is now.
import error
import json { Json }
import semaphore
import tasks
import server/db
import server/http { Request }
import server/verbs { Verbs }
import ./access { Editor }
import ./dead_ends { Cluster }
import ./page { PagePath }
import ./ranking { Help }
import ./site { Goal, Site }
import ./suggestions

pub fn add_routes(edit router: http.Router<Text>) {
  router.with(http.Options { cpu: 10s, memory: 1 << 30 }, group => {
    group.read("GET /pages", list_pages)
    group.read("GET /page", show_page)
    group.read("GET /buried", list_buried)
    group.read("GET /dead-ends", list_dead_ends)
    group.read("GET /suggestions", suggest_links)
  })
}

// The largest site takes some 300 MB to report on, so only a few reports run at once.
pub locked port Turns = semaphore.Semaphore

pub fn new_turns() -> semaphore.Semaphore { semaphore.Semaphore.new(3) }

// Reads the site, and works out an answer while other requests keep running.
pub fn from_site<R: Copy + Owned>(
  editor: Editor,
  request: Request,
  answer: pure fn(Site) -> R fails error.Error,
) -> R {
  semaphore.with_permit(Turns, () => {
    pages = db.all(access.select_site(editor))
    request.compute(() => answer(Site(pages)))
  }) catch tasks.CancelReason(_) {
    fail error.unavailable("Too many reports are waiting.")
  }
}

// A number of clicks is null if there's no route.
data Summary {
  path: Text,
  title: Text,
  campaign: Text?,
  is_published: Bool,
  arrivals: Int,
  clicks_from_entrance: Size?,
  clicks_to_signup: Size?,
}

Summary is Json { writes_null = true }

fn summarize(site: Site, at: Size) -> Summary {
  require at < site.pages.size
  claim result.path == site.pages[at].path
  claim result.clicks_from_entrance == site.clicks(:from_entrance, at)
  claim result.clicks_to_signup == site.clicks(:to_signup, at)

  page = site.pages[at]
  Summary {
    path: page.path,
    title: page.title,
    campaign: page.campaign,
    is_published: page.is_published,
    arrivals: page.arrivals,
    clicks_from_entrance: site.clicks(:from_entrance, at),
    clicks_to_signup: site.clicks(:to_signup, at),
  }
}

fn summarize_all(site: Site) -> List<Summary> {
  List.filled_by(site.pages.size, at => summarize(site, at))
}

data Summaries is Json { pages: List<Summary> }

fn list_pages(editor: Editor, request: Request) -> Summaries {
  from_site(editor, request, site => Summaries { pages: summarize_all(site) })
}

type Clicks = Int where 0 <= it <= page.max_pages
data BuriedQuery is http.Query { deeper_than: Clicks = 3 }

// Published pages that can't be reached come first, and then the deepest.
fn list_buried(editor: Editor, request: Request, query: BuriedQuery) -> Summaries {
  from_site(editor, request, site => {
    buried = summarize_all(site)
      .filter(page => page.is_published and rank(page.clicks_from_entrance) > query.deeper_than)
    Summaries { pages: buried.sorted_by(page => -rank(page.clicks_from_entrance)) }
  })
}

// Having no route counts as deeper than any route.
fn rank(clicks: Size?) -> Int { clicks else Int.max_value() }

data PageQuery is http.Query { path: PagePath }

data Details {
  page: Summary,
  route_from_entrance: List<PagePath>?,
  route_to_signup: List<PagePath>?,
  has_signup_form: Bool,
  topics: List<Text>,
  link_limit: Int,
  links: List<Text>,
  // The links that lead to a draft or to nothing.
  broken_links: List<Text>,
}

Details is Json { writes_null = true }

fn show_page(editor: Editor, request: Request, query: PageQuery) -> Details {
  from_site(editor, request, site => {
    at = error.found(site.pages.find_where(page => page.path == query.path))
    page = site.pages[at]
    published =
      Set.of(site.pages.filter_map(other => if other.is_published { other.path[..] } else { none }))
    Details {
      page: summarize(site, at),
      route_from_entrance: site.route(:from_entrance, at).map(route => site.paths(route)),
      route_to_signup: site.route(:to_signup, at).map(route => site.paths(route)),
      has_signup_form: page.has_signup_form,
      topics: page.topics,
      link_limit: page.link_limit,
      links: page.links,
      broken_links: page.links.filter(link => not published.has(link)),
    }
  })
}

data Clusters is Json { clusters: List<Cluster> }

// The clusters that most visitors arrive in come first, and then the nearest to an entrance.
fn list_dead_ends(editor: Editor, request: Request) -> Clusters {
  from_site(editor, request, site => {
    clusters = dead_ends.clusters(site).map(members => Cluster.of(site, members))
    Clusters {
      clusters: clusters.sorted_by(
        cluster => (-cluster.arrivals, rank(cluster.clicks_from_entrance))
      ),
    }
  })
}

type Few = Int where 1 <= it <= 20
data SuggestionQuery is http.Query { limit: Few = 5, goal: Goal? = none }

data Suggestion { from: Text, to: Text, topic: Text, goal: Goal, help: Help }
data Suggestions is Json { suggestions: List<Suggestion>, is_exhaustive: Bool }

fn suggest_links(editor: Editor, request: Request, query: SuggestionQuery) -> Suggestions {
  goals = Goal.all.filter(goal => query.goal is none or query.goal == goal)
  from_site(editor, request, site => {
    plan = suggestions.plan(site, goals, query.limit)
    Suggestions {
      suggestions: plan.links.map(ranked => Suggestion {
        from: site.pages[ranked.link.from].path,
        to: site.pages[ranked.link.to].path,
        topic: ranked.link.topic,
        goal: ranked.link.goal,
        help: ranked.help,
      }),
      is_exhaustive: plan.is_exhaustive,
    }
  })
}
