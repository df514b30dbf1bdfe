// GET /page shows one page, with its shortest routes and its broken links.
import error
import json { Json }
import server/http { Request }
import ../access { Editor }
import ../options { Only }
import ../page { Page, PagePath }
import ../reading { from_site }
import ../site { Goal, Site, is_route }
import ./summary { Summary, summarize }

pub data PageQuery is http.Query { path: PagePath }

pub data Details {
  page: Summary,
  route_from_entrance: List<PagePath>?,
  route_to_signup: List<PagePath>?,
  has_signup_form: Bool,
  topics: List<Text>,
  link_limit: Int,
  links: List<Text>,
  // The links that lead to a draft or to nothing.
  broken_links: List<Text>,
}

pub Details is Json { writes_null = true }

pub fn show_page(editor: Editor, request: Request, only: Only<PageQuery>) -> Details {
  from_site(editor, request, site => {
    details(site, error.found(site.pages.find_where(page => page.path == only.query.path)))
  })
}

// Whether `shown` is the paths of a route that has this many clicks, and is none only if they are.
spec fn shows_route(
  pages: [Page],
  goal: Goal,
  at: Size,
  clicks: Size?,
  shown: List<PagePath>?,
) -> Bool {
  paths = shown else return clicks is none
  clicks == paths.size - 1 and any route: List<Size> {
    is_route(pages, goal, at, route)
      and route.size == paths.size
      and every step in 0..route.size { paths[step] == pages[route[step]].path }
  }
}

fn route_paths(site: Site, goal: Goal, at: Size) -> List<PagePath>? {
  require at < site.pages.size
  claim shows_route(site.pages, goal, at, site.clicks(goal, at), result)

  site.paths(try site.route(goal, at))
}

fn details(site: Site, at: Size) -> Details {
  require at < site.pages.size
  claim result.page.describes(site, at)
  claim shows_route(
    site.pages, :from_entrance, at, result.page.clicks_from_entrance, result.route_from_entrance,
  )
  claim shows_route(
    site.pages, :to_signup, at, result.page.clicks_to_signup, result.route_to_signup,
  )

  page = site.pages[at]
  published =
    Set.of(site.pages.filter_map(other => if other.is_published { other.path[..] } else { none }))
  Details {
    page: summarize(site, at),
    route_from_entrance: route_paths(site, :from_entrance, at),
    route_to_signup: route_paths(site, :to_signup, at),
    has_signup_form: page.has_signup_form,
    topics: page.topics,
    link_limit: page.link_limit,
    links: page.links,
    broken_links: page.links.filter(link => not published.has(link)),
  }
}
