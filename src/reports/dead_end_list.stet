// GET /dead-ends lists the dead ends, with the arrivals and the depth of each.
import json { Json }
import server/http { Request }
import ../access { Editor }
import ../dead_ends
import ../options { NoOptions }
import ../page { Page, PagePath }
import ../reading { from_site }
import ../site { Site, depth_rank, is_route }

// `left_out` is how many closed clusters have only final pages.
pub data Clusters is Json { clusters: List<Cluster>, left_out: Int }

// The clusters that most visitors arrive in come first, and then the nearest to an entrance.
pub fn list_dead_ends(editor: Editor, request: Request, _: NoOptions) -> Clusters {
  from_site(editor, request, site => {
    clusters = dead_ends.find(site).map(members => Cluster.of(site, members))
    Clusters {
      clusters: clusters.sorted_by(
        cluster => (-cluster.arrivals, depth_rank(cluster.clicks_from_entrance))
      ),
      left_out: dead_ends.count_left_out(site),
    }
  })
}

// The arrivals are on all of its pages, and the clicks are to the nearest.
pub data Cluster { pages: List<PagePath>, arrivals: Int, clicks_from_entrance: Size? }
pub Cluster is Json { writes_null = true }

// Whether a shortest route from an entrance to any of `members` has that many clicks.
spec fn is_depth_of(pages: [Page], members: [Size], depth: Size?) -> Bool {
  (if depth is some(clicks) {
    any page in members {
      any route: List<Size> {
        is_route(pages, :from_entrance, page, route) and route.size == clicks + 1
      }
    }
  })
    and every page in members {
      every route: List<Size> {
        if is_route(pages, :from_entrance, page, route) {
          depth is some(clicks) and clicks + 1 <= route.size
        }
      }
    }
}

spec fn Cluster.describes(self, pages: [Page], members: [Size]) -> Bool {
  (every page in members { page < pages.size })
    and @pages.size == members.size
    and (every at in 0..members.size { @pages[at] == pages[members[at]].path })
    and @arrivals == members.sum(page => pages[page].arrivals)
    and is_depth_of(pages, members, @clicks_from_entrance)
}

fn Cluster.of(site: Site, members: [Size]) -> Cluster {
  require members.all(page => page < site.pages.size)
  claim result.describes(site.pages, members)

  Cluster {
    pages: site.paths(members),
    arrivals: members.sum(page => site.pages[page].arrivals),
    clicks_from_entrance: members.filter_map(page => site.clicks(:from_entrance, page)).min(),
  }
}
