// Finds where a visitor gets stuck.
import graph { Graph }
import json { Json }
import ./page { Page, PagePath }
import ./site { Site, is_route }

// ## Describing a cluster

// The arrivals are on all of its pages, and the clicks are to the nearest.
pub data Cluster { pages: List<PagePath>, arrivals: Int, clicks_from_entrance: Size? }
pub Cluster is Json { writes_null = true }

// Whether a shortest route from an entrance to any of `members` has that many clicks.
spec fn is_depth_of(pages: [Page], members: [Size], depth: Size?) -> Bool {
  (if depth is some(clicks) {
    any page in members {
      any route: List<Size> {
        is_route(pages, :from_entrance, page, route) and route.size == clicks + 1
      }
    }
  })
    and every page in members {
      every route: List<Size> {
        if is_route(pages, :from_entrance, page, route) {
          depth is some(clicks) and clicks + 1 <= route.size
        }
      }
    }
}

pub spec fn Cluster.describes(self, pages: [Page], members: [Size]) -> Bool {
  (every page in members { page < pages.size })
    and @pages.size == members.size
    and (every at in 0..members.size { @pages[at] == pages[members[at]].path })
    and @arrivals == members.sum(page => pages[page].arrivals)
    and is_depth_of(pages, members, @clicks_from_entrance)
}

pub fn Cluster.of(site: Site, members: [Size]) -> Cluster {
  require members.all(page => page < site.pages.size)
  claim result.describes(site.pages, members)

  Cluster {
    pages: site.paths(members),
    arrivals: members.sum(page => site.pages[page].arrivals),
    clicks_from_entrance: members.filter_map(page => site.clicks(:from_entrance, page)).min(),
  }
}

// ## Finding the clusters

// Each cluster's pages all lead to each other, have no signup form, and link to no other published
// page. A page with no working links is a cluster of one. Clusters and their pages are in the
// site's order.
pub fn clusters(site: Site) -> List<List<Size>> {
  links = site.from_entrance.steps
  components = Graph
    .of(links, (graph, targets) => {
      for to in targets { graph.add(to) }
    })
    .strongly_connected_components()

  var has_way_out = List.filled(components.count, false)
  for at, page in site.pages {
    component = components.labels[at]
    if page.has_signup_form or links[at].any(to => components.labels[to] != component) {
      has_way_out[component] = true
    }
  }

  var stuck = Map<u32, List<Size>>()
  for at, page in site.pages {
    component = components.labels[at]
    if page.is_published and not has_way_out[component] {
      stuck.get_or_insert(component, []).push(at)
    }
  }

  stuck.values()
}
