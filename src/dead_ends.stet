// Finds where a visitor gets stuck.
import graph { Graph }
import ./site { Site }

// Each cluster's pages all lead to each other, have no signup form, and link to no other published
// page. A page with no working links is a cluster of one. Clusters and their pages are in the
// site's order.
pub fn clusters(site: Site) -> List<List<Size>> {
  links = site.from_entrance.steps
  components = Graph
    .of(links, (graph, targets) => {
      for to in targets { graph.add(to) }
    })
    .strongly_connected_components()

  var has_way_out = List.filled(components.count, false)
  for at, page in site.pages {
    component = components.labels[at]
    if page.has_signup_form or links[at].any(to => components.labels[to] != component) {
      has_way_out[component] = true
    }
  }

  var stuck = Map<u32, List<Size>>()
  for at, page in site.pages {
    component = components.labels[at]
    if page.is_published and not has_way_out[component] {
      stuck.get_or_insert(component, []).push(at)
    }
  }

  stuck.values()
}
