// Every route but the health check, for the scenes that try them all.
import server/scenarios { Reply, TestClient, served_routes }
import ../access { Role }
import ./requests { decline, mark, take_back }
import ./setup { admin, with_server }
import ./sites { upload_two_ways_in }

with scenarios

// A removal's body is a preview, which only the server can make.
pub type Body = fixed(Text) | preview

// A request that works after `prepare_for_routes`, once there's an account 2.
pub data Route {
  method: Text,
  target: Text,
  body: Body = :fixed(""),
  // The lowest role that may call it.
  role: Role = :editor,
  // The query options that it takes.
  options: List<Text> = [],
}

pub const routes: List<Route> = [
  Route { method: "GET", target: "/accounts", role: :admin },
  Route { method: "GET", target: "/pages" },
  Route { method: "GET", target: "/page?path=/", options: ["path"] },
  Route { method: "GET", target: "/buried", options: ["deeper_than"] },
  Route { method: "GET", target: "/dead-ends" },
  Route {
    method: "GET",
    target: "/suggestions",
    options: ["limit", "goal", "without_campaign", "without_path"],
  },
  Route { method: "GET", target: "/removal-preview?path=/0", options: ["campaign", "path"] },
  Route { method: "GET", target: "/marks" },
  Route { method: "GET", target: "/declined-links" },
  Route {
    method: "POST",
    target: "/accounts",
    body: :fixed(`{"name":"eve","role":"admin"}`),
    role: :admin,
  },
  Route { method: "POST", target: "/accounts/2/token", role: :admin },
  Route { method: "DELETE", target: "/accounts/1/token", role: :admin },
  Route {
    method: "POST",
    target: "/pages",
    body: :fixed(`{"pages":[{"path":"/1"}]}`),
    role: :publisher,
  },
  Route { method: "PUT", target: "/arrivals", body: :fixed(`{"arrivals":[]}`), role: :publisher },
  Route {
    method: "POST",
    target: "/marks",
    body: :fixed(`{"marks":[{"path":"/0","is_hidden":true}]}`),
  },
  Route {
    method: "POST",
    target: "/declined-links",
    body: :fixed(`{"links":[{"from":"/0","to":"/1"}]}`),
  },
  Route { method: "DELETE", target: "/declined-links?from=/1&to=/0", options: ["from", "to"] },
  Route { method: "POST", target: "/removals", body: :preview },
]

pub fn Route.send(self, client: TestClient, preview: Str) -> Reply {
  client.call(@method, @target, if @body is :fixed(text) { text } else { preview })
}

// The same request, with `option` at the end of its query.
pub fn Route.with_option(self, option: Str) -> Route {
  Route { ..self, target: "{@target}{if @target.has('?') { "&" } else { "?" }}{option}" }
}

// Puts the site back, so that each request that writes would change something. Returns the preview
// for `send`.
pub fn prepare_for_routes() -> Text {
  upload_two_ways_in()
  mark(`{"path":"/0"}`)
  take_back("/0", "/1")
  decline([("/1", "/0")])
  expect admin().post("/accounts/1/token", "").status() == 201
  admin().get("/removal-preview?path=/0").body
}

test "the list has a request for each route that the server has" {
  with_server(() => {
    listed = routes.map(route => {
      (path, _) = route.target.cut('?')
      "{route.method} {path.replace("/1/", "/:id/").replace("/2/", "/:id/")}"
    })

    served = served_routes()
      .filter(((_, pattern)) => pattern != "/healthz")
      .map(((method, pattern)) => "{method} {pattern}")
    expect listed.sorted() == served.sorted()
  })
}
