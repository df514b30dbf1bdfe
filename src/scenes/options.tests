// A route refuses a query option that it doesn't take.
import server/scenarios { Reply, anonymous, served_routes }
import ../page { Page }
import ./requests { links_json }
import ./setup { add_account, admin, saved_rows, with_server }
import ./sites { upload_crm }

with scenarios

fn upload_spring_and_x() {
  upload_crm([
    Page { path: "/", links: ["/spring"] },
    Page { path: "/spring", campaign: "spring", links: ["/guide"] },
    Page { path: "/guide" },
    Page { path: "/x" },
  ])
}

fn expect_unknown_option(reply: Reply, name: Str) {
  expect reply.status() == 400 and reply.text_at("field") == name
  expect reply.text_at("code") == "unknown_option" and reply.text_at("error").contains(name)
}

test "a misspelled option is refused by name, even a blank one" {
  with_server(() => {
    upload_spring_and_x()
    for (target, name) in [
      ("/removal-preview?campain=spring&path=/x", "campain"),
      ("/suggestions?campaign=spring", "campaign"),
      ("/suggestions?without_campain=", "without_campain"),
      ("/buried?deeper-than=1", "deeper-than"),
      ("/pages?campaign=spring", "campaign"),
      ("/accounts?role=editor", "role"),
      ("/page?pth=/x", "pth"),
      ("/suggestions?limit=99&Limit", "Limit"),
      ("/suggestions?limit%3D1", "limit=1"),
      ("/suggestions??limit=1", "?limit"),
    ] {
      expect_unknown_option(admin().get(target), name)
    }

    expect add_account("ann", "editor").get("/accounts?role=editor").status() == 403
    expect anonymous().get("/accounts?role=editor").status() == 401
    for target in ["/pages?", "/suggestions?limit=1&", "/suggestions?%6Cimit=1", "/healthz?x=1"] {
      expect admin().get(target).status() == 200
    }
  })
}

test "a write with an option that it doesn't take changes nothing" {
  with_server(() => {
    upload_spring_and_x()
    ann = add_account("ann", "editor")
    preview = ann.get("/removal-preview?path=/x").body
    before = saved_rows()
    expect_unknown_option(ann.post("/removals?dry_run=true", preview), "dry_run")
    expect_unknown_option(
      admin().post("/pages?replace=true", `{"pages":[{"path":"/y"}]}`),
      "replace",
    )
    expect_unknown_option(admin().delete("/accounts/2/token?x=1"), "x")
    expect saved_rows() == before and ann.get("/page?path=/x").status() == 200

    // Nor does it use up a key, or get the answer that's kept under one.
    keyed = ann.with_header("idempotency-key", "k")
    for _ in 0..2 {
      expect_unknown_option(keyed.post("/removals?dry_run=true", preview), "dry_run")
      expect keyed.post("/removals", preview).status() == 204
    }
  })
}

// Each is a request that works, and the options that its route takes.
fn every_route(preview: Str) -> List<(Str, Str, Text, List<Str>)> {
  [
    ("GET", "/accounts", "", []),
    ("GET", "/pages", "", []),
    ("GET", "/page?path=/", "", ["path"]),
    ("GET", "/buried", "", ["deeper_than"]),
    ("GET", "/dead-ends", "", []),
    ("GET", "/suggestions", "", ["limit", "goal", "without_campaign", "without_path"]),
    ("GET", "/removal-preview?path=/x", "", ["campaign", "path"]),
    ("GET", "/marks", "", []),
    ("GET", "/declined-links", "", []),
    ("POST", "/accounts", `{"name":"eve","role":"admin"}`, []),
    ("POST", "/accounts/1/token", "", []),
    ("DELETE", "/accounts/1/token", "", []),
    ("POST", "/pages", `{"pages":[{"path":"/y"}]}`, []),
    ("PUT", "/arrivals", `{"arrivals":[]}`, []),
    ("POST", "/marks", `{"marks":[{"path":"/","is_final":true}]}`, []),
    ("POST", "/declined-links", links_json([("/", "/x")]), []),
    ("DELETE", "/declined-links?from=/&to=/x", "", ["from", "to"]),
    ("POST", "/removals", preview, []),
  ]
}

test "each route refuses every other route's options, once it has let the caller in" {
  set_time_limit(120s)
  value = each("", "=", "=1")
  with_server(() => {
    upload_spring_and_x()
    ann = add_account("ann", "editor")
    routes = every_route(ann.get("/removal-preview?path=/x").body)
    names = Set.of(routes.flat_map(route => route.3) + ["id", "pages", "é"])
    for (method, target, body, taken) in routes {
      joined = "{target}{if target.has('?') { "&" } else { "?" }}"
      before = saved_rows()
      for name in names {
        if taken.has(name) { continue }
        refused = admin().call(method, "{joined}{name.percent_encode()}{value}", body)
        expect_unknown_option(refused, name)
      }

      is_for_editors = not target.starts_with("/accounts")
        and (method, target) != ("POST", "/pages")
        and target != "/arrivals"
      expect ann.call(method, "{joined}x{value}", body).status()
        == if is_for_editors { 400 } else { 403 }
      expect anonymous().call(method, "{joined}x{value}", body).status() == 401
      expect saved_rows() == before
      expect admin().call(method, joined, body).status() is 200 | 201 | 204
    }
  })
}

// This finds each route by itself, including any that are added later.
test "every route but the health check names an option that it doesn't take" {
  with_server(() => {
    routes = served_routes().filter(((_, pattern)) => pattern != "/healthz")
    expect routes.size == every_route("").size
    for (method, pattern) in routes {
      expect_unknown_option(
        admin().call(method, "{pattern.replace(":id", "1")}?typo=1", ""),
        "typo",
      )
    }
  })
}
