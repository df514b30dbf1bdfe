// A route refuses a query option that it doesn't take.
import server/scenarios { Reply, anonymous, served_routes }
import ../page { Page }
import ./routes { prepare_for_routes, routes }
import ./setup { add_account, admin, saved_rows, with_server }
import ./sites { upload_crm, upload_two_pages }

with scenarios

fn upload_spring_and_x() {
  upload_crm([
    Page { path: "/", links: ["/spring"] },
    Page { path: "/spring", campaign: "spring", links: ["/guide"] },
    Page { path: "/guide" },
    Page { path: "/x" },
  ])
}

fn expect_unknown_option(reply: Reply, name: Str) {
  expect reply.status() == 400 and reply.text_at("field") == name
  expect reply.text_at("code") == "unknown_option" and reply.text_at("error").contains(name)
}

test "a misspelled option is refused by name, even a blank one" {
  with_server(() => {
    upload_spring_and_x()
    for (target, name) in [
      ("/removal-preview?campain=spring&path=/x", "campain"),
      ("/suggestions?campaign=spring", "campaign"),
      ("/suggestions?without_campain=", "without_campain"),
      ("/buried?deeper-than=1", "deeper-than"),
      ("/pages?campaign=spring", "campaign"),
      ("/accounts?role=editor", "role"),
      ("/page?pth=/x", "pth"),
      ("/suggestions?limit=99&Limit", "Limit"),
      ("/suggestions?limit%3D1", "limit=1"),
      ("/suggestions??limit=1", "?limit"),
    ] {
      expect_unknown_option(admin().get(target), name)
    }

    expect add_account("ann", "editor").get("/accounts?role=editor").status() == 403
    expect anonymous().get("/accounts?role=editor").status() == 401
    for target in ["/pages?", "/suggestions?limit=1&", "/suggestions?%6Cimit=1", "/healthz?x=1"] {
      expect admin().get(target).status() == 200
    }
  })
}

test "the first unknown option is named, ahead of a bad value or a bad body" {
  with_server(() => {
    upload_two_pages()
    expect_unknown_option(admin().get("/suggestions?limit=99&zeta=1&alpha=2"), "zeta")
    expect_unknown_option(admin().post("/pages?x=1", `{"pages":[{"path":"pricing"}]}`), "x")
  })
}

test "a write with an option that it doesn't take changes nothing" {
  with_server(() => {
    upload_spring_and_x()
    ann = add_account("ann", "editor")
    preview = ann.get("/removal-preview?path=/x").body
    before = saved_rows()
    expect_unknown_option(ann.post("/removals?dry_run=true", preview), "dry_run")
    expect_unknown_option(
      admin().post("/pages?replace=true", `{"pages":[{"path":"/y"}]}`),
      "replace",
    )
    expect_unknown_option(admin().delete("/accounts/2/token?x=1"), "x")
    expect saved_rows() == before and ann.get("/page?path=/x").status() == 200

    // Nor does it use up a key, or get the answer that's kept under one.
    keyed = ann.with_header("idempotency-key", "k")
    for _ in 0..2 {
      expect_unknown_option(keyed.post("/removals?dry_run=true", preview), "dry_run")
      expect keyed.post("/removals", preview).status() == 204
    }
  })
}

test "each route refuses every other route's options, once it has let the caller in" {
  set_time_limit(120s)
  value = each("", "=", "=1")
  with_server(() => {
    // One of the requests ends account 2's token, so the editor has account 3.
    _ = add_account("bo", "editor")
    ann = add_account("ann", "editor")
    names = Set.of(routes.flat_map(route => route.options) + ["id", "pages", "é"])
    for route in routes {
      preview = prepare_for_routes()
      before = saved_rows()
      for name in names {
        if route.options.has(name) { continue }
        refused = route.with_option("{name.percent_encode()}{value}").send(admin(), preview)
        expect_unknown_option(refused, name)
      }

      mistaken = route.with_option("x{value}")
      expect mistaken.send(ann, preview).status() == if route.role is :editor { 400 } else { 403 }
      expect mistaken.send(anonymous(), preview).status() == 401
      expect saved_rows() == before
      expect route.with_option("").send(admin(), preview).status() is 200 | 201 | 204
    }
  })
}

// This finds each route by itself, including any that are added later.
test "every route but the health check names an option that it doesn't take" {
  with_server(() => {
    served = served_routes().filter(((_, pattern)) => pattern != "/healthz")
    expect served.size == routes.size
    for (method, pattern) in served {
      expect_unknown_option(
        admin().call(method, "{pattern.replace(":id", "1")}?typo=1", ""),
        "typo",
      )
    }
  })
}
