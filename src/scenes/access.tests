// Who may call each route.
import server/access_test { Customer }
import server/scenarios { anonymous }
import ./requests { links_json }
import ./routes { prepare_for_routes, routes }
import ./setup { add_account, admin, with_server, with_token }

with scenarios

// Everyone who has an account works on the same site.
fn set_up_team(name: Str) -> Customer {
  (tool, editor) = (add_account("{name}-tool", "publisher"), add_account(name, "editor"))
  batch = "\{\"pages\":[\{\"path\":\"/{name}\"},\{\"path\":\"/{name}/old\"}]}"
  expect tool.post("/pages", batch).status() == 204
  expect tool.put("/arrivals", `{"arrivals":[{"path":"/","visitors":1}]}`).status() == 204
  expect editor.post("/declined-links", links_json([("/{name}", "/{name}/old")])).status() == 204
  expect editor.delete("/declined-links?from=/{name}/old&to=/{name}").status() == 204
  expect editor.get("/page?path=/{name}").status() == 200
  expect editor.get("/removal-preview?path=/{name}").status() == 200
  expect editor.post("/removals", editor.get("/removal-preview?path=/{name}/old").body).status()
    == 204
  expect editor.post("/marks", "\{\"marks\":[\{\"path\":\"/{name}\",\"is_final\":true}]}").status()
    == 204
  Customer {
    people: [tool, editor],
    staff: [admin()],
    staff_only: ["/accounts/*"],
    refused: [(editor, "POST PUT PATCH DELETE /* except /removals /marks /declined-links")],
  }
}

// This finds each route by itself, including any that are added later.
test "each route refuses strangers, and roles that are too low" {
  set_time_limit(5m)
  access_test.run(with_server, set_up_team, [:shared("/*")])
}

test "a stranger can't read or change the site" {
  with_server(() => {
    preview = prepare_for_routes()
    for stranger in [anonymous(), with_token("eve", "a token that was never issued")] {
      for route in routes { expect route.send(stranger, preview).status() == 401 }
    }
  })
}

test "an editor can't upload" {
  with_server(() => {
    editor = add_account("ann", "editor")
    expect editor.post("/pages", `{"pages":[]}`).status() == 403
    expect editor.put("/arrivals", `{"arrivals":[]}`).status() == 403
  })
}
