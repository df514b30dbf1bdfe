// How an admin adds and lists accounts, and hands out and ends their tokens.
import json
import server/scenarios { anonymous, kill, run_command, start }
import ./requests { open_accounts }
import ./setup { add_account, admin, with_server, with_token }

with scenarios

test "only an admin manages accounts, and a new token ends the last one" {
  with_server(() => {
    tool = add_account("tool", "publisher")
    expect tool.post("/accounts", `{"name":"eve","role":"admin"}`).status() == 403
    expect tool.post("/accounts/2/token", "").status() == 403
    expect admin().post("/accounts/9/token", "").status() == 404
    expect tool.post("/pages", `{"pages":[]}`).status() == 204
    expect admin().post("/accounts/2/token", "").status() == 201
    expect tool.post("/pages", `{"pages":[]}`).status() == 401
  })
}

test "an account's name has 1 to 100 characters" {
  with_server(() => {
    for (length, status) in [(100, 201), (101, 400), (0, 400)] {
      body = json.object().text("name", "é".repeat(length)).text("role", "editor").finish()
      expect admin().post("/accounts", body).status() == status
    }
  })
}

test "an admin sees every account by rising id, and whether it has a token" {
  with_server(() => {
    _ = add_account("ann", "editor")
    expect admin().get("/accounts").body
      == `{"accounts":[{"id":1,"name":"admin","role":"admin","has_token":false},`
        + `{"id":2,"name":"ann","role":"editor","has_token":true}]}`

    // Giving account 1 a token moves its row to the end of the table.
    expect admin().post("/accounts", `{"name":"a tool","role":"publisher"}`).status() == 201
    expect admin().post("/accounts/1/token", "").status() == 201
    expect admin().get("/accounts").body
      == `{"accounts":[{"id":1,"name":"admin","role":"admin","has_token":true},`
        + `{"id":2,"name":"ann","role":"editor","has_token":true},`
        + `{"id":3,"name":"a tool","role":"publisher","has_token":false}]}`
  })
}

test "only an admin lists accounts or ends a token" {
  with_server(() => {
    ann = add_account("ann", each("editor", "publisher"))
    for (caller, refusal) in [(ann, 403), (anonymous(), 401)] {
      expect caller.get("/accounts").status() == refusal
      expect caller.delete("/accounts/2/token").status() == refusal
    }

    expect open_accounts() == [2]
    bo = add_account("bo", "admin")
    expect bo.get("/accounts").status() == 200 and bo.delete("/accounts/2/token").status() == 204
    expect open_accounts() == [3]
  })
}

test "ending a token shuts its account, until that gets a new one" {
  with_server(() => {
    ann = add_account("ann", "editor")
    expect ann.get("/pages").status() == 200
    for _ in 0..2 {
      expect admin().delete("/accounts/2/token").status() == 204
      expect ann.get("/pages").status() == 401
      expect admin().get("/accounts").json_at("accounts.1")
        == `{"id":2,"name":"ann","role":"editor","has_token":false}`
    }

    expect admin().delete("/accounts/99/token").status() == 404
    reopened = with_token("ann", admin().post("/accounts/2/token", "").text_at("token"))
    expect reopened.get("/pages").status() == 200 and ann.get("/pages").status() == 401
  })
}

test "an admin can end their own token, and ADMIN_TOKEN keeps working" {
  with_server(() => {
    first = with_token("first", admin().post("/accounts/1/token", "").text_at("token"))
    expect open_accounts() == [1]
    caller = if each(true, false) { first } else { admin() }
    expect caller.delete("/accounts/1/token").status() == 204
    expect first.get("/pages").status() == 401 and open_accounts().is_empty()
    expect admin().post("/pages", `{"pages":[]}`).status() == 204
  })
}

test "ending a token under a key that was used before still ends it" {
  with_server(() => {
    keyed = admin().with_header("idempotency-key", "k")
    for _ in 0..2 {
      expect admin().post("/accounts/1/token", "").status() == 201
      expect keyed.delete("/accounts/1/token").status() == 204 and open_accounts().is_empty()
    }
  })
}

test "asking for a token under a key that was used before gives a new one, and ends the last" {
  with_server(() => {
    _ = add_account("ann", "editor")
    keyed = admin().with_header("idempotency-key", "k")
    replies = List.filled_by(2, _ => keyed.post("/accounts/2/token", ""))
    expect replies.map(reply => reply.status()) == [201, 201]
    expect with_token("first", replies[0].text_at("token")).get("/pages").status() == 401
    expect with_token("second", replies[1].text_at("token")).get("/pages").status() == 200
  })
}

test "the server starts only if ADMIN_TOKEN has at least 16 bytes" {
  with_server(() => {
    kill()
    refused = run_command("ADMIN_TOKEN={"x".repeat(15)}")
    expect refused.exit_code == 2 and refused.stderr.contains("ADMIN_TOKEN")

    start(["ADMIN_TOKEN={"x".repeat(16)}"])
    expect with_token("admin", "x".repeat(16)).get("/pages").status() == 200
  })
}
