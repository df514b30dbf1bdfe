// The tests in this folder are scenes: they run the real server beside an empty database, on a
// simulated network and clock. This file starts the server, and gives a scene its clients.
import json
import sql
import server/db { Schema }
import server/scenarios { Reply, TestClient, as_user, wait }
import server/test_db
import ../database
import ../main

// ## The server

const admin_token: Str = "the admin's token for tests"

pub fn with_server(scene: fn()) { with_rows([], scene) }

// The database starts with the rows that `inserts` add.
pub fn with_rows(inserts: [Sql], scene: fn()) {
  with_older_rows(database.Migrations.steps.size, inserts, scene)
}

// The rows go in after just the first `step_count` migrations, and the server then runs the rest.
pub fn with_older_rows(step_count: Size, inserts: [Sql], scene: fn()) {
  steps = database.Migrations.steps[..step_count]
  test_db.run(main.main, steps, settings: ["ADMIN_TOKEN={admin_token}"], inserts: inserts, scene)
}

// Every row that a request can change, apart from the token of the account with that id.
pub fn saved_rows(except_token_of: Int = 0) -> List<List<Text?>> {
  test_db.rows("""
    select page::text from page union all select arrival::text from arrival
    union all select mark::text from mark union all select declined_link::text from declined_link
    union all select id::text from account
    union all select account::text from account where id <> {except_token_of} order by 1
    """)
}

// ## Clients

pub fn with_token(name: Str, token: Str) -> TestClient {
  as_user(name).with_header("authorization", "Bearer {token}")
}

pub fn admin() -> TestClient { with_token("admin", admin_token) }

pub fn add_account(name: Str, role: Str) -> TestClient {
  body = json.object().text("name", name).text("role", role).finish()
  id = admin().post("/accounts", body).int_at("id")
  with_token(name, admin().post("/accounts/{id}/token", "").text_at("token"))
}

// Sends a request after a delay, and returns its status and when that came.
pub fn send_after(delay: Duration, send: fn() -> Reply) -> (Int, MonotonicTime) {
  wait(delay)
  (send().status(), Clock.monotonic())
}
