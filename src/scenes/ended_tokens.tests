// A token that has been ended changes nothing more, even by a request that had already begun.
import tasks
import server/scenarios { Reply, set_peer, wait }
import server/test_db
import ./requests { open_accounts, try_upload }
import ./routes { prepare_for_routes, routes }
import ./setup { add_account, admin, saved_rows, send_after, with_server, with_token }

with scenarios

// The two routes by which the admin ends account 2's token.
table Ending | status: Int {
  replaced   | 201
  shut       | 204
}

fn Ending.send(self) -> Reply {
  match self {
    :replaced => admin().post("/accounts/2/token", "")
    :shut => admin().delete("/accounts/2/token")
  }
}

test "a token that's ended while its request is still arriving can't add an account" {
  ending = each(Ending.all)
  with_server(() => {
    thief = add_account("stolen", "admin").with_slow_body(2s)
    ((late, _), (ended, _)) = tasks.all(
      () => send_after(0s, () => thief.post("/accounts", `{"name":"eve","role":"admin"}`)),
      () => send_after(1s, () => ending.send()),
    )

    expect ended == ending.status and late == 401
    expect test_db.rows("select name from account where name = 'eve'").is_empty()
  })
}

// The database is slow, and the token is ended a little later each time. So that comes before,
// after and between each of the write's statements, and while it waits for another upload's lock.
test "once a token has been ended, no write that it began changes anything" {
  set_time_limit(120s)
  (ending, write) = (each(Ending.all), each(routes.filter(route => route.method != "GET")))
  with_server(() => {
    var holder = add_account("stolen", "admin"), outcomes = List<Bool>()
    for step in 0..=20 {
      preview = prepare_for_routes()
      before = saved_rows(except_token_of: 2)
      set_peer("sql", :slow(100ms))
      (_, (status, _), (ended, when_ended)) = tasks.all(
        () => send_after(300ms, () => try_upload(`{"path":"/prize"}`)),
        () => send_after(400ms, () => write.send(holder, preview)),
        () => {
          wait(75ms * step)
          (ending.send(), saved_rows(except_token_of: 2))
        },
      )

      set_peer("sql", :ok)
      was_made = status is 201 | 204
      expect ended.status() == ending.status and saved_rows(except_token_of: 2) == when_ended
      expect was_made or status == 401 and when_ended == before
      outcomes.push_unique(was_made)

      // What the admin did is what lasts, even if the write made the account a new token.
      expect open_accounts().has(2) == (ending is :replaced)
      reopened = if ending is :replaced { ended } else { admin().post("/accounts/2/token", "") }
      holder = with_token("stolen", reopened.text_at("token"))
      expect holder.get("/pages").status() == 200
    }

    expect outcomes == [false, true]
  })
}

// Each holds their own account's row and waits for the other's, so the database has to stop one.
test "when two admins end each other's tokens at once, only one succeeds" {
  set_time_limit(120s)
  with_server(() => {
    admins = [add_account("ann", "admin"), add_account("bo", "admin")]
    set_peer("sql", :slow(100ms))
    statuses = tasks.map_index(2, i => admins[i].delete("/accounts/{3 - i}/token").status())
    set_peer("sql", :ok)
    expect statuses.sorted() == [204, 401]
    expect open_accounts() == [if statuses[0] == 204 { 2 } else { 3 }]
  })
}
