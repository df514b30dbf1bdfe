// Declining links, listing them and taking them back.
import sql
import tasks
import server/scenarios { set_peer }
import server/test_db
import ./requests {
  decline, links_json, listed_declined, put_arrivals, remove_page, take_back, try_decline, upload,
}
import ./setup { add_account, with_rows, with_server }
import ./sites { upload_loop, upload_two_pages }

with scenarios

test "declined links are listed once and in order, for every editor, until they're taken back" {
  with_server(() => {
    upload_loop()
    upload(`{"path":"/Z?a=1&b+c","is_published":false}`)
    ann = add_account("ann", "editor")
    expect ann.get("/declined-links").body == `{"links":[]}`
    decline([("/y", "/x"), ("/x", "/y"), ("/x", "/"), ("/y", "/x")])
    decline([])
    more = links_json([("/x", "/y"), ("/x", "/Z?a=1&b+c"), ("/", "/y")])
    expect ann.post("/declined-links", more).status() == 204
    expect ann.get("/declined-links").body
      == links_json([("/", "/y"), ("/x", "/"), ("/x", "/Z?a=1&b+c"), ("/x", "/y"), ("/y", "/x")])

    for _ in 0..2 {
      expect ann.delete("/declined-links?from=/x&to=/y").status() == 204
    }

    take_back("/x", "/Z?a=1&b+c")
    take_back("/typo", "/typo")
    expect ann.delete("/declined-links?from=/x").status() == 400
    expect listed_declined() == links_json([("/", "/y"), ("/x", "/"), ("/y", "/x")])
  })
}

test "a request with an unknown path, or a link from a page to itself, declines nothing" {
  with_server(() => {
    upload_loop()
    expect try_decline([("/", "/y"), ("/x", "/x")]).status() == 400
    expect try_decline([("/", "/y"), ("/x", "/typo")]).status() == 404
    expect try_decline([("/", "/y"), ("/typo", "/x")]).status() == 404
    expect listed_declined() == `{"links":[]}`
  })
}

test "a link from a path to itself is refused as that, even if the path has no page" {
  with_server(() => {
    upload_two_pages()
    refused = try_decline([("/typo", "/typo")])
    expect refused.status() == 400 and refused.text_at("code") == "link_to_itself"
  })
}

test "a declined link outlasts an upload and a removal, and can be taken back without its page" {
  with_server(() => {
    upload_loop()
    decline([("/", "/y"), ("/y", "/")])
    upload(`{"path":"/y","is_published":false}`)
    put_arrivals("")
    remove_page("/y")
    expect try_decline([("/", "/y")]).status() == 404
    expect listed_declined() == links_json([("/", "/y"), ("/y", "/")])
    take_back("/y", "/")
    expect listed_declined() == links_json([("/", "/y")])
  })
}

const nearly_all_declined: Sql = """
  insert into declined_link select '/', '/' || n from generate_series(1, 19999) n
  """

test "when two editors want to decline the last link, only one can" {
  with_rows([nearly_all_declined], () => {
    upload(`{"path":"/"}, {"path":"/0"}, {"path":"/1"}`)
    set_peer("sql", :slow(100ms))
    statuses = tasks.map_index(2, i => try_decline([("/{i}", "/")]).status())
    set_peer("sql", :ok)
    expect statuses.sorted() == [204, 409]

    // A repeat takes no room.
    decline([("/", "/1")])
    expect test_db.rows("select count(*) from declined_link") == [["20000"]]
  })
}

test "a request can list 20,000 links, and no more" {
  with_server(() => {
    upload_loop()
    links = List.filled(20_001, ("/", "/y"))
    expect try_decline(links).status() == 400
    decline(links[1..])
  })
}
