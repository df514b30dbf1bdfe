// Uploading pages and counts of arrivals.
import json
import sql
import tasks
import server/scenarios { anonymous }
import server/test_db
import ./requests { put_arrivals, try_put_arrivals, try_upload, upload }
import ./setup { admin, with_rows, with_server }
import ./sites { nearly_full, upload_two_pages }

with scenarios

// ## Pages

test "an upload adds pages, and replaces those that it names again" {
  with_server(() => {
    upload(`{"path":"/","title":"Home","links":["/a","/b,c"]}, {"path":"/a","title":"A"}`)
    upload(`{"path":"/a","links":["/"]}`)
    upload("")
    expect test_db.rows("select path, title, links from page order by path")
      == [["/", "Home", `{/a,"/b,c"}`], ["/a", "", "\{/}"]]
  })
}

test "a page that's uploaded again keeps nothing of what it was" {
  with_server(() => {
    upload(`{"path":"/plain"}`)
    upload("""
      \{"path":"/a","title":"A","campaign":"spring","is_published":false,"has_signup_form":true,
      "link_limit":7,"topics":["seo"],"links":["/b"]}
      """)
    upload(`{"path":"/a"}`)

    // This compares every other column, including any that are added later.
    rows = test_db.rows("select to_jsonb(page) - 'path' - 'text_bytes' - 'serial_number' from page")
    expect rows.size == 2 and rows[0] == rows[1]
  })
}

test "text that means something to an array or a URL comes back as it was sent" {
  with_server(() => {
    odd = `["/a,b","/{\"q\"}","/é?x=1+2%20&y","/back\\slash"]`
    topics = `["NULL"," a b ","{}"]`
    upload(`{"path":"/é?x=1+2%20&y","topics":` + topics + `,"links":` + odd + "}")
    reply = admin().get("/page?path={"/é?x=1+2%20&y".percent_encode()}")
    expect reply.json_at("links") == odd and reply.json_at("topics") == topics
    expect reply.int_at("broken_links.size") == 3
  })
}

test "a batch with a bad page saves nothing" {
  with_server(() => {
    for bad in [
      `{"path":"/ok"}`,
      `{"path":"pricing"}`,
      `{"path":"/a","links":["https://example.com/"]}`,
      `{"path":"/a","link_limit":-1}`,
      `{"path":"/a","topics":[""]}`,
      `{"path":"/a","topics":["\u0000"]}`,
      `{"path":"/a","published":false}`,
    ] {
      expect try_upload(`{"path":"/ok"},` + bad).status() == 400
    }

    expect anonymous().post("/pages", `{"pages":[{"path":"/ok"}]}`).status() == 401
    expect test_db.rows("select path from page").is_empty()
  })
}

// A page whose one field has that value, which is JSON.
fn page_with(field: Str, value: Str) -> Text {
  if field == "path" { "\{\"path\":{value}}" } else { "\{\"path\":\"/a\",\"{field}\":{value}}" }
}

fn numbered(prefix: Str, count: Size) -> Text {
  json.encode(List.filled_by(count, n => "{prefix}{n}"))
}

// An é is one character, and two bytes.
test "each field of a page can reach its limit, and a refusal names the one that's past it" {
  with_server(() => {
    upload_two_pages()
    for (field, at_limit, past_limit) in [
      ("path", json.quote("/a" + "é".repeat(499)), json.quote("/" + "é".repeat(500))),
      ("title", json.quote("é".repeat(300)), json.quote("é".repeat(301))),
      ("campaign", json.quote("é".repeat(100)), json.quote("é".repeat(101))),
      ("topics", numbered("topic ", 50), numbered("topic ", 51)),
      ("links", numbered("/", 20_000), numbered("/", 20_001)),
      ("link_limit", "20000", "20001"),
    ] {
      upload(page_with(field, at_limit))
      refused = try_upload(page_with(field, past_limit))
      expect refused.status() == 400 and refused.text_at("field") == "pages[0].{field}"
    }
  })
}

// ## The site's size

test "when two uploads want the last place on the site, only one gets it" {
  with_rows([nearly_full], () => {
    statuses = tasks.map_index(2, i => try_upload("\{\"path\":\"/new{i}\"}").status())
    expect statuses.sorted() == [204, 409]
    expect test_db.rows("select count(*) from page") == [["20000"]]
    upload(`{"path":"/1","title":"A full site can still be changed"}`)
  })
}

const nearly_all_text: Sql = """
  insert into page (path, title, is_published, has_signup_form, link_limit, topics, links, text_bytes)
  values ('/big', '', true, false, 0, '\{}', '\{}', 100000000 - 7)
  """

test "all of a page's text counts toward the site's size" {
  with_rows([nearly_all_text], () => {
    upload(`{"path":"/a","title":"t","campaign":"c","topics":["x"],"links":["/b"]}`)
    over = try_upload(`{"path":"/a","title":"tt","campaign":"c","topics":["x"],"links":["/b"]}`)
    expect over.status() == 409 and over.text_at("code") == "site_full"
  })
}

// ## Counts

test "counts of arrivals replace the earlier ones, unless one is bad" {
  with_server(() => {
    put_arrivals(`{"path":"/","visitors":5}, {"path":"/a","visitors":1}`)
    put_arrivals(`{"path":"/a","visitors":7}`)
    expect try_put_arrivals(`{"path":"/b","visitors":-1}`).status() == 400
    expect try_put_arrivals(`{"path":"/b","visitors":1}, {"path":"/b","visitors":2}`).status()
      == 400
    expect test_db.rows("select path, visitors from arrival") == [["/a", "7"]]
  })
}

test "counts that are uploaded at once aren't mixed" {
  with_server(() => {
    statuses =
      tasks.map_index(4, i => try_put_arrivals("\{\"path\":\"/{i}\",\"visitors\":1}").status())
    expect statuses.all(status => status == 204)
    expect test_db.rows("select path from arrival").size == 1
  })
}
