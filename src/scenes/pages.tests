// The reports on pages: one page's details, and those that are buried.
import server/scenarios
import ../model
import ../page { Page }
import ./requests {
  decline, expect_dead_ends, links_json, listed_declined, listed_marks, listed_paths, mark,
  page_json, put_arrivals, remove_page, suggested, try_mark, upload, upload_pages_and_counts,
}
import ./setup { add_account, admin, with_server }
import ./sites { upload_example, upload_loop, upload_thank_you_page }

with scenarios

// ## One page

test "a page shows its shortest routes and its broken links" {
  with_server(() => {
    upload_example()
    pricing = add_account("ann", "editor").get("/page?path=/pricing")
    expect pricing.int_at("page.clicks_from_entrance") == 1
    expect pricing.json_at("route_from_entrance") == `["/","/pricing"]`
    expect pricing.json_at("route_to_signup") == `["/pricing","/signup"]`
    expect pricing.json_at("broken_links") == `["/old","/draft"]`

    story = admin().get("/page?path=/story")
    expect story.json_at("page.clicks_from_entrance") == "null"
    expect story.json_at("route_from_entrance") == "null"
    expect story.int_at("page.clicks_to_signup") == 3
    expect admin().get("/page?path=/old").status() == 404
  })
}

fn upload_broken_links() {
  upload_pages_and_counts([
    Page { path: "/", arrivals: 900, links: ["/gone", "/a", "/draft", "/gone"] },
    Page { path: "/a" },
    Page { path: "/draft", is_published: false },
  ])
}

test "broken links are listed as they were uploaded, with their repeats" {
  with_server(() => {
    upload_broken_links()
    expect admin().get("/page?path=/").json_at("broken_links") == `["/gone","/draft","/gone"]`
  })
}

test "a page is shown as it was uploaded, with defaults for what was left out" {
  with_server(() => {
    // The count comes first, and is kept until its page is there.
    put_arrivals(`{"path":"/a","visitors":1000000000}`)
    upload("""
      \{"path":"/a","title":"A","campaign":"spring","has_signup_form":true,"link_limit":7},
      \{"path":"/plain"}
      """)

    full = admin().get("/page?path=/a")
    expect full.text_at("page.title") == "A" and full.text_at("page.campaign") == "spring"
    expect full.int_at("page.arrivals") == 1_000_000_000 and full.int_at("link_limit") == 7
    expect full.json_at("has_signup_form") == "true"

    plain = admin().get("/page?path=/plain")
    expect plain.text_at("page.title") == "" and plain.json_at("page.campaign") == "null"
    expect plain.int_at("page.arrivals") == 0 and plain.int_at("link_limit") == 100
    expect plain.json_at("has_signup_form") == "false"
  })
}

test "a route doesn't run through a page that has been unpublished" {
  with_server(() => {
    upload_example()
    upload(`{"path":"/pricing","is_published":false,"links":["/signup"]}`)
    expect admin().get("/page?path=/signup").json_at("route_from_entrance")
      == `["/spring","/spring/offer","/signup"]`
    expect admin().get("/page?path=/").json_at("route_to_signup") == "null"
  })
}

// ## Buried pages

test "unless it's asked for more, a report buries pages past three clicks, and suggests five links" {
  with_server(() => {
    upload_pages_and_counts(model.chain(5))
    expect listed_paths(admin().get("/buried")) == ["/4"]

    upload(List.filled_by(8, at => page_json(Page { path: "/{at}", topics: ["seo"] })).join(","))
    expect suggested("").size == 5 and suggested("?limit=20").size == 7
  })
}

test "buried pages are listed worst first, without drafts" {
  with_server(() => {
    expect admin().get("/buried").body == `{"pages":[],"left_out":0}`
    upload_example()
    expect listed_paths(admin().get("/buried")) == ["/story"]
    expect listed_paths(admin().get("/buried?deeper_than=1"))
      == ["/story", "/tips", "/blog/2", "/guide", "/signup"]
    expect admin().get("/buried?deeper_than=-1").status() == 400
  })
}

test "deeper_than can be 0 to 20,000, and a page at just that depth isn't buried" {
  with_server(() => {
    upload_broken_links()
    expect listed_paths(admin().get("/buried?deeper_than=0")) == ["/a"]
    for depth in [1, 20_000] {
      expect listed_paths(admin().get("/buried?deeper_than={depth}")).is_empty()
    }

    refused = admin().get("/buried?deeper_than=20001")
    expect refused.status() == 400 and refused.text_at("field") == "deeper_than"
  })
}

test "a page that has no arrivals any more isn't an entrance" {
  with_server(() => {
    upload_example()
    put_arrivals(`{"path":"/","visitors":900}, {"path":"/spring","visitors":0}`)
    expect listed_paths(admin().get("/buried"))
      == ["/guide", "/spring", "/spring/offer", "/story", "/tips"]
    expect admin().get("/pages").int_at("pages.size") == 11
  })
}

// ## Marked pages

test "a thank-you page isn't listed as buried or as a dead end, but is still a page" {
  with_server(() => {
    upload_thank_you_page()
    buried = admin().get("/buried")
    expect listed_paths(buried) == ["/guide"] and buried.int_at("left_out") == 1
    expect_dead_ends("", left_out: 1)

    thanks = `{"path":"/thanks","title":"","campaign":null,"is_published":true,"is_hidden":true,`
      + `"is_final":true,"arrivals":0,"clicks_from_entrance":null,"clicks_to_signup":null}`
    expect admin().get("/pages").json_at("pages.4") == thanks
    expect admin().get("/page?path=/thanks").json_at("page") == thanks
  })
}

test "a hidden page keeps its depth, can be stranded, and is still hidden when it comes back" {
  with_server(() => {
    upload_loop()
    mark(`{"path":"/y","is_hidden":true}`)
    decline([("/", "/y")])
    expect admin().get("/page?path=/y").int_at("page.clicks_from_entrance") == 2
    expect admin().get("/removal-preview?path=/x").json_at("stranded") == `["/y"]`

    remove_page("/y")
    expect listed_marks() == `[{"path":"/y","is_hidden":true,"is_final":false}]`
    expect listed_declined() == links_json([("/", "/y")])
    expect try_mark(`{"path":"/y","is_final":true}`).status() == 404
    upload_loop()
    expect admin().get("/buried?deeper_than=1").body == `{"pages":[],"left_out":1}`
    mark(`{"path":"/y"}`)
    expect listed_paths(admin().get("/buried?deeper_than=1")) == ["/y"] and listed_marks() == "[]"
  })
}
