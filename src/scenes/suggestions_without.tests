// Suggestions for the site as it would be without some pages.
import tasks
import server/scenarios { anonymous, set_peer }
import ../page { Page }
import ./requests {
  decline, listed_paths, mark, no_suggestions, suggested, suggested_with_help, upload,
}
import ./setup { add_account, admin, saved_rows, with_server }
import ./sites { upload_crm }

with scenarios

// Only the spring campaign leads to /guide.
fn upload_spring_campaign() {
  upload_crm([
    Page { path: "/", links: ["/signup", "/spring"] },
    Page { path: "/signup", has_signup_form: true, link_limit: 0 },
    Page { path: "/spring", campaign: "spring", links: ["/guide"] },
    Page { path: "/guide", links: ["/signup"] },
  ])
}

test "a page that a removal would strand gets a link, and asking changes nothing" {
  with_server(() => {
    upload_spring_campaign()
    before = saved_rows()
    for query in ["?without_campaign=spring", "?without_path=/spring"] {
      expect suggested_with_help(query) == ["/ /guide from_entrance 0 1 0"]
    }

    expect saved_rows() == before and listed_paths(admin().get("/pages")).has("/spring")
    expect suggested_with_help("?goal=from_entrance") == ["/ /guide from_entrance 0 0 1"]
  })
}

test "once that link is up, no more are needed, and the removal strands nothing" {
  with_server(() => {
    upload_spring_campaign()
    upload_crm([Page { path: "/", links: ["/signup", "/spring", "/guide"] }])
    expect admin().get("/suggestions?without_campaign=spring").body == no_suggestions
    expect admin().get("/removal-preview?campaign=spring").json_at("stranded") == "[]"
  })
}

test "a page that I do without isn't a signup form" {
  with_server(() => {
    upload_crm([
      Page { path: "/", links: ["/offer", "/pricing"] },
      Page { path: "/offer", campaign: "spring", has_signup_form: true },
      Page { path: "/pricing", links: ["/signup"] },
      Page { path: "/signup", has_signup_form: true },
    ])

    expect suggested("?goal=to_signup").is_empty()
    expect suggested_with_help("?goal=to_signup&without_campaign=spring")
      == ["/ /signup to_signup 0 0 901"]
  })
}

test "a page that I do without isn't an entrance, and with none left the list is empty" {
  with_server(() => {
    upload_crm([
      Page { path: "/" },
      Page { path: "/lp", campaign: "spring", arrivals: 5000, links: ["/guide"] },
      Page { path: "/guide" },
    ])

    expect suggested("").is_empty()
    expect suggested_with_help("?without_campaign=spring") == ["/ /guide from_entrance 0 1 0"]
    expect admin().get("/suggestions?without_campaign=spring&without_path=/").body == no_suggestions
  })
}

test "marks and declined links apply to the site that's left" {
  with_server(() => {
    upload_crm([
      Page { path: "/", links: ["/blog", "/spring"] },
      Page { path: "/blog" },
      Page { path: "/spring", campaign: "spring", links: ["/guide", "/thanks"] },
      Page { path: "/guide" },
      Page { path: "/thanks" },
    ])

    mark(`{"path":"/thanks","is_hidden":true}`)
    decline([("/", "/guide")])
    expect suggested_with_help("?without_campaign=spring") == ["/blog /guide from_entrance 0 1 0"]
  })
}

test "the list is for all of the site that's left, and not only for what would be stranded" {
  with_server(() => {
    upload_crm([
      Page { path: "/", links: ["/a", "/b"] },
      Page { path: "/a", links: ["/x"] },
      Page { path: "/b" },
      Page { path: "/x", links: ["/x2"] },
      Page { path: "/x2" },
      Page { path: "/y" },
    ])

    query = "?without_path=/a&without_path=/b"
    expect suggested_with_help(query)
      == ["/ /x from_entrance 0 2 0", "/ /y from_entrance 0 1 0", "/ /x2 from_entrance 0 0 1"]
    expect suggested_with_help("{query}&limit=1") == ["/ /x from_entrance 0 2 0"]
  })
}

test "pages to do without are chosen as a preview's are, by anyone with a token" {
  with_server(() => {
    upload_spring_campaign()
    upload(`{"path":"/draft","campaign":"autumn","is_published":false}`)
    ann = add_account("ann", "editor")
    for (query, status) in [
      ("without_campaign=typo", 404),
      ("without_campaign=Spring&without_path=/spring", 404),
      ("without_campaign=spring&without_path=/typo", 404),
      ("without_path=spring", 400),
      ("without_path=", 400),
      ("without_campaign=spring&without_campaign=autumn", 400),
      ("without_campaign=autumn&without_path=/draft", 200),
      ("without_campaign=&without_path=/spring", 200),
    ] {
      expect ann.get("/suggestions?{query}").status() == status
      expect ann.get("/removal-preview?{query.replace("without_", "")}").status() == status
      expect anonymous().get("/suggestions?{query}").status() == 401
    }

    expect ann.get("/suggestions?without_path=/spring&without_path=/spring").body
      == ann.get("/suggestions?without_path=/spring").body
    expect ann.get("/suggestions?without_campaign=").body == ann.get("/suggestions").body
  })
}

// The new link would go up beside the old one, which even the removal leaves on its page.
test "a link to a page that I do without still counts toward its own page's limit" {
  with_server(() => {
    upload_spring_campaign()
    upload_crm([Page { path: "/", links: ["/signup", "/spring"], link_limit: 2 }])
    expect admin().get("/suggestions?without_campaign=spring").body == no_suggestions
    upload_crm([Page { path: "/", links: ["/signup"], link_limit: 2 }])
    expect suggested_with_help("?without_campaign=spring") == ["/ /guide from_entrance 0 1 0"]
  })
}

test "editors who ask at once each do without just their own pages" {
  with_server(() => {
    upload_spring_campaign()
    queries = ["", "without_campaign=spring", "without_path=/", "without_path=/signup"]
    alone = queries.map(query => admin().get("/suggestions?{query}").body)
    set_peer("sql", :slow(100ms))
    expect tasks.map_index(queries.size, i => admin().get("/suggestions?{queries[i]}").body)
      == alone
  })
}
