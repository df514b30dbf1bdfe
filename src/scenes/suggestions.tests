// Which links are suggested, and how much each is said to help.
import server/scenarios
import ../page { Page }
import ../site { Goal }
import ./requests {
  decline, links_json, listed_declined, mark, mark_final, no_suggestions, put_arrivals, remove_page,
  suggested, suggested_with_help, upload, upload_pages_and_counts,
}
import ./setup { admin, with_server }
import ./sites { upload_crm, upload_example, upload_thank_you_page }

with scenarios

// ## The list

test "suggestions connect pages first, and then shorten routes" {
  with_server(() => {
    expect admin().get("/suggestions").body == no_suggestions
    upload_example()
    expect suggested("")
      == ["/blog /guide to_signup", "/ /story from_entrance", "/story /pricing to_signup"]
    expect suggested("?goal=from_entrance&limit=1") == ["/ /story from_entrance"]
    expect admin().get("/suggestions").json_at("suggestions.0.help")
      == `{"visitors_connected":0,"pages_connected":2,"clicks_saved":0}`
    expect admin().get("/suggestions?limit=21").status() == 400
  })
}

test "suggestions go by a page's latest limit and topics" {
  with_server(() => {
    upload(`{"path":"/","topics":["seo"]}, {"path":"/lost","topics":["seo"]}`)
    put_arrivals(`{"path":"/","visitors":1}`)
    expect suggested("") == ["/ /lost from_entrance"]
    upload(each(`{"path":"/","topics":["seo"],"link_limit":0}`, `{"path":"/","topics":["ads"]}`))
    expect suggested("").is_empty()
  })
}

// ## Links that visitors can reach

// Visitors arrive at /, and /webinar is a dead end. Nothing leads to /old.
fn upload_forgotten_campaign() {
  upload_pages_and_counts([
    Page { path: "/", topics: ["crm"], arrivals: 900, links: ["/signup", "/webinar"] },
    Page { path: "/signup", topics: ["crm"], has_signup_form: true },
    Page { path: "/webinar", topics: ["crm"] },
    Page { path: "/old", topics: ["crm"], links: ["/old/2"] },
    Page { path: "/old/2", topics: ["crm"] },
  ])
}

test "a page that nobody can reach gets no link to a form, and adds nothing to another's help" {
  with_server(() => {
    upload_forgotten_campaign()
    expect suggested_with_help("?goal=to_signup") == ["/webinar /signup to_signup 0 1 0"]
    upload(`{"path":"/old/2","topics":["crm"],"links":["/webinar"]}`)
    expect suggested_with_help("?goal=to_signup") == ["/webinar /signup to_signup 0 1 0"]
  })
}

test "a page counts once a suggestion above has connected it" {
  with_server(() => {
    upload_forgotten_campaign()
    expect suggested_with_help("?limit=3") == [
      "/ /old from_entrance 0 2 0",
      "/old/2 /signup to_signup 0 2 0",
      "/webinar /signup to_signup 0 1 0",
    ]
  })
}

test "a forgotten campaign counts if visitors still arrive on it" {
  with_server(() => {
    upload_forgotten_campaign()
    put_arrivals(`{"path":"/","visitors":900}, {"path":"/old","visitors":4}`)
    expect suggested_with_help("?goal=to_signup") == [
      "/old/2 /signup to_signup 4 2 0",
      "/webinar /signup to_signup 0 1 0",
      "/old /signup to_signup 0 0 5",
    ]
  })
}

test "a site with no entrances gets no suggestions" {
  with_server(() => {
    upload_forgotten_campaign()
    put_arrivals("")
    for query in ["", "?goal=from_entrance", "?goal=to_signup"] {
      expect admin().get("/suggestions{query}").body == no_suggestions
    }
  })
}

test "a link may lead to a form that nobody can reach yet, and the pages past it then count" {
  with_server(() => {
    upload_pages_and_counts([
      Page { path: "/", topics: ["crm"], arrivals: 900 },
      Page { path: "/form", topics: ["crm"], has_signup_form: true, links: ["/help"] },
      Page { path: "/help", topics: ["crm"] },
    ])

    expect suggested_with_help("?goal=to_signup")
      == ["/ /form to_signup 900 1 0", "/help /form to_signup 0 1 0"]
  })
}

test "a page that only the link itself lets visitors reach doesn't count toward it" {
  with_server(() => {
    upload_pages_and_counts([
      Page { path: "/", topics: ["crm"], arrivals: 900 },
      Page { path: "/form", topics: ["crm"], has_signup_form: true, links: ["/help"] },
      Page { path: "/help", links: ["/"] },
    ])

    expect suggested_with_help("?goal=to_signup") == ["/ /form to_signup 900 1 0"]
  })
}

// ## Hidden and final pages

test "no link is suggested to or from a thank-you page" {
  with_server(() => {
    upload_thank_you_page()
    expect suggested_with_help("") == ["/ /guide from_entrance 0 1 0"]
  })
}

test "a route from an entrance passes through a hidden page, which adds nothing to its help" {
  with_server(() => {
    upload_crm([
      Page { path: "/" },
      Page { path: "/a", links: ["/h"] },
      Page { path: "/h", links: ["/b"] },
      Page { path: "/b" },
    ])

    mark(`{"path":"/h","is_hidden":true}`)
    expect suggested_with_help("?goal=from_entrance")
      == ["/ /a from_entrance 0 2 0", "/ /b from_entrance 0 0 2"]
  })
}

test "a route to a form passes through a final page, whose arrivals add nothing to its help" {
  with_server(() => {
    upload_crm([
      Page { path: "/", links: ["/f"] },
      Page { path: "/f", arrivals: 7, links: ["/b"] },
      Page { path: "/b" },
      Page { path: "/signup", has_signup_form: true },
    ])

    expect suggested_with_help("?goal=to_signup")[0] == "/b /signup to_signup 907 3 0"
    mark_final("/f")
    expect suggested_with_help("?goal=to_signup")
      == ["/b /signup to_signup 900 2 0", "/ /signup to_signup 0 0 1802"]
  })
}

fn upload_landing_page() {
  upload_crm([
    Page { path: "/" },
    Page { path: "/lp", links: ["/offer"] },
    Page { path: "/offer", has_signup_form: true },
  ])
}

test "a hidden form is reached by way of a page that leads to it" {
  with_server(() => {
    upload_landing_page()
    mark(`{"path":"/offer","is_hidden":true}`)
    expect suggested_with_help("?goal=to_signup") == ["/ /lp to_signup 900 1 0"]
  })
}

test "a link may be on a hidden page, and may lead to a final one" {
  goal = each(Goal.all)
  with_server(() => {
    upload_crm([Page { path: "/" }, Page { path: "/signup", has_signup_form: true }])
    mark(`{"path":"/","is_hidden":true}, {"path":"/signup","is_final":true}`)
    expect suggested("?goal={goal.name}") == ["/ /signup {goal.name}"]
  })
}

// ## Declined links

test "the best link that's allowed takes a declined one's place, until none is left" {
  with_server(() => {
    upload_thank_you_page()
    decline([("/guide", "/")])
    expect suggested_with_help("") == ["/ /guide from_entrance 0 1 0"]
    decline([("/", "/guide")])
    expect suggested_with_help("") == ["/blog /guide from_entrance 0 1 0"]
    decline([("/blog", "/guide")])
    expect admin().get("/suggestions").body == no_suggestions

    expect admin().delete("/declined-links?from=/&to=/guide").status() == 204
    expect suggested_with_help("") == ["/ /guide from_entrance 0 1 0"]
    expect listed_declined() == links_json([("/blog", "/guide"), ("/guide", "/")])
  })
}

test "a declined link to a form gives way to a longer route, even once its page has come back" {
  with_server(() => {
    upload_landing_page()
    decline([("/", "/offer")])
    expect suggested_with_help("?goal=to_signup") == ["/ /lp to_signup 900 1 0"]

    remove_page(each("/", "/offer"))
    expect suggested("?goal=to_signup").is_empty()
    upload_landing_page()
    expect suggested_with_help("?goal=to_signup") == ["/ /lp to_signup 900 1 0"]
  })
}
