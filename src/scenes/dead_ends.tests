// The report on dead ends.
import server/scenarios
import ../page { Page }
import ./requests { expect_dead_ends, mark_final, put_arrivals, upload }
import ./setup { with_server }
import ./sites { upload_crm, upload_example, upload_loop }

with scenarios

// ## The list

test "dead ends are listed with the busiest first" {
  with_server(() => {
    upload_example()
    upload(`{"path":"/a-flyer"}, {"path":"/promo"}`)
    put_arrivals(`{"path":"/","visitors":900}, {"path":"/promo","visitors":30}`)
    expect_dead_ends(
      `{"pages":["/promo"],"arrivals":30,"clicks_from_entrance":0},`
        + `{"pages":["/blog","/blog/2"],"arrivals":0,"clicks_from_entrance":1},`
        + `{"pages":["/a-flyer"],"arrivals":0,"clicks_from_entrance":null}`,
      left_out: 0,
    )
  })
}

test "a dead end has the clicks of its nearest page, and the arrivals of all of them" {
  with_server(() => {
    upload(`{"path":"/","links":["/m"]}, {"path":"/a","links":["/z"]}`)
    upload(`{"path":"/m","links":["/a"]}, {"path":"/z","links":["/m"]}`)
    put_arrivals(`{"path":"/","visitors":1}`)
    expect_dead_ends(
      `{"pages":["/a","/m","/z"],"arrivals":0,"clicks_from_entrance":1}`,
      left_out: 0,
    )

    put_arrivals(`{"path":"/m","visitors":2}, {"path":"/z","visitors":5}`)
    expect_dead_ends(
      `{"pages":["/a","/m","/z"],"arrivals":7,"clicks_from_entrance":0}`,
      left_out: 0,
    )
  })
}

// ## Final pages

test "a cluster is left out only if all of its pages are final" {
  with_server(() => {
    upload_loop()
    mark_final("/x")
    expect_dead_ends(`{"pages":["/x","/y"],"arrivals":0,"clicks_from_entrance":1}`, left_out: 0)
    mark_final("/y")
    expect_dead_ends(`{"pages":["/"],"arrivals":900,"clicks_from_entrance":0}`, left_out: 1)
  })
}

// Most visitors arrive in a loop that links to no other page but this one.
fn upload_loop_with_footer(privacy: Page) {
  upload_crm([
    Page { path: "/", links: ["/signup", "/a"] },
    Page { path: "/signup", has_signup_form: true },
    Page { path: "/a", arrivals: 5000, links: ["/b", "/privacy"] },
    Page { path: "/b", links: ["/a", "/privacy"] },
    privacy,
  ])
}

const the_loop: Str = `{"pages":["/a","/b"],"arrivals":5000,"clicks_from_entrance":0}`

test "a final footer page doesn't hide the loop that links to it" {
  with_server(() => {
    upload_loop_with_footer(Page { path: "/privacy" })
    expect_dead_ends(`{"pages":["/privacy"],"arrivals":0,"clicks_from_entrance":1}`, left_out: 0)
    mark_final("/privacy")
    expect_dead_ends(the_loop, left_out: 1)
    mark_final("/a")
    expect_dead_ends(the_loop, left_out: 1)
    mark_final("/b")
    expect_dead_ends("", left_out: 1)
  })
}

test "a loop isn't a dead end if its final footer page has a form, or leads to one" {
  with_server(() => {
    upload_loop_with_footer(
      each(
        Page { path: "/privacy", links: ["/"] },
        Page { path: "/privacy", has_signup_form: true },
      )
    )

    mark_final("/privacy")
    expect_dead_ends("", left_out: 0)
  })
}

test "a page beyond a final one is the dead end, until it's final too" {
  with_server(() => {
    upload(`{"path":"/terms","topics":["crm"]}`)
    upload_loop_with_footer(Page { path: "/privacy", links: ["/terms"] })
    mark_final("/privacy")
    expect_dead_ends(`{"pages":["/terms"],"arrivals":0,"clicks_from_entrance":2}`, left_out: 0)
    mark_final("/terms")
    expect_dead_ends(the_loop, left_out: 1)
  })
}

test "on a site with no form, the last page that isn't final is the dead end" {
  with_server(() => {
    upload_crm([
      Page { path: "/", links: ["/contact"] },
      Page { path: "/contact", links: ["/thanks"] },
      Page { path: "/thanks" },
    ])

    mark_final("/thanks")
    expect_dead_ends(`{"pages":["/contact"],"arrivals":0,"clicks_from_entrance":1}`, left_out: 1)
    mark_final("/contact")
    expect_dead_ends(`{"pages":["/"],"arrivals":900,"clicks_from_entrance":0}`, left_out: 1)
  })
}
