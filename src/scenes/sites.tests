// The example sites that several files of scenes share.
import sql
import ../page { Page }
import ./requests { mark, put_arrivals, upload, upload_pages_and_counts }

// Visitors arrive at /, and nothing leads to /a.
pub fn upload_two_pages() {
  upload_pages_and_counts([Page { path: "/", arrivals: 900 }, Page { path: "/a" }])
}

// Visitors arrive at / and /spring. Only the spring campaign leads to /guide and /tips, and /tips
// only gets to the signup form by way of it. Nothing links to /story.
pub fn upload_example() {
  upload("""
    \{"path":"/","title":"Home","topics":["product"],"links":["/pricing","/blog"]},
    \{"path":"/pricing","topics":["product"],"links":["/signup","/old","/draft"]},
    \{"path":"/signup","has_signup_form":true},
    \{"path":"/draft","is_published":false,"topics":["product"],"links":["/story"]},
    \{"path":"/blog","topics":["seo"],"links":["/blog/2"]},
    \{"path":"/blog/2","topics":["seo"],"links":["/blog"],"link_limit":1},
    \{"path":"/spring","campaign":"spring","links":["/spring/offer"]},
    \{"path":"/spring/offer","campaign":"spring","links":["/guide","/signup"]},
    \{"path":"/guide","topics":["seo"],"links":["/tips"]},
    \{"path":"/tips","links":["/spring/offer"]},
    \{"path":"/story","topics":["product"],"links":["/"]}
    """)

  put_arrivals(`{"path":"/","visitors":900}, {"path":"/spring","visitors":4}`)
}

// Visitors can get to /prize by way of /0 or of /1.
pub fn upload_two_ways_in() {
  upload(`{"path":"/","links":["/0","/1"]}, {"path":"/prize"}`)
  upload(`{"path":"/0","links":["/prize"]}, {"path":"/1","links":["/prize"]}`)
  put_arrivals(`{"path":"/","visitors":1}`)
}

// These pages leave room for just one more.
pub const nearly_full: Sql = """
  insert into page (path, title, is_published, has_signup_form, link_limit, topics, links)
  select '/' || n, '', true, false, 0, '\{}', '\{}' from generate_series(1, 19999) n
  """

// Gives every page the topic crm, and / 900 arrivals. Their counts replace all of the earlier ones.
pub fn upload_crm(pages: [Page]) {
  upload_pages_and_counts(pages.map(page => Page {
    ..page,
    topics: ["crm"],
    arrivals: if page.path == "/" { 900 } else { page.arrivals },
  }))
}

pub fn upload_loop() {
  upload_crm([
    Page { path: "/", links: ["/x"] },
    Page { path: "/x", links: ["/y"] },
    Page { path: "/y", links: ["/x"] },
  ])
}

// Nothing leads to /guide or /thanks.
pub fn upload_thank_you_page() {
  upload_crm([
    Page { path: "/", links: ["/signup", "/blog"] },
    Page { path: "/signup", has_signup_form: true, link_limit: 0 },
    Page { path: "/blog", links: ["/signup"] },
    Page { path: "/guide", links: ["/signup"] },
    Page { path: "/thanks" },
  ])

  mark(`{"path":"/thanks","is_hidden":true,"is_final":true}`)
}
