// The routes by which the publishing tool says what's on the site.
import error
import json { Json }
import sql { Row }
import server/db { Tx }
import server/http
import server/verbs { Verbs }
import ./access { Publisher }
import ./page { Label, LinkLimit, Links, PagePath, Title, Topics }

pub fn add_routes(edit router: http.Router<Text>) {
  router.with(http.Options { max_body: 8 << 20, cpu: 2s }, group => {
    group.change("POST /pages", upload_pages)
  })
}

data UploadedPage is Json, Row {
  path: PagePath,
  title: Title = "",
  campaign: Label? = none,
  is_published: Bool = true,
  has_signup_form: Bool = false,
  link_limit: LinkLimit = 100,
  topics: Topics = [],
  links: Links = [],
}

data PageBatch is Json { pages: List<UploadedPage> }

// Adds each page, or replaces the one that has its path.
fn upload_pages(publisher: Publisher, edit tx: Tx, batch: PageBatch) {
  if Set.of(batch.pages.map(page => copy page.path)).size < batch.pages.size {
    fail error.bad_request("Two pages have the same path.", code: "repeated_path")
  }

  _ = tx.insert_all(access.pages_to_upload(publisher), batch.pages, on_conflict: """
    (path) do update set
      title = excluded.title,
      campaign = excluded.campaign,
      is_published = excluded.is_published,
      has_signup_form = excluded.has_signup_form,
      link_limit = excluded.link_limit,
      topics = excluded.topics,
      links = excluded.links
    """)
}
