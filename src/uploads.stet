// The routes by which the publishing tool says what's on the site.
import error
import json { Json }
import sql { Row }
import server/db { Db, Tx }
import server/http
import server/row
import server/verbs { Verbs }
import ./access { Publisher }
import ./limits
import ./options { NoOptions }
import ./page { Arrivals, Label, LinkLimit, Links, PagePath, Title, Topics, max_pages }
import ./path_checks { refuse_repeats }

pub fn add_routes(edit router: http.Router<access.Bearer>) {
  router.with(http.Options { ..limits.heavy, max_body: 24 << 20 }, group => {
    group.change("POST /pages", upload_pages)
    group.change("PUT /arrivals", replace_arrivals)
  })
}

data UploadedPage is Json, Row {
  path: PagePath,
  title: Title = "",
  campaign: Label? = none,
  is_published: Bool = true,
  has_signup_form: Bool = false,
  link_limit: LinkLimit = 100,
  topics: Topics = [],
  links: Links = [],
}

type PageList = List<UploadedPage> where it.size <= max_pages
data PageBatch is Json { pages: PageList }

data StoredPage is Row { page: UploadedPage, text_bytes: Int }

// A report holds the whole site in memory, so its size is limited.
data SiteSize is Row { pages: Int, links: Int, text_bytes: Int }

fn SiteSize.check(self) {
  if @pages > max_pages or @links > 1_000_000 or @text_bytes > 100_000_000 {
    fail error.conflict(
      "A site can have at most 20,000 pages, 1,000,000 links and 100 MB of text.",
      code: "site_full",
    )
  }
}

fn UploadedPage.text_bytes(self) -> Int {
  @path.size
    + @title.size
    + (@campaign?.size else 0)
    + @topics.sum(topic => topic.size)
    + @links.sum(link => link.size)
}

// Adds each page, or replaces all but the serial number of the one that has its path.
fn upload_pages(publisher: Publisher, edit tx: Tx, _: NoOptions, batch: PageBatch) {
  claim before Db.write { access.lock_site returned _ }

  refuse_repeats(batch.pages.map(page => copy page.path))

  // A batch that's too large by itself is refused before it's copied for the database.
  SiteSize {
    pages: batch.pages.size,
    links: batch.pages.sum(page => page.links.size),
    text_bytes: batch.pages.sum(page => page.text_bytes()),
  }.check()

  pages = access.pages_to_upload(publisher, edit tx)
  _ = tx.insert_all(
    pages,
    batch.pages.map(page => StoredPage { page, text_bytes: page.text_bytes() }),
    on_conflict: """
      (path) do update set
        title = excluded.title,
        campaign = excluded.campaign,
        is_published = excluded.is_published,
        has_signup_form = excluded.has_signup_form,
        link_limit = excluded.link_limit,
        topics = excluded.topics,
        links = excluded.links,
        text_bytes = excluded.text_bytes
      """,
  )

  size = row.required(tx.one<SiteSize>("""
    select count(*) as pages, coalesce(sum(link_count), 0) as links,
      coalesce(sum(text_bytes), 0) as text_bytes
    from {pages}
    """))

  size.check()
}

data ArrivalCount is Json, Row { path: PagePath, visitors: Arrivals }
type CountList = List<ArrivalCount> where it.size <= 100_000
data AllArrivals is Json { arrivals: CountList }

// The counts are for one period, so they replace all of the earlier ones.
fn replace_arrivals(publisher: Publisher, edit tx: Tx, _: NoOptions, all: AllArrivals) {
  claim before Db.write { access.lock_site returned _ }

  refuse_repeats(all.arrivals.map(count => copy count.path))
  counts = access.arrivals_to_upload(publisher, edit tx)
  tx.execute("delete from {counts}")
  _ = tx.insert_all(counts, all.arrivals)
}
