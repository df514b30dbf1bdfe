// The admin's requests that several files of scenes make. One whose name begins with `try_` returns
// the reply, and any other expects to succeed.
import json
import server/scenarios { Reply }
import ../page { Page }
import ./setup { admin }

// ## Accounts

// The ids of the accounts that are listed as having a token.
pub fn open_accounts() -> List<Int> {
  listed = json.parse(admin().get("/accounts").body)
  var ids = List<Int>()
  for account in listed.at("accounts").items() {
    if account.at("has_token").bool() { ids.push(account.at("id").int()) }
  }

  ids
}

// ## Uploads

// `pages` is JSON objects with commas between them.
pub fn try_upload(pages: Str) -> Reply { admin().post("/pages", "\{\"pages\":[{pages}]}") }

pub fn upload(pages: Str) { expect try_upload(pages).status() == 204 }

// `counts` is JSON objects with commas between them.
pub fn try_put_arrivals(counts: Str) -> Reply {
  admin().put("/arrivals", "\{\"arrivals\":[{counts}]}")
}

pub fn put_arrivals(counts: Str) { expect try_put_arrivals(counts).status() == 204 }

pub fn page_json(page: Page) -> Text {
  json.object()
    .put("path", page.path)
    .put("campaign", page.campaign)
    .put("is_published", page.is_published)
    .put("has_signup_form", page.has_signup_form)
    .put("link_limit", page.link_limit)
    .put("topics", page.topics)
    .put("links", page.links)
    .finish()
}

// Any page that isn't among these is left with no arrivals.
pub fn replace_counts(pages: [Page]) {
  counts =
    pages.map(page => json.object().put("path", page.path).put("visitors", page.arrivals).finish())
  put_arrivals(counts.join(","))
}

pub fn upload_pages_and_counts(pages: [Page]) {
  upload(pages.map(page_json).join(","))
  replace_counts(pages)
}

// ## Reports

pub fn listed_paths(reply: Reply) -> List<Text> {
  List.filled_by(reply.int_at("pages.size"), at => reply.text_at("pages.{at}.path"))
}

// The published pages that have no route from an entrance, unless they're hidden.
pub fn unreachable() -> List<Text> { listed_paths(admin().get("/buried?deeper_than=20000")) }

// `clusters` is JSON objects with commas between them.
pub fn expect_dead_ends(clusters: Str, left_out: Int) {
  expect admin().get("/dead-ends").body == "\{\"clusters\":[{clusters}],\"left_out\":{left_out}}"
}

pub const no_suggestions: Str = `{"suggestions":[],"is_exhaustive":true}`

// Each is "FROM TO GOAL".
pub fn suggested(query: Str) -> List<Text> {
  reply = admin().get("/suggestions{query}")
  List.filled_by(reply.int_at("suggestions.size"), at => link_at(reply, at))
}

// Each is "FROM TO GOAL", and then the visitors connected, the pages connected and the clicks
// saved.
pub fn suggested_with_help(query: Str) -> List<Text> {
  reply = admin().get("/suggestions{query}")
  List.filled_by(reply.int_at("suggestions.size"), at => {
    "{link_at(reply, at)} {help_at(reply, at)}"
  })
}

fn link_at(reply: Reply, at: Int) -> Text {
  ["from", "to", "goal"].map(field => reply.text_at("suggestions.{at}.{field}")).join(" ")
}

fn help_at(reply: Reply, at: Int) -> Text {
  ["visitors_connected", "pages_connected", "clicks_saved"]
    .map(field => "{reply.int_at("suggestions.{at}.help.{field}")}")
    .join(" ")
}

// ## Removals

pub fn remove_page(path: Str) {
  expect admin().post("/removals", admin().get("/removal-preview?path={path}").body).status() == 204
}

// ## Marks

// `marks` is JSON objects with commas between them.
pub fn try_mark(marks: Str) -> Reply { admin().post("/marks", "\{\"marks\":[{marks}]}") }

pub fn mark(marks: Str) { expect try_mark(marks).status() == 204 }

pub fn mark_final(path: Str) { mark("\{\"path\":\"{path}\",\"is_final\":true}") }

pub fn listed_marks() -> Text { admin().get("/marks").json_at("marks") }

// ## Declined links

pub fn links_json(links: [(Str, Str)]) -> Text {
  objects = links.map(((from, to)) => json.object().put("from", from).put("to", to).finish())
  "\{\"links\":[{objects.join(",")}]}"
}

pub fn try_decline(links: [(Str, Str)]) -> Reply {
  admin().post("/declined-links", links_json(links))
}

pub fn decline(links: [(Str, Str)]) { expect try_decline(links).status() == 204 }

pub fn take_back(from: Str, to: Str) {
  query = "from={from.percent_encode()}&to={to.percent_encode()}"
  expect admin().delete("/declined-links?{query}").status() == 204
}

pub fn listed_declined() -> Text { admin().get("/declined-links").body }
