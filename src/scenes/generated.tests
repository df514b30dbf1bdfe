// The whole server on generated sites and histories, compared with the slow model.
import json
import random
import server/scenarios { Reply }
import ../model { Name, Sketches }
import ../page { Page, PagePath }
import ../site { Goal }
import ./requests {
  decline, listed_paths, mark, page_json, replace_counts, unreachable, upload,
  upload_pages_and_counts,
}
import ./setup { admin, saved_rows, with_server }

with scenarios

// Draws marks for pages that the server has, and sets them there and in `pages`.
fn set_drawn_marks(edit rng: random.Rng, edit pages: List<Page>) {
  model.draw_marks(edit rng, edit pages)
  marks = pages.map(page => {
    json.object()
      .put("path", page.path)
      .put("is_hidden", page.is_hidden)
      .put("is_final", page.is_final)
      .finish()
  })

  mark(marks.join(","))
}

// ## Depths, buried pages and dead ends

fn expect_depths(pages: [Page]) {
  reply = admin().get("/pages")
  expect listed_paths(reply) == pages.map(page => Text(page.path))
  for at, page in pages {
    expect json.decode<Int?>(reply.json_at("pages.{at}.clicks_from_entrance"))
      == model.clicks_from_entrance(pages, page.path)
    expect json.decode<Int?>(reply.json_at("pages.{at}.clicks_to_signup"))
      == model.clicks_to_signup(pages, page.path)
  }
}

test "the server agrees with the model, before and after a removal" (
  sketches: Sketches,
  name: Name,
) {
  set_time_limit(120s)
  before = model.pages_of(sketches)
  with_server(() => {
    upload_pages_and_counts(before)
    expect_depths(before)

    preview = admin().get("/removal-preview?path={name.path()}")
    after = before.filter(page => page.path != name.path())
    if after.size == before.size {
      expect preview.status() == 404
      return
    }

    already = unreachable()
    expect admin().post("/removals", preview.body).status() == 204
    expect_depths(after)
    stranded = unreachable().filter(path => not already.has(path))
    expect preview.json_at("stranded") == json.encode(stranded)
  })
}

test "buried pages agree with the model, and marks change no depth" (seed: u64) {
  set_time_limit(120s)
  with_server(() => {
    var rng = random.new(seed)
    var pages = model.draw_site(edit rng)
    upload_pages_and_counts(pages)
    set_drawn_marks(edit rng, edit pages)
    expect_depths(pages)

    deep = pages.filter(
      page => page.is_published and model.clicks_from_entrance(pages, page.path) is not some(0 | 1)
    )

    reply = admin().get("/buried?deeper_than=1")
    expect listed_paths(reply).sorted()
      == deep.filter(page => not page.is_hidden).map(page => Text(page.path))
    expect reply.int_at("left_out") == deep.count(page => page.is_hidden)
  })
}

test "dead ends agree with the model" (seed: u64) {
  set_time_limit(120s)
  with_server(() => {
    var rng = random.new(seed)
    var pages = model.draw_site(edit rng)
    upload_pages_and_counts(pages)
    set_drawn_marks(edit rng, edit pages)
    var listed = model.dead_ends(pages).map(
      paths => (
        paths,
        pages.filter(page => paths.has(page.path)).sum(page => page.arrivals),
        model.fewest_clicks(pages, page => page.arrivals > 0, page => paths.has(page.path)),
      )
    )

    listed.sort_by(((_, arrivals, clicks)) => (-arrivals, clicks else pages.size))
    reply = admin().get("/dead-ends")
    expect reply.int_at("clusters.size") == listed.size
    expect reply.int_at("left_out") == model.closed_clusters(pages)
      .count(paths => pages.all(page => page.is_final or not paths.has(page.path)))
    for at, (paths, arrivals, clicks) in listed {
      expect reply.json_at("clusters.{at}.pages") == json.encode(paths)
      expect reply.int_at("clusters.{at}.arrivals") == arrivals
      expect reply.json_at("clusters.{at}.clicks_from_entrance") == json.encode(clicks)
    }
  })
}

// ## Removals

fn without(pages: [Page], removed: [PagePath]) -> List<Page> {
  pages.filter(page => not removed.has(page.path))
}

fn model_preview(pages: [Page], removed: [PagePath], newest_page: Int) -> Text {
  after = without(pages, removed)
  json.object()
    .put("removed", removed)
    .put("stranded", model.losses(pages, after, model.clicks_from_entrance))
    .put("cut_off_from_signup", model.losses(pages, after, model.clicks_to_signup))
    .put("newest_page", newest_page)
    .finish()
}

// Replaces one page or one count, on the server and in `pages`.
fn upload_a_change(edit rng: random.Rng, edit pages: List<Page>) {
  at = rng.below(pages.size)
  if rng.chance(0.7) {
    pages[at] = Page { ..model.draw_page(edit rng, pages[at].path), arrivals: pages[at].arrivals }
    upload(page_json(pages[at]))
  } else {
    pages[at].arrivals = if pages[at].arrivals == 0 { 1 } else { 0 }
    replace_counts(pages)
  }
}

test "whatever is uploaded after a preview, its removal is made exactly if it's still true" (
  seed: u64,
) {
  set_time_limit(120s)
  with_server(() => {
    var rng = random.new(seed)
    upload_pages_and_counts(model.draw_site(edit rng))
    var pages = model.draw_site(edit rng)
    pages[rng.below(pages.size)].campaign = "spring"
    upload_pages_and_counts(pages)
    set_drawn_marks(edit rng, edit pages)

    removed = pages.filter(page => page.campaign == "spring").map(page => page.path)
    preview = admin().get("/removal-preview?campaign=spring").body
    newest_page = json.parse(preview).at("newest_page").int()
    expect preview == model_preview(pages, removed, newest_page)

    for _ in 0..rng.between(1, 3) { upload_a_change(edit rng, edit pages) }
    set_drawn_marks(edit rng, edit pages)
    status = admin().post("/removals", preview).status()
    if preview == model_preview(pages, removed, newest_page) {
      expect status == 204
      expect_depths(without(pages, removed))
    } else {
      expect status == 409
      expect_depths(pages)
    }
  })
}

data SavedPreview { body: Text, paths: List<Text>, is_spoiled: Bool = false }

// These pages have no links, so nothing but a removal can make a preview untrue.
test "in any history, a preview is accepted exactly until one of its pages is removed" (seed: u64) {
  set_time_limit(120s)
  with_server(() => {
    var rng = random.new(seed), present = Set<Text>(), previews = List<SavedPreview>()
    for _ in 0..8 {
      uploaded = rng.sample(["/a", "/b", "/c"], rng.between(1, 3))
      pages = uploaded.map(path => Page { ..model.draw_page(edit rng, path), links: [] })
      upload(pages.map(page_json).join(","))
      for path in uploaded { present.add(path) }

      paths = rng.sample(present.keys(), rng.between(1, present.size))
      reply = admin().get("/removal-preview?path={paths.join("&path=")}")
      previews.push(SavedPreview { body: reply.body, paths })

      sent = copy previews[rng.below(previews.size)]
      expect admin().post("/removals", sent.body).status()
        == if sent.is_spoiled { 409 } else { 204 }
      if not sent.is_spoiled {
        present.retain(path => not sent.paths.has(path))
        for edit saved in previews {
          if saved.paths.any(path => sent.paths.has(path)) { saved.is_spoiled = true }
        }
      }

      expect listed_paths(admin().get("/pages")) == present.keys().sorted()
    }
  })
}

// ## Suggestions

test "an editor can add every suggested link, and visitors can then see it" (sketches: Sketches) {
  set_time_limit(120s)
  with_server(() => {
    var pages = model.pages_of(sketches)
    upload_pages_and_counts(pages)
    reply = admin().get("/suggestions?limit=20")
    for at in 0..reply.int_at("suggestions.size") {
      from = reply.text_at("suggestions.{at}.from")
      to = reply.text_at("suggestions.{at}.to")
      topic = reply.text_at("suggestions.{at}.topic")
      expect model.clicks_from_entrance(pages, from) is not none
      target = pages.first_where(page => page.path == to) else panic("a link leads nowhere")
      edit source = pages.first_where(page => page.path == from) else panic("a link has no page")
      expect source.is_published and target.is_published and from != to
      expect source.topics.has(topic) and target.topics.has(topic)
      expect not source.links.has(to) and source.links.size < source.link_limit
      source.links.push(to)
    }
  })
}

// Puts a drawn site on the server, with marks and declined links, and returns it.
fn upload_edited_site(edit rng: random.Rng) -> List<Page> {
  var pages = model.draw_site(edit rng)
  upload_pages_and_counts(pages)
  set_drawn_marks(edit rng, edit pages)
  model.draw_declined(edit rng, edit pages)
  decline(pages.flat_map(page => page.declined.map(to => (page.path[..], to[..]))))
  pages
}

fn draw_goals(edit rng: random.Rng) -> List<Goal> {
  if rng.chance(0.6) { copy Goal.all[..] } else { rng.sample(Goal.all, 1) }
}

fn longest_list(goals: [Goal]) -> Text {
  "/suggestions?limit=20&goal={if goals is [only] { only.name } else { "" }}"
}

fn expect_best_links(reply: Reply, take pages: List<Page>, goals: [Goal]) {
  expect reply.json_at("is_exhaustive") == "true"
  for at in 0..reply.int_at("suggestions.size") {
    link = json.parse(reply.json_at("suggestions.{at}"))
    from = pages.find_where(page => page.path == link.at("from").text()) else panic("no source")
    to = pages.find_where(page => page.path == link.at("to").text()) else panic("no target")
    goal = Goal.from_name(link.at("goal").text()) else panic("no goal")
    help = (
      link.at("help").at("visitors_connected").int(),
      link.at("help").at("pages_connected").int(),
      link.at("help").at("clicks_saved").int(),
    )

    expect not pages[from].is_final and not pages[to].is_hidden
    expect not pages[from].declined.has(pages[to].path)
    expect pages[from].links.size < pages[from].link_limit
    expect goals.has(goal) and help == model.help(pages, goal, from, to)
    expect help == model.most_help(pages, goals) and help > (0, 0, 0)
    pages[from].links.push(pages[to].path)
  }

  expect reply.int_at("suggestions.size") == 20 or model.most_help(pages, goals) == (0, 0, 0)
}

test "each suggestion helps most once those above it are added, and none is missed" (seed: u64) {
  set_time_limit(120s)
  with_server(() => {
    var rng = random.new(seed)
    pages = upload_edited_site(edit rng)
    goals = draw_goals(edit rng)
    expect_best_links(admin().get(longest_list(goals)), pages, goals)
  })
}

test "a list without some pages is the model's, and the one that I get once they're removed" (
  seed: u64,
) {
  set_time_limit(120s)
  with_server(() => {
    var rng = random.new(seed)
    pages = upload_edited_site(edit rng)
    goals = draw_goals(edit rng)
    by_campaign = rng.chance(0.5) and pages.any(page => page.campaign == "spring")
    paths = List.filled_by(rng.between(if by_campaign { 0 } else { 1 }, 2), _ => {
      pages[rng.below(pages.size)].path
    })

    var options = paths.map(path => "path={path}")
    if by_campaign { options.push("campaign=spring") }
    remaining =
      without(pages, paths).filter(page => not (by_campaign and page.campaign == "spring"))

    before = saved_rows()
    reply = admin().get("{longest_list(goals)}&without_{options.join("&without_")}")
    expect saved_rows() == before
    expect_best_links(reply, remaining, goals)

    preview = admin().get("/removal-preview?{options.join("&")}").body
    expect admin().post("/removals", preview).status() == 204
    expect admin().get(longest_list(goals)).body == reply.body
  })
}
