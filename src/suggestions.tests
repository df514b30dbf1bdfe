import random
import ./model

test "a list isn't exhaustive if the search for one of its goals was cut short" {
  site = Site(model.chain(4))
  expect plan(site, [:to_signup], 1, max_work: 0).is_exhaustive
  expect not plan(site, [:from_entrance], 1, max_work: 0).is_exhaustive
  expect not plan(site, Goal.all, 1, max_work: 0).is_exhaustive
  expect plan(site, Goal.all, 1).is_exhaustive
}

test "a list isn't exhaustive if only its first search was cut short" {
  site = Site(model.chain(4))
  cut_short = plan(site, [:from_entrance], 5, max_work: 0)
  expect cut_short.links.size == 2 and not cut_short.is_exhaustive
}

type LittleWork = Int where 0 <= it <= 12

test "with little work, each link helps as it says, and most if the list is exhaustive" (
  seed: u64,
  max_work: LittleWork,
) {
  set_time_limit(120s)
  var rng = random.new(seed)
  var pages = model.draw_site(edit rng)
  model.draw_marks(edit rng, edit pages)
  model.draw_declined(edit rng, edit pages)
  planned = plan(Site(pages), Goal.all, 3, max_work)
  for Ranked { link, help } in planned.links {
    expect model.clicks_from_entrance(pages, pages[link.from].path) is not none
    stated = (help.visitors_connected, help.pages_connected, help.clicks_saved)
    expect stated == model.help(pages, link.goal, link.from, link.to) and stated > (0, 0, 0)
    if planned.is_exhaustive { expect stated == model.most_help(pages, Goal.all) }
    pages[link.from].links.push(pages[link.to].path)
  }

  expect planned.links.size == 3 or model.most_help(pages, Goal.all) == (0, 0, 0)
}

fn ring(name: Str, size: Size) -> List<Page> {
  List.filled_by(size, at => Page {
    path: "/{name}/{at}",
    topics: ["seo"],
    links: ["/{name}/{(at + 1) % size}"],
  })
}

test "a lost section isn't passed over for a smaller one that comes before it" {
  home = Page { path: "/", arrivals: 1, topics: ["seo"] }
  site = Site(ring("campaign", 4000) + ring("resources", 12_000) + [home])
  expect plan(site, Goal.all, 1).links[0].help.pages_connected == 12_000
}

test "a section of hidden pages doesn't draw a short search away from a smaller one that counts" {
  home = Page { path: "/", arrivals: 1, topics: ["seo"] }
  var thanks = ring("thanks", 9)
  for edit page in thanks[1..] { page.is_hidden = true }
  site = Site(thanks + ring("resources", 3) + [home])
  expect plan(site, Goal.all, 1, max_work: 0).links[0].help.pages_connected == 3
}
