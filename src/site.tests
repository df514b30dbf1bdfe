import random
import ./model { Sketches }

test "clicks agree with the model" (sketches: Sketches) {
  site = Site(model.pages_of(sketches))
  for at, page in site.pages {
    expect site.clicks(:from_entrance, at) == model.clicks_from_entrance(site.pages, page.path)
    expect site.clicks(:to_signup, at) == model.clicks_to_signup(site.pages, page.path)
  }
}

test "a site with one more link has the model's clicks" (seed: u64) {
  var rng = random.new(seed)
  var pages = model.draw_site(edit rng)
  (from, to) = (rng.below(pages.size), rng.below(pages.size))
  pages[from].is_published = true
  pages[to].is_published = true
  site = Site(copy pages).with_link(from, to)
  pages[from].links.push(pages[to].path)
  expect site.pages == pages
  for at, page in pages {
    expect site.clicks(:from_entrance, at) == model.clicks_from_entrance(pages, page.path)
    expect site.clicks(:to_signup, at) == model.clicks_to_signup(pages, page.path)
  }
}

test "a route goes round a draft, which is neither an entrance nor a form" {
  site = Site([
    Page { path: "/", arrivals: 9, links: ["/draft", "/a", "/gone"] },
    Page {
      path: "/draft",
      is_published: false,
      arrivals: 9,
      has_signup_form: true,
      links: ["/join"],
    },
    Page { path: "/a", links: ["/b"] },
    Page { path: "/b", links: ["/join"] },
    Page { path: "/join", has_signup_form: true },
  ])

  expect site.route(:from_entrance, 4) == [0, 2, 3, 4]
  expect site.route(:to_signup, 2) == [2, 3, 4]
  expect site.route(each(Goal.all), 1) is none
}
