import random
import ./model { Sketches }
import ./page { Page }

fn search(site: Site, goal: Goal, max_work: Size) -> Choice {
  best_link(site, candidates.group_by_topic(site.pages), goal, max_work)
}

// The best link has to help as much as it says, and no allowed link may help more.
fn expect_best(pages: [Page], goal: Goal) {
  most = model.most_help(pages, [goal])
  choice = search(Site(pages), goal, 1000)
  expect choice.is_exhaustive and (choice.best is none) == (most == (0, 0, 0))
  Ranked { link, help } = choice.best else return
  expect (help.visitors_connected, help.pages_connected, help.clicks_saved) == most
  expect model.help(pages, goal, link.from, link.to) == most
  expect not pages[link.from].is_final and not pages[link.to].is_hidden
  expect not pages[link.from].declined.has(pages[link.to].path)
}

test "the best link agrees with the model" (sketches: Sketches, goal: Goal) {
  expect_best(model.pages_of(sketches), goal)
}

// Generated sites are seldom deep enough for a shortcut to help several pages by different amounts.
test "the best shortcut agrees with the model, in a ring with a few more links" {
  var rng = random.new(each(0..20))
  pages = List.filled_by(10, at => Page {
    path: "/{at}",
    arrivals: if at == 0 { 3 } else { 0 },
    has_signup_form: at == 9,
    topics: ["topic {rng.below(2)}"],
    links: ["/{(at + 1) % 10}", "/{rng.below(30)}"],
  })

  expect_best(pages, each(Goal.all))
}

test "the best link agrees with the model, whatever the editors have said" (seed: u64, goal: Goal) {
  var rng = random.new(seed)
  var pages = model.draw_site(edit rng)
  model.draw_marks(edit rng, edit pages)
  model.draw_declined(edit rng, edit pages)
  expect_best(pages, goal)
}

test "the best link into a long archive goes to its middle" {
  best = search(Site(model.chain(10)), :from_entrance, 1000).best else panic("a link would help")
  expect best.link.from == 0 and best.link.to == 6 and best.help == Help { clicks_saved: 20 }
}

test "a search that runs out of work says so, and still has a link" {
  choice = search(Site(model.chain(10)), :from_entrance, 0)
  expect not choice.is_exhaustive and choice.best?.link.to == 9
}

// One page of the section leads to all of the others, or for a signup form, they all lead to it.
fn draw_section(edit rng: random.Rng, name: Size, goal: Goal) -> List<Page> {
  var pages = List.filled_by(rng.between(1, 8), at => Page {
    path: "/{name}/{at}",
    topics: ["seo"],
    arrivals: if goal is :to_signup { model.draw_arrivals(edit rng) } else { 0 },
  })

  for later in 1..pages.size {
    earlier = rng.below(later)
    (from, to) = if goal is :from_entrance { (earlier, later) } else { (later, earlier) }
    pages[from].links.push(pages[to].path)
    if rng.chance(0.4) { pages[rng.below(pages.size)].links.push(pages[later].path) }
    if rng.chance(0.4) { pages[to].links.push(pages[from].path) }
  }

  pages
}

type LittleWork = Int where 0 <= it <= 30

test "however little work it has, a search connects all of the lost section that matters most" (
  seed: u64,
  goal: Goal,
  max_work: LittleWork,
) {
  var rng = random.new(seed)
  sections = List.filled_by(rng.between(1, 5), name => draw_section(edit rng, name, goal))
  var pages = sections.flat_map(section => section)
  var home = Page { path: "/", arrivals: 1, has_signup_form: true, topics: ["seo"] }

  // Visitors can reach some of each section that has no way to the form, and often not all of it.
  if goal is :to_signup {
    home.links = sections.map(section => section[rng.below(section.size)].path)
  }

  pages.push(home)
  rng.shuffle(edit pages)

  counted = sections.map(
    section => section.filter(
      page => goal is :from_entrance or model.clicks_from_entrance(pages, page.path) is not none
    )
  )

  best = search(Site(pages), goal, max_work).best else panic("a link would help")
  expect (best.help.visitors_connected, best.help.pages_connected)
    == counted.map(section => (section.sum(page => page.arrivals), Int(section.size))).max()
}

// The section's pages all link to each other. Between it and the home page is a corridor of pages
// that have no topic, so a link that skips those saves as many clicks for each page of the section.
fn add_deep_section(edit pages: List<Page>, goal: Goal, size: Size, corridor: Size) {
  first = pages.size
  for _ in 0..corridor + size { pages.push(Page { path: "/{pages.size}" }) }
  for at in first..=first + corridor {
    nearer = if at == first { 0 } else { at - 1 }
    (from, to) = if goal is :from_entrance { (nearer, at) } else { (at, nearer) }
    pages[from].links.push("/{to}")
  }

  for at in first + corridor..pages.size {
    pages[at].topics = ["seo"]
    for to in first + corridor..pages.size { pages[at].links.push("/{to}") }
  }

  // A shortcut to the form helps only if visitors can get into the section.
  if goal is :to_signup { pages[0].links.push("/{first + corridor}") }
}

test "however little work it has, a search finds a shortcut for the deep section that gains most" (
  seed: u64,
  goal: Goal,
  max_work: LittleWork,
) {
  var rng = random.new(seed), most = 0
  var pages: List<Page> = [Page { path: "/0", arrivals: 1, has_signup_form: true, topics: ["seo"] }]
  for _ in 0..rng.between(1, 5) {
    (size, corridor) = (rng.between(1, 8), rng.between(1, 5))
    add_deep_section(edit pages, goal, size, corridor)
    most = max(most, size * corridor)
  }

  rng.shuffle(edit pages)
  expect search(Site(pages), goal, 1_000_000).best?.help.clicks_saved == most
  expect search(Site(pages), goal, max_work).best?.help.clicks_saved == most

  // Allowing links for the corridors too mustn't hide that shortcut.
  for edit page in pages { page.topics = ["seo"] }
  expect search(Site(pages), goal, max_work).best is some(best) and best.help.clicks_saved >= most
}

test "of two links that connect as much, the one that makes the shorter route is best" {
  (near, far) = each(("seo", "ads"), ("ads", "seo"))
  site = Site([
    Page { path: "/", arrivals: 1, topics: [near], links: ["/inner"] },
    Page { path: "/inner", topics: [far] },
    Page { path: "/a", topics: ["seo"], links: ["/shared"] },
    Page { path: "/b", topics: ["ads"], links: ["/shared"] },
    Page { path: "/shared" },
  ])

  expect search(site, :from_entrance, 1000).best?.link.from == 0
}

test "clicks that are saved on a page that nobody can reach count for nothing" {
  site = Site([
    Page { path: "/", arrivals: 2, topics: ["seo"], links: ["/middle"] },
    Page { path: "/middle", links: ["/join"] },
    Page { path: "/join", has_signup_form: true, topics: ["seo"] },
    Page { path: "/lost", topics: ["seo"], links: ["/"] },
  ])

  best = search(site, :to_signup, 1000).best else panic("a link would help")
  expect best.link.from == 0 and best.help == Help { clicks_saved: 3 }
}
